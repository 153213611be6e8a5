// Scenes about how a manager puts a mark right.
import server/scenarios { close, kill, start }
import ./scenes { dial_in, hello, mark_alone, receive, send, share, with_server }

with scenarios

fn change(request: Str) { expect send("max", request) == "OK" }

fn restart(callers: [Str]) {
  kill()
  for name in callers { close(name) }
  start([])
  dial_in(["max"])
}

// Eve has typed 7 for 70.
fn with_slip(scene: fn()) {
  with_server(() => {
    dial_in(["sam", "sue", "eve", "eli", "max"])
    mark_alone(1, "eve", 7)
    scene()
  })
}

test "a correction counts in place of the mark given, survives a restart, and can be undone" {
  with_slip(() => {
    change("CORRECT 1 eve 70 Typing slip")
    expect receive("sam") == "RESULT 1 eve raw 70 was 7"
    expect receive("eve") == "" and receive("sue") == ""
    expect send("max", "MARKS sam") == "MARKED 1 sam eve 70\nOK"

    change("CORRECT 1 eve 70 Typing slip")
    expect receive("sam") == ""

    restart(["sam", "max"])
    expect hello("sam") == "WELCOME sam student\nRESULT 1 eve raw 70 was 7"

    change("CORRECT 1 eve 7 Undone")
    expect receive("sam") == "RESULT 1 eve raw 7"
  })
}

test "a student isn't told that a second mark was corrected" {
  with_server(() => {
    dial_in(["sam", "eve", "eli", "max"])
    share(1, "eve", 70, "eli", 20)
    expect receive("sam") == "RESULT 1 eve raw 70"
    change("CORRECT 1 eli 60 Typing slip")
    expect send("sam", "RESULTS") == "RESULT 1 eve raw 70\nOK"
    expect send("max", "GAPS 10\nGAPS 11") == "MARKED 1 sam eve 70 second eli 60\nOK\nOK"
  })
}

// Sam's results for these interviews, which all end alike.
fn results(ids: [Int], ending: Str) -> Text { ids.map(id => "RESULT {id} eve {ending}").join("\n") }

test "the scale goes by corrected marks, and only the corrected result is sent" {
  with_server(() => {
    dial_in(["sam", "eve", "eli", "max"])
    for id, mark in [60, 60, 60, 20] { share(id + 1, "eve", 70, "eli", mark) }
    expect receive("sam").ends_with(results([1, 2, 3, 4], "raw 70 adjusted 60 among 2"))

    change("CORRECT 4 eli 60 Typing slip")
    expect receive("sam") == ""
    expect send("sam", "RESULTS") == results([1, 2, 3, 4], "raw 70 adjusted 65 among 2") + "\nOK"
    expect send("max", "SCALE\nGAPS 50") == """
      EXAMINER eli shared 4 strictness 5.0 panel eve
      EXAMINER eve shared 4 strictness -5.0 panel eve
      OK
      OK
      """

    change("CORRECT 4 eve 78 Appeal")
    corrected = "RESULT 4 eve raw 78 adjusted 72 among 2 was 70"
    expect receive("sam") == corrected
    others = results([1, 2, 3], "raw 70 adjusted 64 among 2")
    expect send("sam", "RESULTS") == "{others}\n{corrected}\nOK"
    expect receive("eve") == "" and receive("eli") == ""
  })
}

test "a corrected result is sent however old it is" {
  with_server(() => {
    dial_in(["sam", "eve", "max"])
    for id in 1..=101 { mark_alone(id, "eve", 60) }
    for mark in [65, 66] {
      change("CORRECT 1 eve {mark} Appeal")
      expect receive("sam") == "RESULT 1 eve raw {mark} was 60"
    }
  })
}
