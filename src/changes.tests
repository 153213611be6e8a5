// Scenes about how a manager puts a mark right.
import server/scenarios { close, kill, start }
import ./scenes { dial_in, hello, mark_alone, receive, send, share, with_server }

with scenarios

fn change(request: Str) { expect send("max", request) == "OK" }

fn restart(callers: [Str]) {
  kill()
  for name in callers { close(name) }
  start([])
  dial_in(["max"])
}

// Eve has typed 7 for 70.
fn with_slip(scene: fn()) {
  with_server(() => {
    dial_in(["sam", "sue", "eve", "eli", "max"])
    mark_alone(1, "eve", 7)
    scene()
  })
}

test "a correction counts in place of the mark given, survives a restart, and can be undone" {
  with_slip(() => {
    change("CORRECT 1 eve 70 Typing slip")
    expect receive("eve") == ""
    expect send("max", "MARKS sam") == "MARKED 1 sam eve 70\nOK"

    change("CORRECT 1 eve 70 Typing slip")
    expect receive("sam") == ""

    restart(["sam", "max"])
    expect hello("sam") == "WELCOME sam student\nRESULT 1 eve raw 70 was 7"

    change("CORRECT 1 eve 7 Undone")
    expect send("sam", "RESULTS") == "RESULT 1 eve raw 7\nOK"
  })
}

test "a student isn't told that a second mark was corrected" {
  with_server(() => {
    dial_in(["sam", "eve", "eli", "max"])
    share(1, "eve", 70, "eli", 20)
    expect receive("sam") == "RESULT 1 eve raw 70"
    change("CORRECT 1 eli 60 Typing slip")
    expect send("sam", "RESULTS") == "RESULT 1 eve raw 70\nOK"
    expect send("max", "GAPS 10\nGAPS 11") == "MARKED 1 sam eve 70 second eli 60\nOK\nOK"
  })
}
