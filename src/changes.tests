// Scenes about how a manager puts a mark right.
import tasks
import server/scenarios { close, DiskFault, power_loss, set_disk_fault, start, wait }
import ./scenes {
  begin, begin_shared, change_roster, dial_in, end, end_shared, hello, mark_alone, receive, restart,
  results, roster, roster_line, send, share, token_of, with_both_marks_due, with_server,
}

with scenarios

fn change(request: Str) { expect send("max", request) == "OK" }

fn add_managers(names: [Str]) {
  change_roster(roster() + names.map(name => roster_line(name, 3)).join(""))
  dial_in(names)
}

// Eve has typed 7 for 70.
fn with_slip(scene: fn()) {
  with_server(() => {
    dial_in(["sam", "sue", "eve", "eli", "max"])
    mark_alone(1, "eve", 7)
    scene()
  })
}

test "a correction counts in place of the mark given, survives a restart, and can be undone" {
  with_slip(() => {
    change("CORRECT 1 eve 70 Typing slip")
    expect receive("sam") == "RESULT 1 eve raw 70 was 7"
    expect receive("eve") == "" and receive("sue") == ""
    expect send("max", "MARKS sam") == "MARKED 1 sam eve 70\nOK"

    change("CORRECT 1 eve 70 Typing slip")
    expect receive("sam") == ""

    restart(:crash, ["sam", "max"])
    dial_in(["max"])
    expect hello("sam") == "WELCOME sam student\nRESULT 1 eve raw 70 was 7"
    history = "GIVEN eve 7\nCORRECTED eve 70 by max Typing slip"
    expect send("max", "HISTORY 1") == "{history}\nOK"

    change("CORRECT 1 eve 7 Undone")
    expect receive("sam") == "RESULT 1 eve raw 7"
    expect send("max", "HISTORY 1") == "{history}\nCORRECTED eve 7 by max Undone\nOK"
  })
}

test "a student isn't told that a second mark was corrected" {
  with_server(() => {
    dial_in(["sam", "eve", "eli", "max"])
    share(1, "eve", 70, "eli", 20)
    expect receive("sam") == "RESULT 1 eve raw 70"
    change("CORRECT 1 eli 60 Typing slip")
    expect send("sam", "RESULTS") == "RESULT 1 eve raw 70\nOK"
    expect send("max", "GAPS 10\nGAPS 11") == "MARKED 1 sam eve 70 second eli 60\nOK\nOK"
  })
}

test "a first mark can be corrected while the second is due" {
  with_both_marks_due(["max"], () => {
    expect send("eve", "MARK 1 7") == "OK" and receive("eli") == ""
    expect send("max", "EXCLUDE 1 Bad sound") == "ERR not_shared"
    expect send("max", "CORRECT 1 eli 50 Guess") == "ERR no_mark"

    change("CORRECT 1 eve 70 Typing slip")
    expect receive("eli") == ""
    expect send("eli", "MARK 1 60") == "OK"
    expect send("max", "MARKS eli") == "MARKED 1 sam eve 70 second eli 60\nOK"
    expect send("max", "HISTORY 1")
      == "GIVEN eve 7\nGIVEN eli 60\nCORRECTED eve 70 by max Typing slip\nOK"
  })
}

test "the scale goes by corrected marks, and only the corrected result is sent" {
  with_server(() => {
    dial_in(["sam", "eve", "eli", "max"])
    for id, mark in [60, 60, 60, 20] { share(id + 1, "eve", 70, "eli", mark) }
    expect receive("sam").ends_with(results([1, 2, 3, 4], "eve raw 70 adjusted 60 among 2"))

    change("CORRECT 4 eli 60 Typing slip")
    expect receive("sam") == ""
    expect send("sam", "RESULTS")
      == results([1, 2, 3, 4], "eve raw 70 adjusted 65 among 2") + "\nOK"
    expect send("max", "SCALE\nGAPS 50") == """
      EXAMINER eli shared 4 strictness 5.0 panel eve
      EXAMINER eve shared 4 strictness -5.0 panel eve
      OK
      OK
      """

    change("CORRECT 4 eve 78 Appeal")
    corrected = "RESULT 4 eve raw 78 adjusted 72 among 2 was 70"
    expect receive("sam") == corrected
    others = results([1, 2, 3], "eve raw 70 adjusted 64 among 2")
    expect send("sam", "RESULTS") == "{others}\n{corrected}\nOK"
    expect receive("eve") == "" and receive("eli") == ""
  })
}

test "a corrected result is sent however old it is" {
  with_server(() => {
    dial_in(["sam", "eve", "max"])
    for id in 1..=101 { mark_alone(id, "eve", 60) }
    for mark in [65, 66] {
      change("CORRECT 1 eve {mark} Appeal")
      expect receive("sam") == "RESULT 1 eve raw {mark} was 60"
    }
  })
}

// ## Exclusions

// Eve and Eli have shared Sam's interviews 1 to 4, which is just enough evidence.
fn with_panel(scene: fn()) {
  with_server(() => {
    dial_in(["sam", "sue", "eve", "eli", "ed", "emma", "max"])
    for id in 1..=4 { share(id, "eve", 70, "eli", 60) }
    expect receive("sam").ends_with(results([1, 2, 3, 4], "eve raw 70 adjusted 65 among 2"))
    scene()
  })
}

test "an exclusion can withdraw an adjustment, and including the interview again restores it" {
  with_panel(() => {
    change("EXCLUDE 4 Bad sound")
    expect receive("sam") == results([1, 2, 3, 4], "eve raw 70")
    scale = "EXAMINER eli shared 3\nEXAMINER eve shared 3\nOK"
    expect send("max", "SCALE") == scale

    restart(:crash, ["sam", "max"])
    dial_in(["max"])
    expect send("max", "SCALE") == scale
    expect hello("sam") == "WELCOME sam student\n" + results([1, 2, 3, 4], "eve raw 70")
    kept = [1, 2, 3].map(id => "MARKED {id} sam eve 70 second eli 60\n").join("")
    expect send("max", "MARKS eli") == "{kept}MARKED 4 sam eve 70 second eli 60 excluded\nOK"
    expect send("max", "GAPS 0") == "{kept}OK"

    change("EXCLUDE 4 Already so")
    change("INCLUDE 4 Checked again")
    expect receive("sam") == results([1, 2, 3, 4], "eve raw 70 adjusted 65 among 2")
    change("INCLUDE 4 Already so")
    expect send("max", "HISTORY 4") == """
      GIVEN eve 70
      GIVEN eli 60
      EXCLUDED by max Bad sound
      INCLUDED by max Checked again
      OK
      """
  })
}

test "exclusions can split a panel, and make two examiners strangers again" {
  with_panel(() => {
    for id in 5..=8 { share(id, "eli", 60, "ed", 50, student: "sue") }
    expect receive("sue").ends_with("RESULT 8 eli raw 60 adjusted 65 among 2")
    expect send("sam", "RESULTS")
      == results([1, 2, 3, 4], "eve raw 70 adjusted 60 among 3") + "\nOK"
    expect send("sue", "RESULTS")
      == results([5, 6, 7, 8], "eli raw 60 adjusted 60 among 3") + "\nOK"

    change("EXCLUDE 8 Bad sound")
    expect receive("sam") == "" and receive("sue") == ""
    expect send("sam", "RESULTS")
      == results([1, 2, 3, 4], "eve raw 70 adjusted 65 among 2") + "\nOK"
    expect send("sue", "RESULTS")
      == results([5, 6, 7, 8], "eli raw 60 adjusted 65 among 2") + "\nOK"
    expect send("max", "SCALE").starts_with("EXAMINER ed shared 3\n")

    for id in 5..=7 { change("EXCLUDE {id} Bad sound") }
    expect not send("max", "SCALE").contains("EXAMINER ed ")
    for examiner in ["eve", "eli", "ed"] { expect send(examiner, "READY") == "OK" }
    expect send("sam", "READY") == "OK\nINTERVIEW 9 eve"
    expect receive("ed") == "LISTEN 9 sam"
  })
}

test "students are told when one panel is lost just as another is formed" {
  with_panel(() => {
    for id in 5..=8 { share(id, "ed", 50, "emma", 40, student: "sue") }
    change("EXCLUDE 8 Bad sound")
    expect receive("sue").ends_with(results([5, 6, 7, 8], "ed raw 50"))

    // The last two wait behind the first, so they're saved together. They're still fitted one at a
    // time, and refit.tests has them fitted together.
    add_managers(["meg", "mia"])
    set_disk_fault(:slow(10s))
    expect send("max", "CORRECT 1 eli 61 Typing slip") == ""
    expect send("meg", "EXCLUDE 1 Bad sound") == "" and send("mia", "INCLUDE 8 Checked") == ""
    wait(1m)
    expect receive("sam") == results([1, 2, 3, 4], "eve raw 70")
    expect receive("sue") == results([5, 6, 7, 8], "ed raw 50 adjusted 45 among 2")
  })
}

// ## Bad disks and races

test "a change that can't be saved is refused, and can be made later" {
  with_slip(() => {
    // After a failed sync, the disk may hold the correction, so its opposite can't be confirmed.
    (fault, undo_reply) = each((DiskFault.full, "OK"), (DiskFault.error, "ERR try_again"))
    set_disk_fault(fault)
    expect send("max", "CORRECT 1 eve 70 Typing slip") == "ERR try_again"
    expect receive("sam") == ""
    expect send("max", "HISTORY 1") == "GIVEN eve 7\nOK"
    expect send("max", "CORRECT 1 eve 7 Undone") == undo_reply
    expect send("max", "CORRECT 9 eve 70 Why\nEXCLUDE 1 Why") == "ERR no_mark\nERR not_shared"

    set_disk_fault(:ok)
    wait(5s)
    change("CORRECT 1 eve 70 Typing slip")
    expect receive("sam") == "RESULT 1 eve raw 70 was 7"
  })
}

test "no interview waits for a change, which doesn't count until it's saved" {
  with_slip(() => {
    set_disk_fault(:slow(30s))
    expect send("max", "CORRECT 1 eve 70 Typing slip") == ""
    begin(2, "sue", "eli")
    expect send("sue", "SAY 2 Hello") == "" and receive("eli") == "SAY 2 student Hello"
    end(2, "sue", "eli")
    expect send("sam", "RESULTS") == "RESULT 1 eve raw 7\nOK" and receive("max") == ""

    wait(1m)
    expect receive("max") == "OK" and receive("sam") == "RESULT 1 eve raw 70 was 7"
  })
}

test "the student is told of a correction even if its manager has gone by the time it's saved" {
  with_slip(() => {
    set_disk_fault(:slow(10s))
    expect send("max", "CORRECT 1 eve 70 Typing slip") == ""
    if each(false, true) {
      close("max")
    } else {
      change_roster(roster().replace(roster_line("max", 3), ""))
    }

    wait(1m)
    expect receive("sam") == "RESULT 1 eve raw 70 was 7"
  })
}

test "a correction that's still being saved can be undone from a new call" {
  with_slip(() => {
    set_disk_fault(:slow(10s))
    expect send("max", "CORRECT 1 eve 70 Typing slip") == ""
    close("max")
    dial_in(["max"])
    expect send("max", "CORRECT 1 eve 7 Undone") == ""
    wait(1m)
    expect send("max", "MARKS sam") == "OK\nMARKED 1 sam eve 7\nOK"
    expect receive("sam").ends_with("RESULT 1 eve raw 7")
  })
}

test "when managers correct a mark at once, each change is recorded once and the last one counts" {
  with_slip(() => {
    add_managers(["meg", "mia"])
    requests = [("max", 70), ("meg", 70), ("mia", 77)]
    replies = simulate(only: [], () => {
      tasks.map(requests, ((name, mark)) => send(name, "CORRECT 1 eve {mark} Slip"))
    })

    expect replies == ["OK", "OK", "OK"]
    marks = send("max", "HISTORY 1").lines().filter_map(line => line.words().get(2)?.to_int())
    expect marks is [7, 70, 77] | [7, 77, 70] | [7, 70, 77, 70]
    outcome = "RESULT 1 eve raw {marks[marks.size - 1]} was 7"
    expect receive("sam").ends_with(outcome) and send("sam", "RESULTS") == "{outcome}\nOK"
  })
}

test "the scale catches up when a second mark and an exclusion come at once" {
  with_panel(() => {
    begin_shared(5, "sue", "eve", "eli")
    end_shared(5, "sue", "eve", "eli")
    expect send("eve", "MARK 5 70") == "OK" and receive("eli") == ""
    replies = simulate(only: [], () => {
      tasks.all(() => send("eli", "MARK 5 20"), () => send("max", "EXCLUDE 4 Bad sound"))
    })

    expect replies == ("OK", "OK")
    expect send("max", "SCALE").starts_with("EXAMINER eli shared 4 strictness 10.0 ")
  })
}

// This runs many times, with a crash, a power loss or a bad disk at each step in turn.
test "whatever fails, a change that was confirmed or shown is kept, and is on record if it counts" {
  with_slip(() => {
    (reply, shown) = simulate(() => (send("max", "CORRECT 1 eve 70 Slip"), receive("sam")))
    power_loss()
    start([])
    kept = (
      send("sam again", "HELLO {token_of("sam")}").trim_prefix("WELCOME sam student\n"),
      send("max again", "HELLO {token_of("max")}\nHISTORY 1").trim_prefix("WELCOME max manager\n"),
    )

    was_saved =
      kept == ("RESULT 1 eve raw 70 was 7", "GIVEN eve 7\nCORRECTED eve 70 by max Slip\nOK")
    was_dropped = kept == ("RESULT 1 eve raw 7", "GIVEN eve 7\nOK")
    expect was_saved or (was_dropped and not reply.contains("OK") and not shown.contains("RESULT"))
  })
}
