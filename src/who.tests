// Scenes about WHO.
import server/scenarios
import ./scenes { dial_in, receive, send, with_server }

with scenarios

fn expect_who(askers: [Str], lines: Str) {
  for name in askers { expect send(name, "WHO") == "{lines}\nOK" }
}

// Runs the scene with both students and the manager on calls.
fn with_callers(scene: fn()) {
  with_server(() => {
    dial_in(["sam", "sue", "max"])
    scene()
  })
}

test "WHO takes no arguments" {
  with_callers(() => { expect send("sam", "WHO eve") == "BYE bad_line" })
}

test "a student's place is the order in which they're served, however often they ask" {
  with_callers(() => {
    dial_in(["sid"])
    expect_who(["sam", "max"], "WAITING 0")
    for student in ["sue", "sid", "sam"] { expect send(student, "READY") == "OK" }
    expect_who(["sam"], "WAITING 3 place 3")
    expect_who(["sue", "sue"], "WAITING 3 place 1")

    expect send("sue", "CANCEL") == "OK"
    expect_who(["sue", "max"], "WAITING 2")
    expect send("sue", "READY") == "OK"
    for at, student in ["sid", "sam", "sue"] { expect_who([student], "WAITING 3 place {at + 1}") }

    dial_in(["eve", "eli", "ed"])
    expect send("eve", "READY") == "OK\nINTERVIEW 1 sid"
    expect send("eli", "READY") == "OK\nINTERVIEW 2 sam"
    expect send("ed", "READY") == "OK\nINTERVIEW 3 sue"
    expect receive("max") == ""
  })
}
