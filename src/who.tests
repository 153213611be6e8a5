// Scenes about WHO.
import tasks
import server/scenarios { close, send_sigterm, set_disk_fault, start }
import ./cues { Action, all_send, cue_of, opening_cues, Person, transcript }
import ./scenes {
  begin, change_roster, dial_in, hello, receive, relist, roster_line, send, share, token_of,
  with_mark_due, with_server,
}

with scenarios

fn expect_who(askers: [Str], lines: Str) {
  for name in askers { expect send(name, "WHO") == "{lines}\nOK" }
}

// Runs the scene with both students and the manager on calls.
fn with_callers(scene: fn()) {
  with_server(() => {
    dial_in(["sam", "sue", "max"])
    scene()
  })
}

test "WHO takes no arguments" {
  with_callers(() => { expect send("sam", "WHO eve") == "BYE bad_line" })
}

test "an examiner is listed while she's on a call, and is free while she's in line" {
  with_callers(() => {
    expect_who(["sam"], "WAITING 0")
    dial_in(["eve"])
    expect_who(["sam"], "DUTY eve resting\nWAITING 0")
    expect send("eve", "READY") == "OK"
    expect_who(["sam"], "DUTY eve free\nWAITING 0")
    expect send("eve", "CANCEL") == "OK"
    expect_who(["sam"], "DUTY eve resting\nWAITING 0")
    expect send("eve", "BYE") == "BYE goodbye"
    expect_who(["sam"], "WAITING 0")
  })
}

test "only a student who is in line is given a place" {
  with_callers(() => {
    dial_in(["eve"])
    for student in ["sam", "sue"] { expect send(student, "READY") == "OK" }
    expect_who(["sue"], "DUTY eve resting\nWAITING 2 place 2")
    expect_who(["sam"], "DUTY eve resting\nWAITING 2 place 1")
    expect_who(["eve", "max"], "DUTY eve resting\nWAITING 2")

    expect send("eve", "READY") == "OK\nINTERVIEW 1 sam"
    expect receive("sam") == "INTERVIEW 1 eve"
    expect_who(["sue"], "DUTY eve busy\nWAITING 1 place 1")
    expect_who(["sam"], "DUTY eve busy\nWAITING 1")
  })
}

test "a student's place is the order in which they're served, however often they ask" {
  with_callers(() => {
    dial_in(["sid"])
    expect_who(["sam", "max"], "WAITING 0")
    for student in ["sue", "sid", "sam"] { expect send(student, "READY") == "OK" }
    expect_who(["sam"], "WAITING 3 place 3")
    expect_who(["sue", "sue"], "WAITING 3 place 1")

    expect send("sue", "CANCEL") == "OK"
    expect_who(["sue", "max"], "WAITING 2")
    expect send("sue", "READY") == "OK"
    for at, student in ["sid", "sam", "sue"] { expect_who([student], "WAITING 3 place {at + 1}") }

    dial_in(["eve", "eli", "ed"])
    expect send("eve", "READY") == "OK\nINTERVIEW 1 sid"
    expect send("eli", "READY") == "OK\nINTERVIEW 2 sam"
    expect send("ed", "READY") == "OK\nINTERVIEW 3 sue"
    expect receive("max") == ""
  })
}

test "only a manager is shown whose interview it is, and nobody hears of another's WHO" {
  with_callers(() => {
    dial_in(["eve"])
    begin(1, "sam", "eve")
    dial_in(["eli", "ed"])
    expect send("eli", "READY") == "OK"
    expect_who(["sue", "ed"], "DUTY ed resting\nDUTY eli free\nDUTY eve busy\nWAITING 0")
    expect_who(["max"], "DUTY ed resting\nDUTY eli free\nDUTY eve busy 1 sam\nWAITING 0")
    for name in ["sam", "sue", "eve", "eli", "ed", "max"] { expect receive(name) == "" }
  })
}

fn expect_marking() {
  expect_who(["sam", "eve"], "DUTY eve marking\nWAITING 0")
  expect_who(["max"], "DUTY eve marking 1 sam\nWAITING 0")
}

test "an examiner is marking until she gives the mark or skips it" {
  with_mark_due(["max"], () => {
    expect_marking()
    expect send("eve", "MARK 1 101") == "ERR bad_mark"
    expect_marking()

    (request, outcome) = each(("MARK 1 70", "RESULT 1 eve raw 70"), ("SKIP 1", "UNMARKED 1"))
    expect send("eve", request) == "OK"
    expect receive("sam") == outcome
    expect_who(["sam", "eve", "max"], "DUTY eve resting\nWAITING 0")
  })
}

test "a mark is owed until it's saved, and WHO doesn't wait for the disk" {
  with_mark_due(["max"], () => {
    set_disk_fault(:full)
    expect send("eve", "MARK 1 70") == "ERR try_again"
    expect_marking()

    set_disk_fault(:slow(10s))
    expect send("eve", "MARK 1 70") == ""
    expect_who(["max"], "DUTY eve marking 1 sam\nWAITING 0")
    scenarios.wait(2m)
    expect receive("eve") == "OK"
    expect_who(["max"], "DUTY eve resting\nWAITING 0")
  })
}

// Runs the scene from the point at which Eve has hung up on Sam, during interview 1.
fn with_examiner_away(scene: fn()) {
  with_callers(() => {
    dial_in(["eve"])
    begin(1, "sam", "eve")
    close("eve")
    expect receive("sam") == "ENDED 1"
    scene()
  })
}

test "an examiner who hangs up owing a mark is away, until she's back or off the roster" {
  with_examiner_away(() => {
    expect_who(["sam"], "DUTY eve away\nWAITING 0")
    expect_who(["max"], "DUTY eve away 1 sam\nWAITING 0")
    expect hello("eve") == "WELCOME eve examiner\nASSESS 1 sam"
    expect_who(["max"], "DUTY eve marking 1 sam\nWAITING 0")

    close("eve")
    relist("eve", "")
    expect receive("sam") == "UNMARKED 1"
    expect_who(["max"], "WAITING 0")
  })
}

test "nothing that WHO shows outlasts a restart" {
  with_examiner_away(() => {
    expect send("sue", "READY") == "OK"
    expect_who(["max"], "DUTY eve away 1 sam\nWAITING 1")
    send_sigterm()
    expect receive("max") == "BYE shutdown"
    start([])
    dial_in(["max"])
    expect_who(["max"], "WAITING 0")
  })
}

test "an examiner whose call is replaced is listed once" {
  with_mark_due(["max"], () => {
    expect send("again", "HELLO {token_of("eve")}") == "WELCOME eve examiner\nASSESS 1 sam"
    expect_who(["again"], "DUTY eve marking\nWAITING 0")
  })
}

test "an examiner who is cut off isn't on a call, even while her connection is open" {
  with_mark_due(["max"], () => {
    set_disk_fault(:slow(1m))
    expect send("eve", "MARK 1 70") == ""
    (line, duty) = each(("", ""), ("eve 2 another-0123456789abcdef\n", "DUTY eve away 1 sam\n"))
    relist("eve", line)
    expect_who(["max"], "{duty}WAITING 0")
    expect receive("eve") == ""
  })
}

test "WHO has names in the same order as SCALE" {
  with_callers(() => {
    names = ["e9", "eve", "Zoe", "e10"]
    change_roster(scenes.roster() + ["e9", "Zoe", "e10"].map(name => roster_line(name, 2)).join(""))
    dial_in(names)
    share(1, "e9", 70, "eve", 60)
    share(2, "Zoe", 70, "e10", 60)
    in_order = ["Zoe", "e10", "e9", "eve"]
    expect send("max", "SCALE")
      == in_order.map(name => "EXAMINER {name} shared 1\n").join("") + "OK"
    expect_who(["max"], in_order.map(name => "DUTY {name} resting\n").join("") + "WAITING 0")
  })
}

test "WHO shows one moment, even while an interview begins" {
  with_callers(() => {
    dial_in(["eve"])
    for student in ["sam", "sue"] { expect send(student, "READY") == "OK" }
    (for_eve, for_sue, for_max) = simulate(only: [], () => {
      tasks.all(() => send("eve", "READY"), () => send("sue", "WHO"), () => send("max", "WHO"))
    })

    expect for_eve == "OK\nINTERVIEW 1 sam"
    expect for_sue is "DUTY eve resting\nWAITING 2 place 2\nOK"
      | "DUTY eve busy\nWAITING 1 place 1\nOK"
    expect for_max is "DUTY eve resting\nWAITING 2\nOK" | "DUTY eve busy 1 sam\nWAITING 1\nOK"
  })
}

// ## Any order of events

type Actions = List<(Person, Action)> where it.size <= 8

test "whatever callers do, they're told the same whether or not everyone keeps asking WHO" (
  has_interview: Bool,
  actions: Actions,
) {
  people = Person.all.map(person => person.name)
  names = people + ["max"]
  dialing = all_send(names, "HELLO")
  asking = all_send(names.reversed(), "WHO")

  // In the end everyone gets in line, which shows who was ahead.
  cues = opening_cues(has_interview)
    + actions.map(((person, action)) => cue_of(person, action))
    + all_send(people, "READY")

  asked = transcript(dialing + cues.flat_map(cue => asking + [cue]))
  expect asked.filter(text => not text.contains("WAITING")) == transcript(dialing + cues)

  answers = asked.filter(text => text.contains("WAITING"))
  expect answers.size == names.size * cues.size
  for answer in answers {
    (asker, lines) = answer.cut(' ')
    expect asker == "max" or not (lines else "").words().any(word => word is "sam" | "sue" | "sid")
  }
}
