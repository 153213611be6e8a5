// Scenes about adjusted marks.
import server/scenarios { power_loss, start }
import ./scenes { begin, dial_in, end, receive, send, share, token_of, with_server }

with scenarios

test "a student is sent their adjusted mark once there's enough evidence, and it survives a restart" {
  with_server(() => {
    dial_in(["sam", "sue", "eve", "eli"])
    begin(1, "sue", "eli")
    end(1, "sue", "eli")
    expect send("eli", "MARK 1 62") == "OK"
    for id in 2..=4 { share(id, "eve", 70, "eli", 60) }
    expect receive("sue") == "RESULT 1 eli raw 62"

    share(5, "eli", 40, "eve", 50)
    expect receive("sue") == "RESULT 1 eli raw 62 adjusted 67 among 2"
    expect receive("sam").contains("RESULT 4 eve raw 70 adjusted 65 among 2")

    // Later evidence refines it, which Sue sees when she asks.
    share(6, "eve", 80, "eli", 60)
    expect send("sue", "RESULTS") == "RESULT 1 eli raw 62 adjusted 68 among 2\nOK"

    power_loss()
    start([])
    expect send("again", "HELLO {token_of("sue")}")
      == "WELCOME sue student\nRESULT 1 eli raw 62 adjusted 68 among 2"
  })
}

test "two marks that are both exactly 61.5 on the scale are both adjusted to 62" {
  with_server(() => {
    dial_in(["sam", "sue", "sid", "eve", "eli", "max"])
    for (id, student, examiner, mark) in [(1, "sue", "eve", 70), (2, "sid", "eli", 53)] {
      begin(id, student, examiner)
      end(id, student, examiner)
      expect send(examiner, "MARK {id} {mark}") == "OK"
    }

    for id in 3..=7 { share(id, "eve", 70, "eli", 53) }
    for student in ["sue", "sid"] { _ = receive(student) }
    expect send("sue", "RESULTS") == "RESULT 1 eve raw 70 adjusted 62 among 2\nOK"
    expect send("sid", "RESULTS") == "RESULT 2 eli raw 53 adjusted 62 among 2\nOK"

    // They're now 61.6 and 61.4.
    expect send("max", "CORRECT 7 eli 54 Slip") == "OK"
    expect send("sue", "RESULTS") == "RESULT 1 eve raw 70 adjusted 62 among 2\nOK"
    expect send("sid", "RESULTS") == "RESULT 2 eli raw 53 adjusted 61 among 2\nOK"
  })
}

test "a half goes up whichever examiner went first" {
  with_server(() => {
    dial_in(["sam", "eve", "eli"])
    for id in 1..=6 by 2 {
      share(id, "eve", 30, "eli", 23)
      share(id + 1, "eli", 23, "eve", 30)
    }

    _ = receive("sam")
    expect send("sam", "RESULTS").count("adjusted 27 among 2") == 6
  })
}

test "a mark by an examiner with no chain to the others stays raw" {
  with_server(() => {
    dial_in(["sam", "sue", "eve", "eli", "ed"])
    for id in 1..=4 { share(id, "eve", 70, "eli", 60) }
    begin(5, "sue", "ed")
    end(5, "sue", "ed")
    expect send("ed", "MARK 5 62") == "OK"
    expect receive("sue") == "RESULT 5 ed raw 62"
  })
}

test "the second marker is the one who has never been compared with the examiner" {
  with_server(() => {
    dial_in(["sam", "sue", "eve", "eli", "ed"])
    share(1, "eve", 70, "eli", 60)
    for examiner in ["eve", "eli", "ed"] { expect send(examiner, "READY") == "OK" }
    expect send("sue", "READY") == "OK\nINTERVIEW 2 eve"
    expect receive("ed") == "LISTEN 2 sue"
    expect receive("eli") == ""
  })
}

test "a manager sees who is strict and who is lenient" {
  with_server(() => {
    dial_in(["sam", "eve", "eli", "ed", "max"])
    expect send("max", "SCALE") == "OK"
    for id in 1..=4 { share(id, "eve", 70, "eli", 61) }
    share(5, "ed", 50, "eve", 90)
    expect send("max", "SCALE") == """
      EXAMINER ed shared 1
      EXAMINER eli shared 4 strictness 4.5 panel eve
      EXAMINER eve shared 5 strictness -4.5 panel eve
      OK
      """
    for other in ["sam", "eve"] { expect send(other, "SCALE").ends_with("ERR forbidden") }
  })
}

test "two examiners who've been compared enough get a spot check of about one interview in ten" {
  with_server(() => {
    dial_in(["sam", "eve", "eli"])
    for id in 1..=12 { share(id, "eve", 70, "eli", 60) }

    var spot_checks = 0
    for id in 13..213 {
      for examiner in ["eve", "eli"] { expect send(examiner, "READY") == "OK" }
      expect send("sam", "READY\nEND {id}").contains("INTERVIEW {id} eve")
      expect send("eve", "SKIP {id}").ends_with("OK")
      if send("eli", "CANCEL").contains("LISTEN {id} sam") { spot_checks += 1 }
    }

    expect 8 <= spot_checks <= 35
  })
}
