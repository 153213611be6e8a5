// Scenes about adjusted marks.
import server/saved_state
import server/scenarios { power_loss, start, wait }
import ./roster
import ./scenes {
  begin, dial_in, end, receive, results, roster_line, send, share, token_of, with_server,
}

with scenarios

test "a student is sent their adjusted mark once there's enough evidence, and it survives a restart" {
  with_server(() => {
    dial_in(["sam", "sue", "eve", "eli"])
    begin(1, "sue", "eli")
    end(1, "sue", "eli")
    expect send("eli", "MARK 1 62") == "OK"
    for id in 2..=4 { share(id, "eve", 70, "eli", 60) }
    expect receive("sue") == "RESULT 1 eli raw 62"

    share(5, "eli", 40, "eve", 50)
    expect receive("sue") == "RESULT 1 eli raw 62 adjusted 67 among 2"
    expect receive("sam").contains("RESULT 4 eve raw 70 adjusted 65 among 2")

    // Later evidence refines it, which Sue sees when she asks.
    share(6, "eve", 80, "eli", 60)
    expect send("sue", "RESULTS") == "RESULT 1 eli raw 62 adjusted 68 among 2\nOK"

    power_loss()
    start([])
    expect send("again", "HELLO {token_of("sue")}")
      == "WELCOME sue student\nRESULT 1 eli raw 62 adjusted 68 among 2"
  })
}

test "two marks that are both exactly 61.5 on the scale are both adjusted to 62" {
  with_server(() => {
    dial_in(["sam", "sue", "sid", "eve", "eli", "max"])
    for (id, student, examiner, mark) in [(1, "sue", "eve", 70), (2, "sid", "eli", 53)] {
      begin(id, student, examiner)
      end(id, student, examiner)
      expect send(examiner, "MARK {id} {mark}") == "OK"
    }

    for id in 3..=7 { share(id, "eve", 70, "eli", 53) }
    for student in ["sue", "sid"] { _ = receive(student) }
    expect send("sue", "RESULTS") == "RESULT 1 eve raw 70 adjusted 62 among 2\nOK"
    expect send("sid", "RESULTS") == "RESULT 2 eli raw 53 adjusted 62 among 2\nOK"

    // They're now 61.6 and 61.4.
    expect send("max", "CORRECT 7 eli 54 Slip") == "OK"
    expect send("sue", "RESULTS") == "RESULT 1 eve raw 70 adjusted 62 among 2\nOK"
    expect send("sid", "RESULTS") == "RESULT 2 eli raw 53 adjusted 61 among 2\nOK"
  })
}

test "a half goes up whichever examiner went first" {
  with_server(() => {
    dial_in(["sam", "eve", "eli"])
    for id in 1..=6 by 2 {
      share(id, "eve", 30, "eli", 23)
      share(id + 1, "eli", 23, "eve", 30)
    }

    _ = receive("sam")
    expect send("sam", "RESULTS").count("adjusted 27 among 2") == 6
  })
}

test "a mark by an examiner with no chain to the others stays raw" {
  with_server(() => {
    dial_in(["sam", "sue", "eve", "eli", "ed"])
    for id in 1..=4 { share(id, "eve", 70, "eli", 60) }
    begin(5, "sue", "ed")
    end(5, "sue", "ed")
    expect send("ed", "MARK 5 62") == "OK"
    expect receive("sue") == "RESULT 5 ed raw 62"
  })
}

test "the second marker is the one who has never been compared with the examiner" {
  with_server(() => {
    dial_in(["sam", "sue", "eve", "eli", "ed"])
    share(1, "eve", 70, "eli", 60)
    for examiner in ["eve", "eli", "ed"] { expect send(examiner, "READY") == "OK" }
    expect send("sue", "READY") == "OK\nINTERVIEW 2 eve"
    expect receive("ed") == "LISTEN 2 sue"
    expect receive("eli") == ""
  })
}

test "a manager sees who is strict and who is lenient" {
  with_server(() => {
    dial_in(["sam", "eve", "eli", "ed", "max"])
    expect send("max", "SCALE") == "OK"
    for id in 1..=4 { share(id, "eve", 70, "eli", 61) }
    share(5, "ed", 50, "eve", 90)
    expect send("max", "SCALE") == """
      EXAMINER ed shared 1
      EXAMINER eli shared 4 strictness 4.5 panel eve
      EXAMINER eve shared 5 strictness -4.5 panel eve
      OK
      """
    for other in ["sam", "eve"] { expect send(other, "SCALE").ends_with("ERR forbidden") }
  })
}

test "two examiners who've been compared enough get a spot check of about one interview in ten" {
  with_server(() => {
    dial_in(["sam", "eve", "eli"])
    for id in 1..=12 { share(id, "eve", 70, "eli", 60) }

    var spot_checks = 0
    for id in 13..213 {
      for examiner in ["eve", "eli"] { expect send(examiner, "READY") == "OK" }
      expect send("sam", "READY\nEND {id}").contains("INTERVIEW {id} eve")
      expect send("eve", "SKIP {id}").ends_with("OK")
      if send("eli", "CANCEL").contains("LISTEN {id} sam") { spot_checks += 1 }
    }

    expect 8 <= spot_checks <= 35
  })
}

// ## Several changes in one fit

// A fit takes no time in a scene, so each change gets its own. This relay is like one whose fits
// take a minute.
fn main_with_slow_fits() -> u8 {
  with saved_state.Store = database.open_in("data") {
    with Shared = relay.new(0, Scale([]), roster.load("roster")) {
      scenes.serve(() => {
        var changes_fitted = 0
        while tasks.sleep(1m) is :woke {
          book = database.state()
          refit(book, changes_fitted)
          changes_fitted = book.change_count()
        }
      })
    }
  } catch _ {
    return 1
  }

  0
}

test "students are told when one fit both loses a panel and forms another of the same size" {
  listed = scenes.roster() + roster_line("meg", 3) + roster_line("mia", 3)
  scenarios.run(main_with_slow_fits, files: [("roster", listed.bytes)], () => {
    dial_in(["sam", "sue", "eve", "eli", "ed", "emma", "max", "meg", "mia"])
    for id in 1..=4 { share(id, "eve", 70, "eli", 60) }
    for id in 5..=8 { share(id, "ed", 50, "emma", 40, student: "sue") }
    expect send("max", "EXCLUDE 8 Why") == "OK"
    wait(1m)
    expect receive("sam").ends_with(results([1, 2, 3, 4], "eve raw 70 adjusted 65 among 2"))
    expect receive("sue").ends_with("RESULT 8 ed raw 50")

    expect send("meg", "EXCLUDE 1 Why") == "OK" and send("mia", "INCLUDE 8 Why") == "OK"
    expect receive("sam") == ""  // So no fit came between the two.
    wait(1m)
    expect receive("sam") == results([1, 2, 3, 4], "eve raw 70")
    expect receive("sue") == results([5, 6, 7, 8], "ed raw 50 adjusted 45 among 2")
  })
}
