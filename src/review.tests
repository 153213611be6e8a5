// Scenes about how a manager finds a wrong mark.
import server/scenarios
import ./scenes { begin_shared, dial_in, end_shared, mark_alone, receive, send, share, with_server }

with scenarios

test "MARKS lists the interviews in which someone was the student or gave either mark" {
  with_server(() => {
    dial_in(["sam", "sue", "eve", "eli", "max"])
    mark_alone(1, "eve", 7)
    for name in ["sam", "eve"] {
      expect send("max", "MARKS {name}") == "MARKED 1 sam eve 7\nOK"
    }

    for name in ["sue", "nobody"] { expect send("max", "MARKS {name}") == "OK" }

    share(2, "eve", 70, "eli", 60)
    expect send("max", "MARKS eli") == "MARKED 2 sam eve 70 second eli 60\nOK"
    expect send("max", "MARKS eve") == "MARKED 1 sam eve 7\nMARKED 2 sam eve 70 second eli 60\nOK"
  })
}

test "GAPS lists the shared interviews whose marks are at least that far apart, either way" {
  with_server(() => {
    dial_in(["sam", "eve", "eli", "max"])
    for id in 1..=3 { share(id, "eve", 70, "eli", 60) }
    share(4, "eve", 70, "eli", 20)
    expect send("max", "GAPS 50") == "MARKED 4 sam eve 70 second eli 20\nOK"
    for request in ["GAPS 51", "GAPS 50 4"] { expect send("max", request) == "OK" }

    share(5, "eve", 0, "eli", 100)
    expect send("max", "GAPS 100") == "MARKED 5 sam eve 0 second eli 100\nOK"
  })
}

test "MARKS lists the last 100, or the last 100 before an interview" {
  with_server(() => {
    dial_in(["sam", "eve", "max"])
    for id in 1..=101 { mark_alone(id, "eve", 60) }
    latest = List.filled_by(100, i => "MARKED {i + 2} sam eve 60\n").join("")
    expect send("max", "MARKS sam") == "{latest}OK"
    expect send("max", "MARKS sam 2") == "MARKED 1 sam eve 60\nOK"
    expect send("max", "GAPS 0") == "OK"
  })
}

// Eve has marked interview 1. She has skipped interview 2, for which Eli gave a second mark.
fn with_skipped_interview(scene: fn()) {
  with_server(() => {
    dial_in(["sam", "eve", "eli", "max"])
    mark_alone(1, "eve", 60)
    begin_shared(2, "sam", "eve", "eli")
    end_shared(2, "sam", "eve", "eli")
    expect send("eve", "SKIP 2") == "OK" and send("eli", "MARK 2 50") == "OK"
    expect receive("sam") == "UNMARKED 2"
    scene()
  })
}

test "only a manager may review or change marks, and that's the first thing that's checked" {
  with_skipped_interview(() => {
    for name in ["sam", "eve"] {
      for request in [
        "MARKS sam",
        "GAPS 0",
        "GAPS 2.5",
        "HISTORY 1",
        "HISTORY 9",
        "CORRECT 1 eve 101",
        "CORRECT 1 eve 70 Why",
        "EXCLUDE 1 Why",
        "INCLUDE 1 Why",
      ] {
        expect send(name, request) == "ERR forbidden"
      }
    }

    for points in ["2.5", "-1", "101"] { expect send("max", "GAPS {points}") == "ERR bad_mark" }
  })
}

test "a change is refused for its mark, then for its reason, and then for want of a saved mark" {
  with_skipped_interview(() => {
    for request in ["CORRECT 1 eve 101", "CORRECT 9 eve 6.5 Why"] {
      expect send("max", request) == "ERR bad_mark"
    }

    for request in ["CORRECT 9 eve 70", "CORRECT 1 eve 70 {"x".repeat(201)}", "EXCLUDE 1"] {
      expect send("max", request) == "ERR bad_reason"
    }

    for request in [
      "CORRECT 9 eve 70 Why",
      "CORRECT 1 eli 70 Why",
      "CORRECT 1 sam 70 Why",
      "HISTORY 9",
    ] {
      expect send("max", request) == "ERR no_mark"
    }

    for request in ["EXCLUDE 1 Why", "INCLUDE 1 Why"] {
      expect send("max", request) == "ERR not_shared"
    }

    expect send("max", "MARKS sam") == "MARKED 1 sam eve 60\nOK"
    expect send("max", "HISTORY 1") == "GIVEN eve 60\nOK"
  })
}

test "an interview that has only its second mark isn't listed, and can't be changed" {
  with_skipped_interview(() => {
    for request in ["MARKS eli", "GAPS 0"] { expect send("max", request) == "OK" }
    for request in ["CORRECT 2 eve 70 Why", "CORRECT 2 eli 70 Why", "EXCLUDE 2 Why", "HISTORY 2"] {
      expect send("max", request) == "ERR no_mark"
    }
  })
}

test "a history is given in full, however long it is, and has no other interview's changes" {
  with_server(() => {
    dial_in(["sam", "eve", "max"])
    for id in 1..=2 { mark_alone(id, "eve", 60) }
    var expected = "GIVEN eve 60\n"
    for at in 0..each(99, 100, 201) {
      expect send("max", "CORRECT 1 eve {at % 2} Try {at}\nCORRECT 2 eve {at % 2} Other")
        == "OK\nOK"
      expected.add("CORRECTED eve {at % 2} by max Try {at}\n")
    }

    expect send("max", "HISTORY 1") == "{expected}OK"
  })
}
