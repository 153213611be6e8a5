// Scenes about what second markers hear, see and give away. talk/recall.tests has their recall.
import server/scenarios { close, power_loss, start }
import ./cues { all_send, Cue, transcript }
import ./scenes {
  dial_in, end, end_shared, hello, receive, send, token_of, with_both_marks_due, with_second_marker,
}
import ./terms { Mark }

with scenarios

const bystanders: List<Str> = ["sue", "ed"]

test "a second marker hears both sides, and is never heard" {
  with_second_marker(bystanders, () => {
    for request in ["SAY 1 Speak up", "VOICE 1 AAAA", "END 1"] {
      expect send("eli", request) == "ERR not_speaking"
    }

    expect send("eve", "SAY 1 Hello") == ""
    expect send("sam", "VOICE 1 BBBB") == "SAY 1 examiner Hello"
    expect receive("eli") == "SAY 1 examiner Hello\nVOICE 1 student BBBB"

    _ = send("eli", each("BYE", "CANCEL"))
    expect receive("eve") == "VOICE 1 student BBBB"
    expect send("sam", "SAY 1 Hi") == ""
    expect receive("eli") == ""
  })
}

test "a second marker who stops reading is cut off, and the interview goes on" {
  with_second_marker(bystanders, () => {
    sound = "A".repeat(8_000)
    for _ in 0..100 {
      expect scenarios.write_bytes("sam", "VOICE 1 {sound}\n", 100ms).bytes().is_empty()
      expect receive("eve") == "VOICE 1 student {sound}"
    }

    expect receive("eli").ends_with("BYE too_slow")
    end(1, "sam", "eve")
  })
}

test "the student's mark doesn't wait for the second marker, who never sees it" {
  with_both_marks_due(bystanders, () => {
    expect send("eve", "MARK 1 60") == "OK"
    expect receive("sam") == "RESULT 1 eve raw 60"
    expect send("sam", "SAY 1 I got 60") == "ERR not_speaking"
    expect send("eli", "RESULTS") == "ERR forbidden"
    expect send("eli", each("MARK 1 50", "SKIP 1")) == "OK"
    for name in ["sam", "eve"] { expect receive(name) == "" }
  })
}

test "WHO shows that a second mark is due to managers and its marker alone" {
  with_second_marker(bystanders, () => {
    dial_in(["max"])
    expect send("max", "WHO") == duties(eli: "free", eve: "busy 1 sam")
    for name in ["sam", "sue", "eve", "eli", "ed"] {
      expect send(name, "WHO") == duties(eli: "free", eve: "busy")
    }

    end_shared(1, "sam", "eve", "eli")
    expect send("max", "WHO") == duties(eli: "marking 1 sam", eve: "marking 1 sam")
    expect send("eli", "WHO") == duties(eli: "marking", eve: "marking")
    for name in ["sam", "sue", "eve", "ed"] {
      expect send(name, "WHO") == duties(eli: "free", eve: "marking")
    }

    expect send("eli", each("MARK 1 50", "SKIP 1")) == "OK"
    expect send("max", "WHO") == duties(eli: "free", eve: "marking 1 sam")
  })
}

fn duties(eli: Str, eve: Str) -> Text {
  "DUTY ed resting\nDUTY eli {eli}\nDUTY eve {eve}\nWAITING 0\nOK"
}

test "a second marker who hangs up isn't away, since he owes nothing" {
  with_both_marks_due(bystanders, () => {
    close("eli")
    dial_in(["max"])
    expect send("max", "WHO") == "DUTY ed resting\nDUTY eve marking 1 sam\nWAITING 0\nOK"
  })
}

test "a second marker who hangs up can't come back and mark" {
  with_both_marks_due(bystanders, () => {
    close("eli")
    expect hello("eli") == "WELCOME eli examiner"
    expect send("eli", "MARK 1 50") == "ERR no_mark_due"
  })
}

test "a second marker loses their turn to a new call, even if the old one is still open" {
  with_second_marker(bystanders, () => {
    is_over = each(false, true)
    if is_over { end_shared(1, "sam", "eve", "eli") }
    expect send("again", "HELLO {token_of("eli")}") == "WELCOME eli examiner"
    expect receive("eli") == "BYE replaced"
    if not is_over { end(1, "sam", "eve") }
    expect send("again", "MARK 1 50") == "ERR no_mark_due"
  })
}

// This runs many times, with a crash, a power loss or a bad disk at each step in turn.
test "whatever fails, a second mark that was confirmed is kept" {
  with_both_marks_due(bystanders, () => {
    expect send("eve", "MARK 1 60") == "OK"
    reply = simulate(() => send("eli", "MARK 1 50"))
    power_loss()
    start([])
    dial_in(["max"])
    scale = send("max", "SCALE")
    was_saved = scale == "EXAMINER eli shared 1\nEXAMINER eve shared 1\nOK"
    expect was_saved or (scale == "OK" and not reply.contains("OK"))
  })
}

// ## Two worlds
// Each test plays the same moves twice, with one difference that some callers mustn't notice.

// ID stands for the interview's id, and FIRST and SECOND for its marks.
table Move          | caller: Str | line: Str {
  student_speaks    | "sam"       | "SAY ID Hi"
  student_ends      | "sam"       | "END ID"
  student_asks      | "sam"       | "RESULTS"
  examiner_speaks   | "eve"       | "VOICE ID AAAA"
  examiner_redials  | "eve"       | "HELLO"
  examiner_marks    | "eve"       | "MARK ID FIRST"
  examiner_skips    | "eve"       | "SKIP ID"
  second_speaks     | "eli"       | "SAY ID Speak up"
  second_ends       | "eli"       | "END ID"
  second_marks      | "eli"       | "MARK ID SECOND"
  second_skips      | "eli"       | "SKIP ID"
  second_cancels    | "eli"       | "CANCEL"
  second_redials    | "eli"       | "HELLO"
  second_rejoins    | "eli"       | "READY"
  second_asks       | "eli"       | "RESULTS"
  second_asks_scale | "eli"       | "SCALE"
  second_asks_who   | "eli"       | "WHO"
  other_joins       | "sue"       | "READY"
  other_asks        | "sue"       | "RESULTS"
  other_asks_who    | "sue"       | "WHO"
}

type Moves = List<Move> where it.size <= 12

// Plays an interview between Sam and Eve, to which Eli listens.
fn interview_cues(id: Int, first_mark: Mark, second_mark: Mark, moves: [Move]) -> List<Cue> {
  opening = all_send(["eve", "eli", "sam"], "READY")
  opening + moves.map(move => Cue {
    name: move.caller,
    line: move.line
      .replace("ID", "{id}")
      .replace("FIRST", "{first_mark}")
      .replace("SECOND", "{second_mark}"),
  })
}

fn dialing_cues() -> List<Cue> { all_send(["sam", "sue", "eve", "eli"], "HELLO") }

fn sent_to(names: [Str], lines: [Text]) -> List<Text> {
  lines.filter(line => names.any(name => line.starts_with("{name} <")))
}

test "the student and the examiner can't tell that there's a second marker" (moves: Moves) {
  ending: List<Move> = [:student_ends, :examiner_marks, :second_marks, :student_asks]
  cues = dialing_cues() + interview_cues(1, 70, 60, moves + ending)
  overheard = transcript(cues)
  alone = transcript(cues.filter(cue => cue.name != "eli"))

  expect sent_to(["sam", "eve"], overheard) == sent_to(["sam", "eve"], alone)
  expect overheard.has("eli < LISTEN 1 sam") and alone.any(line => line.contains("ENDED 1"))
}

test "WHO doesn't tell a second marker from an examiner who is only in line" (moves: Moves) {
  askers: List<Str> = ["sam", "sue", "eve"]
  asking = all_send(askers, "WHO")
  cues = interview_cues(1, 70, 60, moves + [:student_ends, :examiner_marks, :second_marks])
  rest = asking + cues[3..].flat_map(cue => [cue] + asking)

  // If Eli gets in line after Sam, he's too late to listen.
  (eve_joins, eli_joins, sam_joins) = (cues[0], cues[1], cues[2])
  overheard = transcript(dialing_cues() + [eve_joins, eli_joins, sam_joins] + rest)
  alone = transcript(dialing_cues() + [eve_joins, sam_joins, eli_joins] + rest)

  expect sent_to(askers, overheard) == sent_to(askers, alone)
  expect overheard.has("eli < LISTEN 1 sam") and not alone.has("eli < LISTEN 1 sam")
}

test "no line to a second marker or to another student depends on the first mark" (
  moves: Moves,
  drawn_marks: (Mark, Mark),
  makes_a_panel: Bool,
) {
  // Drawn marks are often close together, so the two ends of the range are always tried too.
  extremes: (Mark, Mark) = (0, 100)
  marks = each(drawn_marks, extremes)

  // After three shared interviews, this one's second mark puts Eve and Eli on a panel.
  id = if makes_a_panel { 4 } else { 1 }
  var earlier = dialing_cues()
  for earlier_id in 1..id {
    earlier += interview_cues(earlier_id, 70, 60, [
      :student_ends,
      :examiner_marks,
      :second_marks,
      :second_cancels,
    ])
  }

  marking: List<Move> = [:student_ends, :examiner_marks, :second_asks, :second_asks_scale]
  all_moves = marking + moves + [:second_marks, :other_asks]

  // In one world, Eli's mark is the same as Eve's.
  one = transcript(earlier + interview_cues(id, marks.0, marks.0, all_moves))
  other = transcript(earlier + interview_cues(id, marks.1, marks.0, all_moves))

  expect sent_to(["eli", "sue"], one) == sent_to(["eli", "sue"], other)
  expect one.has("eli < ENDED {id}\nASSESS {id} sam")
  expect one.has("sam < RESULT {id} eve raw {marks.0}")
  expect other.has("sam < RESULT {id} eve raw {marks.1}")
}
