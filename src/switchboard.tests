// Scenes about second markers.
import tasks
import server/scenarios { close, power_loss, set_disk_fault, start }
import ./cues { all_send, Cue, Person, transcript }
import ./protocol
import ./scenes {
  dial_in, end, end_shared, hello, receive, send, token_of, with_both_marks_due, with_second_marker,
}
import ./terms { Mark }
import ./who

const bystanders: List<Str> = ["sue", "ed"]

test "a second marker hears both sides, and is never heard" with scenarios {
  with_second_marker(bystanders, () => {
    for request in ["SAY 1 Speak up", "VOICE 1 AAAA", "END 1"] {
      expect send("eli", request) == "ERR not_speaking"
    }

    expect send("eve", "SAY 1 Hello") == ""
    expect send("sam", "VOICE 1 BBBB") == "SAY 1 examiner Hello"
    expect receive("eli") == "SAY 1 examiner Hello\nVOICE 1 student BBBB"

    _ = send("eli", each("BYE", "CANCEL"))
    expect receive("eve") == "VOICE 1 student BBBB"
    expect send("sam", "SAY 1 Hi") == ""
    expect receive("eli") == ""
  })
}

test "a second marker who stops reading is cut off, and the interview goes on" with scenarios {
  with_second_marker(bystanders, () => {
    sound = "A".repeat(8_000)
    for _ in 0..100 {
      expect scenarios.write_bytes("sam", "VOICE 1 {sound}\n", 100ms).bytes().is_empty()
      expect receive("eve") == "VOICE 1 student {sound}"
    }

    expect receive("eli").ends_with("BYE too_slow")
    end(1, "sam", "eve")
  })
}

test "the student's mark doesn't wait for the second marker, who never sees it" with scenarios {
  with_both_marks_due(bystanders, () => {
    expect send("eve", "MARK 1 60") == "OK"
    expect receive("sam") == "RESULT 1 eve raw 60"
    expect send("sam", "SAY 1 I got 60") == "ERR not_speaking"
    expect send("eli", "RESULTS") == "ERR forbidden"
    expect send("eli", each("MARK 1 50", "SKIP 1")) == "OK"
    for name in ["sam", "eve"] { expect receive(name) == "" }
  })
}

test "WHO shows that a second mark is due to managers and its marker alone" with scenarios {
  with_second_marker(bystanders, () => {
    dial_in(["max"])
    expect send("max", "WHO") == duties(eli: "free", eve: "busy 1 sam")
    for name in ["sam", "sue", "eve", "eli", "ed"] {
      expect send(name, "WHO") == duties(eli: "free", eve: "busy")
    }

    end_shared(1, "sam", "eve", "eli")
    expect send("max", "WHO") == duties(eli: "marking 1 sam", eve: "marking 1 sam")
    expect send("eli", "WHO") == duties(eli: "marking", eve: "marking")
    for name in ["sam", "sue", "eve", "ed"] {
      expect send(name, "WHO") == duties(eli: "free", eve: "marking")
    }

    expect send("eli", each("MARK 1 50", "SKIP 1")) == "OK"
    expect send("max", "WHO") == duties(eli: "free", eve: "marking 1 sam")
  })
}

fn duties(eli: Str, eve: Str) -> Text {
  "DUTY ed resting\nDUTY eli {eli}\nDUTY eve {eve}\nWAITING 0\nOK"
}

test "a second marker who hangs up isn't away, since he owes nothing" with scenarios {
  with_both_marks_due(bystanders, () => {
    close("eli")
    dial_in(["max"])
    expect send("max", "WHO") == "DUTY ed resting\nDUTY eve marking 1 sam\nWAITING 0\nOK"
  })
}

test "a second marker who hangs up can't come back and mark" with scenarios {
  with_both_marks_due(bystanders, () => {
    close("eli")
    expect hello("eli") == "WELCOME eli examiner"
    expect send("eli", "MARK 1 50") == "ERR no_mark_due"
  })
}

test "a second marker loses their turn to a new call, even if the old one is still open"
    with scenarios {
  with_second_marker(bystanders, () => {
    is_over = each(false, true)
    if is_over { end_shared(1, "sam", "eve", "eli") }
    expect send("again", "HELLO {token_of("eli")}") == "WELCOME eli examiner"
    expect receive("eli") == "BYE replaced"
    if not is_over { end(1, "sam", "eve") }
    expect send("again", "MARK 1 50") == "ERR no_mark_due"
  })
}

test "a second marker is recalled when a student needs an examiner" with scenarios {
  with_second_marker(bystanders, () => {
    if each(false, true) { end_shared(1, "sam", "eve", "eli") }
    expect send("sue", "READY") == "OK\nINTERVIEW 2 eli"
    expect receive("eli") == "RECALLED 1\nINTERVIEW 2 sue"

    // These were on their way when he was recalled.
    expect send("eli", "SAY 1 Poor grammar\nMARK 1 50") == "ERR not_speaking\nERR no_mark_due"
    for name in ["sam", "sue", "eve"] { expect receive(name) == "" }
  })
}

test "a second marker isn't recalled while another examiner is idle" with scenarios {
  with_second_marker(bystanders, () => {
    expect send("ed", "READY") == "OK"
    expect send("sue", "READY") == "OK\nINTERVIEW 2 ed"
    expect receive("eli") == ""
  })
}

test "a student doesn't wait for a second mark to be saved" with scenarios {
  with_both_marks_due(bystanders, () => {
    set_disk_fault(:slow(20s))
    expect send("eli", "MARK 1 50") == ""
    expect send("sue", "READY") == "OK\nINTERVIEW 2 eli"
    expect receive("eli") == "ERR try_again\nRECALLED 1\nINTERVIEW 2 sue"
    expect send("eli", "MARK 1 50\nSAY 2 Hello") == "ERR no_mark_due"
    expect receive("sue") == "SAY 2 examiner Hello"

    // The save goes on, and the call outlasts it with no second reply.
    set_disk_fault(:ok)
    scenarios.wait(2m)
    expect send("eli", "SAY 2 Go on\nPING") == "OK"
    expect receive("sue") == "SAY 2 examiner Go on"
    expect send("eve", "MARK 1 60") == "OK"
    dial_in(["max"])
    expect send("max", "SCALE") == "EXAMINER eli shared 1\nEXAMINER eve shared 1\nOK"
  })
}

test "a student is told at once if their examiner hangs up while a second mark is being saved"
    with scenarios {
  with_both_marks_due(bystanders, () => {
    set_disk_fault(:slow(20s))
    expect send("eli", "MARK 1 50") == ""
    expect send("sue", "READY") == "OK\nINTERVIEW 2 eli"
    expect receive("eli").ends_with("INTERVIEW 2 sue")
    if each(false, true) { close("eli") } else { _ = send("eli", "BYE") }
    expect receive("sue") == "ENDED 2"
  })
}

// Runs the scene from the end of interview 2, for which Eli was recalled. His second mark for 1 is
// still being saved.
fn with_second_mark_stalled(scene: fn()) {
  with_both_marks_due(bystanders, () => {
    set_disk_fault(:slow(40s))
    expect send("eli", "MARK 1 50") == ""
    expect send("sue", "READY") == "OK\nINTERVIEW 2 eli"
    expect receive("eli").ends_with("INTERVIEW 2 sue")
    end(2, "sue", "eli")
    scene()
  })
}

test "a recalled examiner can finish a whole interview before their second mark is saved"
    with scenarios {
  with_second_mark_stalled(() => {
    expect send("eli", "MARK 2 70\nREADY") == ""
    scenarios.wait(3m)
    expect receive("eli") == "OK\nOK"
    expect receive("sue") == "RESULT 2 eli raw 70"
  })
}

test "SKIP doesn't wait for another interview's mark to be saved" with scenarios {
  with_second_mark_stalled(() => {
    if each(false, true) {
      close("eli")
      expect hello("eli") == "WELCOME eli examiner\nASSESS 2 sue"
    }

    expect send("eli", "SKIP 2\nREADY") == "OK\nOK"
    expect receive("sue") == "UNMARKED 2"
  })
}

test "an examiner whose last second mark is still being saved can be recalled from the next"
    with scenarios {
  with_second_mark_stalled(() => {
    expect send("ed", "READY") == "OK"
    expect send("eli", "SKIP 2\nREADY") == "OK\nOK"
    expect send("sam", "READY\nEND 3") == "OK\nINTERVIEW 3 ed\nOK\nENDED 3"
    expect receive("eli") == "LISTEN 3 sam\nENDED 3\nASSESS 3 sam"
    reply = send("eli", "MARK 3 50")
    expect send("sue", "READY") == "UNMARKED 2\nOK\nINTERVIEW 4 eli"
    expect reply + "\n" + receive("eli") == "ERR try_again\nRECALLED 3\nINTERVIEW 4 sue"
  })
}

test "a second marker who isn't recalled waits for a slow disk, and gets their replies in order"
    with scenarios {
  with_both_marks_due(bystanders, () => {
    set_disk_fault(:slow(5s))
    expect send("eli", "MARK 1 50\nSKIP 1") == ""
    scenarios.wait(1m)
    expect receive("eli") == "OK\nERR no_mark_due"
  })
}

test "both marks and a new student may come at once" with scenarios {
  with_both_marks_due(bystanders, () => {
    (first, second, student) = simulate(only: [], () => {
      tasks.all(
        () => send("eve", "MARK 1 60"),
        () => send("eli", "MARK 1 50"),
        () => send("sue", "READY"),
      )
    })

    expect first == "OK" and student == "OK\nINTERVIEW 2 eli"
    expect second.contains("INTERVIEW 2 sue")
    expect second.contains("OK") != second.contains("ERR no_mark_due")
    expect receive("sam") == "RESULT 1 eve raw 60"
  })
}

// This runs many times, with a crash, a power loss or a bad disk at each step in turn.
test "whatever fails, a second mark that was confirmed is kept" with scenarios {
  with_both_marks_due(bystanders, () => {
    expect send("eve", "MARK 1 60") == "OK"
    reply = simulate(() => send("eli", "MARK 1 50"))
    power_loss()
    start([])
    dial_in(["max"])
    scale = send("max", "SCALE")
    was_saved = scale == "EXAMINER eli shared 1\nEXAMINER eve shared 1\nOK"
    expect was_saved or (scale == "OK" and not reply.contains("OK"))
  })
}

// ## Who is next

// Returns the examiner of any interview that this begins. The first idle examiner listens to it.
fn get_in_line(edit board: Switchboard, name: Str) -> Name? {
  role: terms.Role = if name.starts_with("s") { :student } else { :examiner }
  notices = board.join(Caller { name, role }, (_, idle) => if idle.is_empty() { none } else { 0 })
  for Notice { to, event } in notices {
    if to == name and event is :interview(_, partner) { return partner }
  }

  none
}

// Interviews 1, 2 and 3 are under way, and e2, e4 and e6 are listening to them.
fn board_with_three_listeners() -> Switchboard {
  var board = Switchboard(0)
  for name in ["e1", "e2", "s1", "e3", "e4", "s2", "e5", "e6", "s3"] {
    _ = get_in_line(edit board, name)
  }

  board
}

test "the latest listener is recalled first, and one who is deciding on a mark is recalled last" {
  var board = board_with_three_listeners()
  _ = board.end("s3", 3)
  expect get_in_line(edit board, "s4") == "e4"
  expect get_in_line(edit board, "s5") == "e2"
  expect get_in_line(edit board, "s6") == "e6"
  expect get_in_line(edit board, "s7") is none
}

test "a second marker keeps their place in line" {
  var board = board_with_three_listeners()
  _ = get_in_line(edit board, "e7")
  _ = board.end("s1", 1)
  board.settle("e2", 1)
  expect get_in_line(edit board, "s4") == "e2"
}

// ## Two worlds
// Each test plays the same moves twice, with one difference that some callers mustn't notice.

// ID stands for the interview's id, and FIRST and SECOND for its marks.
table Move          | caller: Str | line: Str {
  student_speaks    | "sam"       | "SAY ID Hi"
  student_ends      | "sam"       | "END ID"
  student_asks      | "sam"       | "RESULTS"
  examiner_speaks   | "eve"       | "VOICE ID AAAA"
  examiner_redials  | "eve"       | "HELLO"
  examiner_marks    | "eve"       | "MARK ID FIRST"
  examiner_skips    | "eve"       | "SKIP ID"
  second_speaks     | "eli"       | "SAY ID Speak up"
  second_ends       | "eli"       | "END ID"
  second_marks      | "eli"       | "MARK ID SECOND"
  second_skips      | "eli"       | "SKIP ID"
  second_cancels    | "eli"       | "CANCEL"
  second_redials    | "eli"       | "HELLO"
  second_rejoins    | "eli"       | "READY"
  second_asks       | "eli"       | "RESULTS"
  second_asks_scale | "eli"       | "SCALE"
  second_asks_who   | "eli"       | "WHO"
  other_joins       | "sue"       | "READY"
  other_asks        | "sue"       | "RESULTS"
  other_asks_who    | "sue"       | "WHO"
}

type Moves = List<Move> where it.size <= 12

// Plays an interview between Sam and Eve, to which Eli listens.
fn interview_cues(id: Int, first_mark: Mark, second_mark: Mark, moves: [Move]) -> List<Cue> {
  opening = all_send(["eve", "eli", "sam"], "READY")
  opening + moves.map(move => Cue {
    name: move.caller,
    line: move.line
      .replace("ID", "{id}")
      .replace("FIRST", "{first_mark}")
      .replace("SECOND", "{second_mark}"),
  })
}

fn dialing_cues() -> List<Cue> { all_send(["sam", "sue", "eve", "eli"], "HELLO") }

fn sent_to(names: [Str], lines: [Text]) -> List<Text> {
  lines.filter(line => names.any(name => line.starts_with("{name} <")))
}

test "the student and the examiner can't tell that there's a second marker" (moves: Moves)
    with scenarios {
  ending: List<Move> = [:student_ends, :examiner_marks, :second_marks, :student_asks]
  cues = dialing_cues() + interview_cues(1, 70, 60, moves + ending)
  overheard = transcript(cues)
  alone = transcript(cues.filter(cue => cue.name != "eli"))

  expect sent_to(["sam", "eve"], overheard) == sent_to(["sam", "eve"], alone)
  expect overheard.has("eli < LISTEN 1 sam") and alone.any(line => line.contains("ENDED 1"))
}

test "WHO doesn't tell a second marker from an examiner who is only in line" (moves: Moves)
    with scenarios {
  askers: List<Str> = ["sam", "sue", "eve"]
  asking = all_send(askers, "WHO")
  cues = interview_cues(1, 70, 60, moves + [:student_ends, :examiner_marks, :second_marks])
  rest = asking + cues[3..].flat_map(cue => [cue] + asking)

  // If Eli gets in line after Sam, he's too late to listen.
  (eve_joins, eli_joins, sam_joins) = (cues[0], cues[1], cues[2])
  overheard = transcript(dialing_cues() + [eve_joins, eli_joins, sam_joins] + rest)
  alone = transcript(dialing_cues() + [eve_joins, sam_joins, eli_joins] + rest)

  expect sent_to(askers, overheard) == sent_to(askers, alone)
  expect overheard.has("eli < LISTEN 1 sam") and not alone.has("eli < LISTEN 1 sam")
}

test "no line to a second marker or to another student depends on the first mark" (
  moves: Moves,
  drawn_marks: (Mark, Mark),
  makes_a_panel: Bool,
) with scenarios {
  // Drawn marks are often close together, so the two ends of the range are always tried too.
  extremes: (Mark, Mark) = (0, 100)
  marks = each(drawn_marks, extremes)

  // After three shared interviews, this one's second mark puts Eve and Eli on a panel.
  id = if makes_a_panel { 4 } else { 1 }
  var earlier = dialing_cues()
  for earlier_id in 1..id {
    earlier += interview_cues(earlier_id, 70, 60, [
      :student_ends,
      :examiner_marks,
      :second_marks,
      :second_cancels,
    ])
  }

  marking: List<Move> = [:student_ends, :examiner_marks, :second_asks, :second_asks_scale]
  all_moves = marking + moves + [:second_marks, :other_asks]

  // In one world, Eli's mark is the same as Eve's.
  one = transcript(earlier + interview_cues(id, marks.0, marks.0, all_moves))
  other = transcript(earlier + interview_cues(id, marks.1, marks.0, all_moves))

  expect sent_to(["eli", "sue"], one) == sent_to(["eli", "sue"], other)
  expect one.has("eli < ENDED {id}\nASSESS {id} sam")
  expect one.has("sam < RESULT {id} eve raw {marks.0}")
  expect other.has("sam < RESULT {id} eve raw {marks.1}")
}

// ## Recall

// What may happen to interview 1 that leaves Eli in line.
table Delay      | caller: Str | line: Str {
  student_ends   | "sam"       | "END 1"
  examiner_marks | "eve"       | "MARK 1 60"
  second_marks   | "eli"       | "MARK 1 50"
  second_skips   | "eli"       | "SKIP 1"
  second_pings   | "eli"       | "PING"
  second_redials | "eli"       | "HELLO"
}

type Delays = List<Delay> where it.size <= 5
type FrameCount = Int where 0 <= it <= 60  // Many more, and Eli would be cut off.

test "whatever a second marker was doing, a student who needs them can talk to them at once" (
  unread_frames: FrameCount,
  delays: Delays,
  is_over: Bool,
) with scenarios {
  with_second_marker(bystanders, () => {
    sound = "A".repeat(8_000)
    for _ in 0..unread_frames {
      _ = scenarios.write_bytes("sam", "VOICE 1 {sound}\n", 100ms)
      expect receive("eve") == "VOICE 1 student {sound}"
    }

    if is_over { end(1, "sam", "eve") }
    set_disk_fault(:slow(1m), optional: true)
    for delay in delays {
      if delay is :second_redials {
        close("eli")
        dial_in(["eli"])
        expect send("eli", "READY") == "OK"
      } else {
        _ = send(delay.caller, delay.line)
      }
    }

    expect send("sue", "READY\nSAY 2 Hello") == "OK\nINTERVIEW 2 eli"
    heard = receive("eli")
    expect heard.contains("INTERVIEW 2 sue\nSAY 2 student Hello")
    expect heard.size < 96 << 10  // The simulated network itself holds 64 KB.
    expect send("eli", "SAY 2 Welcome") == ""
    expect receive("sue") == "SAY 2 examiner Welcome"
  })
}

// ## Any order of events
// A model that knows only what each caller has asked for and been told.

type Step =
  | join(Person)
  | cancel(Person)
  | end(Person)
  | settle(Person)  // marks or skips
  | hang_up(Person)

type Model {
  students_in_line: List<Name> = [],
  examiners_in_line: Set<Name> = Set(),
  speaking: Map<Name, Int> = Map(),
  listening: Map<Name, Int> = Map(),
  owing: Map<Name, Int> = Map(),
  second_markers: Set<(Name, Int)> = Set(),  // everyone who has ever been one
  students: Map<Int, Name> = Map(),          // by interview
  hung_up: Set<Name> = Set(),
  last_id: Int = 0,
}

fn Model.hear(edit self, notices: [Notice]) {
  for Notice { to, event } in notices {
    match event {
      :interview(id, _) => {
        if to.starts_with("s") {
          expect @students_in_line.remove(0) == to
          @students[id] = to
        } else {
          expect @examiners_in_line.has(to)
        }

        expect not @listening.has(to) and not @owing.has(to)
        @examiners_in_line.swap_remove(to)
        @speaking[to] = id
        @last_id = id
      }
      :listen(id, _) => {
        expect id == @last_id and @examiners_in_line.has(to)
        expect not @listening.has(to) and not @owing.has(to)
        @listening[to] = id
        @second_markers.add((to, id))
      }
      :recalled(id) => expect (@listening.swap_remove(to) else @owing.swap_remove(to)) == id
      :ended(id) => expect (@listening.swap_remove(to) else @speaking.swap_remove(to)) == id
      :assess(id, _) => @owing[to] = id
    }
  }
}

fn Model.leave_line(edit self, name: Name) {
  @students_in_line.retain(other => other != name)
  if @examiners_in_line.has(name) { @owing.swap_remove(name) }
  @examiners_in_line.swap_remove(name)
  @listening.swap_remove(name)
}

fn take_step(edit board: Switchboard, edit model: Model, step: Step) {
  match step {
    :join(person) => {
      name = person.name
      role: terms.Role = if name.starts_with("s") { :student } else { :examiner }
      model.hung_up.swap_remove(name)
      notices = board.join(Caller { name, role }, (_, idle) => Size.of(idle.size - 1))
      if role is :student {
        model.students_in_line.push(name)
      } else {
        model.examiners_in_line.add(name)
      }

      model.hear(notices)
    }
    :cancel(person) => {
      board.cancel(person.name)
      model.leave_line(person.name)
    }
    :end(person) =>
      model.hear(board.end(person.name, model.speaking.get(person.name) else model.last_id))
    :settle(person) =>
      board.settle(person.name, model.owing.swap_remove(person.name) else model.last_id)
    :hang_up(person) => {
      model.hung_up.add(person.name)
      model.leave_line(person.name)
      model.hear(board.hang_up(person.name))
    }
  }
}

test "what callers have been told always matches what they can do" (steps: List<Step>) {
  var board = Switchboard(0), model = Model {}

  // Random steps seldom reach an interview with a second marker, so start from one.
  opening: List<Step> = [:join(:eve), :join(:eli), :join(:ed), :join(:sam)]
  for step in opening + steps {
    take_step(edit board, edit model, step) catch _ {}
    expect model.students_in_line.is_empty() or model.examiners_in_line.is_empty()

    for person in Person.all {
      for id in 1..=model.last_id { check_caller(board, model, person.name, id) }
    }

    check_who(board, model)
  }
}

fn check_caller(board: Switchboard, model: Model, name: Name, id: Int) {
  expect (board.mark_due(name, id) is not none) == (model.owing.get(name) == id)

  audience = board.audience(name, id) catch _ {
    expect model.speaking.get(name) != id
    return
  }

  expect model.speaking.get(name) == id and not model.second_markers.has((name, id))
  present = Person.all.map(person => Text(person.name)).filter(other => {
    other != name and (model.speaking.get(other) == id or model.listening.get(other) == id)
  })

  expect audience.sorted() == present.sorted()
}

const examiners_by_name: List<Name> = ["ed", "eli", "eve"]

fn check_who(board: Switchboard, model: Model) {
  on_call = Set.of(examiners_by_name.filter(name => not model.hung_up.has(name)))
  askers = ["sam", "sue", "sid"].map(name => Caller { name, role: :student })
    + examiners_by_name.map(name => Caller { name, role: :examiner })
    + [Caller { name: "max", role: :manager }]
  for asker in askers {
    expect protocol.report_lines(who.report(board, on_call, asker)) == model.answer_who(asker.name)
  }
}

fn Model.answer_who(self, asker: Name) -> Text {
  var lines = ""
  for name in examiners_by_name {
    is_hidden = @examiners_in_line.has(name) and asker != "max" and asker != name
    if @speaking.get(name) is some(id) {
      lines.add("DUTY {name} busy{@details(asker, id)}\n")
    } else if @owing.get(name) is some(id) and not is_hidden {
      state = if @hung_up.has(name) { "away" } else { "marking" }
      lines.add("DUTY {name} {state}{@details(asker, id)}\n")
    } else if @examiners_in_line.has(name) {
      lines.add("DUTY {name} free\n")
    } else if not @hung_up.has(name) {
      lines.add("DUTY {name} resting\n")
    }
  }

  lines.add("WAITING {@students_in_line.size}")
  for ahead, student in @students_in_line {
    if student == asker { lines.add(" place {ahead + 1}") }
  }

  lines + "\n"
}

fn Model.details(self, asker: Name, id: Int) -> Text {
  student = @students.get(id) else panic("the student is told of every interview")
  if asker == "max" { " {id} {student}" } else { "" }
}
