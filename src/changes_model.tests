// Compares the whole relay with a plain model, over any order of interviews, changes and restarts.
import server/scenarios
import ./protocol
import ./scale { Scale, SharedInterview }
import ./scenes { dial_in, hello, receive, restart, send, share, with_server }
import ./terms { Mark }

with scenarios

type Examiner = eve | eli | ed

// Marks are few, so that a correction often repeats one or undoes one.
type Grade = Int where 0 <= it <= 2
fn mark_of(grade: Grade) -> Mark { [7, 60, 100][grade] }

type Id = Int where 1 <= it <= 7

type Step =
  | interview(Examiner, Grade, Examiner, Grade)  // It's shared if the examiners differ.
  | correct(Id, Examiner, Grade)
  | exclude(Id)
  | include(Id)
  | restart

// With more, two examiners could have so much evidence that they'd stop sharing interviews.
type Steps = List<Step> where it.size <= 8

data Marking { examiner: Text, given: Mark, counted: Mark }
data Entry { id: Int, markings: List<Marking>, is_excluded: Bool = false, changes: List<Text> = [] }

fn Entry.is_on_scale(self) -> Bool { @markings.size == 2 and not @is_excluded }

fn Entry.marked_line(self) -> Text {
  marks = @markings.map(marking => "{marking.examiner} {marking.counted}").join(" second ")
  "MARKED {@id} sam {marks}" + if @is_excluded { " excluded" } else { "" }
}

fn Entry.result_line(self, scale: Scale) -> Text {
  Marking { examiner, given, counted } = @markings[0]
  adjustment = scale.adjust(examiner, counted).map(it => " adjusted {it.mark} among {it.among}")
  was = if counted == given { "" } else { " was {given}" }
  "RESULT {@id} {examiner} raw {counted}{adjustment else ""}{was}"
}

type Model { entries: List<Entry> = [] }

// The scale as it would be had the corrected marks been given, and the excluded interviews never
// shared.
fn Model.scale(self) -> Scale {
  Scale(@entries.filter(Entry.is_on_scale).map(entry => SharedInterview {
    examiner: entry.markings[0].examiner,
    mark: entry.markings[0].counted,
    second_marker: entry.markings[1].examiner,
    second_mark: entry.markings[1].counted,
  }))
}

fn Model.results(self) -> List<Text> {
  scale = @scale()
  @entries.map(entry => entry.result_line(scale))
}

// This and `set_excluded` return the manager's reply.
fn Model.correct(edit self, id: Int, examiner: Str, mark: Mark) -> Text {
  edit entry = @entries.get(id - 1) else return "ERR no_mark"
  edit marking = entry.markings.first_where(it => it.examiner == examiner) else return "ERR no_mark"
  if replace(edit marking.counted, mark) != mark {
    entry.changes.push("CORRECTED {examiner} {mark} by max Why")
  }

  "OK"
}

fn Model.set_excluded(edit self, id: Int, is_excluded: Bool) -> Text {
  edit entry = @entries.get(id - 1) else return "ERR no_mark"
  if entry.markings.size < 2 { return "ERR not_shared" }
  if replace(edit entry.is_excluded, is_excluded) != is_excluded {
    entry.changes.push(if is_excluded { "EXCLUDED by max Why" } else { "INCLUDED by max Why" })
  }

  "OK"
}

fn Model.interview(edit self, markers: [(Examiner, Grade)]) {
  id = @entries.size + 1
  markings = markers.map(((examiner, grade)) => {
    Marking { examiner: examiner.name, given: mark_of(grade), counted: mark_of(grade) }
  })

  first = markings[0]
  if markings.get(1) is some(second) {
    share(id, first.examiner, first.given, second.examiner, second.given)
  } else {
    expect send(first.examiner, "READY") == "OK"
    expect send("sam", "READY\nEND {id}").ends_with("ENDED {id}")
    expect send(first.examiner, "MARK {id} {first.given}").ends_with("OK")
  }

  _ = receive("sam")
  @entries.push(Entry { id, markings })
}

fn Model.restart(self) {
  restart(:power_cut, ["sam", "eve", "eli", "ed", "max"])
  dial_in(["eve", "eli", "ed", "max"])
  expect hello("sam") == "WELCOME sam student\n" + @results().join("\n")
}

fn Model.play(edit self, step: Step) {
  before = copy self
  match step {
    :interview(a, grade, b, _) if a == b => return @interview([(a, grade)])
    :interview(a, grade, b, second_grade) => return @interview([(a, grade), (b, second_grade)])
    :restart => return @restart()
    :correct(id, examiner, grade) => {
      reply = @correct(id, examiner.name, mark_of(grade))
      expect send("max", "CORRECT {id} {examiner.name} {mark_of(grade)} Why") == reply
    }
    :exclude(id) => expect send("max", "EXCLUDE {id} Why") == @set_excluded(id, true)
    :include(id) => expect send("max", "INCLUDE {id} Why") == @set_excluded(id, false)
  }

  // Sam is sent a result if its mark was corrected, or if it gained or lost its adjustment.
  var news = List<Text>()
  earlier = before.results()
  for at, line in @results() {
    is_corrected = @entries[at].markings[0] != before.entries[at].markings[0]
    if is_corrected or line.contains("adjusted") != earlier[at].contains("adjusted") {
      news.push(line)
    }
  }

  expect receive("sam") == news.join("\n")
  for examiner in Examiner.all { expect receive(examiner.name) == "" }
}

fn expect_list(name: Str, request: Str, lines: [Text]) {
  expect send(name, request) == (lines + ["OK"]).join("\n")
}

fn Model.check(self) {
  expect_list("sam", "RESULTS", @results())
  expect_list("max", "SCALE", @scale().standings().map(protocol.standing_line))

  by_eli = @entries.filter(entry => entry.markings.any(marking => marking.examiner == "eli"))
  expect_list("max", "MARKS eli", by_eli.map(Entry.marked_line))

  far_apart = @entries.filter(entry => {
    entry.is_on_scale() and (Int(entry.markings[0].counted) - entry.markings[1].counted).abs() >= 53
  })

  expect_list("max", "GAPS 53", far_apart.map(Entry.marked_line))
}

test "whatever a manager changes, the lists, the results and the scale are those of a plain model" (
  steps: Steps,
) {
  with_server(() => {
    dial_in(["sam", "eve", "eli", "ed", "max"])
    var model = Model {}

    // Random steps seldom make a panel.
    opening = List.filled(4, Step.interview(:eve, 2, :eli, 1))
    for step in opening + steps {
      model.play(step)
      model.check()
    }

    for entry in model.entries {
      given = entry.markings.map(marking => "GIVEN {marking.examiner} {marking.given}")
      expect_list("max", "HISTORY {entry.id}", given + entry.changes)
    }
  })
}
