// Tests of the switchboard by itself. second_markers.tests has scenes of the whole relay.
import ./cues { Person }
import ./protocol
import ./who

// ## Who is next

// Returns the examiner of any interview that this begins. The first idle examiner listens to it.
fn get_in_line(edit board: Switchboard, name: Str) -> Name? {
  role: terms.Role = if name.starts_with("s") { :student } else { :examiner }
  notices = board.join(Caller { name, role }, (_, idle) => if idle.is_empty() { none } else { 0 })
  for Notice { to, event } in notices {
    if to == name and event is :interview(_, partner) { return partner }
  }

  none
}

// Interviews 1, 2 and 3 are under way, and e2, e4 and e6 are listening to them.
fn board_with_three_listeners() -> Switchboard {
  var board = Switchboard(0)
  for name in ["e1", "e2", "s1", "e3", "e4", "s2", "e5", "e6", "s3"] {
    _ = get_in_line(edit board, name)
  }

  board
}

test "the latest listener is recalled first, and one who is deciding on a mark is recalled last" {
  var board = board_with_three_listeners()
  _ = board.end("s3", 3)
  expect get_in_line(edit board, "s4") == "e4"
  expect get_in_line(edit board, "s5") == "e2"
  expect get_in_line(edit board, "s6") == "e6"
  expect get_in_line(edit board, "s7") is none
}

test "a second marker keeps their place in line" {
  var board = board_with_three_listeners()
  _ = get_in_line(edit board, "e7")
  _ = board.end("s1", 1)
  board.settle("e2", 1)
  expect get_in_line(edit board, "s4") == "e2"
}

// ## Any order of events
// A model that knows only what each caller has asked for and been told.

type Step =
  | join(Person)
  | cancel(Person)
  | end(Person)
  | settle(Person)  // marks or skips
  | hang_up(Person)

type Model {
  students_in_line: List<Name> = [],
  examiners_in_line: Set<Name> = Set(),
  speaking: Map<Name, Int> = Map(),
  listening: Map<Name, Int> = Map(),
  owing: Map<Name, Int> = Map(),
  second_markers: Set<(Name, Int)> = Set(),  // everyone who has ever been one
  students: Map<Int, Name> = Map(),          // by interview
  hung_up: Set<Name> = Set(),
  last_id: Int = 0,
}

fn Model.hear(edit self, notices: [Notice]) {
  for Notice { to, event } in notices {
    match event {
      :interview(id, _) => {
        if to.starts_with("s") {
          expect @students_in_line.remove(0) == to
          @students[id] = to
        } else {
          expect @examiners_in_line.has(to)
        }

        expect not @listening.has(to) and not @owing.has(to)
        @examiners_in_line.swap_remove(to)
        @speaking[to] = id
        @last_id = id
      }
      :listen(id, _) => {
        expect id == @last_id and @examiners_in_line.has(to)
        expect not @listening.has(to) and not @owing.has(to)
        @listening[to] = id
        @second_markers.add((to, id))
      }
      :recalled(id) => expect (@listening.swap_remove(to) else @owing.swap_remove(to)) == id
      :ended(id) => expect (@listening.swap_remove(to) else @speaking.swap_remove(to)) == id
      :assess(id, _) => @owing[to] = id
    }
  }
}

fn Model.leave_line(edit self, name: Name) {
  @students_in_line.retain(other => other != name)
  if @examiners_in_line.has(name) { @owing.swap_remove(name) }
  @examiners_in_line.swap_remove(name)
  @listening.swap_remove(name)
}

fn take_step(edit board: Switchboard, edit model: Model, step: Step) {
  match step {
    :join(person) => {
      name = person.name
      role: terms.Role = if name.starts_with("s") { :student } else { :examiner }
      model.hung_up.swap_remove(name)
      notices = board.join(Caller { name, role }, (_, idle) => Size.of(idle.size - 1))
      if role is :student {
        model.students_in_line.push(name)
      } else {
        model.examiners_in_line.add(name)
      }

      model.hear(notices)
    }
    :cancel(person) => {
      board.cancel(person.name)
      model.leave_line(person.name)
    }
    :end(person) =>
      model.hear(board.end(person.name, model.speaking.get(person.name) else model.last_id))
    :settle(person) =>
      board.settle(person.name, model.owing.swap_remove(person.name) else model.last_id)
    :hang_up(person) => {
      model.hung_up.add(person.name)
      model.leave_line(person.name)
      model.hear(board.hang_up(person.name))
    }
  }
}

test "what callers have been told always matches what they can do" (steps: List<Step>) {
  var board = Switchboard(0), model = Model {}

  // Random steps seldom reach an interview with a second marker, so start from one.
  opening: List<Step> = [:join(:eve), :join(:eli), :join(:ed), :join(:sam)]
  for step in opening + steps {
    take_step(edit board, edit model, step) catch _ {}
    expect model.students_in_line.is_empty() or model.examiners_in_line.is_empty()

    for person in Person.all {
      for id in 1..=model.last_id { check_caller(board, model, person.name, id) }
    }

    check_who(board, model)
  }
}

fn check_caller(board: Switchboard, model: Model, name: Name, id: Int) {
  expect (board.mark_due(name, id) is not none) == (model.owing.get(name) == id)

  audience = board.audience(name, id) catch _ {
    expect model.speaking.get(name) != id
    return
  }

  expect model.speaking.get(name) == id and not model.second_markers.has((name, id))
  present = Person.all.map(person => Text(person.name)).filter(other => {
    other != name and (model.speaking.get(other) == id or model.listening.get(other) == id)
  })

  expect audience.sorted() == present.sorted()
}

const examiners_by_name: List<Name> = ["ed", "eli", "eve"]

fn check_who(board: Switchboard, model: Model) {
  on_call = Set.of(examiners_by_name.filter(name => not model.hung_up.has(name)))
  askers = ["sam", "sue", "sid"].map(name => Caller { name, role: :student })
    + examiners_by_name.map(name => Caller { name, role: :examiner })
    + [Caller { name: "max", role: :manager }]
  for asker in askers {
    expect protocol.report_lines(who.report(board, on_call, asker)) == model.answer_who(asker.name)
  }
}

fn Model.answer_who(self, asker: Name) -> Text {
  var lines = ""
  for name in examiners_by_name {
    is_hidden = @examiners_in_line.has(name) and asker != "max" and asker != name
    if @speaking.get(name) is some(id) {
      lines.add("DUTY {name} busy{@details(asker, id)}\n")
    } else if @owing.get(name) is some(id) and not is_hidden {
      state = if @hung_up.has(name) { "away" } else { "marking" }
      lines.add("DUTY {name} {state}{@details(asker, id)}\n")
    } else if @examiners_in_line.has(name) {
      lines.add("DUTY {name} free\n")
    } else if not @hung_up.has(name) {
      lines.add("DUTY {name} resting\n")
    }
  }

  lines.add("WAITING {@students_in_line.size}")
  for ahead, student in @students_in_line {
    if student == asker { lines.add(" place {ahead + 1}") }
  }

  lines + "\n"
}

fn Model.details(self, asker: Name, id: Int) -> Text {
  student = @students.get(id) else panic("the student is told of every interview")
  if asker == "max" { " {id} {student}" } else { "" }
}
