// Helpers for scenes, which run the real main on a simulated network, disk and clock.
import server/listener
import server/scenarios { main_host, set_disk_fault, write_bytes }
import ./main
import ./talk

pub fn token_of(name: Str) -> Text { "{name}-0123456789abcdef" }

pub fn roster_line(name: Str, role: Int) -> Text { "{name} {role} {token_of(name)}\n" }

// The students' names begin with S, the examiners' with E, and the manager's with M.
pub fn roster() -> Text {
  students = ["sam", "sue", "sid"].map(name => roster_line(name, 1))
  examiners = ["eve", "eli", "emma", "ed"].map(name => roster_line(name, 2))
  students.join("") + examiners.join("") + roster_line("max", 3)
}

// Replaces an examiner's line in the first roster, and waits for that to take effect.
pub fn relist(examiner: Str, line: Str) {
  change_roster(roster().replace(roster_line(examiner, 2), line))
}

pub fn change_roster(text: Str) {
  scenarios.write_file("roster", text)
  scenarios.wait(3s)
}

pub fn with_server(scene: fn()) {
  scenarios.run(
    main.main,
    settings: ["--listen", "127.0.0.1:8090", "--roster", "roster"],
    files: [("roster", roster().bytes)],
    scene,
  )
}

// Takes calls as main does, for a scene that needs a main of its own.
pub fn serve(background: concurrent fn()) {
  expect listener.serve(
    "127.0.0.1",
    8090,
    talk.options,
    _ => {},
    connection => talk.handle_connection(edit connection),
    talk.send_goodbye,
    background,
  )
}

// Sends a line on the named connection, and returns what arrives, without its last line break.
pub fn send(connection: Str, line: Str) -> Text { exchange(connection, "{line}\n") }

pub fn receive(connection: Str) -> Text { exchange(connection, "") }

fn exchange(connection: Str, text: Str) -> Text {
  write_bytes(connection, text, 1s).bytes().utf8_lossy().trim_end()
}

// Each caller's connection has their name.
pub fn hello(name: Str) -> Text { send(name, "HELLO {token_of(name)}") }

pub fn dial_in(names: [Str]) {
  for name in names { expect hello(name).starts_with("WELCOME {name} ") }
}

// Puts the examiner in line and then the student, which has to begin the interview with this id.
pub fn begin(id: Int, student: Str, examiner: Str) {
  expect send(examiner, "READY") == "OK"
  expect send(student, "READY") == "OK\nINTERVIEW {id} {examiner}"
  expect receive(examiner) == "INTERVIEW {id} {student}"
}

// The examiner ends the interview, and then owes its mark.
pub fn end(id: Int, student: Str, examiner: Str) {
  expect send(examiner, "END {id}") == "OK\nENDED {id}\nASSESS {id} {student}"
  expect receive(student) == "ENDED {id}"
}

// Puts both examiners in line and then the student, which has to begin the interview with this id.
pub fn begin_shared(id: Int, student: Str, examiner: Str, second_marker: Str) {
  for name in [examiner, second_marker] { expect send(name, "READY") == "OK" }
  expect send(student, "READY") == "OK\nINTERVIEW {id} {examiner}"
  expect receive(examiner) == "INTERVIEW {id} {student}"
  expect receive(second_marker) == "LISTEN {id} {student}"
}

// The examiner ends the interview, and then both owe a mark.
pub fn end_shared(id: Int, student: Str, examiner: Str, second_marker: Str) {
  end(id, student, examiner)
  expect receive(second_marker) == "ENDED {id}\nASSESS {id} {student}"
}

// Runs the scene from the point at which Eve owes Sam the mark for interview 1.
pub fn with_mark_due(bystanders: [Str] = [], scene: fn()) {
  with_server(() => {
    dial_in(["sam", "eve"])
    dial_in(bystanders)
    begin(1, "sam", "eve")
    end(1, "sam", "eve")
    scene()
  })
}

// Runs the scene from the start of interview 1, between Sam and Eve, to which Eli is listening.
pub fn with_second_marker(bystanders: [Str] = [], scene: fn()) {
  with_server(() => {
    dial_in(["sam", "eve", "eli"])
    dial_in(bystanders)
    begin_shared(1, "sam", "eve", "eli")
    scene()
  })
}

// The same, from the point at which Eve and Eli both owe a mark.
pub fn with_both_marks_due(bystanders: [Str] = [], scene: fn()) {
  with_second_marker(bystanders, () => {
    end_shared(1, "sam", "eve", "eli")
    scene()
  })
}

// Runs a whole interview with Sam, which has no second marker.
pub fn mark_alone(id: Int, examiner: Str, mark: Int) {
  begin(id, "sam", examiner)
  end(id, "sam", examiner)
  expect send(examiner, "MARK {id} {mark}") == "OK"
  expect receive("sam") == "RESULT {id} {examiner} raw {mark}"
}

// Runs a whole interview, in which two examiners who aren't in line each give a mark. It discards
// what the student hadn't read, and leaves their new results unread.
pub fn share(
  id: Int,
  examiner: Str,
  mark: Int,
  second_marker: Str,
  second_mark: Int,
  student: Str = "sam",
) {
  _ = receive(student)
  begin_shared(id, student, examiner, second_marker)
  end_shared(id, student, examiner, second_marker)
  expect send(examiner, "MARK {id} {mark}") == "OK"
  expect send(second_marker, "MARK {id} {second_mark}\nCANCEL") == "OK\nOK"
}

// The results of these interviews, which all end alike.
pub fn results(ids: [Int], ending: Str) -> Text { ids.map(id => "RESULT {id} {ending}").join("\n") }

// The disk takes `good` more writes, syncs or truncates, and then fails `bad` of them.
pub fn break_disk(good: Int = 1, bad: Size = 10_000) {
  failures = List.filled_by(bad, at => if at == 0 { good } else { 0 })
  main_host().edit_disk(disk => { disk.failing_changes = failures })
}

pub fn mend_disk() {
  main_host().edit_disk(disk => {
    disk.failing_changes = []
    disk.false_sync_failures = 0
  })

  set_disk_fault(:ok, optional: true)
}

pub type Stop = signal | crash | power_cut

// Stops the relay, hangs up those callers, and starts it again on a disk that works.
pub fn restart(stop: Stop, callers: [Str]) {
  match stop {
    :signal => scenarios.send_sigterm()
    :crash => scenarios.kill()
    :power_cut => scenarios.power_loss()
  }

  for name in callers { scenarios.close(name) }
  mend_disk()
  scenarios.start([])
}
