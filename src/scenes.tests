// Helpers for scenes, which run the real main on a simulated network, disk and clock.
import server/listener
import server/scenarios { write_bytes }
import ./main
import ./talk

pub fn token_of(name: Str) -> Text { "{name}-0123456789abcdef" }

pub fn roster_line(name: Str, role: Int) -> Text { "{name} {role} {token_of(name)}\n" }

// The students' names begin with S, the examiners' with E, and the manager's with M.
pub fn roster() -> Text {
  students = ["sam", "sue", "sid"].map(name => roster_line(name, 1))
  examiners = ["eve", "eli", "emma", "ed"].map(name => roster_line(name, 2))
  students.join("") + examiners.join("") + roster_line("max", 3)
}

// Replaces an examiner's line in the first roster, and waits for that to take effect.
pub fn relist(examiner: Str, line: Str) {
  change_roster(roster().replace(roster_line(examiner, 2), line))
}

pub fn change_roster(text: Str) {
  scenarios.write_file("roster", text)
  scenarios.wait(3s)
}

pub fn with_server(scene: fn()) {
  scenarios.run(
    main.main,
    settings: ["--listen", "127.0.0.1:8090", "--roster", "roster"],
    files: [("roster", roster().bytes)],
    scene,
  )
}

// Takes calls as main does, for a scene that needs a main of its own.
pub fn serve(background: concurrent fn()) {
  expect listener.serve(
    "127.0.0.1",
    8090,
    talk.options,
    _ => {},
    connection => talk.handle_connection(edit connection),
    talk.send_goodbye,
    background,
  )
}

// Sends a line on the named connection, and returns what arrives, without its last line break.
pub fn send(connection: Str, line: Str) -> Text { exchange(connection, "{line}\n") }

pub fn receive(connection: Str) -> Text { exchange(connection, "") }

fn exchange(connection: Str, text: Str) -> Text {
  write_bytes(connection, text, 1s).bytes().utf8_lossy().trim_end()
}

// Each caller's connection has their name.
pub fn hello(name: Str) -> Text { send(name, "HELLO {token_of(name)}") }

pub fn dial_in(names: [Str]) {
  for name in names { expect hello(name).starts_with("WELCOME {name} ") }
}

// Puts the examiner in line and then the student, which has to begin the interview with this id.
pub fn begin(id: Int, student: Str, examiner: Str) {
  expect send(examiner, "READY") == "OK"
  expect send(student, "READY") == "OK\nINTERVIEW {id} {examiner}"
  expect receive(examiner) == "INTERVIEW {id} {student}"
}

// The examiner ends the interview, and then owes its mark.
pub fn end(id: Int, student: Str, examiner: Str) {
  expect send(examiner, "END {id}") == "OK\nENDED {id}\nASSESS {id} {student}"
  expect receive(student) == "ENDED {id}"
}

// Runs a whole interview with Sam, which has no second marker.
pub fn mark_alone(id: Int, examiner: Str, mark: Int) {
  begin(id, "sam", examiner)
  end(id, "sam", examiner)
  expect send(examiner, "MARK {id} {mark}") == "OK"
  expect receive("sam") == "RESULT {id} {examiner} raw {mark}"
}

// Runs a whole interview, in which two examiners who aren't in line each give a mark. It leaves the
// student's results unread.
pub fn share(
  id: Int,
  examiner: Str,
  mark: Int,
  second_marker: Str,
  second_mark: Int,
  student: Str = "sam",
) {
  for name in [examiner, second_marker] { expect send(name, "READY") == "OK" }
  expect send(student, "READY\nEND {id}").contains("ENDED {id}")
  expect receive(examiner).ends_with("ASSESS {id} {student}")
  expect receive(second_marker) == "LISTEN {id} {student}\nENDED {id}\nASSESS {id} {student}"
  expect send(examiner, "MARK {id} {mark}") == "OK"
  expect send(second_marker, "MARK {id} {second_mark}\nCANCEL") == "OK\nOK"
}

// The results of these interviews, which all end alike.
pub fn results(ids: [Int], ending: Str) -> Text { ids.map(id => "RESULT {id} {ending}").join("\n") }

// A line that a caller sends. A bare "HELLO" dials in, after hanging up any earlier call. If the
// name is "roster", the line is that file's new text.
pub data Cue { name: Text, line: Text }

// Plays the cues on a new server, and returns all that each caller is sent after each one.
pub fn transcript(cues: [Cue]) -> List<Text> {
  var lines = List<Text>(), connected = Set<Text>()
  with_server(() => {
    for Cue { name, line } in cues {
      if line == "HELLO" and not connected.add(name) { scenarios.close(name) }
      reply = if name == "roster" {
        change_roster(line)
        ""
      } else if line == "HELLO" {
        hello(name)
      } else {
        send(name, line)
      }

      for other in connected {
        heard = if other == name { reply } else { receive(other) }
        if not heard.is_empty() { lines.push("{other} < {heard}") }
      }
    }
  })

  lines
}
