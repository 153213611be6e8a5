// Helpers for scenes that play the same lines in two worlds, and compare what callers are sent.
import server/scenarios
import ./scenes { change_roster, hello, receive, send, with_server }

// A line that a caller sends. A bare "HELLO" dials in, after hanging up any earlier call. If the
// name is "roster", the line is that file's new text.
pub data Cue { name: Text, line: Text }

// Plays the cues on a new server, and returns all that each caller is sent after each one.
pub fn transcript(cues: [Cue]) -> List<Text> {
  var lines = List<Text>(), connected = Set<Text>()
  with_server(() => {
    for Cue { name, line } in cues {
      if line == "HELLO" and not connected.add(name) { scenarios.close(name) }
      reply = if name == "roster" {
        change_roster(line)
        ""
      } else if line == "HELLO" {
        hello(name)
      } else {
        send(name, line)
      }

      for other in connected {
        heard = if other == name { reply } else { receive(other) }
        if not heard.is_empty() { lines.push("{other} < {heard}") }
      }
    }
  })

  lines
}

// Has each of these callers send the line.
pub fn all_send(names: [Str], line: Str) -> List<Cue> { names.map(name => Cue { name, line }) }

// ## Generated cues

pub table Person | role: Int {
  sam            | 1
  sue            | 1
  sid            | 1
  eve            | 2
  eli            | 2
  ed             | 2
}

pub table Action | line: Str {
  ready          | "READY"
  cancel         | "CANCEL"
  speak          | "SAY 1 Hi"
  end            | "END 1"
  mark           | "MARK 1 50"
  skip           | "SKIP 1"
  redial         | "HELLO"
}

pub fn cue_of(person: Person, action: Action) -> Cue {
  Cue { name: person.name, line: action.line }
}

// Random actions seldom reach an interview with a second marker, so they can start from one.
pub fn opening_cues(has_interview: Bool) -> List<Cue> {
  if has_interview { all_send(["eve", "eli", "sam"], "READY") } else { [] }
}
