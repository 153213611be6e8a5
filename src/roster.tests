// Scenes about which rosters take effect.
import server/scenarios { checkpoint, send_sigterm, start, wait, write_file }
import ./scenes {
  begin, change_roster, dial_in, hello, mark_alone, receive, roster_line, send, token_of,
  with_mark_due, with_server,
}
import ./terms { Role }

with scenarios

const other_token = "another-0123456789abcdef"

// Puts a roster in place for five seconds, and returns what the relay logged about it.
fn log_after(text: Str) -> Text {
  since = checkpoint()
  write_file("roster", text)
  wait(5s)
  since.log_lines().join("\n")
}

// Restarts the relay on a roster that it has to refuse, and returns its log.
fn refusal_of(text: Str) -> Text {
  send_sigterm()
  write_file("roster", text)
  since = checkpoint()
  start([])
  expect since.exit_codes() == [2]
  since.log_lines().join("\n")
}

test "a roster with a second Sam is ignored until he's renamed" {
  with_server(() => {
    dial_in(["sam", "eve"])
    mark_alone(1, "eve", 70)
    begin(2, "sam", "eve")
    log = log_after(scenes.roster() + "sam 1 {other_token}\n" + roster_line("sal", 1))
    expect log.contains("sam") and not log.contains("0123456789abcdef")
    for token in [other_token, token_of("sal")] {
      expect send(token, "HELLO {token}") == "BYE denied"
    }

    expect send("sam", "SAY 2 Hello") == ""
    expect send("eve", "SAY 2 Go on") == "SAY 2 student Hello"
    expect receive("sam") == "SAY 2 examiner Go on"

    change_roster(scenes.roster() + "sam2 1 {other_token}\n" + roster_line("sal", 1))
    expect hello("sal") == "WELCOME sal student"
    expect send("sam2", "HELLO {other_token}\nRESULTS") == "WELCOME sam2 student\nOK"
  })
}

test "names that differ only in case are two people" {
  with_server(() => {
    send_sigterm()
    write_file("roster", scenes.roster() + roster_line("Sam", 1))
    start([])
    dial_in(["sam", "Sam", "eve"])
    mark_alone(1, "eve", 70)
    expect send("Sam", "RESULTS") == "OK"
  })
}

test "a roster with a student called Eve, or with nobody, costs Sam no mark" {
  with_mark_due(() => {
    slips: List<(Text, Text)> = [
      (scenes.roster() + "eve 1 {other_token}\n", "ignored, since eve"),
      ("\n", "ignored, since it lists nobody"),
      ("# spring term\n", "ignored, since it lists nobody"),
    ]

    for (text, complaint) in slips {
      log = log_after(text)
      expect receive("sam") == "" and receive("eve") == ""
      expect log.contains("reload: failed") and log.contains(complaint)
    }

    expect send("eve", "MARK 1 70") == "OK"
    expect receive("sam") == "RESULT 1 eve raw 70"
  })
}

test "the relay doesn't start on a roster that repeats a name" {
  with_server(() => {
    name = each("sam", "eve")
    log = refusal_of(scenes.roster() + "{name} 1 {other_token}\n")
    expect log.contains(name) and not log.contains("0123456789abcdef")
  })
}

test "the relay doesn't start on a roster that lists nobody, but one caller is enough" {
  with_server(() => {
    expect refusal_of(each("", "\n", "# spring term\n")).contains("lists nobody")
    write_file("roster", "# spring term\n\n" + roster_line("max", 3))
    start([])
    dial_in(["max"])
  })
}

test "a bad line that begins with a token doesn't put it in the log, even if it's repeated" {
  with_server(() => {
    line = other_token + each("\n", " sam 1\n")
    log = log_after(scenes.roster() + line + line)
    expect log.contains("reload: failed") and not log.contains(other_token)
  })
}

// ## Any roster

type Person = sam | eve | sal
type RoleNumber = Int where 0 <= it <= 4

// The ways to write a line. NAME, ROLE and TOKEN stand for its three parts.
table Layout | pattern: Str              | is_entry: Bool {
  plain      | "NAME ROLE TOKEN\n"       | true
  spaced     | " \tNAME\t ROLE  TOKEN\n" | true
  windows    | "NAME ROLE TOKEN\r\n"     | true
  comment    | "#NAME ROLE TOKEN\n"      | false
  remark     | "  # NAME ROLE TOKEN\n"   | false
  blank      | " \r\n"                   | false
}

// A person has two tokens to choose from, so one line may repeat all of another.
data Line { person: Person, role: RoleNumber, is_new_token: Bool, layout: Layout }

type Lines = List<Line> where it.size <= 4

fn Line.token(self) -> Text {
  token_of(if @is_new_token { "new-{@person}" } else { @person.name })
}

fn Line.text(self) -> Text {
  @layout.pattern
    .replace("NAME", @person.name)
    .replace("ROLE", "{@role}")
    .replace("TOKEN", @token())
}

// What this line's token gets from a relay whose roster has these entries.
fn Line.greeting(self, entries: [Line]) -> Text {
  entry = entries.first_where(it => it.token() == @token()) else return "BYE denied"
  role = Role.all.first_where(it => it.number == entry.role) else return "BYE denied"
  "WELCOME {entry.person.name} {role.name}"
}

test "a roster takes effect just if it lists someone, and nobody twice, and else the log says why" (
  lines: Lines,
  has_byte_order_mark: Bool,
) {
  text = (if has_byte_order_mark { "\u{feff}" } else { "" }) + lines.map(Line.text).join("")
  entries = lines.filter(line => line.layout.is_entry)
  repeated = Person.all.filter(person => entries.count(entry => entry.person == person) > 1)
  is_good = repeated.is_empty() and entries.any(entry => 1 <= entry.role <= 3)
  first_entries = [(Person.sam, 1), (Person.eve, 2)].map(((person, role)) => Line {
    person,
    role,
    is_new_token: false,
    layout: :plain,
  })

  with_server(() => {
    dial_in(["sue"])
    log = log_after(text)
    expect send("sue", "PING") == if is_good { "BYE denied" } else { "OK" }
    in_force = if is_good { entries } else { first_entries }
    for at, line in lines {
      expect send("call {at}", "HELLO {line.token()}") == line.greeting(in_force)
    }

    if is_good { return }
    for said in [log, refusal_of(text)] {
      expect if repeated.is_empty() {
        said.contains(if text.is_empty() and said == log { "is empty" } else { "lists nobody" })
      } else {
        repeated.any(person => said.contains(person.name))
      }

      expect not said.contains("0123456789abcdef")
    }
  })
}
