// Scenes about who may dial in: which rosters take effect, and what a new one does to open calls.
import shared_state
import sockets
import server/listener
import server/saved_state
import server/scenarios { checkpoint, send_sigterm, start, wait, write_file }
import ./cues { Action, all_send, Cue, cue_of, opening_cues, Person, transcript }
import ./gradebook { database }
import ./relay
import ./scale { Scale }
import ./scenes {
  begin, change_roster, dial_in, hello, mark_alone, receive, roster_line, send, token_of,
  with_mark_due, with_server,
}

with scenarios

const other_token = "another-0123456789abcdef"

test "the roster says who a caller is" {
  with_server(() => {
    expect hello("sam") == "WELCOME sam student"
    expect hello("eve") == "WELCOME eve examiner"
    expect hello("max") == "WELCOME max manager"
    expect hello("stranger") == "BYE denied"
    expect send("sam", "BYE") == "BYE goodbye"
  })
}

test "names that differ only in case are two people" {
  with_server(() => {
    send_sigterm()
    write_file("roster", scenes.roster() + roster_line("Sam", 1))
    start([])
    dial_in(["sam", "Sam", "eve"])
    mark_alone(1, "eve", 70)
    expect send("Sam", "RESULTS") == "OK"
  })
}

// ## A roster that changes during a call

test "a change to the roster applies to calls that are open" {
  with_server(() => {
    dial_in(["sam", "eve", "eli"])
    write_file("roster", roster_line("eve", 1) + roster_line("eli", 2) + roster_line("new", 1))
    wait(3s)
    expect send("sam", "PING") == "BYE denied"
    expect send("eve", "PING") == "BYE denied"
    expect send("eli", "PING") == "OK"
    expect hello("new") == "WELCOME new student"
  })
}

test "an examiner who is in line hears nothing once they've lost their token or their role" {
  with_server(() => {
    dial_in(["sam", "eve", "eli"])
    for examiner in ["eve", "eli"] { expect send(examiner, "READY") == "OK" }
    write_file(
      "roster",
      scenes.roster().replace(roster_line("eli", 2), each("", roster_line("eli", 1))),
    )
    wait(3s)
    expect send("sam", "READY\nSAY 1 Hello") == "OK\nINTERVIEW 1 eve"
    expect receive("eli") == "BYE denied"
  })
}

test "a student isn't given an examiner who was taken off the roster while in line" {
  with_server(() => {
    dial_in(["sam", "eve", "eli"])
    for examiner in ["eve", "eli"] { expect send(examiner, "READY") == "OK" }
    write_file("roster", scenes.roster().replace(roster_line("eve", 2), ""))
    wait(3s)
    expect send("sam", "READY") == "OK\nINTERVIEW 1 eli"
    expect receive("eve") == "BYE denied"
  })
}

test "a call ends if its token is given to someone else" {
  with_server(() => {
    dial_in(["sam"])
    reassigned = "sam 1 {other_token}\nsue 1 {token_of("sam")}\n"
    write_file("roster", reassigned)
    wait(3s)
    expect send("sam", "RESULTS") == "BYE denied"
  })
}

// ## Bad rosters

// Puts a roster in place for five seconds, and returns what the relay logged about it.
fn log_after(text: Str) -> Text {
  since = checkpoint()
  write_file("roster", text)
  wait(5s)
  since.log_lines().join("\n")
}

// Restarts the relay on a roster that it has to refuse, and returns its log.
fn refusal_of(text: Str) -> Text {
  send_sigterm()
  write_file("roster", text)
  since = checkpoint()
  start([])
  expect since.exit_codes() == [2]
  since.log_lines().join("\n")
}

test "a roster that's empty or has a bad line changes nothing" {
  with_server(() => {
    dial_in(["sam"])
    write_file("roster", each("", roster_line("eve", 2) + "oops\n"))
    wait(10s)
    expect send("sam", "PING") == "OK"
    dial_in(["sue"])
  })
}

test "a roster that gives a name a second line is ignored, whatever role that line has" {
  with_server(() => {
    (name, role) = each(("sam", "student"), ("eve", "examiner"), ("max", "manager"))
    change_roster(scenes.roster() + "{name} {each(0..=4)} {other_token}\n")
    expect send("other", "HELLO {other_token}") == "BYE denied"
    expect hello(name) == "WELCOME {name} {role}"
  })
}

test "a roster with a second Sam is ignored until he's renamed" {
  with_server(() => {
    dial_in(["sam", "eve"])
    mark_alone(1, "eve", 70)
    begin(2, "sam", "eve")
    log = log_after(scenes.roster() + "sam 1 {other_token}\n" + roster_line("sal", 1))
    expect log.contains("sam") and not log.contains("0123456789abcdef")
    for token in [other_token, token_of("sal")] {
      expect send(token, "HELLO {token}") == "BYE denied"
    }

    expect send("sam", "SAY 2 Hello") == ""
    expect send("eve", "SAY 2 Go on") == "SAY 2 student Hello"
    expect receive("sam") == "SAY 2 examiner Go on"

    change_roster(scenes.roster() + "sam2 1 {other_token}\n" + roster_line("sal", 1))
    expect hello("sal") == "WELCOME sal student"
    expect send("sam2", "HELLO {other_token}\nRESULTS") == "WELCOME sam2 student\nOK"
  })
}

test "a roster with a student called Eve, or with nobody, costs Sam no mark" {
  with_mark_due(() => {
    slips: List<(Text, Text)> = [
      (scenes.roster() + "eve 1 {other_token}\n", "ignored, since eve"),
      ("\n", "ignored, since it lists nobody"),
      ("# spring term\n", "ignored, since it lists nobody"),
    ]

    for (text, complaint) in slips {
      log = log_after(text)
      expect receive("sam") == "" and receive("eve") == ""
      expect log.contains("reload: failed") and log.contains(complaint)
    }

    expect send("eve", "MARK 1 70") == "OK"
    expect receive("sam") == "RESULT 1 eve raw 70"
  })
}

test "the relay doesn't start on a roster that repeats a name" {
  with_server(() => {
    name = each("sam", "eve")
    log = refusal_of(scenes.roster() + "{name} 1 {other_token}\n")
    expect log.contains(name) and not log.contains("0123456789abcdef")
  })
}

test "the relay doesn't start on a roster that lists nobody, but one caller is enough" {
  with_server(() => {
    expect refusal_of(each("", "\n", "# spring term\n")).contains("lists nobody")
    write_file("roster", "# spring term\n\n" + roster_line("max", 3))
    start([])
    dial_in(["max"])
  })
}

test "a bad line that begins with a token doesn't put it in the log, even if it's repeated" {
  with_server(() => {
    line = other_token + each("\n", " sam 1\n")
    log = log_after(scenes.roster() + line + line)
    expect log.contains("reload: failed") and not log.contains(other_token)
  })
}

// ## Any roster

type Listed = sam | eve | sal
type RoleNumber = Int where 0 <= it <= 4

// The ways to write a line. NAME, ROLE and TOKEN stand for its three parts.
table Layout | pattern: Str              | is_entry: Bool {
  plain      | "NAME ROLE TOKEN\n"       | true
  spaced     | " \tNAME\t ROLE  TOKEN\n" | true
  windows    | "NAME ROLE TOKEN\r\n"     | true
  comment    | "#NAME ROLE TOKEN\n"      | false
  remark     | "  # NAME ROLE TOKEN\n"   | false
  blank      | " \r\n"                   | false
}

// A person has two tokens to choose from, so one line may repeat all of another.
data Line { person: Listed, role: RoleNumber, is_new_token: Bool, layout: Layout }

type Lines = List<Line> where it.size <= 4

fn Line.token(self) -> Text {
  token_of(if @is_new_token { "new-{@person}" } else { @person.name })
}

fn Line.text(self) -> Text {
  @layout.pattern
    .replace("NAME", @person.name)
    .replace("ROLE", "{@role}")
    .replace("TOKEN", @token())
}

// What this line's token gets from a relay whose roster has these entries.
fn Line.greeting(self, entries: [Line]) -> Text {
  entry = entries.first_where(it => it.token() == @token()) else return "BYE denied"
  role = Role.all.first_where(it => it.number == entry.role) else return "BYE denied"
  "WELCOME {entry.person.name} {role.name}"
}

test "a roster takes effect just if it lists someone, and nobody twice, and else the log says why" (
  lines: Lines,
  has_byte_order_mark: Bool,
) {
  text = (if has_byte_order_mark { "\u{feff}" } else { "" }) + lines.map(Line.text).join("")
  entries = lines.filter(line => line.layout.is_entry)
  repeated = Listed.all.filter(person => entries.count(entry => entry.person == person) > 1)
  is_good = repeated.is_empty() and entries.any(entry => 1 <= entry.role <= 3)
  first_entries = [(Listed.sam, 1), (Listed.eve, 2)].map(((person, role)) => Line {
    person,
    role,
    is_new_token: false,
    layout: :plain,
  })

  with_server(() => {
    dial_in(["sue"])
    log = log_after(text)
    expect send("sue", "PING") == if is_good { "BYE denied" } else { "OK" }
    in_force = if is_good { entries } else { first_entries }
    for at, line in lines {
      expect send("call {at}", "HELLO {line.token()}") == line.greeting(in_force)
    }

    if is_good { return }
    for said in [log, refusal_of(text)] {
      expect if repeated.is_empty() {
        said.contains(if text.is_empty() and said == log { "is empty" } else { "lists nobody" })
      } else {
        repeated.any(person => said.contains(person.name))
      }

      expect not said.contains("0123456789abcdef")
    }
  })
}

// ## A roster that changes while a caller signs in

// A call sets this option after its HELLO is accepted, and before it's given a line.
type RosterSwap { next: Frozen<Roster> }

RosterSwap is sockets.Sockets {
  fn set_option(
    self,
    socket: net.Conn,
    option: sockets.SocketOption,
    value: sockets.OptionValue,
  ) -> sockets.Sockets.set_option {
    if option is :unsent_limit {
      shared_state.change(relay.Shared, (state, tx) => state.set_roster(edit tx, @next))
    }

    :done
  }

  forward open, pair, get_option, bind, listen, connect, peer_address, local_address
  forward original_destination, peer_credentials, peer_namespaces, set_permissions
  forward send_descriptors, receive_descriptors, inherited, inherited_input, interfaces
}

fn main_with_swap() -> u8 {
  with saved_state.Store = database.open_in("data") {
    with relay.Shared = relay.new(0, Scale([]), load("roster")) {
      with sockets.Sockets = RosterSwap { next: Frozen.of(load("next")) } {
        scenes.serve(listener.no_background)
      }
    }
  } catch _ {
    return 1
  }

  0
}

test "a caller who loses the right to dial in while signing in gets no call" {
  next = roster_after(each(Loss.all), :eve)
  scenarios.run(
    main_with_swap,
    files: [("roster", scenes.roster().bytes), ("next", next.bytes)],
    () => {
      expect send("eve", "HELLO {token_of("eve")}\nREADY") == "BYE denied"
      dial_in(["sam"])
      expect send("sam", "READY") == "OK"
    },
  )
}

// ## Losing the right to dial in

// With few callers and few actions, they often meet. SKIP is left out, so that only the roster can
// leave an interview unmarked.
type Party = Person where it is not :sid | :ed
type Deed = Action where it is :ready | :speak | :end | :mark
type Deeds = List<(Party, Deed)> where it.size <= 6
type Loss = removed | new_token | new_role | no_role

fn roster_after(loss: Loss, person: Person) -> Text {
  line = roster_line(person.name, person.role)
  scenes.roster().replace(line, match loss {
    :removed => ""
    :new_token => "{person.name} {person.role} {other_token}\n"
    :new_role => roster_line(person.name, 3)
    :no_role => roster_line(person.name, 4)
  })
}

test "whatever a caller is doing, to lose the right to dial in is to hang up" (
  person: Party,
  loss: Loss,
  has_interview: Bool,
  deeds: Deeds,
) {
  parties = Person.all.filter(party => Party.of(party) is not none)
  before = all_send(parties.map(party => party.name), "HELLO")
    + opening_cues(has_interview)
    + deeds.map(((party, deed)) => cue_of(party, deed))

  others = parties.filter(other => other != person).map(other => other.name)
  after =
    Action.all.filter_map(action => Deed.of(action)).flat_map(deed => all_send(others, deed.line))
  denied = transcript(before + [Cue { name: "roster", line: roster_after(loss, person) }] + after)
  hung_up = transcript(before + [Cue { name: person.name, line: "BYE" }] + after)
  expected = hung_up.map(line => line.replace("BYE goodbye", "BYE denied"))

  // Someone who is no longer an examiner also gives up their mark, which outcomes.tests covers.
  loses_mark = person.role == 2 and loss is not :new_token
  expect (if loses_mark { without_unmarked(denied) } else { denied }) == expected
}

fn without_unmarked(heard: [Text]) -> List<Text> {
  heard
    .filter(text => not text.contains("< UNMARKED"))
    .map(text => Text(text.cut_text("\nUNMARKED").0))
}
