// Scenes about dialing in and hanging up.
import sockets
import server/scenarios { checkpoint, send_sigterm, wait, write_file }
import ./cues { Action, all_send, Cue, cue_of, opening_cues, Person, transcript }
import ./scenes { dial_in, hello, receive, roster, roster_line, send, token_of, with_server }

with scenarios

test "the roster says who a caller is" {
  with_server(() => {
    expect hello("sam") == "WELCOME sam student"
    expect hello("eve") == "WELCOME eve examiner"
    expect hello("max") == "WELCOME max manager"
    expect hello("stranger") == "BYE denied"
    expect send("sam", "BYE") == "BYE goodbye"
  })
}

test "a change to the roster applies to calls that are open" {
  with_server(() => {
    dial_in(["sam", "eve", "eli"])
    write_file("roster", roster_line("eve", 1) + roster_line("eli", 2) + roster_line("new", 1))
    wait(3s)
    expect send("sam", "PING") == "BYE denied"
    expect send("eve", "PING") == "BYE denied"
    expect send("eli", "PING") == "OK"
    expect hello("new") == "WELCOME new student"
  })
}

test "an examiner who is in line hears nothing once they've lost their token or their role" {
  with_server(() => {
    dial_in(["sam", "eve", "eli"])
    for examiner in ["eve", "eli"] { expect send(examiner, "READY") == "OK" }
    write_file("roster", roster().replace(roster_line("eli", 2), each("", roster_line("eli", 1))))
    wait(3s)
    expect send("sam", "READY\nSAY 1 Hello") == "OK\nINTERVIEW 1 eve"
    expect receive("eli") == "BYE denied"
  })
}

test "a student isn't given an examiner who was taken off the roster while in line" {
  with_server(() => {
    dial_in(["sam", "eve", "eli"])
    for examiner in ["eve", "eli"] { expect send(examiner, "READY") == "OK" }
    write_file("roster", roster().replace(roster_line("eve", 2), ""))
    wait(3s)
    expect send("sam", "READY") == "OK\nINTERVIEW 1 eli"
    expect receive("eve") == "BYE denied"
  })
}

test "a roster that's empty or has a bad line changes nothing" {
  with_server(() => {
    dial_in(["sam"])
    write_file("roster", each("", roster_line("eve", 2) + "oops\n"))
    wait(10s)
    expect send("sam", "PING") == "OK"
    dial_in(["sue"])
  })
}

test "a call ends if its token is given to someone else" {
  with_server(() => {
    dial_in(["sam"])
    reassigned = "sam 1 another-0123456789abcdef\nsue 1 {token_of("sam")}\n"
    write_file("roster", reassigned)
    wait(3s)
    expect send("sam", "RESULTS") == "BYE denied"
  })
}

test "a student's token doesn't make them the examiner of the same name" {
  with_server(() => {
    write_file("roster", roster() + "sam 2 another-0123456789abcdef\n")
    wait(3s)
    expect hello("sam") == "WELCOME sam student"
    expect send("other", "HELLO another-0123456789abcdef") == "BYE denied"
  })
}

test "a token that's listed with no known role doesn't get the role of its name's other token" {
  with_server(() => {
    name = each("sam", "eve", "max")
    write_file("roster", roster() + "{name} {each(0, 4)} another-0123456789abcdef\n")
    wait(3s)
    expect send("other", "HELLO another-0123456789abcdef") == "BYE denied"
    dial_in([name])
  })
}

test "a caller may wait in silence, and a shutdown doesn't wait for them" {
  with_server(() => {
    dial_in(["sam"])
    wait(1h)
    since = checkpoint()
    send_sigterm()
    expect since.exit_codes() == [0]
    expect checkpoint().at - since.at < 1000
    expect receive("sam") == "BYE shutdown"
  })
}

test "a second relay on the same data exits with 3, and the first carries on" {
  with_server(() => {
    second = scenarios.start_command("--listen 127.0.0.1:8091 --roster roster")
    expect second.wait_for_exit(5m) == 3
    expect hello("sam") == "WELCOME sam student"
  })
}

// ## A roster that changes while a caller signs in

// A call sets this option after its HELLO is accepted, and before it's given a line.
type RosterSwap { next: Frozen<roster.Roster> }

RosterSwap is sockets.Sockets {
  fn set_option(
    self,
    socket: net.Conn,
    option: sockets.SocketOption,
    value: sockets.OptionValue,
  ) -> sockets.Sockets.set_option {
    if option is :unsent_limit {
      shared_state.change(relay.Shared, (state, tx) => state.set_roster(edit tx, @next))
    }

    :done
  }

  forward open, pair, get_option, bind, listen, connect, peer_address, local_address
  forward original_destination, peer_credentials, peer_namespaces, set_permissions
  forward send_descriptors, receive_descriptors, inherited, inherited_input, interfaces
}

fn main_with_swap() -> u8 {
  with saved_state.Store = database.open_in("data") {
    with relay.Shared = relay.new(0, Scale([]), roster.load("roster")) {
      with sockets.Sockets = RosterSwap { next: Frozen.of(roster.load("next")) } {
        scenes.serve(listener.no_background)
      }
    }
  } catch _ {
    return 1
  }

  0
}

test "a caller who loses the right to dial in while signing in gets no call" {
  next = roster_after(each(Loss.all), :eve)
  scenarios.run(main_with_swap, files: [("roster", roster().bytes), ("next", next.bytes)], () => {
    expect send("eve", "HELLO {token_of("eve")}\nREADY") == "BYE denied"
    dial_in(["sam"])
    expect send("sam", "READY") == "OK"
  })
}

// ## Losing the right to dial in

// With few callers and few actions, they often meet. SKIP is left out, so that only the roster can
// leave an interview unmarked.
type Party = Person where it is not :sid | :ed
type Deed = Action where it is :ready | :speak | :end | :mark
type Deeds = List<(Party, Deed)> where it.size <= 6
type Loss = removed | new_token | new_role | no_role

fn roster_after(loss: Loss, person: Person) -> Text {
  line = roster_line(person.name, person.role)
  roster().replace(line, match loss {
    :removed => ""
    :new_token => "{person.name} {person.role} another-0123456789abcdef\n"
    :new_role => roster_line(person.name, 3)
    :no_role => roster_line(person.name, 4)
  })
}

test "whatever a caller is doing, to lose the right to dial in is to hang up" (
  person: Party,
  loss: Loss,
  has_interview: Bool,
  deeds: Deeds,
) {
  parties = Person.all.filter(party => Party.of(party) is not none)
  before = all_send(parties.map(party => party.name), "HELLO")
    + opening_cues(has_interview)
    + deeds.map(((party, deed)) => cue_of(party, deed))

  others = parties.filter(other => other != person).map(other => other.name)
  after =
    Action.all.filter_map(action => Deed.of(action)).flat_map(deed => all_send(others, deed.line))
  denied = transcript(before + [Cue { name: "roster", line: roster_after(loss, person) }] + after)
  hung_up = transcript(before + [Cue { name: person.name, line: "BYE" }] + after)
  expected = hung_up.map(line => line.replace("BYE goodbye", "BYE denied"))

  // Someone who is no longer an examiner also gives up their mark, which outcomes.tests covers.
  loses_mark = person.role == 2 and loss is not :new_token
  expect (if loses_mark { without_unmarked(denied) } else { denied }) == expected
}

fn without_unmarked(heard: [Text]) -> List<Text> {
  heard
    .filter(text => not text.contains("< UNMARKED"))
    .map(text => Text(text.cut_text("\nUNMARKED").0))
}
