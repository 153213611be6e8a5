// Scenes about which rosters take effect.
import server/scenarios { checkpoint, send_sigterm, start, wait, write_file }
import ./scenes {
  begin, change_roster, dial_in, end, hello, mark_alone, receive, roster_line, send, token_of,
  with_server,
}

with scenarios

const other_token = "another-0123456789abcdef"

// Puts a roster in place for five seconds, and returns what the relay logged about it.
fn log_after(text: Str) -> Text {
  since = checkpoint()
  write_file("roster", text)
  wait(5s)
  since.log_lines().join("\n")
}

// Restarts the relay on a roster that it has to refuse, and returns its log.
fn refusal_of(text: Str) -> Text {
  send_sigterm()
  write_file("roster", text)
  since = checkpoint()
  start([])
  expect since.exit_codes() == [2]
  since.log_lines().join("\n")
}

test "a roster with a second Sam is ignored until he's renamed" {
  with_server(() => {
    dial_in(["sam", "eve"])
    mark_alone(1, "eve", 70)
    begin(2, "sam", "eve")
    log = log_after(scenes.roster() + "sam 1 {other_token}\n" + roster_line("sal", 1))
    expect log.contains("sam") and not log.contains("0123456789abcdef")
    for token in [other_token, token_of("sal")] {
      expect send(token, "HELLO {token}") == "BYE denied"
    }

    expect send("sam", "SAY 2 Hello") == ""
    expect send("eve", "SAY 2 Go on") == "SAY 2 student Hello"
    expect receive("sam") == "SAY 2 examiner Go on"

    change_roster(scenes.roster() + "sam2 1 {other_token}\n" + roster_line("sal", 1))
    expect hello("sal") == "WELCOME sal student"
    expect send("sam2", "HELLO {other_token}\nRESULTS") == "WELCOME sam2 student\nOK"
  })
}

test "a roster with a student called Eve costs Sam no mark" {
  with_server(() => {
    dial_in(["sam", "eve"])
    begin(1, "sam", "eve")
    end(1, "sam", "eve")
    log = log_after(scenes.roster() + "eve 1 {other_token}\n")
    expect log.contains("reload: failed") and log.contains("eve")
    expect receive("sam") == "" and receive("eve") == ""
    expect send("eve", "MARK 1 70") == "OK"
    expect receive("sam") == "RESULT 1 eve raw 70"
  })
}

test "the relay doesn't start on a roster that repeats a name" {
  with_server(() => {
    name = each("sam", "eve")
    log = refusal_of(scenes.roster() + "{name} 1 {other_token}\n")
    expect log.contains(name) and not log.contains("0123456789abcdef")
  })
}
