// Scenes about dialing in, and about the lines that end a call.
import server/scenarios { write_bytes }
import ./scenes { begin, dial_in, receive, send, token_of, with_server }

with scenarios

test "nothing is done before a caller signs in, or after a line that isn't a request" {
  with_server(() => {
    reply = write_bytes("stranger", "PING\nHELLO {token_of("sam")}\n", 1s)
    expect reply.bytes() == "BYE bad_line\n" and reply.is_closed()

    dial_in(["sam"])
    expect send("sam", each("SING", "PING 1", "x".repeat(9_000)) + "\nPING") == "BYE bad_line"
  })
}

test "a second call by the same caller replaces the first" {
  with_server(() => {
    dial_in(["sam"])
    expect send("again", "HELLO {token_of("sam")}") == "WELCOME sam student"
    expect receive("sam") == "BYE replaced"
    expect send("again", "PING") == "OK"
  })
}

// ## Pauses and long lines

test "a caller may pause for 25 seconds in the middle of a line, and at 30 is cut off with no BYE" {
  with_server(() => {
    dial_in(["sam", "eve"])
    begin(1, "sam", "eve")
    expect is_left_open("sam", "SAY 1 My town", 25s)
    expect send("sam", " is small") == ""
    expect receive("eve") == "SAY 1 student My town is small"

    expect is_left_open("sam", "SAY 1 And", 29s)
    ending = scenarios.write_bytes("sam", "", 2s)
    expect ending.is_closed() and ending.bytes().is_empty()
    expect receive("eve") == "ENDED 1\nASSESS 1 sam"
  })
}

test "a connection that sends nothing is closed after 30 seconds" {
  with_server(() => {
    expect is_left_open("stranger", "", 29s)
    ending = scenarios.write_bytes("stranger", "", 2s)
    expect ending.is_closed() and ending.bytes().is_empty()
  })
}

// Sends the text, and returns whether the relay then stays silent and connected for that long.
fn is_left_open(connection: Str, text: Str, time: Duration) -> Bool {
  reply = scenarios.write_bytes(connection, text, time)
  reply.bytes().is_empty() and not reply.is_closed()
}

test "a line may have 8,192 bytes, and one more ends the call" {
  with_server(() => {
    dial_in(["sam", "eve"])
    begin(1, "sam", "eve")
    letters = "a".repeat(8_186)
    expect send("sam", "SAY 1 {letters}") == ""
    expect receive("eve") == "SAY 1 student {letters}"
    expect send("sam", "SAY 1 {letters}a") == "BYE bad_line"
    expect receive("eve") == "ENDED 1\nASSESS 1 sam"
  })
}
