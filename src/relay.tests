// Scenes about the line and the interviews.
import tasks
import server/scenarios { checkpoint, close, write_bytes, write_bytes_until }
import ./scenes { begin, dial_in, receive, send, token_of, with_server }

with scenarios

test "students are interviewed in the order that they got in line" {
  with_server(() => {
    dial_in(["sam", "sue", "sid", "eve", "eli"])
    for student in ["sid", "sue", "sam"] { expect send(student, "READY") == "OK" }
    expect send("sid", "CANCEL") == "OK"
    expect send("eve", "READY") == "OK\nINTERVIEW 1 sue"
    expect send("eli", "READY") == "OK\nINTERVIEW 2 sam"
    expect receive("sue") == "INTERVIEW 1 eve"
    expect receive("sid") == ""
  })
}

test "requests that make no sense are refused" {
  with_server(() => {
    dial_in(["sam", "sue", "eve", "max"])
    begin(1, "sam", "eve")
    expect send("max", "READY") == "ERR forbidden"
    expect send("sam", "READY") == "ERR busy"
    expect send("sam", "CANCEL") == "ERR not_in_line"
    expect send("sam", "END 2") == "ERR not_speaking"
    expect send("sue", "END 1") == "ERR not_speaking"
  })
}

test "an interview ends when the student says so, hangs up or dials in again" {
  with_server(() => {
    dial_in(["sam", "eve"])
    begin(1, "sam", "eve")
    match each(0..3) {
      0 => expect send("sam", "END 1") == "OK\nENDED 1"
      1 => close("sam")
      else => expect send("again", "HELLO {token_of("sam")}") == "WELCOME sam student"
    }

    expect receive("eve") == "ENDED 1\nASSESS 1 sam"
  })
}

test "a caller who has hung up isn't given an interview" {
  with_server(() => {
    dial_in(["sam", "eve"])
    expect send("eve", "READY") == "OK"
    close("eve")
    expect receive("sam") == ""
    expect send("sam", "READY") == "OK"
  })
}

test "when three students ask for one examiner at once, just one gets her" {
  with_server(() => {
    students = ["sam", "sue", "sid"]
    dial_in(["sam", "sue", "sid", "eve"])
    expect send("eve", "READY") == "OK"
    replies = simulate(only: [], () => tasks.map(students, student => send(student, "READY")))
    expect replies.sorted() == ["OK", "OK", "OK\nINTERVIEW 1 eve"]
  })
}

test "words and sound reach the partner, and nobody else" {
  with_server(() => {
    dial_in(["sam", "sue", "eve", "eli", "max"])
    begin(1, "sam", "eve")
    begin(2, "sue", "eli")
    expect send("eve", "SAY 1 Where  do you live?") == ""
    expect send("sam", "SAY 1 In Málaga.\nVOICE 1 AAEC/w==") == "SAY 1 examiner Where  do you live?"
    expect receive("eve") == "SAY 1 student In Málaga.\nVOICE 1 student AAEC/w=="
    for other in ["sue", "eli", "max"] { expect send(other, "SAY 1 Hi") == "ERR not_speaking" }
    for partner in ["sam", "eve"] { expect receive(partner) == "" }
  })
}

test "a caller who stops reading is cut off, and their interview ends" {
  with_server(() => {
    dial_in(["sam", "eve"])
    begin(1, "sam", "eve")
    frame = "VOICE 1 {"A".repeat(8_000)}\n"
    since = checkpoint()
    reply =
      write_bytes_until("sam", frame.repeat(150), 1m, reply => reply.bytes().contains("ENDED"))
    expect reply.bytes().starts_with("ENDED 1\n")

    // The student was slowed down, so the examiner had time to catch up.
    expect checkpoint().at - since.at > 5_000
    expect write_bytes("eve", "", 5s).bytes().ends_with("BYE too_slow\n")
  })
}
