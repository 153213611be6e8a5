// Scenes about links that break, or are closed one way.
//
// When the system gives up on a link, the relay finds the connection broken, as after a reset.
// slow/links.py tests how soon the system does that.
import fake_net
import server/scenarios { set_disk_fault }
import ../attempts { Attempt, make }
import ../scenes {
  dial_in, end_shared, mark_alone, receive, send, token_of, with_second_marker, with_server,
}

with scenarios

// What keeps a call's task from reading or writing.
type Holdup = first_mark | second_mark | skip | queued_speech

test "a call ends soon after its link has broken, whatever the relay is doing for it" {
  with_second_marker(() => {
    holdup = each(Holdup.all)
    if holdup is not :queued_speech {
      end_shared(1, "sam", "eve", "eli")
      set_disk_fault(:slow(2m))
    }

    match holdup {
      :first_mark => make(:mark(true))
      :second_mark => _ = send("eli", "MARK 1 60")
      :skip => for attempt in [Attempt.mark(true), Attempt.redial, Attempt.skip] { make(attempt) }
      :queued_speech => _ = send("eve", "SAY 1 a\n".repeat(7_000) + "PING")
    }

    fake_net.reset_connections()
    scenarios.wait(5s)
    dial_in(["max"])
    expect send("max", "WHO") == "DUTY eve away 1 sam\nWAITING 0\nOK"

    // As after hanging up, a mark that was on its way to the disk is still saved.
    set_disk_fault(:ok, optional: true)
    scenarios.wait(3m)
    result = if holdup is :first_mark | :skip { "\nRESULT 1 eve raw 70" } else { "" }
    expect send("again", "HELLO {token_of("sam")}") == "WELCOME sam student{result}"
  })
}

test "a caller who has only stopped sending gets all their replies, however slow the disk is" {
  with_server(() => {
    dial_in(["sam", "eve"])
    mark_alone(1, "eve", 7)
    set_disk_fault(:slow(5s))

    // A scene's named connections can only be closed both ways.
    socket = net.connect("127.0.0.1", 8090)
    requests = "HELLO {token_of("max")}\nCORRECT 1 eve 70 Slip\nHISTORY 1\n"
    expect Net.write(socket, requests) is :sent
    Net.shutdown(socket)
    var replies = List<u8>()
    while Net.read(socket, edit replies, 1_000) is :ok(_) {}

    expect replies.utf8_lossy().lines()
      == ["WELCOME max manager", "OK", "GIVEN eve 7", "CORRECTED eve 70 by max Slip", "OK"]
    expect receive("sam") == "RESULT 1 eve raw 70 was 7"
  })
}
