// Scenes about a second marker whom a student needs.
import server/scenarios { close, set_disk_fault }
import ../scenes {
  dial_in, end, end_shared, hello, receive, send, with_both_marks_due, with_second_marker,
}

with scenarios

const bystanders: List<Str> = ["sue", "ed"]

test "a second marker is recalled when a student needs an examiner" {
  with_second_marker(bystanders, () => {
    if each(false, true) { end_shared(1, "sam", "eve", "eli") }
    expect send("sue", "READY") == "OK\nINTERVIEW 2 eli"
    expect receive("eli") == "RECALLED 1\nINTERVIEW 2 sue"

    // These were on their way when he was recalled.
    expect send("eli", "SAY 1 Poor grammar\nMARK 1 50") == "ERR not_speaking\nERR no_mark_due"
    for name in ["sam", "sue", "eve"] { expect receive(name) == "" }
  })
}

test "a second marker isn't recalled while another examiner is idle" {
  with_second_marker(bystanders, () => {
    expect send("ed", "READY") == "OK"
    expect send("sue", "READY") == "OK\nINTERVIEW 2 ed"
    expect receive("eli") == ""
  })
}

// ## While a second mark is being saved

test "a student doesn't wait for a second mark to be saved" {
  with_both_marks_due(bystanders, () => {
    set_disk_fault(:slow(20s))
    expect send("eli", "MARK 1 50") == ""
    expect send("sue", "READY") == "OK\nINTERVIEW 2 eli"
    expect receive("eli") == "ERR try_again\nRECALLED 1\nINTERVIEW 2 sue"
    expect send("eli", "MARK 1 50\nSAY 2 Hello") == "ERR no_mark_due"
    expect receive("sue") == "SAY 2 examiner Hello"

    // The save goes on, and the call outlasts it with no second reply.
    set_disk_fault(:ok)
    scenarios.wait(2m)
    expect send("eli", "SAY 2 Go on\nPING") == "OK"
    expect receive("sue") == "SAY 2 examiner Go on"
    expect send("eve", "MARK 1 60") == "OK"
    dial_in(["max"])
    expect send("max", "SCALE") == "EXAMINER eli shared 1\nEXAMINER eve shared 1\nOK"
  })
}

test "a student is told at once if their examiner hangs up while a second mark is being saved" {
  with_both_marks_due(bystanders, () => {
    set_disk_fault(:slow(20s))
    expect send("eli", "MARK 1 50") == ""
    expect send("sue", "READY") == "OK\nINTERVIEW 2 eli"
    expect receive("eli").ends_with("INTERVIEW 2 sue")
    if each(false, true) { close("eli") } else { _ = send("eli", "BYE") }
    expect receive("sue") == "ENDED 2"
  })
}

// Runs the scene from the end of interview 2, for which Eli was recalled. His second mark for 1 is
// still being saved.
fn with_second_mark_stalled(scene: fn()) {
  with_both_marks_due(bystanders, () => {
    set_disk_fault(:slow(40s))
    expect send("eli", "MARK 1 50") == ""
    expect send("sue", "READY") == "OK\nINTERVIEW 2 eli"
    expect receive("eli").ends_with("INTERVIEW 2 sue")
    end(2, "sue", "eli")
    scene()
  })
}

test "a recalled examiner can finish a whole interview before their second mark is saved" {
  with_second_mark_stalled(() => {
    expect send("eli", "MARK 2 70\nREADY") == ""
    scenarios.wait(3m)
    expect receive("eli") == "OK\nOK"
    expect receive("sue") == "RESULT 2 eli raw 70"
  })
}

test "SKIP doesn't wait for another interview's mark to be saved" {
  with_second_mark_stalled(() => {
    if each(false, true) {
      close("eli")
      expect hello("eli") == "WELCOME eli examiner\nASSESS 2 sue"
    }

    expect send("eli", "SKIP 2\nREADY") == "OK\nOK"
    expect receive("sue") == "UNMARKED 2"
  })
}

test "an examiner whose last second mark is still being saved can be recalled from the next" {
  with_second_mark_stalled(() => {
    expect send("ed", "READY") == "OK"
    expect send("eli", "SKIP 2\nREADY") == "OK\nOK"
    expect send("sam", "READY\nEND 3") == "OK\nINTERVIEW 3 ed\nOK\nENDED 3"
    expect receive("eli") == "LISTEN 3 sam\nENDED 3\nASSESS 3 sam"
    reply = send("eli", "MARK 3 50")
    expect send("sue", "READY") == "UNMARKED 2\nOK\nINTERVIEW 4 eli"
    expect reply + "\n" + receive("eli") == "ERR try_again\nRECALLED 3\nINTERVIEW 4 sue"
  })
}

test "a second marker who isn't recalled waits for a slow disk, and gets their replies in order" {
  with_both_marks_due(bystanders, () => {
    set_disk_fault(:slow(5s))
    expect send("eli", "MARK 1 50\nSKIP 1") == ""
    scenarios.wait(1m)
    expect receive("eli") == "OK\nERR no_mark_due"
  })
}

test "both marks and a new student may come at once" {
  with_both_marks_due(bystanders, () => {
    (first, second, student) = simulate(only: [], () => {
      tasks.all(
        () => send("eve", "MARK 1 60"),
        () => send("eli", "MARK 1 50"),
        () => send("sue", "READY"),
      )
    })

    expect first == "OK" and student == "OK\nINTERVIEW 2 eli"
    expect second.contains("INTERVIEW 2 sue")
    expect second.contains("OK") != second.contains("ERR no_mark_due")
    expect receive("sam") == "RESULT 1 eve raw 60"
  })
}

// ## Any delay

// What may happen to interview 1 that leaves Eli in line.
table Delay      | caller: Str | line: Str {
  student_ends   | "sam"       | "END 1"
  examiner_marks | "eve"       | "MARK 1 60"
  second_marks   | "eli"       | "MARK 1 50"
  second_skips   | "eli"       | "SKIP 1"
  second_pings   | "eli"       | "PING"
  second_redials | "eli"       | "HELLO"
}

type Delays = List<Delay> where it.size <= 5
type FrameCount = Int where 0 <= it <= 60  // Many more, and Eli would be cut off.

test "whatever a second marker was doing, a student who needs them can talk to them at once" (
  unread_frames: FrameCount,
  delays: Delays,
  is_over: Bool,
) {
  with_second_marker(bystanders, () => {
    sound = "A".repeat(8_000)
    for _ in 0..unread_frames {
      _ = scenarios.write_bytes("sam", "VOICE 1 {sound}\n", 100ms)
      expect receive("eve") == "VOICE 1 student {sound}"
    }

    if is_over { end(1, "sam", "eve") }
    set_disk_fault(:slow(1m), optional: true)
    for delay in delays {
      if delay is :second_redials {
        close("eli")
        dial_in(["eli"])
        expect send("eli", "READY") == "OK"
      } else {
        _ = send(delay.caller, delay.line)
      }
    }

    expect send("sue", "READY\nSAY 2 Hello") == "OK\nINTERVIEW 2 eli"
    heard = receive("eli")
    expect heard.contains("INTERVIEW 2 sue\nSAY 2 student Hello")
    expect heard.size < 96 << 10  // The simulated network itself holds 64 KB.
    expect send("eli", "SAY 2 Welcome") == ""
    expect receive("sue") == "SAY 2 examiner Welcome"
  })
}
