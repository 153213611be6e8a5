// Scenes about MARK and SKIP.
import server/scenarios { close, power_loss, set_disk_fault, start }
import ../attempts { Attempt, make }
import ../scenes { begin, dial_in, end, hello, receive, send, token_of, with_mark_due, with_server }

with scenarios

test "a mark isn't taken until the interview has ended" {
  with_server(() => {
    dial_in(["sam", "eve"])
    begin(1, "sam", "eve")
    expect send("eve", "MARK 1 60") == "ERR no_mark_due"
    end(1, "sam", "eve")
    expect send("sam", "RESULTS") == "OK"
  })
}

test "only the examiner gives the mark, once, and before her next interview" {
  with_mark_due(["eli"], () => {
    for other in ["sam", "eli"] { expect send(other, "MARK 1 99") == "ERR no_mark_due" }
    for mark in ["101", "-1", "6.5"] { expect send("eve", "MARK 1 {mark}") == "ERR bad_mark" }
    expect send("eve", "READY") == "ERR busy"
    expect send("eve", "MARK 1 60") == "OK"
    expect send("eve", "MARK 1 70") == "ERR no_mark_due"
    expect send("eve", "READY") == "OK"
  })
}

test "the student is told if the examiner gives no mark" {
  with_mark_due(() => {
    expect send("eve", "SKIP 1") == "OK"
    expect receive("sam") == "UNMARKED 1"
    expect send("eve", "MARK 1 60") == "ERR no_mark_due"
  })
}

test "an examiner whose line drops is asked for the mark when she's back" {
  with_server(() => {
    dial_in(["sam", "eve"])
    begin(1, "sam", "eve")
    close("eve")
    expect receive("sam") == "ENDED 1"
    expect hello("eve") == "WELCOME eve examiner\nASSESS 1 sam"
    expect send("eve", "MARK 1 60") == "OK"
  })
}

test "a mark whose line is cut short isn't given" {
  with_mark_due(() => {
    expect scenarios.write_bytes("eve", "MARK 1 7", 1s).bytes().is_empty()
    close("eve")
    expect send("sam", "RESULTS") == "OK"
    dial_in(["max"])
    expect send("max", "WHO") == "DUTY eve away 1 sam\nWAITING 0\nOK"

    expect hello("eve") == "WELCOME eve examiner\nASSESS 1 sam"
    expect send("eve", "MARK 1 70") == "OK"
    expect receive("sam") == "RESULT 1 eve raw 70"
  })
}

test "an examiner whose line drops while her mark is being saved can't then skip it" {
  with_mark_due(() => {
    set_disk_fault(:slow(5s))
    expect send("eve", "MARK 1 60") == ""
    close("eve")
    expect hello("eve") == "WELCOME eve examiner\nASSESS 1 sam"
    reply = send("eve", "SKIP 1")
    scenarios.wait(1m)
    expect receive("sam") == "RESULT 1 eve raw 60"
    expect reply + receive("eve") == "ERR no_mark_due"
    expect send("eve", "READY") == "OK"
  })
}

test "a second try at a mark that's being saved is only confirmed if it's the same mark" {
  with_mark_due(() => {
    set_disk_fault(:slow(5s))
    expect send("eve", "MARK 1 60") == ""
    close("eve")
    expect hello("eve") == "WELCOME eve examiner\nASSESS 1 sam"
    (mark, reply) = each((70, "ERR already_marked"), (60, "OK"))
    expect send("eve", "MARK 1 {mark}") == ""
    scenarios.wait(1m)
    expect receive("eve") == reply
    expect receive("sam") == "RESULT 1 eve raw 60"
  })
}

test "an examiner can skip a mark that can't be saved, and go on to her next interview" {
  with_mark_due(() => {
    fault = each(scenarios.DiskFault.full, scenarios.DiskFault.error)
    set_disk_fault(fault)
    expect send("eve", "MARK 1 60") == "ERR try_again"

    // After a failed sync, the disk may hold the mark until it works again.
    if fault is :error {
      expect send("eve", "SKIP 1") == "ERR try_again"
      set_disk_fault(:ok)
      scenarios.wait(10s)
    }

    expect send("eve", "SKIP 1\nREADY") == "OK\nOK"
    expect receive("sam") == "UNMARKED 1"
  })
}

test "a mark that can't be saved stays due" {
  with_mark_due(() => {
    set_disk_fault(:full)
    expect send("eve", "MARK 1 60") == "ERR try_again"
    set_disk_fault(:ok)
    expect send("eve", "MARK 1 60") == "OK"
  })
}

test "after a restart, a marked interview's id isn't used again" {
  with_mark_due(() => {
    expect send("eve", "MARK 1 60") == "OK"
    power_loss()
    start([])
    dial_in(["sue", "ed"])
    begin(2, "sue", "ed")
  })
}

test "after a restart, ids carry on past those of interviews that were never marked" {
  with_mark_due(() => {
    expect send("eve", "SKIP 1") == "OK"
    expect receive("sam") == "UNMARKED 1"
    begin(2, "sam", "eve")
    end(2, "sam", "eve")
    expect send("eve", "MARK 2 60") == "OK"
    power_loss()
    start([])
    dial_in(["sue", "ed"])
    begin(3, "sue", "ed")
  })
}

test "a student gets their mark at once or when they next dial in, and nobody else can ask for it" {
  with_mark_due(["eli"], () => {
    expect send("eve", "MARK 1 60") == "OK"
    expect receive("sam") == "RESULT 1 eve raw 60"

    begin(2, "sam", "eli")
    end(2, "sam", "eli")
    expect send("eli", "MARK 2 70") == "OK"
    expect receive("sam") == "RESULT 2 eli raw 70"
    expect send("sam", "RESULTS 2") == "RESULT 1 eve raw 60\nOK"

    close("sam")
    expect hello("sam") == "WELCOME sam student\nRESULT 1 eve raw 60\nRESULT 2 eli raw 70"
    dial_in(["sue", "max"])
    expect send("sue", "RESULTS") == "OK"
    for other in ["eve", "max"] { expect send(other, "RESULTS") == "ERR forbidden" }
  })
}

// This runs many times, with a crash, a power loss or a bad disk at each step in turn.
test "whatever fails, a mark that was confirmed or shown is kept" {
  with_mark_due(() => {
    (reply, shown) = simulate(() => (send("eve", "MARK 1 60"), receive("sam")))
    power_loss()
    start([])
    welcome = send("again", "HELLO {token_of("sam")}")
    was_saved = welcome == "WELCOME sam student\nRESULT 1 eve raw 60"
    was_dropped = welcome == "WELCOME sam student\nUNMARKED 1"
    expect was_saved or (was_dropped and not reply.contains("OK") and not shown.contains("RESULT"))
  })
}

// ## One outcome

// These scenes keep to one run of the relay, and doubts.tests has one with restarts.
type LiveAttempt = Attempt where it is not :stop(_)
type Attempts = List<LiveAttempt> where it.size <= 8

test "whatever the examiner tries, the student is told one outcome, and it's the one that's saved" (
  is_slow: Bool,
  attempts: Attempts,
  is_removed: Bool,
) {
  with_mark_due(() => {
    // Random attempts seldom leave a save running from an earlier call.
    opening: List<LiveAttempt> = if is_slow {
      [:fault(:stalled), :mark(false), :redial]
    } else {
      []
    }

    var told = List<Text>(), listed = Set<Text>()
    for attempt in opening + attempts {
      make(attempt)

      // His listing is the line just before OK, if there is one. Any other line came unasked.
      var lines = send("sam", "RESULTS").lines().map(line => Text(line))
      at = lines.find("OK") else panic("RESULTS wasn't answered")
      _ = lines.remove(at)
      if at > 0 { listed.add(lines.remove(at - 1)) }
      told += lines
    }

    // Once the disk is well, she skips whatever may still be due, if she's still an examiner.
    if is_removed { make(:lose_place) }
    make(:mend)
    scenarios.wait(2m)
    if not is_removed { make(:skip) }

    told += receive("sam").lines().map(line => Text(line))
    outcome = told.join("\n")
    expect outcome is "UNMARKED 1" | "RESULT 1 eve raw 7" | "RESULT 1 eve raw 70"
    expect send("sam", "RESULTS") == "{outcome}\nOK"
    expect listed.all(line => line == outcome)

    expect send("eve", "READY") == "OK"
  })
}

test "whatever came before, a MARK gets OK only if that very mark was saved" (
  is_slow: Bool,
  attempts: Attempts,
  mark: Mark,
) {
  with_mark_due(() => {
    opening: List<LiveAttempt> = if is_slow { [:fault(:stalled), :mark(false)] } else { [] }
    for attempt in opening + attempts + [:redial] { make(attempt) }
    var reply = send("eve", "MARK 1 {mark}")
    make(:mend)
    scenarios.wait(2m)
    reply += receive("eve")
    expect reply is "OK" | "ERR already_marked" | "ERR no_mark_due" | "ERR try_again"

    power_loss()
    start([])
    welcome = send("again", "HELLO {token_of("sam")}")
    if reply == "OK" {
      expect welcome == "WELCOME sam student\nRESULT 1 eve raw {mark}"
    }
  })
}
