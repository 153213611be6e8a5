// Scenes about a first mark whose save failed, and which the disk may hold all the same.
import tasks
import server/scenarios { wait }
import ./attempts { Attempt, Fault, make }
import ./scenes {
  begin, break_disk, dial_in, end, hello, mend_disk, receive, relist, restart, send, Stop,
  with_both_marks_due, with_mark_due,
}

with scenarios

// Returns what Sam is sent when he dials in again.
fn welcome_after(stop: Stop) -> Text {
  restart(stop, ["sam", "eve"])
  hello("sam")
}

test "a skipped mark doesn't come back at a restart, after a sync and a truncate have failed" {
  with_mark_due(() => {
    break_disk(bad: each(2, 3))
    expect send("eve", "MARK 1 7") == "ERR try_again"
    wait(10s)
    expect send("eve", "SKIP 1") == "OK"
    expect receive("sam") == "UNMARKED 1"
    wait(10s)
    expect welcome_after(each(Stop.all)) == "WELCOME sam student\nUNMARKED 1"
  })
}

test "a mark that the disk may hold can't be skipped until the disk works again" {
  with_mark_due(() => {
    break_disk()
    expect send("eve", "MARK 1 7") == "ERR try_again"
    wait(each(0s, 5m))
    expect send("eve", "SKIP 1") == "ERR try_again"
    expect send("sam", "RESULTS") == "OK"

    mend_disk()
    wait(10s)
    expect send("eve", "SKIP 1") == "OK"
    expect receive("sam") == "UNMARKED 1"
    expect welcome_after(each(Stop.all)) == "WELCOME sam student\nUNMARKED 1"
  })
}

test "a removed examiner's student has no outcome while the disk may hold her mark" {
  with_mark_due(() => {
    break_disk()
    expect send("eve", "MARK 1 7") == "ERR try_again"
    relist("eve", "")
    wait(each(0s, 5m))
    expect send("sam", "RESULTS") == "OK"

    mend_disk()
    wait(9s)
    expect receive("sam") == "UNMARKED 1"
    expect welcome_after(each(Stop.all)) == "WELCOME sam student\nUNMARKED 1"
  })
}

test "a mark that's in doubt can be given again" {
  with_mark_due(() => {
    break_disk()
    for _ in 0..2 {
      expect send("eve", "MARK 1 7\nSKIP 1") == "ERR try_again\nERR try_again"
    }

    mend_disk()
    expect send("eve", "MARK 1 70") == "OK"
    wait(10s)
    expect receive("sam") == "RESULT 1 eve raw 70"
    expect welcome_after(each(Stop.all)) == "WELCOME sam student\nRESULT 1 eve raw 70"
  })
}

test "an interview that's in doubt holds up no other, even one whose mark the store has refused" {
  with_mark_due(() => {
    break_disk()
    expect send("eve", "MARK 1 7") == "ERR try_again"
    dial_in(["eli"])
    begin(2, "sam", "eli")
    end(2, "sam", "eli")
    if each(false, true) { expect send("eli", "MARK 2 60") == "ERR try_again" }
    if each(false, true) { relist("eli", "") } else { expect send("eli", "SKIP 2") == "OK" }
    expect receive("sam") == "UNMARKED 2"
    expect send("sam", "RESULTS") == "UNMARKED 2\nOK"
  })
}

test "a second marker can always skip, and a failed second mark holds up nobody" {
  with_both_marks_due(() => {
    break_disk()
    (marker, reply) = each(("eve", "ERR try_again"), ("eli", "OK"))
    expect send(marker, "MARK 1 7") == "ERR try_again"
    expect send("eli", "SKIP 1") == "OK"
    expect send("eve", "SKIP 1") == reply
  })
}

test "two examiners may mark and skip at once on a failing disk" {
  with_mark_due(() => {
    dial_in(["eli"])
    begin(2, "sam", "eli")
    end(2, "sam", "eli")
    break_disk(good: each(1, 2), bad: each(3, 10_000))
    markers = [("eve", 1), ("eli", 2)]
    _ = simulate(only: [], () => {
      tasks.map(markers, ((name, id)) => send(name, "MARK {id} 7\nSKIP {id}"))
    })

    told = receive("sam").lines().map(line => Text(line))
    outcomes = welcome_after(:crash).lines().map(line => Text(line))
    expect outcomes.size == 3 and told.all(line => outcomes.has(line))
  })
}

// ## Any failure, and any stop

type Attempts = List<Attempt> where it.size <= 6

// Returns all that Sam is sent after the attempt, and what he then finds in his results.
fn told_after(attempt: Attempt) -> Text {
  make(attempt)
  welcome = if attempt is :stop(_) { hello("sam") + "\n" } else { "" }
  welcome + send("sam", "RESULTS")
}

test "whatever save fails, and however the relay is stopped, a student is told just one outcome" (
  fault: Fault,
  is_removed: Bool,
  attempts: Attempts,
  stops: (Stop, Stop),
) {
  with_mark_due(() => {
    // Random attempts seldom give up a mark that has just failed.
    opening: List<Attempt> = [
      :fault(fault),
      :mark(false),
      if is_removed { :lose_place } else { :skip },
    ]
    closing: List<Attempt> = [:stop(stops.0), :stop(stops.1)]
    told = (opening + attempts + closing).map(told_after).join("\n")
    outcomes = told.lines().filter(line => line != "OK" and not line.starts_with("WELCOME"))
    expect outcomes.first() is some("UNMARKED 1" | "RESULT 1 eve raw 7" | "RESULT 1 eve raw 70")
    expect outcomes.all(outcome => outcome == outcomes[0])
  })
}

test "whatever save fails, a mark that's given up has its outcome soon after the disk works again" (
  faults: (Fault, Fault),
  is_removed: Bool,
) {
  with_mark_due(() => {
    for fault in [faults.0, faults.1] {
      make(:fault(fault))
      _ = send("eve", "MARK 1 7")
    }

    if is_removed { relist("eve", "") }
    wait(1m)
    mend_disk()
    wait(8s)
    if not is_removed { _ = send("eve", "SKIP 1") }
    expect receive("sam") is "UNMARKED 1" | "RESULT 1 eve raw 7"
  })
}
