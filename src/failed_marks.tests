// Scenes about a first mark whose save failed, and which the disk may hold all the same.
import server/scenarios { close, kill, main_host, power_loss, send_sigterm, start, wait }
import ./scenes { begin, dial_in, end, hello, receive, relist, send, with_server }

with scenarios

// Runs the scene from the point at which Eve owes Sam the mark for interview 1.
fn with_mark_due(scene: fn()) {
  with_server(() => {
    dial_in(["sam", "eve"])
    begin(1, "sam", "eve")
    end(1, "sam", "eve")
    scene()
  })
}

// The disk takes `good` more writes, syncs or truncates, and then fails `bad` of them.
fn break_disk(good: Int = 1, bad: Size = 10_000) {
  failures = List.filled_by(bad, at => if at == 0 { good } else { 0 })
  main_host().edit_disk(disk => { disk.failing_changes = failures })
}

fn mend_disk() { break_disk(bad: 0) }

type Stop = signal | crash | power_cut

// Returns what Sam is sent when he dials in again.
fn restart(stop: Stop) -> Text {
  match stop {
    :signal => send_sigterm()
    :crash => kill()
    :power_cut => power_loss()
  }

  for name in ["sam", "eve"] { close(name) }
  mend_disk()
  start([])
  hello("sam")
}

test "a skipped mark doesn't come back at a restart, after a sync and a truncate have failed" {
  with_mark_due(() => {
    break_disk(bad: each(2, 3))
    expect send("eve", "MARK 1 7") == "ERR try_again"
    wait(10s)
    expect send("eve", "SKIP 1") == "OK"
    expect receive("sam") == "UNMARKED 1"
    wait(10s)
    expect restart(each(Stop.all)) == "WELCOME sam student\nUNMARKED 1"
  })
}

test "a mark that the disk may hold can't be skipped until the disk works again" {
  with_mark_due(() => {
    break_disk()
    expect send("eve", "MARK 1 7") == "ERR try_again"
    wait(each(0s, 5m))
    expect send("eve", "SKIP 1") == "ERR try_again"
    expect send("sam", "RESULTS") == "OK"

    mend_disk()
    wait(10s)
    expect send("eve", "SKIP 1") == "OK"
    expect receive("sam") == "UNMARKED 1"
    expect restart(each(Stop.all)) == "WELCOME sam student\nUNMARKED 1"
  })
}

test "a removed examiner's student has no outcome while the disk may hold her mark" {
  with_mark_due(() => {
    break_disk()
    expect send("eve", "MARK 1 7") == "ERR try_again"
    relist("eve", "")
    wait(each(0s, 5m))
    expect send("sam", "RESULTS") == "OK"

    mend_disk()
    wait(9s)
    expect receive("sam") == "UNMARKED 1"
    expect restart(each(Stop.all)) == "WELCOME sam student\nUNMARKED 1"
  })
}
