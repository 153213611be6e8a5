// Helpers for generated scenes about the mark that Eve owes Sam, which begin `with_mark_due`.
import server/scenarios { close, main_host, set_disk_fault }
import ./scenes { break_disk, dial_in, mend_disk, relist, restart, roster_line, send, Stop }

type Count = Int where 0 <= it <= 4

pub type Fault =
  | fails(good: Count, bad: Count)
  | dies(good: Count)
  | syncs_fail(keeps_data: Bool)  // A sync that fails may have saved its data all the same.
  | full
  | slow
  | stalled  // This outlasts several attempts.

pub type Attempt =
  | mark(is_high: Bool)
  | skip
  | redial
  | lose_place  // She's taken off the roster, and then put back.
  | fault(Fault)
  | mend
  | stop(Stop)  // Sam's call ends too, and only Eve dials in again.

pub fn make(attempt: Attempt) {
  match attempt {
    :mark(is_high) => _ = send("eve", if is_high { "MARK 1 70" } else { "MARK 1 7" })
    :skip => _ = send("eve", "SKIP 1")
    :redial => {
      close("eve")
      dial_in(["eve"])
    }
    :lose_place => {
      for line in ["", roster_line("eve", 2)] { relist("eve", line) }
      make(:redial)
    }
    :fault(fault) => cause(fault)
    :mend => mend_disk()
    :stop(stop) => {
      restart(stop, ["sam", "eve"])
      dial_in(["eve"])
    }
  }
}

fn cause(fault: Fault) {
  match fault {
    :fails(good, bad) => break_disk(good, bad)
    :dies(good) => break_disk(good)
    :syncs_fail(keeps_data) => {
      if keeps_data {
        main_host().edit_disk(disk => { disk.false_sync_failures = 10_000 })
      }

      set_disk_fault(:error, optional: true)
    }
    :full => set_disk_fault(:full, optional: true)
    :slow => set_disk_fault(:slow(2s), optional: true)
    :stalled => set_disk_fault(:slow(10s), optional: true)
  }
}
