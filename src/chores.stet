// The loop of a background task that has work for the disk, and has to see it through.
import tasks

// Calls `work` whenever `is_due`, and again after `retry_delay` if it fails. Whoever makes it due
// has to wake `key`. Runs until it's canceled.
pub fn keep_up<E>(
  key: tasks.Notify,
  retry_delay: Duration,
  is_due: nonblocking fn() -> Bool,
  work: fn() fails E,
) {
  while key.wait_until(forever, is_due) and not tasks.is_canceled() {
    // The store logs what's wrong with the disk.
    work() catch _ { _ = tasks.sleep(retry_delay) }
  }
}
