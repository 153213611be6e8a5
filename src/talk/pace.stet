// Slows down a caller who sends too much, so that they can't flood their listeners' outboxes.
import rate_limit { Bucket, BucketLimit }
import tasks
import server/listener

const limit = BucketLimit { n: 64 << 10, per: 1s, burst: 128 << 10 }  // in bytes
const line_overhead = 128  // Each line costs this much more, which limits the number of short ones.

pub type Pace { allowance: Bucket }

pub fn Pace.new() -> Pace { Pace { allowance: Bucket.full(limit, Clock.monotonic()) } }

// Waits until the caller has the allowance for a line of that size, and then spends it.
pub fn Pace.wait_for(edit self, edit connection: listener.Connection, line_size: Size) {
  loop {
    decision = @allowance.try_take_many(
      limit,
      Clock.monotonic(),
      line_size + line_overhead,
    ) catch _ {
      panic("the longest line fits in a burst")
    }

    :wait(delay) = decision else return
    connection.flush()
    if tasks.sleep(delay) is not :woke { fail listener.EndReason.aborted }
  }
}
