// A first mark whose save failed may be on the disk all the same, where a restart would find it.
// Its interview is *in doubt*, and stays open, until the store has undone that save. The store only
// tries to do so when it's given a change, so this gives it empty ones.
import shared_state
import tasks
import server/rules
import server/saved_state
import ./chores
import ./gradebook { database }
import ./relay { Shared }

const retry_delay = 1s

// Runs until it's canceled.
pub fn follow_relay() {
  chores.keep_up(relay.doubt_raised, retry_delay, () => doubt_count() > 0, clear_doubts)
}

fn doubt_count() -> Size { shared_state.read(Shared, state => state.doubt_count()) }

// A change only succeeds once each earlier one is either on the disk or gone from it. That says
// nothing of a save that fails later.
fn clear_doubts() {
  // **A doubt is only cleared by a change that began after it, and succeeded.**
  claim before saved_state.Database.change { doubt_count returned _ }
  claim doubt_count.calls.size <= 1
  claim before relay.Relay.clear_doubts(_, _, count) {
    doubt_count returned count and saved_state.Database.change returned _
  }

  count = doubt_count()
  database.change(rules.no_caller(), (_, _) => {})
  shared_state.change(Shared, (state, tx) => state.clear_doubts(edit tx, count))
}
