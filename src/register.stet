// Saves each interview that begins, so that a restart can neither lose it nor reuse its number.
// That's done in the background, so no caller waits for it. Nothing more is saved when an interview
// ends or is skipped, since after a restart it's unmarked unless it has a mark.
import error
import shared_state
import tasks
import server/rules
import server/saved_state
import ./chores
import ./gradebook { database }
import ./relay { Shared }

const batch_size = 1_000  // Other tasks wait while a batch is made, at each try.
const retry_delay = 500ms

// Runs until it's canceled.
pub fn follow_relay() {
  chores.keep_up(relay.interview_begun, retry_delay, has_unsaved, save_batch)
}

// Call this once no more interviews can begin.
pub fn finish() {
  while has_unsaved() {
    save_batch() catch error.Error(e) { return Log.line("can't save the last interviews: {e}") }
  }
}

fn has_unsaved() -> Bool {
  shared_state.read(Shared, state => not state.first_unsaved(1).is_empty())
}

fn save_batch() {
  // **The relay remembers an interview until the store has it.**
  claim before relay.Relay.forget_unsaved { saved_state.Database.change returned _ }

  batch = shared_state.read(Shared, state => state.first_unsaved(batch_size))
  database.change(rules.no_caller(), (book, _) => {
    for interview in batch { book.add_interview(interview) }
  })

  shared_state.change(Shared, (state, _) => state.forget_unsaved(batch.size))
}
