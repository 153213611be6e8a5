// Fits the scale again whenever marks or changes are saved. That's done in the background, so no
// caller waits for it, and from the gradebook alone, so the scale needn't be saved.
import cores
import shared_state
import tasks
import ./gradebook { database, Gradebook }
import ./relay { Shared }
import ./scale { Scale }

// Runs until it's canceled. The first scale was made after `first_change_count` changes.
pub fn follow_gradebook(first_change_count: Int) {
  var changes_fitted = first_change_count
  loop {
    counts = counts_of(database.state())
    refit(database.state(), changes_fitted)
    changes_fitted = counts.changes

    news = database.watch(book => counts_of(book) != counts) catch _ {
      panic("the gradebook is in memory, so it can be read")
    }

    if not news.key.wait_until(forever, () => news.is_due()) or tasks.is_canceled() { return }
  }
}

data Counts { marks: Int, changes: Int }

fn counts_of(book: Gradebook) -> Counts {
  Counts { marks: book.mark_count(), changes: book.change_count() }
}

fn refit(book: Gradebook, changes_fitted: Int) {
  // **The scale is made from the gradebook's shared interviews.**
  claim before relay.Relay.set_scale(_, _, scale) { scale.interviews == book.shared_interviews() }

  interviews = cores.compute(() => Frozen.of(book.shared_interviews())) else return

  // Without a change, the same number of interviews means the same interviews.
  is_changed = book.change_count() != changes_fitted
  if not is_changed and interviews.size == relay.current_scale().interview_count() { return }
  scale = cores.compute(() => Frozen.of(Scale(interviews))) else return

  // A corrected result is sent from here, so that it comes with its new adjustment.
  corrected = book.corrected_after(changes_fitted)
  shared_state.change(Shared, (state, tx) => {
    state.set_scale(edit tx, scale)
    for interview in corrected { state.flag_correction(edit tx, interview) }
  })
}
