// Fits the scale again whenever marks are saved. That's done in the background, so no caller waits
// for it, and from the gradebook alone, so the scale needn't be saved.
import cores
import shared_state
import tasks
import ./gradebook { database, Gradebook }
import ./relay { Shared }
import ./scale { Scale }

// Runs until it's canceled.
pub fn follow_gradebook() {
  loop {
    mark_count = database.state().mark_count()
    refit(database.state())

    news = database.watch(book => book.mark_count() != mark_count) catch _ {
      panic("the gradebook is in memory, so it can be read")
    }

    if not news.key.wait_until(forever, () => news.is_due()) or tasks.is_canceled() { return }
  }
}

fn refit(book: Gradebook) {
  // **The scale is made from the gradebook's shared interviews.**
  claim before relay.Relay.set_scale(_, _, scale) { scale.interviews == book.shared_interviews() }

  interviews = cores.compute(() => Frozen.of(book.shared_interviews())) else return

  // Marks are never changed, so the same number of interviews means the same interviews.
  if interviews.size == relay.current_scale().interview_count() { return }
  scale = cores.compute(() => Frozen.of(Scale(interviews))) else return
  shared_state.change(Shared, (state, tx) => state.set_scale(edit tx, scale))
}
