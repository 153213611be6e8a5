// What a caller is sent without asking: their outbox, and a student's new outcomes. Those are
// looked up just as they are for RESULTS.
import shared_state
import server/listener
import ../gradebook { database }
import ../protocol
import ../relay { Call, Shared }
import ../results { Feed, Outcome }
import ../terms { InterviewId }

pub fn send_mail(edit connection: listener.Connection, call: Call, edit feed: Feed) {
  claim before listener.Connection.send(_, bytes) {
    last collect_mail returned mail and bytes == mail.bytes
  }

  connection.send(collect_mail(call, edit feed))
}

fn collect_mail(call: Call, edit feed: Feed) -> Text {
  // Only a student's mail has more than their outbox.
  claim if succeeds and call.caller.role is not :student {
    last relay.Relay.collect_mail returned mail and result == mail.text
  }

  collected = shared_state.change(Shared, (state, _) => state.collect_mail(call))
  news = collected.news else return collected.text
  latest = read_news(call, news) catch _ { panic("only a student's line has news") }
  feed.forget(news.corrected)
  collected.text + outcome_lines(feed.update(latest))
}

// A mark may be settled or corrected so late that its interview is no longer on the latest page.
fn read_news(call: Call, news: relay.News) -> List<Outcome> {
  latest = read_results(call, none)
  var older = List<Outcome>()
  for id in news.ids {
    if latest.any(outcome => outcome.id() == id) { continue }
    older += read_results(call, id + 1).filter(outcome => outcome.id() == id)
  }

  older + latest
}

pub fn read_results(call: Call, before: InterviewId?) -> List<Outcome> {
  claim before results.page(_, _, caller, progress, _) {
    last relay.Relay.progress_of(student: caller.name) returned progress
  }

  progress = shared_state.read(Shared, state => state.progress_of(call.caller.name))
  results.page(database.state(), relay.current_scale(), call.caller, progress, before)
}

pub fn outcome_lines(outcomes: [Outcome]) -> Text {
  outcomes.map(outcome => "{protocol.outcome_line(outcome)}\n").join("")
}
