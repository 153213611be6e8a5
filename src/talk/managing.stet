// What a manager's requests do. Anyone may send them, and each is refused by the function that
// makes its list or its Change.
import cores
import error
import tasks
import server/listener
import server/rules
import server/saved_state
import ../changes { Change }
import ../gradebook { database }
import ../protocol
import ../relay { Call }
import ../results
import ../review { Search }
import ../terms { InterviewId, Refusal }

pub fn standing_lines(call: Call) -> Text {
  standings = results.standings(relay.current_scale(), call.caller)
  standings.map(standing => "{protocol.standing_line(standing)}\n").join("")
}

// A search may read the whole gradebook, so other calls carry on meanwhile.
pub fn marked_lines(call: Call, search: Search, before: InterviewId?) -> Text {
  book = database.state()
  found = cores.compute(() => review.find(book, call.caller, search, before))
    else fail listener.EndReason.aborted
  found.map(marked => "{protocol.marked_line(marked)}\n").join("")
}

// A history can outgrow a call's memory, so it's sent a page at a time, and other calls get a turn
// between pages.
pub fn send_history(edit connection: listener.Connection, call: Call, id: InterviewId) {
  claim before listener.Connection.send(_, bytes) { is_for_managers_only(call, bytes) }

  book = database.state()
  var cursor: Int? = none
  loop {
    page = review.history(book, call.caller, id, cursor) catch refusal {
      return connection.send(protocol.refusal_line(refusal))
    }

    lines = page.entries.map(entry => "{protocol.history_line(entry)}\n").join("")
    if page.next is none { return connection.send(lines + "OK\n") }
    connection.send(lines)
    cursor = page.next
    if not tasks.yield_now() { fail listener.EndReason.aborted }
  }
}

pub spec fn is_for_managers_only(call: Call, bytes: [u8]) -> Bool {
  call.caller.role is :manager or bytes == "ERR forbidden\n".bytes
}

pub fn save_change(change: Change) {
  claim before gradebook.Gradebook.add_change(_, added) { added == change }
  claim if succeeds {
    gradebook.Gradebook.add_change returned _ and saved_state.Database.change returned _
  }

  // A refusal needn't wait for the disk. But a change that seems to be made already does, since
  // another that undoes it may be on its way there, or have been left there by a failed sync.
  _ = database.state().is_already_so(change)
  database.change(rules.no_caller(), (book, _) => book.add_change(change)) catch error.Error(e) {
    Log.line("can't save a change: {e}")
    fail Refusal.try_again
  }
}
