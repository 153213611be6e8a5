// What MARK and SKIP do.
import error
import shared_state
import server/rules
import server/saved_state
import ../gradebook { database }
import ../protocol
import ../relay { Call, Shared }
import ../switchboard { Interview }
import ../terms { InterviewId, Mark, Refusal }

// Returns the line that answers the mark, which is OK or a refusal.
pub fn save_and_confirm(call: Call, id: InterviewId, mark: Mark) -> Text {
  // **If a mark gets OK, that very mark was saved.**
  claim if succeeds {
    (result == "OK\n" and give_mark(call, id, mark) returned _)
      or any give_mark failed Refusal(refusal) { result == "ERR {refusal.name}\n" }
  }

  give_mark(call, id, mark) catch Refusal(refusal) { return protocol.refusal_line(refusal) }
  "OK\n"
}

// The mark stays due until it's on disk, so the examiner can send it again after any failure.
fn give_mark(call: Call, id: InterviewId, mark: Mark) {
  // What's saved is this caller's mark, for the interview that they owe it for.
  claim before gradebook.Gradebook.add_mark(_, interview, examiner, saved) {
    examiner == call.caller.name
      and saved == mark
      and relay.Relay.mark_due(call: call, id: id) returned interview
  }

  claim if succeeds {
    gradebook.Gradebook.add_mark returned _ and saved_state.Database.change returned _
  }

  claim before settle { saved_state.Database.change returned _ }

  // **The mark isn't passed to the state that callers share,** from which their mail comes.
  claim never uses Shared except [interview_to_mark, begin_save, end_save, settle]
  claim if succeeds { settle.calls.size == 1 }

  interview = interview_to_mark(call, id)
  save = begin_save(call, interview)
  database.change(
    rules.no_caller(),
    (book, _) => book.add_mark(interview, call.caller.name, mark),
  ) catch error.Error(e) {
    Log.line("can't save a mark: {e}")
    end_save(save.number, is_in_doubt: not e.had_no_effect())
    fail Refusal.try_again
  }

  settle(call, interview)
  end_save(save.number, is_in_doubt: false)
}

// An earlier call may still be saving this mark, so a skip can have to wait and see.
pub fn skip(call: Call, id: InterviewId) {
  interview = interview_to_mark(call, id)
  has_ruling = relay.wake_key(call.caller.name).wait_until(
    forever,
    () => shared_state.read(
      Shared,
      state => not state.must_wait_to_skip(call.caller.name, interview),
    ),
  )
  if not has_ruling { fail Refusal.try_again }
  shared_state.change(Shared, (state, tx) => state.skip(edit tx, call, id))
}

// If a save hasn't ended by the time that this is dropped, as in a panic, it ends in doubt.
unique type Save { number: Int } cleanup end_save(number, is_in_doubt: true)

fn begin_save(call: Call, interview: Interview) -> Save {
  Save { number: shared_state.change(Shared, (state, _) => state.begin_save(call, interview)) }
}

fn end_save(number: Int, is_in_doubt: Bool) {
  shared_state.change(Shared, (state, tx) => state.end_save(edit tx, number, is_in_doubt))
}

fn interview_to_mark(call: Call, id: InterviewId) -> Interview {
  shared_state.read(Shared, state => state.mark_due(call, id))
}

fn settle(call: Call, interview: Interview) {
  shared_state.change(Shared, (state, tx) => state.settle(edit tx, call.caller.name, interview))
}
