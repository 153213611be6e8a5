// What each request does, and how it's answered. `dispatch` is the one place that tells them apart.
import shared_state
import server/listener
import server/saved_state
import ./mail
import ./managing
import ./marking
import ../changes { Change }
import ../protocol { Request }
import ../relay { Call, Shared }
import ../terms { Farewell, InterviewId, Mark, Refusal }

pub type Reply =
  | lines(Text)
  | refusal(Refusal)
  | history(InterviewId)           // It's read as it's sent, since it can outgrow a call's memory.
  | once_saved(InterviewId, Mark)  // It depends on the disk, which a recall may not wait for.

// Carries out a request, apart from any work that its reply leaves for the sender.
pub fn dispatch(call: Call, request: Request) -> Reply {
  // **A reply to an examiner is a bare OK, if it isn't a refusal or the answer to WHO.**
  claim if succeeds and result is :lines(lines) and call.caller.role is :examiner {
    request is :who or lines == if request is :speak(_, _) { "" } else { "OK\n" }
  }

  claim if succeeds and result is :lines(lines) and request is :who {
    last who_lines(call) returned report and lines == report + "OK\n"
  }

  // **A mark isn't confirmed here,** and what's left to be saved or read is just what was asked
  // for.
  claim if succeeds {
    match result {
      :lines(_) => request is not :mark(_, _)
      :refusal(_) => true
      :history(id) => request is :history(asked) and asked == id
      :once_saved(id, mark) => request is :mark(asked, given) and asked == id and given == mark
    }
  }

  // **If a change gets OK, that very change was saved,** or was already so.
  claim if succeeds and result is :lines(_) and request is :change(id, action, reason) {
    last Change.new(call.caller, id, action, reason) returned change
      and managing.save_change(change) returned _
  }

  {
    match request {
      :ping => {}
      :bye => fail Farewell.goodbye
      :ready => shared_state.change(Shared, (state, tx) => state.join(edit tx, call))
      :cancel => shared_state.change(Shared, (state, _) => state.cancel(call))
      :who => return listing(who_lines(call))
      :speak(id, speech) => {
        shared_state.change(Shared, (state, tx) => state.speak(edit tx, call, id, speech))
        return :lines("")
      }
      :end(id) => shared_state.change(Shared, (state, tx) => state.end(edit tx, call, id))
      :mark(id, mark) => return :once_saved(id, mark else fail Refusal.bad_mark)
      :skip(id) => marking.skip(call, id)
      :results(before) => return listing(mail.outcome_lines(mail.read_results(call, before)))
      :scale => return listing(managing.standing_lines(call))
      :find(search, before) => return listing(managing.marked_lines(call, search, before))
      :history(id) => return :history(id)
      :change(id, action, reason) => managing.save_change(Change(call.caller, id, action, reason))
    }
  } catch Refusal(refusal) {
    return :refusal(refusal)
  }

  :lines("OK\n")
}

fn listing(take lines: Text) -> Reply { :lines(lines + "OK\n") }

// Waits for as long as the disk takes over a mark.
pub fn send_reply(edit connection: listener.Connection, call: Call, reply: Reply) {
  claim before listener.Connection.send(_, bytes) {
    match reply {
      :lines(lines) => bytes == lines.bytes
      :refusal(refusal) => bytes == "ERR {refusal.name}\n".bytes
      :history(_) => managing.is_for_managers_only(call, bytes)
      :once_saved(id, mark) =>
        last marking.save_and_confirm(call, id, mark) returned line and bytes == line.bytes
    }
  }

  match reply {
    :lines(lines) => connection.send(lines)
    :refusal(refusal) => connection.send(protocol.refusal_line(refusal))
    :history(id) => managing.send_history(edit connection, call, id)
    :once_saved(id, mark) => connection.send(marking.save_and_confirm(call, id, mark))
  }
}

fn who_lines(call: Call) -> Text {
  // **Asking changes nothing,** and the answer comes from one look at the state.
  claim shared_state.change never called
  claim never uses saved_state.Store
  claim relay.Relay.who.calls.size <= 1
  claim if succeeds {
    last relay.Relay.who(call: call) returned report and result == protocol.report_lines(report)
  }

  protocol.report_lines(shared_state.read(Shared, state => state.who(call)))
}
