// A student may need a second marker whose mark is still on its way to the disk. A save can't be
// canceled, so it gets a task of its own, and the call carries on beside it.
import shared_state
import tasks
import server/listener
import ./link { OpenCall }
import ./mail
import ./marking
import ./requests
import ./session { Session }
import ../relay { Call, Shared }
import ../terms { InterviewId, Mark }

// How much longer a second marker waits for their mark to be saved, once they've been recalled.
// It's enough for a healthy disk, and too short for their new student to notice.
const recall_grace = 200ms

// Saves a mark and replies to it. If its examiner is recalled first, this answers their other
// requests until the save ends.
pub fn save_with_recall(
  edit connection: listener.Connection,
  edit session: Session,
  call: Call,
  id: InterviewId,
  mark: Mark,
) {
  // **A mark gets one reply, and it's the reply to that mark,** unless its examiner is recalled.
  claim before send_mark_reply(_, reply) {
    marking.save_and_confirm(call, id, mark) returned reply
      or (reply == "ERR try_again\n" and is_recalled_while_saving(call) returned true)
  }

  claim send_mark_reply.calls.size <= 1 and (fails or send_mark_reply called)
  claim never uses listener.Connection.send except [send_mark_reply, carry_on_while_saving]

  // The second task starts first, so its save has begun by the time that the first one looks.
  (has_answered, reply) = tasks.all(
    () => {
      is_needed = is_recalled_while_saving(call)
      if is_needed { carry_on_while_saving(edit connection, edit session, call) }
      is_needed
    },
    () => marking.save_and_confirm(call, id, mark),
  )

  if not has_answered { send_mark_reply(edit connection, reply) }
}

// This is a function so that claims can tell it from what else is sent during the save.
fn send_mark_reply(edit connection: listener.Connection, reply: Str) {
  claim before listener.Connection.send(_, bytes) { bytes == reply.bytes }

  connection.send(reply)
}

fn is_saving(call: Call) -> Bool { shared_state.read(Shared, state => state.is_saving(call)) }

// Waits for the save to end, unless the caller is recalled and it outlasts `recall_grace`.
fn is_recalled_while_saving(call: Call) -> Bool {
  key = relay.wake_key(call.caller.name)
  _ = key.wait_until(
    forever,
    () => not is_saving(call) or shared_state.read(Shared, state => state.is_speaking(call)),
  )
  not key.wait_until(recall_grace, () => not is_saving(call))
}

fn carry_on_while_saving(edit connection: listener.Connection, edit session: Session, call: Call) {
  claim never uses listener.Connection.send except [
    send_mark_reply,
    mail.send_mail,
    requests.send_reply,
  ]

  // If the call ends here, the student mustn't have to wait for the disk to hear of it.
  open = OpenCall(call)
  send_mark_reply(edit connection, "ERR try_again\n")
  while is_saving(call) {
    request =
      session.next_request(edit connection, call, state => not state.is_saving(call)) else continue

    // A mark can simply wait for the disk here, since another second mark is refused at once.
    requests.send_reply(edit connection, call, requests.dispatch(call, request))
  }

  open.leave_open()
}
