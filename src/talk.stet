// Handles one connection: it signs the caller in, and then reads their lines and sends their
// outbox.
import net
import shared_state
import sockets { Sockets }
import tasks
import server/listener
import server/saved_state
import ./changes { Change }
import ./gradebook { database }
import ./outbox
import ./protocol { Request }
import ./relay { Call, Cutoff, Relay, Shared }
import ./results { Feed, Outcome }
import ./review { Search }
import ./roster { Pass }
import ./talk/link { OpenCall }
import ./talk/mail
import ./talk/managing
import ./talk/marking
import ./talk/pace { Pace }
import ./terms { InterviewId, Mark, Refusal }
import ./who

const max_hello_size = 512
const max_line_size = 8 << 10

// How much longer a second marker waits for their mark to be saved, once they've been recalled.
// It's enough for a healthy disk, and too short for their new student to notice.
const recall_grace = 200ms

pub const options: listener.Options = listener.Options {
  idle_timeout: 30s,
  read_timeout: 30s,
  write_timeout: link.timeout,
  shutdown_timeout: 4s,
  files_per_connection: 0,
  memory_per_connection: 3 * relay.max_outbox_size,
  limits: tasks.Limits { cpu: :per_slice(10s), memory: 16 << 20 },
}

// Why the relay ends a call of its own accord. The caller gets "BYE" and the case's name.
type Farewell = goodbye | bad_line

// What a call's own task keeps between requests.
data Session { pace: Pace, feed: Feed }

pub fn handle_connection(edit connection: listener.Connection) {
  // These are the only ways in which a call reaches a mark or a strictness. See secrecy.stet.
  claim never uses saved_state.Store except [
    mail.read_results,
    marking.give_mark,
    managing.marked_lines,
    managing.send_history,
    managing.save_change,
  ]
  claim never uses relay.current_scale except [mail.read_results, managing.standing_lines]

  connection.mark_idle()
  hello = connection.read_line(max_hello_size)
  token = protocol.parse_hello(hello) else return connection.send("BYE bad_line\n")
  pass = relay.current_roster().sign_in(connection.socket, token) catch denial {
    return connection.send("BYE {denial.name}\n")
  }

  connection.idle_timeout = forever
  link.set_time_limits(connection.socket)

  // Otherwise the system may take megabytes from the outbox of a caller who is behind. The call
  // works without this, so it goes ahead on a system that lacks the option.
  _ = Sockets.set_option(connection.socket, :unsent_limit, :number(outbox.batch_size))

  reason = serve_call(edit connection, pass) catch e {
    match e {
      Farewell(farewell) => farewell.name
      Cutoff(cutoff) => cutoff.name
      listener.EndReason(ending) => fail ending
    }
  }

  connection.send("BYE {reason}\n")
}

fn serve_call(edit connection: listener.Connection, pass: Pass) -> never {
  claim before relay.Relay.speak(_, _, call, _, _) { call.caller == pass.caller }
  claim before relay.Relay.collect_mail(_, call) { call.caller == pass.caller }
  claim before results.page(_, _, caller, _, _) { caller == pass.caller }
  claim before results.standings(_, caller) { caller == pass.caller }
  claim before review.find(_, caller, _, _) { caller == pass.caller }
  claim before review.history(_, caller, _, _) { caller == pass.caller }
  claim before who.report(_, _, caller) { caller == pass.caller }
  claim before Change.new(caller, _, _, _) { caller == pass.caller }

  // **A caller is sent their mail, and the replies to their own requests, and nothing else.**
  // Each of these three functions has a claim on what it sends.
  claim never uses listener.Connection.send except [mail.send_mail, answer, answer_mark]
  claim before answer(_, _, request) { last next_request returned some(request) }
  claim before answer_mark(_, _, _, request) { last next_request returned some(request) }

  open = OpenCall(shared_state.change(Shared, (state, tx) => state.dial_in(edit tx, pass)))

  socket = copy connection.socket
  tasks.cancel_when(
    () => answer_requests(edit connection, open.call),
    () => link.watch_link(socket, open.call),
  )
  panic("a call only ends by failing")
}

fn answer_requests(edit connection: listener.Connection, call: Call) -> never {
  var session = Session { pace: Pace(), feed: Feed() }
  loop {
    request = next_request(edit connection, edit session, call, _ => false) else continue
    if request is :mark(_, _) {
      answer_mark(edit connection, edit session, call, request)
    } else {
      answer(edit connection, call, request)
    }
  }
}

// Sends the caller's mail, and then reads a request. Returns none if there's more mail first, or if
// `should_stop` becomes true.
fn next_request(
  edit connection: listener.Connection,
  edit session: Session,
  call: Call,
  should_stop: concurrent nonblocking fn(Relay) -> Bool,
) -> Request? {
  mail.send_mail(edit connection, call, edit session.feed)
  connection.mark_idle()
  line = try connection.read_line_or(
    max_line_size,
    relay.wake_key(call.caller.name),
    () => shared_state.read(Shared, state => state.needs_attention(call) or should_stop(state)),
  )

  request = protocol.parse(line) else fail Farewell.bad_line
  session.pace.wait_for(edit connection, line.size)
  shared_state.read(Shared, state => state.check_connected(call))
  if request is :bye { fail Farewell.goodbye }
  request
}

fn answer(edit connection: listener.Connection, call: Call, request: Request) {
  claim before listener.Connection.send(_, bytes) {
    (last reply_to(call, request) returned reply and bytes == reply.bytes)
      or (request is :history(_) and managing.is_for_managers_only(call, bytes))
  }

  if request is :history(id) { return managing.send_history(edit connection, call, id) }
  connection.send(reply_to(call, request))
}

// A save can't be canceled, so it gets a task of its own, in case a student needs this call before
// the disk answers.
fn answer_mark(
  edit connection: listener.Connection,
  edit session: Session,
  call: Call,
  request: Request,
) {
  // **A mark gets one reply, and it's the reply to that request,** unless its examiner is recalled.
  claim before answer_mark_with(_, reply) {
    reply_to(call, request) returned reply
      or (reply == "ERR try_again\n" and is_recalled_while_saving(call) returned true)
  }

  claim answer_mark_with.calls.size <= 1 and (fails or answer_mark_with called)
  claim never uses listener.Connection.send except [answer_mark_with, carry_on_while_saving]

  // The second task starts first, so its save has begun by the time that the first one looks.
  (has_answered, reply) = tasks.all(
    () => {
      is_needed = is_recalled_while_saving(call)
      if is_needed { carry_on_while_saving(edit connection, edit session, call) }
      is_needed
    },
    () => reply_to(call, request),
  )

  if not has_answered { answer_mark_with(edit connection, reply) }
}

// This is a function so that claims can tell it from what else is sent during the save.
fn answer_mark_with(edit connection: listener.Connection, reply: Str) {
  claim before listener.Connection.send(_, bytes) { bytes == reply.bytes }

  connection.send(reply)
}

fn is_saving(call: Call) -> Bool { shared_state.read(Shared, state => state.is_saving(call)) }

// Waits for the save to end, unless the caller is recalled and it outlasts `recall_grace`.
fn is_recalled_while_saving(call: Call) -> Bool {
  key = relay.wake_key(call.caller.name)
  _ = key.wait_until(
    forever,
    () => not is_saving(call) or shared_state.read(Shared, state => state.is_speaking(call)),
  )
  not key.wait_until(recall_grace, () => not is_saving(call))
}

fn carry_on_while_saving(edit connection: listener.Connection, edit session: Session, call: Call) {
  claim never uses listener.Connection.send except [answer_mark_with, mail.send_mail, answer]
  claim before answer(_, _, request) { last next_request returned some(request) }

  // If the call ends here, the student mustn't have to wait for the disk to hear of it.
  open = OpenCall(call)
  answer_mark_with(edit connection, "ERR try_again\n")
  while is_saving(call) {
    request = next_request(edit connection, edit session, call, state => not state.is_saving(call))
      else continue
    answer(edit connection, call, request)
  }

  open.leave_open()
}

fn reply_to(call: Call, request: Request) -> Text {
  claim before respond(asker, asked) { asker == call and asked == request }
  claim if succeeds {
    (last respond returned reply and result == reply)
      or any respond failed Refusal(refusal) { result == "ERR {refusal.name}\n" }
  }

  // **If a mark gets OK, that very mark was saved.**
  claim if succeeds and result == "OK\n" and request is :mark(id, mark) {
    mark is some(given) and marking.give_mark(call, id, given) returned _
  }

  // **If a change gets OK, that very change was saved,** or was already so.
  claim if succeeds and result == "OK\n" and request is :change(id, action, reason) {
    last Change.new(call.caller, id, action, reason) returned change
      and managing.save_change(change) returned _
  }

  respond(call, request) catch Refusal(refusal) { "ERR {refusal.name}\n" }
}

fn who_lines(call: Call) -> Text {
  // **Asking changes nothing,** and the answer comes from one look at the state.
  claim shared_state.change never called
  claim never uses saved_state.Store
  claim relay.Relay.who.calls.size <= 1
  claim if succeeds {
    last relay.Relay.who(call: call) returned report and result == protocol.report_lines(report)
  }

  protocol.report_lines(shared_state.read(Shared, state => state.who(call)))
}

fn respond(call: Call, request: Request) -> Text {
  claim before relay.Relay.speak(_, _, speaker, _, _) { speaker.caller == call.caller }
  claim before results.page(_, _, caller, _, _) { caller == call.caller }
  claim before results.standings(_, caller) { caller == call.caller }
  claim before review.find(_, caller, _, _) { caller == call.caller }
  claim before who.report(_, _, caller) { caller == call.caller }
  claim before Change.new(caller, _, _, _) { caller == call.caller }

  // **A reply to an examiner is a bare OK, if it isn't a refusal or the answer to WHO.**
  claim if succeeds and call.caller.role is :examiner and request is not :who {
    result == if request is :speak(_, _) { "" } else { "OK\n" }
  }

  claim if succeeds and request is :who {
    last who_lines(call) returned lines and result == lines + "OK\n"
  }

  // **A mark is only confirmed once it has been saved.**
  claim if succeeds and request is :mark(id, mark) {
    mark is some(given) and marking.give_mark(call, id, given) returned _
  }

  // **So is a change,** and it's the one that this caller asked for.
  claim if succeeds and request is :change(id, action, reason) {
    last Change.new(call.caller, id, action, reason) returned change
      and managing.save_change(change) returned _
  }

  match request {
    :ping | :bye => {}
    :ready => shared_state.change(Shared, (state, tx) => state.join(edit tx, call))
    :cancel => shared_state.change(Shared, (state, _) => state.cancel(call))
    :who => return who_lines(call) + "OK\n"
    :speak(id, speech) => {
      shared_state.change(Shared, (state, tx) => state.speak(edit tx, call, id, speech))
      return ""
    }
    :end(id) => shared_state.change(Shared, (state, tx) => state.end(edit tx, call, id))
    :mark(id, mark) => marking.give_mark(call, id, mark else fail Refusal.bad_mark)
    :skip(id) => marking.skip(call, id)
    :results(before) => return mail.outcome_lines(mail.read_results(call, before)) + "OK\n"
    :scale => return managing.standing_lines(call) + "OK\n"
    :find(search, before) => return managing.marked_lines(call, search, before) + "OK\n"
    :history(_) => panic("`answer` sends a history by itself")
    :change(id, action, reason) => managing.save_change(Change(call.caller, id, action, reason))
  }

  "OK\n"
}

pub fn send_goodbye(socket: net.Conn, reason: listener.EndReason) {
  match reason {
    :full => _ = Net.write(socket, "BYE full\n")
    :draining => _ = Net.write(socket, "BYE shutdown\n")
    :too_long => _ = Net.write(socket, "BYE bad_line\n")
    :idle | :stopped(_) | :closed | :aborted => {}
  }
}
