// Handles one connection: it signs the caller in, and then answers their requests until the call
// ends. The modules in talk/ each do one part of that.
import net
import shared_state
import sockets { Sockets }
import tasks
import server/listener
import server/saved_state
import ./outbox
import ./protocol
import ./relay { Call, Cutoff, Shared }
import ./roster { Pass }
import ./talk/link { OpenCall }
import ./talk/mail
import ./talk/managing
import ./talk/marking
import ./talk/recall
import ./talk/requests
import ./talk/session { Session }
import ./terms { Farewell }

const max_hello_size = 512

pub const options: listener.Options = listener.Options {
  idle_timeout: 30s,
  read_timeout: 30s,
  write_timeout: link.timeout,
  shutdown_timeout: 4s,
  files_per_connection: 0,
  memory_per_connection: 3 * relay.max_outbox_size,
  limits: tasks.Limits { cpu: :per_slice(10s), memory: 16 << 20 },
}

pub fn handle_connection(edit connection: listener.Connection) {
  // These are the only ways in which a call reaches a mark or a strictness. See secrecy.stet.
  claim never uses saved_state.Store except [
    mail.read_results,
    marking.give_mark,
    managing.marked_lines,
    managing.send_history,
    managing.save_change,
  ]
  claim never uses relay.current_scale except [mail.read_results, managing.standing_lines]

  connection.mark_idle()
  hello = connection.read_line(max_hello_size)
  token = protocol.parse_hello(hello) else return connection.send("BYE bad_line\n")
  pass = relay.current_roster().sign_in(connection.socket, token) catch denial {
    return connection.send("BYE {denial.name}\n")
  }

  connection.idle_timeout = forever
  link.set_time_limits(connection.socket)

  // Otherwise the system may take megabytes from the outbox of a caller who is behind. The call
  // works without this, so it goes ahead on a system that lacks the option.
  _ = Sockets.set_option(connection.socket, :unsent_limit, :number(outbox.batch_size))

  reason = serve_call(edit connection, pass) catch e {
    match e {
      Farewell(farewell) => farewell.name
      Cutoff(cutoff) => cutoff.name
      listener.EndReason(ending) => fail ending
    }
  }

  connection.send("BYE {reason}\n")
}

fn serve_call(edit connection: listener.Connection, pass: Pass) -> never {
  // **A caller is sent their mail, and the replies to their own requests, and nothing else.**
  // Each of these three functions has a claim on what it sends.
  claim never uses listener.Connection.send except [
    mail.send_mail,
    requests.send_reply,
    recall.save_with_recall,
  ]

  claim before requests.dispatch(_, request) { last Session.next_request returned some(request) }
  claim before requests.send_reply(_, call, reply) {
    last requests.dispatch(call, _) returned reply
  }

  claim before recall.save_with_recall(_, _, call, id, mark) {
    last requests.dispatch(call, _) returned :once_saved(id, mark)
  }

  open = OpenCall(shared_state.change(Shared, (state, tx) => state.dial_in(edit tx, pass)))

  socket = copy connection.socket
  tasks.cancel_when(
    () => answer_requests(edit connection, open.call),
    () => link.watch_link(socket, open.call),
  )
  panic("a call only ends by failing")
}

fn answer_requests(edit connection: listener.Connection, call: Call) -> never {
  var session = Session()
  loop {
    request = session.next_request(edit connection, call, _ => false) else continue
    match requests.dispatch(call, request) {
      :once_saved(id, mark) =>
        recall.save_with_recall(edit connection, edit session, call, id, mark)
      reply => requests.send_reply(edit connection, call, reply)
    }
  }
}

pub fn send_goodbye(socket: net.Conn, reason: listener.EndReason) {
  match reason {
    :full => _ = Net.write(socket, "BYE full\n")
    :draining => _ = Net.write(socket, "BYE shutdown\n")
    :too_long => _ = Net.write(socket, "BYE bad_line\n")
    :idle | :stopped(_) | :closed | :aborted => {}
  }
}
