// Sees that a call is hung up once its connection has ended, or its link has died. A caller may
// wait in silence for any time, so it's the system that has to tell when a link is dead.
import net
import shared_state
import sockets { Sockets }
import tasks
import ../relay { Call, Shared }

// How long a caller's system may leave data or probes unanswered, or have no room for more. A dead
// link can last twice this, since the count starts again if the relay then has something to send.
pub const timeout = 35s

// A silent caller's system is probed, often enough that a link which drops out for 10 s has several
// more chances to answer.
const time_limits: List<(sockets.SocketOption, Duration)> = [
  (:user_timeout, timeout),
  (:keepalive_idle, 10s),
  (:keepalive_interval, 5s),
]

// However the connection ends, even in a panic, this is dropped and the call is hung up.
pub unique type OpenCall { pub readonly call: Call } cleanup hang_up(call)

pub fn OpenCall.new(take call: Call) -> OpenCall { OpenCall { call } }

pub fn OpenCall.leave_open(take self) { @cancel_cleanup() }

fn hang_up(call: Call) {
  shared_state.change(Shared, (state, tx) => state.hang_up(edit tx, call))
}

pub fn set_time_limits(socket: net.Conn) {
  for (option, time) in time_limits {
    if Sockets.set_option(socket, option, :time(time)) is :failed(e) {
      Log.line("can't set {option.name}, so a dead link may be noticed late: {e}")
    }
  }
}

// A call's own task can't see that its link has broken while it waits for the disk, or still has
// lines to read. This runs until it's canceled, so as not to interrupt a save.
pub fn watch_link(socket: net.Conn, call: Call) {
  _ = Net.wait_for_close(socket)

  // A caller who has only stopped sending is still owed their replies.
  while tasks.sleep(1s) is :woke {
    if Net.peek(socket) is :broken { hang_up(call) }
  }
}
