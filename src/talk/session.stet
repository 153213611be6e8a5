// Reads a caller's requests, and sends their mail while it waits for each.
import shared_state
import server/listener
import ./mail
import ./pace { Pace }
import ../protocol { Request }
import ../relay { Call, Relay, Shared }
import ../results { Feed }
import ../terms { Farewell }

const max_line_size = 8 << 10

// What a call's own task keeps between requests.
pub type Session { pace: Pace, feed: Feed }

pub fn Session.new() -> Session { Session { pace: Pace(), feed: Feed() } }

// Sends the caller's mail, and then reads a request. Returns none if there's more mail first, or if
// `should_stop` becomes true.
pub fn Session.next_request(
  edit self,
  edit connection: listener.Connection,
  call: Call,
  should_stop: concurrent nonblocking fn(Relay) -> Bool,
) -> Request? {
  mail.send_mail(edit connection, call, edit @feed)
  connection.mark_idle()
  line = try connection.read_line_or(
    max_line_size,
    relay.wake_key(call.caller.name),
    () => shared_state.read(Shared, state => state.needs_attention(call) or should_stop(state)),
  )

  request = protocol.parse(line) else fail Farewell.bad_line
  @pace.wait_for(edit connection, line.size)
  shared_state.read(Shared, state => state.check_connected(call))
  request
}
