// Who may dial in. The roster is a file of tokens, which is read again whenever it changes.
import net
import server/auth_throttle
import server/config { LiveTokens }
import ./terms { Caller, Role }

// Finding a role reads the whole roster, which is too slow to do for every frame of sound.
const role_check_interval = 2s

pub type Denial = denied | try_later

// A caller, and the token that let them in.
pub type Pass { pub readonly caller: Caller, token: Text, role_checked_at: MonotonicTime }

pub fn sign_in(socket: net.Conn, token: Str) -> Pass fails Denial {
  match auth_throttle.verify_token_text(socket, token, LiveTokens.tokens().value) {
    :valid(name) => {
      role = role_of(name) else fail Denial.denied
      Pass { caller: Caller { name, role }, token, role_checked_at: Clock.monotonic() }
    }
    :invalid => fail Denial.denied
    :try_later => fail Denial.try_later
  }
}

// A name that's listed with two roles has none, since a token only tells us its owner's name.
fn role_of(name: Str) -> Role? {
  tokens = LiveTokens.tokens()
  [role] = Role.all.filter(role => tokens.names_with(role.number).has(name)) else return none
  role
}

// Ask this before acting on a line or sending one, since a call can outlast its caller's rights.
pub fn Pass.is_still_valid(edit self, socket: net.ConnId) -> Bool {
  outcome = auth_throttle.verify_token_text(socket, @token, LiveTokens.tokens().value)
  if not (outcome is :valid(name) and name == @caller.name) { return false }

  now = Clock.monotonic()
  if now - @role_checked_at < role_check_interval { return true }
  @role_checked_at = now
  role_of(@caller.name) == @caller.role
}
