// Who may dial in. The roster is a file of tokens, which is read again whenever it changes.
import net
import server/auth
import server/auth_throttle
import server/config { LiveTokens }
import server/credentials
import ./terms { Caller, Role }

// Finding a role reads the whole roster, which is too slow to do for every frame of sound.
const role_check_interval = 2s

pub type Denial = denied | try_later

// A caller, and the token that let them in.
pub type Pass { pub readonly caller: Caller, token: Text, role_checked_at: MonotonicTime }

pub fn sign_in(socket: net.Conn, token: Str) -> Pass fails Denial {
  match auth_throttle.verify_token_text(socket, token, LiveTokens.tokens().value) {
    :valid(_) => {
      caller = owner_of(token) else fail Denial.denied
      Pass { caller, token, role_checked_at: Clock.monotonic() }
    }
    :invalid => fail Denial.denied
    :try_later => fail Denial.try_later
  }
}

// A name that's listed with two roles has none, since calls and marks go by name alone.
fn owner_of(token: Str) -> Caller? {
  tokens = LiveTokens.tokens().value
  :known(owner) = auth.by_token(credentials.any_from_text(token), tokens) else return none
  name = owner.caller_id
  [role] = Role.all.filter(role => tokens.names_with(role.number).has(name)) else return none
  if role.number == owner.role { Caller { name, role } } else { none }
}

// Ask this before acting on a line or sending one, since a call can outlast its caller's rights.
pub fn Pass.is_still_valid(edit self, socket: net.ConnId) -> Bool {
  outcome = auth_throttle.verify_token_text(socket, @token, LiveTokens.tokens().value)
  if not (outcome is :valid(name) and name == @caller.name) { return false }

  now = Clock.monotonic()
  if now - @role_checked_at < role_check_interval { return true }
  @role_checked_at = now
  owner_of(@token) == @caller
}
