// Who may dial in. The roster is a file of tokens, which is read again whenever it changes.
import net
import server/auth_throttle
import server/config { LiveTokens }
import ./terms { Caller, Role }

pub type Denial = denied | try_later

// A caller, and the token that let them in.
pub type Pass { pub readonly caller: Caller, token: Text }

pub fn sign_in(socket: net.Conn, token: Str) -> Pass fails Denial {
  match auth_throttle.verify_token_text(socket, token, LiveTokens.tokens().value) {
    :valid(name) => {
      role = role_of(name) else fail Denial.denied
      Pass { caller: Caller { name, role }, token }
    }
    :invalid => fail Denial.denied
    :try_later => fail Denial.try_later
  }
}

// A name that's listed with two roles has none, since a token only tells us its owner's name.
fn role_of(name: Str) -> Role? {
  tokens = LiveTokens.tokens()
  [role] = Role.all.filter(role => tokens.names_with(role.number).has(name)) else return none
  role
}

// This is quick enough to ask before every line that's read or sent.
pub fn Pass.is_listed(self, socket: net.ConnId) -> Bool {
  outcome = auth_throttle.verify_token_text(socket, @token, LiveTokens.tokens().value)
  outcome is :valid(name) and name == @caller.name
}

// This reads the whole roster.
pub fn Pass.has_same_role(self) -> Bool { role_of(@caller.name) == @caller.role }
