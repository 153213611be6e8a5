// Who may dial in. The roster is a file of tokens, which is read again whenever it changes.
import net
import server/auth
import server/auth_throttle
import server/config
import server/credentials
import ./terms { Caller, Name, Role }

pub type Roster { tokens: config.Tokens, roles: Map<Name, Set<Role>> }

pub type Denial = denied | try_later

// A caller, and the token that let them in.
pub type Pass { pub readonly caller: Caller, token: Text }

pub fn load(file: Path) -> Roster {
  tokens = config.tokens_from_file(file)
  var roles = Map<Name, Set<Role>>()
  for role in Role.all {
    for name in tokens.names_with(role.number) { roles.get_or_insert(name, Set()).add(role) }
  }

  Roster { tokens, roles }
}

pub fn Roster.sign_in(self, socket: net.Conn, token: Str) -> Pass fails Denial {
  match auth_throttle.verify_token_text(socket, token, @tokens) {
    :valid(_) => Pass { caller: @owner_of(token) else fail Denial.denied, token }
    :invalid => fail Denial.denied
    :try_later => fail Denial.try_later
  }
}

// Whether a pass, which may be from an earlier roster, is still good.
pub fn Roster.admits(self, pass: Pass) -> Bool { @owner_of(pass.token) == pass.caller }

// Whether this name has some token that dials in as an examiner.
pub fn Roster.has_examiner(self, name: Name) -> Bool { @role_of(name) is some(:examiner) }

fn Roster.owner_of(self, token: Str) -> Caller? {
  :known(owner) = auth.by_token(credentials.any_from_text(token), @tokens) else return none
  role = try @role_of(owner.caller_id)
  if role.number == owner.role { Caller { name: owner.caller_id, role } } else { none }
}

// A name that's listed with two roles has none, since calls and marks go by name alone.
fn Roster.role_of(self, name: Str) -> Role? {
  [role] = (try @roles.get(name)).keys() else return none
  role
}
