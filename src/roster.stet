// Who may dial in. The roster is a file of tokens, which is read again whenever it changes.
import error
import io
import net
import system
import server/auth
import server/auth_throttle
import server/config
import server/credentials
import ./terms { Caller, Name, Role }

pub type Roster { tokens: config.Tokens, roles: Map<Name, Role> }
  // **Every roster lists a student, an examiner or a manager.**
  claim not @roles.is_empty()

pub type Denial = denied | try_later

// A caller, and the token that let them in.
pub type Pass { pub readonly caller: Caller, token: Text }

pub fn load(file: Path) -> Roster {
  bytes = io.read(file) catch e { fail config.invalid("roster", "it can't be read: {e}") }
  if repeated_name(bytes.utf8_lossy()) is some(name) {
    fail config.invalid("roster", "ignored, since {name} is on more than one line")
  }

  // The library would refuse an empty file too, but with the advice to add a comment.
  if bytes.is_empty() { fail lists_nobody() }
  tokens = with Fs = AlreadyRead { bytes } { config.tokens_from_file(file) }
  var roles = Map<Name, Role>()
  for role in Role.all {
    for name in tokens.names_with(role.number) { roles[name] = role }
  }

  if roles.is_empty() { fail lists_nobody() }
  Roster { tokens, roles }
}

fn lists_nobody() -> error.Error { config.invalid("roster", "ignored, since it lists nobody") }

// Calls and marks go by name alone. The library lets a name have several tokens, and doesn't say
// when one does, so this looks at the text.
fn repeated_name(text: Str) -> Name? {
  lines = text.lines().map(line => line.words().list())
  var counts = Map<Name, Int>()
  for words in lines { counts.increment(words.first() else continue) }
  for words in lines {
    // The result is logged, and the first word of any other kind of line could be a token.
    [name, role, _] = words else continue
    if name.starts_with("#") or role.to_int() is none { continue }
    if counts.get(name) != 1 { return name }
  }

  none
}

// Hands the library the very bytes that were checked. A second read could find a newer file, or a
// pipe that's now empty.
type AlreadyRead { bytes: List<u8> }

AlreadyRead is Fs {
  fn read(self, _at: system.At, _max_bytes: Int) -> Fs.read { :ok(@bytes) }

  forward begin,
    write,
    list,
    list_with_stat,
    stat_path,
    prefetch,
    mkdir,
    mkdir_above,
    rename,
    remove
}

pub fn Roster.sign_in(self, socket: net.Conn, token: Str) -> Pass fails Denial {
  match auth_throttle.verify_token_text(socket, token, @tokens) {
    :valid(_) => Pass { caller: @owner_of(token) else fail Denial.denied, token }
    :invalid => fail Denial.denied
    :try_later => fail Denial.try_later
  }
}

// Whether a pass, which may be from an earlier roster, is still good.
pub fn Roster.admits(self, pass: Pass) -> Bool { @owner_of(pass.token) == pass.caller }

pub fn Roster.has_examiner(self, name: Name) -> Bool { @roles.get(name) is some(:examiner) }

fn Roster.owner_of(self, token: Str) -> Caller? {
  :known(owner) = auth.by_token(credentials.any_from_text(token), @tokens) else return none
  Caller { name: owner.caller_id, role: try @roles.get(owner.caller_id) }
}
