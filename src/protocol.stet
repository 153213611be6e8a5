// The lines that callers send. README.md describes them.

pub type Request = ping | bye

// Returns the token in a connection's first line.
pub fn parse_hello(line: [u8]) -> Str? { (try line.utf8()).strip_prefix("HELLO ") }

// Returns none if the line isn't a request.
pub fn parse(line: [u8]) -> Request? {
  match (try line.utf8()).words().list() {
    ["PING"] => :ping
    ["BYE"] => :bye
    else => none
  }
}
