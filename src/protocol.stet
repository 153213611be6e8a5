// The lines that callers send and receive. README.md describes them.
import ./switchboard { Event }
import ./terms { InterviewId }

pub type Request = ping | bye | ready | cancel | end(InterviewId)

// Returns the token in a connection's first line.
pub fn parse_hello(line: [u8]) -> Str? { (try line.utf8()).strip_prefix("HELLO ") }

// Returns none if the line isn't a request.
pub fn parse(line: [u8]) -> Request? {
  match (try line.utf8()).words().list() {
    ["PING"] => :ping
    ["BYE"] => :bye
    ["READY"] => :ready
    ["CANCEL"] => :cancel
    ["END", id] => :end(try id.parse_digits(10))
    else => none
  }
}

pub fn event_line(event: Event) -> Text {
  match event {
    :interview(id, partner) => "INTERVIEW {id} {partner}"
    :ended(id) => "ENDED {id}"
  }
}
