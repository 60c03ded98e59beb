// Writes the datagrams that the server sends. README.md describes the format.
import ./arbiter { Message, Rejection }
import ./requests { ParseError }
import ./roster { Roster }

pub fn accepted(roster: Roster, message: Message) -> Text {
  "ok {roster.name(message.source)} {message.sequence}\n"
}

pub fn rejected(roster: Roster, message: Message, rejection: Rejection) -> Text {
  subject = "{roster.name(message.source)} {message.sequence}"
  match rejection {
    :stale(last) => "ignored {subject} last={last}\n"
  }
}

// A foreign datagram gets no reply, since two servers that answered each other's errors would never
// stop.
pub fn unparsed(error: ParseError) -> Text? {
  match error {
    :foreign => none
    :malformed => "error malformed\n"
    :unknown_controller => "error unknown-controller\n"
  }
}
