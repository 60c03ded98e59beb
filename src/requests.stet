// Parses the datagrams that the server receives. README.md describes the format.
import ./arbiter { Message }
import ./roster { Roster }

pub const max_size = 512

// A `foreign` datagram doesn't begin with any request's word.
pub type ParseError = foreign | malformed | unknown_controller

fn words_of(datagram: [u8]) -> List<Str> fails ParseError {
  text = datagram.utf8() else fail :foreign
  text.words().list()
}

pub fn parse_message(roster: Roster, datagram: [u8]) -> Message fails ParseError {
  words = words_of(datagram)
  if words.first() != "pending" { fail :foreign }
  [_, name, digits] = words[..] else fail :malformed
  sequence = digits.to_u64() else fail :malformed
  source = roster.find(name) else fail :unknown_controller
  Message { source, sequence }
}
