// Parses the datagrams that the server receives. README.md describes the format.
import ./arbiter { Message }
import ./board { CycleNumber, Event, Notice, Source, Step }
import ./history { Kind, Search }
import ./roster { Roster }

pub const max_size = 512

pub type Query = status | history(Search)
pub type Request = message(Message) | query(Query)

// A `foreign` datagram doesn't begin with any request's word.
pub type ParseError = foreign | malformed | unknown_controller

fn parse_cycle(digits: [u8]) -> CycleNumber fails ParseError {
  number = digits.parse_digits(10) else fail :malformed
  CycleNumber.of(number) else fail :malformed
}

fn parse_source(roster: Roster, name: [u8]) -> Source fails ParseError {
  text = name.utf8() else fail :unknown_controller
  roster.find(text) else fail :unknown_controller
}

spec fn begins_message(datagram: [u8]) -> Bool {
  datagram.word_list().first() is some(verb)
    and (verb == "pending"
      or verb == "clear"
      or verb == "suspending"
      or verb == "suspended"
      or verb == "resumed"
      or verb == "cancelled")
}

spec fn begins_query(datagram: [u8]) -> Bool {
  datagram.word_list().first() is some(verb) and (verb == "status" or verb == "history")
}

// Whether these words are that message, in the format that README.md gives.
spec fn spells(words: [[u8]], roster: Roster, message: Message) -> Bool {
  words.size >= 3
    and message.source < roster.names.size
    and words[1] == roster.names[message.source].bytes
    and words[2].to_u64() == message.sequence
    and match message.event {
      :latched => words.size == 3 and words[0] == "pending"
      :cleared => words.size == 3 and words[0] == "clear"
      :notice(notice) => words.size == 4
        and words[0] == notice.step.name
        and words[3].parse_digits(10) == notice.cycle
    }
}

pub fn parse_message(roster: Roster, datagram: [u8]) -> Message fails ParseError {
  // A message is never taken for another controller's, or given another number or meaning.
  claim if succeeds { spells(datagram.word_list(), roster, result) }

  // A retired controller's never gets to the owner.
  claim if succeeds { result.source < roster.on_board_count }

  // Only a foreign datagram goes unanswered, so the first word alone decides that.
  claim (fails :foreign) == not begins_message(datagram)
  claim never panics

  words = datagram.words().list()
  verb = words.first() else fail :foreign
  event: Event = match verb {
    "pending" => :latched
    "clear" => :cleared
    else => {
      step = Step.all.first_where(known => verb == known.name) else fail :foreign
      :notice(Notice { step, cycle: parse_cycle(words.get(3) else fail :malformed) })
    }
  }

  if words.size != (if event is :notice(_) { 4 } else { 3 }) { fail :malformed }
  sequence = words[2].to_u64() else fail :malformed
  source = parse_source(roster, words[1])
  if not roster.is_on_board(source) { fail :unknown_controller }
  Message { source, sequence, event }
}

pub fn parse_query(roster: Roster, datagram: [u8]) -> Query fails ParseError {
  claim (fails :foreign) == not begins_query(datagram)
  claim never panics

  words = datagram.words().list()
  match words {
    ["status"] => :status
    ["status", ..] => fail :malformed
    ["history", ..] => :history(parse_search(roster, words[1..]))
    else => fail :foreign
  }
}

fn parse_search(roster: Roster, filters: [[u8]]) -> Search fails ParseError {
  var search = Search {}
  for filter in filters {
    (key, rest) = filter.cut('=')
    value = rest else fail :malformed
    match key {
      "kind" if search.kind is none =>
        search.kind = Kind.all.first_where(known => value == known.name) else fail :malformed
      "source" if search.source is none => search.source = parse_source(roster, value)
      "before" if search.before is none => search.before = parse_cycle(value)
      else => fail :malformed
    }
  }

  search
}
