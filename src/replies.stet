// Writes the datagrams that the server sends. README.md describes the format.
import ./arbiter { Message, Rejection }
import ./board { Board, Cycle, Phase, Source }
import ./history { Page }
import ./requests { ParseError }
import ./roster { Roster }

// the most that UDP can carry, less room for a page's last line
const max_cycle_lines_size = 65_507 - "more before=9223372036854775807\n".size

table phase_name(phase: Phase) -> Str {
  :awake       => "awake"
  :entering(_) => "entering"
  :aborting    => "aborting"
  :asleep(_)   => "asleep"
}

fn position_fields(board: Board) -> Text {
  "cycle={board.current_cycle()} phase={phase_name(board.phase)}"
}

// Whether a datagram ends with a cycle's number and verdict, in the words that README.md gives.
pub spec fn tells_verdict(text: Str, roster: Roster, cycle: Cycle) -> Bool {
  match cycle.verdict {
    :wake(source) => roster.names.get(source) is some(name)
      and text.ends_with(" cycle={cycle.number} wake={name}\n")
    :unknown_wake => text.ends_with(" cycle={cycle.number} wake=unknown\n")
    :abort(source) => roster.names.get(source) is some(name)
      and text.ends_with(" cycle={cycle.number} abort={name}\n")
    :unknown_abort => text.ends_with(" cycle={cycle.number} abort=unknown\n")
  }
}

fn verdict_fields(roster: Roster, cycle: Cycle) -> Text {
  match cycle.verdict {
    :wake(source) => "cycle={cycle.number} wake={roster.name(source)}"
    :unknown_wake => "cycle={cycle.number} wake=unknown"
    :abort(source) => "cycle={cycle.number} abort={roster.name(source)}"
    :unknown_abort => "cycle={cycle.number} abort=unknown"
  }
}

// The answer to a notice repeats its cycle's verdict, so a controller that missed one can ask
// again.
fn repeated_verdict(roster: Roster, board: Board, message: Message) -> Text {
  :notice(notice) = message.event else return ""
  cycle = board.recorded(notice.cycle) else return ""
  " {verdict_fields(roster, cycle)}"
}

fn subject(roster: Roster, message: Message) -> Text {
  "{roster.name(message.source)} {message.sequence}"
}

pub fn accepted(roster: Roster, board: Board, message: Message) -> Text {
  claim if message.event is :notice(notice) and board.history.get(notice.cycle - 1) is some(cycle) {
    tells_verdict(result, roster, cycle)
  }

  "ok {subject(roster, message)}{repeated_verdict(roster, board, message)}\n"
}

pub fn rejected(roster: Roster, board: Board, message: Message, rejection: Rejection) -> Text {
  claim if rejection is :stale(_)
      and message.event is :notice(notice)
      and board.history.get(notice.cycle - 1) is some(cycle) {
    tells_verdict(result, roster, cycle)
  }

  about = subject(roster, message)
  match rejection {
    :stale(last) => "ignored {about} last={last}{repeated_verdict(roster, board, message)}\n"
    :early => "early {about} {position_fields(board)}\n"
    :history_full(_) => "full {about}\n"
  }
}

pub fn verdict(roster: Roster, to: Source, cycle: Cycle) -> Text {
  claim tells_verdict(result, roster, cycle)

  "verdict {roster.name(to)} {verdict_fields(roster, cycle)}\n"
}

fn names(roster: Roster, sources: [Source]) -> Text {
  sources.map(source => roster.name(source)).join(",")
}

pub fn status(roster: Roster, board: Board) -> Text {
  "{position_fields(board)} pending={names(roster, board.pending.keys().sorted())}\n"
}

// An abort that lasts through a restart can have the sources of two rosters. Ten of those may not
// fit in a datagram, so the page then ends early.
pub fn history_page(roster: Roster, page: Page) -> Text {
  var text = ""
  for cycle in page.cycles {
    var line = "{verdict_fields(roster, cycle)} sources={names(roster, cycle.sources)}"
    line.add(" began={cycle.began} ended={cycle.ended}\n")
    if text.size + line.size > max_cycle_lines_size {
      return text + "more before={cycle.number + 1}\n"
    }

    text.add(line)
  }

  text + if page.more_before is some(number) { "more before={number}\n" } else { "end\n" }
}

// A foreign datagram gets no reply, since two servers that answered each other's errors would never
// stop.
pub fn unparsed(error: ParseError) -> Text? {
  match error {
    :foreign => none
    :malformed => "error malformed\n"
    :unknown_controller => "error unknown-controller\n"
  }
}
