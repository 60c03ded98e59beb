// Writes the datagrams that the server sends. README.md describes the format.
import ./arbiter { Message, Rejection }
import ./board { Board, Cycle, Phase, Source }
import ./history { Page }
import ./requests { ParseError }
import ./roster { Roster }

table phase_name(phase: Phase) -> Str {
  :awake       => "awake"
  :entering(_) => "entering"
  :aborting    => "aborting"
  :asleep(_)   => "asleep"
}

fn position_fields(board: Board) -> Text {
  "cycle={board.current_cycle()} phase={phase_name(board.phase)}"
}

// Whether a datagram ends with a cycle's number and verdict, in the words that README.md gives.
pub spec fn tells_verdict(text: Str, roster: Roster, cycle: Cycle) -> Bool {
  match cycle.verdict {
    :wake(source) => roster.names.get(source) is some(name)
      and text.ends_with(" cycle={cycle.number} wake={name}\n")
    :unknown_wake => text.ends_with(" cycle={cycle.number} wake=unknown\n")
    :abort(source) => roster.names.get(source) is some(name)
      and text.ends_with(" cycle={cycle.number} abort={name}\n")
    :unknown_abort => text.ends_with(" cycle={cycle.number} abort=unknown\n")
  }
}

fn verdict_fields(roster: Roster, cycle: Cycle) -> Text {
  match cycle.verdict {
    :wake(source) => "cycle={cycle.number} wake={roster.name(source)}"
    :unknown_wake => "cycle={cycle.number} wake=unknown"
    :abort(source) => "cycle={cycle.number} abort={roster.name(source)}"
    :unknown_abort => "cycle={cycle.number} abort=unknown"
  }
}

// The answer to a notice repeats its cycle's verdict, so a controller that missed one can ask
// again.
fn repeated_verdict(roster: Roster, board: Board, message: Message) -> Text {
  :notice(notice) = message.event else return ""
  cycle = board.recorded(notice.cycle) else return ""
  " {verdict_fields(roster, cycle)}"
}

fn subject(roster: Roster, message: Message) -> Text {
  "{roster.name(message.source)} {message.sequence}"
}

pub fn accepted(roster: Roster, board: Board, message: Message) -> Text {
  claim if message.event is :notice(notice) and board.history.get(notice.cycle - 1) is some(cycle) {
    tells_verdict(result, roster, cycle)
  }

  "ok {subject(roster, message)}{repeated_verdict(roster, board, message)}\n"
}

pub fn rejected(roster: Roster, board: Board, message: Message, rejection: Rejection) -> Text {
  claim if rejection is :stale(_)
      and message.event is :notice(notice)
      and board.history.get(notice.cycle - 1) is some(cycle) {
    tells_verdict(result, roster, cycle)
  }

  about = subject(roster, message)
  match rejection {
    :stale(last) => "ignored {about} last={last}{repeated_verdict(roster, board, message)}\n"
    :early => "early {about} {position_fields(board)}\n"
    :history_full => "full {about}\n"
  }
}

pub fn verdict(roster: Roster, to: Source, cycle: Cycle) -> Text {
  claim tells_verdict(result, roster, cycle)

  "verdict {roster.name(to)} {verdict_fields(roster, cycle)}\n"
}

fn names(roster: Roster, sources: [Source]) -> Text {
  sources.map(source => roster.name(source)).join(",")
}

pub fn status(roster: Roster, board: Board) -> Text {
  "{position_fields(board)} pending={names(roster, board.pending.keys().sorted())}\n"
}

pub fn history_page(roster: Roster, page: Page) -> Text {
  var text = ""
  for cycle in page.cycles {
    text.add("{verdict_fields(roster, cycle)} sources={names(roster, cycle.sources)}")
    text.add(" began={cycle.began} ended={cycle.ended}\n")
  }

  text + if page.more_before is some(number) { "more before={number}\n" } else { "end\n" }
}

// A foreign datagram gets no reply, since two servers that answered each other's errors would never
// stop.
pub fn unparsed(error: ParseError) -> Text? {
  match error {
    :foreign => none
    :malformed => "error malformed\n"
    :unknown_controller => "error unknown-controller\n"
  }
}
