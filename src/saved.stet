// What's saved of a run, and how the run is put together again.
//
// Outcomes are saved, and not the messages that led to them. So a restart applies no rule, and
// can't decide a cycle differently.
must not panic

import addr
import bytes { Bytes }
import ./arbiter { Sequence }
import ./board { Board, Cycle, Phase, Source }

// What's known of a controller from its last accepted message.
pub data Controller { last: Sequence, address: addr.Endpoint }

// The value of one part of the run, which replaces any that it had before.
pub type Fact =
  | controller(Source, Controller)
  | cycle(Cycle)
  | position(Phase, pending: List<Source>)

// A record is kept whole or not at all. Sources are places in the latest `priority` before them.
pub type Record = priority(List<Text>) | facts(List<Fact>)

pub Record is Bytes { is_saved = true }

// What was read isn't anything that the server could have saved.
pub data Damaged {}

pub Damaged is Shown {
  fn text(self) -> LogLine { "the run in the --data folder is damaged" }
}

pub data Run {
  controllers: Map<Source, Controller> = Map(),
  phase: Phase = :awake,
  pending: Set<Source> = Set(),
  history: List<Cycle> = [],
}

pub fn position(board: Board) -> Fact { :position(board.phase, board.pending.keys()) }

// All that a message from this controller can have changed. An abort gains sources after its
// verdict, so the newest cycle is there even if it isn't new.
pub fn changes(board: Board, source: Source, controller: Controller) -> List<Fact> {
  var facts: List<Fact> = [:controller(source, controller), position(board)]
  if board.history.last() is some(newest) { facts.push(:cycle(newest)) }
  facts
}

pub fn Run.add(edit self, take fact: Fact) fails Damaged {
  match take fact {
    :controller(source, controller) => @controllers[source] = controller
    :position(phase, pending) => (@phase, @pending) = (phase, Set.of(pending))
    :cycle(cycle) => if cycle.number == @history.size {
      @history[cycle.number - 1] = cycle
    } else if cycle.number == @history.size + 1 {
      @history.push(cycle)
    } else {
      fail Damaged {}
    }
  }
}
