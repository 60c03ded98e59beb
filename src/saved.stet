// What's saved of a run, and how the run is put together again.
//
// Outcomes are saved, and not the messages that led to them. So a restart applies no rule, and
// can't decide a cycle differently.
must not panic

import addr
import bytes { Bytes }
import ./arbiter { Sequence }
import ./board { Board, Cycle, Event, Phase, Source }

// What's known of a controller from its last accepted message.
pub data Controller { last: Sequence, address: addr.Endpoint }

// The value of one part of the run, which replaces any that it had before.
pub type Fact =
  | controller(Source, Controller)
  | cycle(Cycle)
  | position(Phase, pending: List<Source>)

// A record is kept whole or not at all. Sources are places in the latest `priority` or `roster`
// before them. In a `roster` the retired follow the priority list, and aren't pending from then on.
pub type Record =
  | priority(List<Text>)
  | facts(List<Fact>)
  | roster(priority: List<Text>, retired: List<Text>)

pub Record is Bytes { is_saved = true }

// What was read isn't anything that the server could have saved.
pub data Damaged {}

pub Damaged is Shown {
  fn text(self) -> LogLine { "the run in the --data folder is damaged" }
}

pub data Run {
  controllers: Map<Source, Controller> = Map(),
  phase: Phase = :awake,
  pending: Set<Source> = Set(),
  history: List<Cycle> = [],
}

pub spec fn has_board(run: Run, board: Board) -> Bool {
  run.phase == board.phase and run.pending == board.pending and run.history == board.history
}

pub fn position(board: Board) -> Fact { :position(board.phase, board.pending.keys()) }

// All that an accepted message from this controller can have changed. An abort gains sources after
// its verdict, so the newest cycle is there even if it isn't new.
pub fn changes(board: Board, source: Source, controller: Controller) -> List<Fact> {
  var facts: List<Fact> = [:controller(source, controller), position(board)]
  if board.history.last() is some(newest) { facts.push(:cycle(newest)) }
  facts
}

pub fn Run.add(edit self, take fact: Fact) fails Damaged {
  // No fact drops a cycle, or changes any but the newest.
  claim @history.size >= (old @history).size
    and every at in 1..(old @history).size { @history[at - 1] == (old @history)[at - 1] }

  match take fact {
    :controller(source, controller) => @controllers[source] = controller
    :position(phase, pending) => (@phase, @pending) = (phase, Set.of(pending))
    :cycle(cycle) => if cycle.number == @history.size {
      @history[cycle.number - 1] = cycle
    } else if cycle.number == @history.size + 1 {
      @history.push(cycle)
    } else {
      fail Damaged {}
    }
  }
}

// This is only here for its claim: if a run is up to date, then it still is after any event, once
// that event's changes have been added to it.
pub fn changes_are_complete(
  take run: Run,
  take board: Board,
  source: Source,
  event: Event,
  now: Moment,
  controller: Controller,
) -> ProofOnly<Bool> {
  proved require has_board(run, board)
  claim succeeds and result

  spec before = run.controllers
  _ = board.apply(source, event, now)

  // The facts are added one by one, since a loop would need an invariant for each.
  facts = changes(board, source, controller)
  run.add(facts[0])
  run.add(facts[1])
  if facts.size > 2 { run.add(facts[2]) }
  proof_only(
    facts.size <= 3 and has_board(run, board) and every other: Source {
      run.controllers.get(other) == if other == source { controller } else { before.get(other) }
    }
  )
}
