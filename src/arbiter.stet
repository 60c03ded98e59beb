// Decides which of the controllers' messages reach the board.
must not panic

import ./board { Board, Cycle, Event, Source }

pub type Sequence = u64

pub data Message { source: Source, sequence: Sequence, event: Event }

// Why a message wasn't accepted. An early notice doesn't use up its sequence number, so the notice
// that it overtook still counts, and it can then be sent again as it was.
pub type Rejection = stale(last: Sequence) | early | history_full(ended_abort: Bool)

pub type Arbiter {
  pub readonly board: Board = Board.new(),
  pub readonly last_accepted: Map<Source, Sequence> = Map(),
}
  claim every method { forgets_nothing(old self, self) }

// No verdict is lost, and no sequence number goes back, so a stale message stays stale for good.
pub spec fn forgets_nothing(was: Arbiter, now: Arbiter) -> Bool {
  board.keeps_outcomes(was.board.history, now.board.history)
    and every source, last in was.last_accepted {
      now.last_accepted.get(source) is some(kept) and kept >= last
    }
}

pub fn Arbiter.new() -> Arbiter { Arbiter {} }

pub fn Arbiter.restore(take board: Board, take last_accepted: Map<Source, Sequence>) -> Arbiter {
  Arbiter { board, last_accepted }
}

pub spec fn has_heard_from(arbiter: Arbiter, source: Source) -> Bool {
  arbiter.last_accepted.has(source)
}

pub spec fn is_newer(arbiter: Arbiter, message: Message) -> Bool {
  if arbiter.last_accepted.get(message.source) is some(last) {
    message.sequence > last
  } else {
    true
  }
}

pub spec fn is_same_but_awake(was: Arbiter, now: Arbiter) -> Bool {
  now.board.phase is :awake
    and identical(now.board.pending, was.board.pending)
    and now.board.history == was.board.history
    and identical(now.last_accepted, was.last_accepted)
}

// Returns the cycle that this message gave a verdict, if any. Without `has_room` no new cycle
// begins, since the history has to keep every one.
pub fn Arbiter.receive(edit self, message: Message, now: Moment, has_room: Bool) -> Cycle?
    fails Rejection {
  spec is_new = is_newer(old self, message)

  // A duplicated or reordered message is rejected.
  claim if not is_new {
    fails :stale(last) and (old @last_accepted).get(message.source) == last
  }

  // A rejected message changes nothing, except that a lack of room leaves the board awake.
  claim if fails :history_full(ended_abort) {
    is_same_but_awake(old self, self) and ended_abort == not identical(@board, old @board)
  } else if fails {
    identical(self, old self)
  }

  // A newer message is accepted, unless it's a notice that's out of turn, or that would begin a
  // cycle when there's no room for one.
  claim if is_new {
    if message.event is :notice(notice) and board.skips_ahead(old @board, notice) {
      fails :early
    } else if board.begins_cycle(old @board, message.event) and not has_room {
      fails :history_full(_)
    } else {
      succeeds
    }
  }

  // An accepted message does just what Board.apply claims, and its verdict is the one returned.
  claim if succeeds {
    identical((@board, result), (old @board).after(message.source, message.event, now))
  }

  // So a resume is never left without its reason, nor a latch or a cancel during entry without its
  // abort.
  spec next = (old @board.history).size + 1
  spec resumes = old @board.phase is :asleep(_) and board.announces(message.event, :resumed, next)
  spec aborts = old @board.phase is :entering(_) and message.event is :latched
  spec cancels =
    old @board.phase is :entering(_) and board.announces(message.event, :cancelled, next)
  claim (succeeds and result is not none) == (is_new and (resumes or aborts or cancels))
  claim if succeeds and result is some(cycle) {
    @board.history == old @board.history + [cycle]
      and if resumes {
        board.names_highest(cycle.verdict, old @board.pending)
      } else if cancels {
        cycle.verdict is :unknown_abort
      } else {
        cycle.verdict == :abort(message.source)
      }
  }

  // An accepted message sets its own controller's number, and no other's.
  claim if succeeds {
    every source: Source {
      if source == message.source {
        @last_accepted.get(source) == message.sequence
      } else {
        @last_accepted.get(source) == (old @last_accepted).get(source)
      }
    }
  }

  if @last_accepted.get(message.source) is some(last) and message.sequence <= last {
    fail :stale(last)
  }

  if message.event is :notice(notice) {
    timing = @board.timing(notice)
    if timing is :early { fail :early }
    if timing is :due and notice.step is :suspending and not has_room {
      fail :history_full(ended_abort: @board.end_abort())
    }
  }

  @last_accepted[message.source] = message.sequence
  @board.apply(message.source, message.event, now)
}
