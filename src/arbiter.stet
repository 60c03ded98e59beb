// Decides which of the controllers' messages reach the board.
must not panic

import ./board { Board, Cycle, Event, Source }

pub type Sequence = u64

pub data Message { source: Source, sequence: Sequence, event: Event }

// Why a message changed nothing. An early notice doesn't use up its sequence number, so the notice
// that it overtook still counts, and it can then be sent again as it was.
pub type Rejection = stale(last: Sequence) | early | history_full

pub type Arbiter {
  pub readonly board: Board = Board.new(),
  last_accepted: Map<Source, Sequence> = Map(),
}

pub fn Arbiter.new() -> Arbiter { Arbiter {} }

spec fn is_newer(arbiter: Arbiter, message: Message) -> Bool {
  if arbiter.last_accepted.get(message.source) is some(last) {
    message.sequence > last
  } else {
    true
  }
}

// Returns the cycle that this message gave a verdict, if any. Without `has_room` no new cycle
// begins, since the history has to keep every one.
pub fn Arbiter.receive(edit self, message: Message, now: Moment, has_room: Bool) -> Cycle?
    fails Rejection {
  // A duplicated or reordered message is rejected, and a rejected message changes nothing.
  claim if not is_newer(old self, message) { fails }
  claim if fails { identical(self, old self) }

  // A newer report is always accepted, and so is a newer notice if it's in turn and there's room.
  claim if is_newer(old self, message) and message.event is not :notice(_) { succeeds }
  claim if is_newer(old self, message) and has_room and message.event is :notice(notice) {
    succeeds == ((old @board).timing(notice) is not :early)
  }

  // An accepted message sets its own controller's number, and no other's.
  claim if succeeds {
    every source: Source {
      if source == message.source {
        @last_accepted.get(source) == message.sequence
      } else {
        @last_accepted.get(source) == (old @last_accepted).get(source)
      }
    }
  }

  if @last_accepted.get(message.source) is some(last) and message.sequence <= last {
    fail :stale(last)
  }

  if message.event is :notice(notice) {
    timing = @board.timing(notice)
    if timing is :early { fail :early }
    if timing is :due and notice.step is :suspending and not has_room { fail :history_full }
  }

  @last_accepted[message.source] = message.sequence
  @board.apply(message.source, message.event, now)
}
