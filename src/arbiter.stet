// Decides which of the controllers' messages count.
must not panic

import ./board { Source }

pub type Sequence = u64

pub data Message { source: Source, sequence: Sequence }

// Why a message changed nothing.
pub type Rejection = stale(last: Sequence)

pub type Arbiter { last_accepted: Map<Source, Sequence> = Map() }

pub fn Arbiter.new() -> Arbiter { Arbiter {} }

pub fn Arbiter.receive(edit self, message: Message) fails Rejection {
  if @last_accepted.get(message.source) is some(last) and message.sequence <= last {
    fail :stale(last)
  }

  @last_accepted[message.source] = message.sequence
}
