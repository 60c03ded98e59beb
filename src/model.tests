// A plain model of the rules, which the arbiter and the whole server are each compared with.
import sim
import ./arbiter { Message, Sequence }
import ./board { Event, Notice, Source, Step, Verdict }

// Three controllers and numbers close to the current ones make collisions common.
pub type Controller = u8 where it < 3
pub type Offset = Int where -1 <= it <= 1
pub type Action = latch | clear | notify(Step, cycle_offset: Offset) | notify_next | cancel | retry
pub type Memory = Int where 0 <= it <= 3  // It's short at 3.
pub data Move { source: Controller, sequence_offset: Offset, action: Action, memory: Memory }

pub fn Move.has_room(self) -> Bool { @memory < 3 }

// The rules, from the words of SPEC.md and README.md. It counts steps instead of keeping a phase.
pub data Model {
  priority: [Source; 3] = [0, 1, 2],  // a restart may change this, and who's retired
  retired: [Bool; 3] = [false; 3],
  last: [Sequence; 3] = [10; 3],
  steps_taken: Size = 0,  // three for each cycle
  pending: [Bool; 3] = [false; 3],
  history: List<(Verdict, List<Source>)> = [],
}

pub fn Model.cycle(self) -> Int { @steps_taken / 3 + 1 }

pub fn Model.is_aborted(self) -> Bool { @history.size == @cycle() }

pub fn Model.retire(edit self, source: Source) {
  @retired[source] = true
  @pending[source] = false
}

pub fn Model.would_begin_cycle(self, event: Event) -> Bool {
  (@steps_taken % 3 == 0 or @is_aborted())
    and event == :notice(Notice { step: :suspending, cycle: @history.size + 1 })
}

// Returns false if the message isn't accepted.
pub fn Model.receive(edit self, message: Message, has_room: Bool = true) -> Bool {
  if @retired[message.source] { return false }
  if message.sequence <= @last[message.source] { return false }
  if not has_room and @would_begin_cycle(message.event) {
    @steps_taken = 3 * @history.size  // Every cycle before it is over all the same.
    return false
  }

  match message.event {
    :latched => @latch(message.source)
    :cleared => @pending[message.source] = false
    :notice(notice) => if not @notify(notice) { return false }
  }

  @last[message.source] = message.sequence
  true
}

fn Model.latch(edit self, source: Source) {
  is_entering = @steps_taken % 3 == 1
  @pending[source] = not is_entering
  if not is_entering { return }
  if not @is_aborted() { @history.push((:abort(source), [])) }
  @history[@history.size - 1].1.push_unique(source)
}

fn Model.cancel(edit self, cycle: Int) -> Bool {
  has_begun = @steps_taken > 3 * (cycle - 1)
  is_in_entry = @steps_taken == 3 * (cycle - 1) + 1
  if is_in_entry {
    if not @is_aborted() { @history.push((:unknown_abort, [])) }
    @steps_taken = 3 * cycle
  }

  has_begun
}

fn Model.notify(edit self, notice: Notice) -> Bool {
  if notice.step is :cancelled { return @cancel(notice.cycle) }
  position = 3 * (notice.cycle - 1) + Int(notice.step)
  if position < @steps_taken { return true }
  if @is_aborted() {
    if position > 3 * @cycle() { return false }
    @steps_taken = max(position + 1, 3 * @cycle())
    return true
  }

  if position > @steps_taken { return false }
  @steps_taken += 1
  if notice.step is :resumed {
    sources = @priority.filter(source => @pending[source])
    @history.push((if sources.is_empty() { :unknown_wake } else { :wake(sources[0]) }, sources))
    @pending = [false; 3]
  }

  true
}

pub fn Model.message_for(self, move: Move) -> Message {
  event: Event = match move.action {
    :latch => :latched
    :clear => :cleared
    :notify(step, offset) => :notice(Notice { step, cycle: max(@cycle() + offset, 1) })
    :notify_next => :notice(Notice { step: Step.all[@steps_taken % 3], cycle: @cycle() })
    :cancel => :notice(Notice { step: :cancelled, cycle: @cycle() })
    :retry => :notice(Notice { step: :suspending, cycle: @history.size + 1 })
  }

  // Two moves in three are newer, and one of those skips a number. The rest are copies or older.
  last = @last[move.source]
  sequence = if move.sequence_offset < 0 {
    last - Sequence(Sim.below(2))
  } else {
    last + 1 + Sequence(move.sequence_offset)
  }

  Message { source: move.source, sequence, event }
}
