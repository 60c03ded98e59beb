import sim
import ./board { Notice, Step, Verdict }

// Three controllers and numbers close to the current ones make collisions common.
type Controller = u8 where it < 3
type Offset = Int where -1 <= it <= 1
type Action = latch | clear | notify(Step, cycle_offset: Offset) | notify_next
data Move { source: Controller, sequence_offset: Offset, action: Action }

// The rules, from the words of SPEC.md and README.md. It counts steps instead of keeping a phase.
type Model {
  last: [Sequence; 3] = [10; 3],
  steps_taken: Size = 0,  // three for each cycle
  pending: [Bool; 3] = [false; 3],
  history: List<(Verdict, List<Source>)> = [],
}

fn Model.cycle(self) -> Int { @steps_taken / 3 + 1 }

fn Model.is_aborted(self) -> Bool { @history.size == @cycle() }

// Returns false if the message doesn't count.
fn Model.receive(edit self, message: Message) -> Bool {
  if message.sequence <= @last[message.source] { return false }
  match message.event {
    :latched => @latch(message.source)
    :cleared => @pending[message.source] = false
    :notice(notice) => if not @notify(notice) { return false }
  }

  @last[message.source] = message.sequence
  true
}

fn Model.latch(edit self, source: Source) {
  is_entering = @steps_taken % 3 == 1
  @pending[source] = not is_entering
  if not is_entering { return }
  if not @is_aborted() { @history.push((:abort(source), [])) }
  @history[@history.size - 1].1.push_unique(source)
}

fn Model.notify(edit self, notice: Notice) -> Bool {
  position = 3 * (notice.cycle - 1) + Int(notice.step)
  if position < @steps_taken { return true }
  if @is_aborted() {
    if position > 3 * @cycle() { return false }
    @steps_taken = max(position + 1, 3 * @cycle())
    return true
  }

  if position > @steps_taken { return false }
  @steps_taken += 1
  if notice.step is :resumed {
    sources = [Source(0), 1, 2].filter(source => @pending[source])
    @history.push((if sources.is_empty() { :unknown_wake } else { :wake(sources[0]) }, sources))
    @pending = [false; 3]
  }

  true
}

fn Model.message_for(self, move: Move) -> Message {
  event: Event = match move.action {
    :latch => :latched
    :clear => :cleared
    :notify(step, offset) => :notice(Notice { step, cycle: max(@cycle() + offset, 1) })
    :notify_next => :notice(Notice { step: Step.all[@steps_taken % 3], cycle: @cycle() })
  }

  // Two moves in three are newer, and one of those skips a number. The rest are copies or older.
  last = @last[move.source]
  sequence = if move.sequence_offset < 0 {
    last - Sequence(Sim.below(2))
  } else {
    last + 1 + Sequence(move.sequence_offset)
  }

  Message { source: move.source, sequence, event }
}

test "the arbiter agrees with a plain model" (rounds: List<[Move; 8]>) {
  var arbiter = Arbiter.new(), model = Model {}
  for source in [Source(0), 1, 2] {
    _ = arbiter.receive(
      Message { source, sequence: 10, event: :cleared },
      Clock.now(),
      has_room: true,
    )
  }

  for moves in rounds {
    for move in moves {
      message = model.message_for(move)
      var was_accepted = true
      _ = arbiter.receive(message, Clock.now(), has_room: true) catch _ { was_accepted = false }
      expect was_accepted == model.receive(message)
      expect arbiter.board.history.map(cycle => (cycle.verdict, cycle.sources)) == model.history
      expect arbiter.board.current_cycle() == model.cycle()
    }
  }
}

fn notice_message(sequence: Sequence, step: Step, cycle: Int) -> Message {
  Message { source: 0, sequence, event: :notice(Notice { step, cycle }) }
}

test "without room, a cycle that's under way finishes, but no other begins" {
  var arbiter = Arbiter.new()
  for at, step in [Step.suspending, :suspending, :suspended, :resumed] {
    _ = arbiter.receive(notice_message(Sequence(at), step, 1), Clock.now(), has_room: at == 0)
  }

  expect arbiter.board.history.size == 1
  next = notice_message(9, :suspending, 2)
  expect arbiter.receive(next, Clock.now(), has_room: false) fails :history_full
  expect arbiter.receive(next, Clock.now(), has_room: true) is none
}

test "without room, an aborted cycle still takes latches and ends, but isn't retried" {
  var arbiter = Arbiter.new()
  _ = arbiter.receive(notice_message(1, :suspending, 1), Clock.now(), has_room: true)
  for source in [Source(2), 1] {
    latch = Message { source, sequence: 1, event: :latched }
    _ = arbiter.receive(latch, Clock.now(), has_room: false)
  }

  retry = notice_message(2, :suspending, 2)
  expect arbiter.receive(retry, Clock.now(), has_room: false) fails :history_full
  leave = notice_message(2, each(Step.suspended, Step.resumed), 1)
  expect arbiter.receive(leave, Clock.now(), has_room: false) is none
  expect arbiter.board.phase is :awake
  expect arbiter.board.history.map(cycle => cycle.sources) == [[2, 1]]
}
