import ./board { Notice, Step }
import ./model { Model, Move }

test "the arbiter agrees with a plain model" (rounds: List<[Move; 8]>) {
  var arbiter = Arbiter.new(), model = Model {}
  for source in [Source(0), 1, 2] {
    _ = arbiter.receive(
      Message { source, sequence: 10, event: :cleared },
      Clock.now(),
      has_room: true,
    )
  }

  for moves in rounds {
    for move in moves {
      message = model.message_for(move)
      var was_accepted = true
      _ = arbiter.receive(message, Clock.now(), move.has_room()) catch _ { was_accepted = false }
      expect was_accepted == model.receive(message, move.has_room())
      expect arbiter.board.history.map(cycle => (cycle.verdict, cycle.sources)) == model.history
      expect arbiter.board.current_cycle() == model.cycle()
    }
  }
}

fn notice_message(sequence: Sequence, step: Step, cycle: Int) -> Message {
  Message { source: 0, sequence, event: :notice(Notice { step, cycle }) }
}

test "without room, a cycle that's under way finishes, but no other begins" {
  var arbiter = Arbiter.new()
  for at, step in [Step.suspending, :suspending, :suspended, :resumed] {
    _ = arbiter.receive(notice_message(Sequence(at), step, 1), Clock.now(), has_room: at == 0)
  }

  expect arbiter.board.history.size == 1
  next = notice_message(9, :suspending, 2)
  expect arbiter.receive(next, Clock.now(), has_room: false) fails :history_full(false)
  expect arbiter.receive(next, Clock.now(), has_room: true) is none
}

test "without room, a cancel is still recorded, and one that's late or early isn't called full" {
  var arbiter = Arbiter.new()
  _ = arbiter.receive(notice_message(1, :suspending, 1), Clock.now(), has_room: true)
  decided = arbiter.receive(notice_message(2, :cancelled, 1), Clock.now(), has_room: false)
  expect decided?.verdict == :unknown_abort
  expect arbiter.receive(notice_message(3, :cancelled, 1), Clock.now(), has_room: false) is none
  expect arbiter.receive(
    notice_message(4, :cancelled, 2),
    Clock.now(),
    has_room: false,
  ) fails :early
}

test "without room, an aborted cycle still takes latches and ends, but isn't retried" {
  var arbiter = Arbiter.new()
  _ = arbiter.receive(notice_message(1, :suspending, 1), Clock.now(), has_room: true)
  for source in [Source(2), 1] {
    latch = Message { source, sequence: 1, event: :latched }
    _ = arbiter.receive(latch, Clock.now(), has_room: false)
  }

  retry = notice_message(2, :suspending, 2)
  if each(true, false) {
    expect arbiter.receive(retry, Clock.now(), has_room: false) fails :history_full(true)
  }

  leave = notice_message(2, each(Step.suspended, Step.resumed, Step.cancelled), 1)
  expect arbiter.receive(leave, Clock.now(), has_room: false) is none
  expect arbiter.board.phase is :awake
  expect arbiter.board.history.map(cycle => cycle.sources) == [[2, 1]]
}
