import ./arbiter { Arbiter }
import ./board { Verdict }
import ./model { Model, Move }

const address = addr.Endpoint { address: :v4(0x7f00_0001), port: 5000 }

fn Run.add_record(edit self, facts: List<Fact>) {
  some(:facts(kept)) = bytes.try_decode<Record>(bytes.encode(Record.facts(facts))) else {
    panic("a record reads back")
  }

  for fact in kept { @add(fact) }
}

test "the changes that messages made add up to the board that they left" (rounds: List<[Move; 8]>) {
  var arbiter = Arbiter.new(), model = Model {}, run = Run {}
  for moves in rounds {
    for move in moves {
      message = model.message_for(move)
      if not model.receive(message) { continue }
      _ = arbiter.receive(message, Clock.now(), has_room: true)
      controller = Controller { last: message.sequence, address }
      run.add_record(changes(arbiter.board, message.source, controller))

      expect run.controllers.get(message.source) == controller
      expect Board.restore(run.phase, run.pending, run.history) == arbiter.board
    }
  }
}

fn cycle_of(number: Int, verdict: Verdict, sources: List<Source>) -> Cycle {
  Cycle { number, verdict, sources, began: Moment.epoch(), ended: Moment.epoch() }
}

test "a cycle can't follow a gap, or replace any but the newest" {
  var run = Run {}
  for number in [1, 2, 2] { run.add(:cycle(cycle_of(number, :unknown_wake, []))) }

  expect run.add(:cycle(cycle_of(each(1, 4), :unknown_wake, []))) fails Damaged {}
  expect run.history.size == 2
}

test "a state that no board could be in isn't restored" {
  cycle = each(
    cycle_of(2, :wake(0), [0]),
    cycle_of(1, :wake(0), [1, 0]),
    cycle_of(1, :abort(0), []),
    cycle_of(1, :unknown_abort, [0]),
  )
  expect Board.restore(:awake, Set(), [cycle]) is none
  expect Board.restore(:aborting, Set(), []) is none
  expect Board.restore(:aborting, Set(), [cycle_of(1, :wake(0), [0])]) is none
}
