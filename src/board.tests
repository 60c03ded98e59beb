const power: Source = 0
const lid: Source = 1
const timer: Source = 2

fn Board.report(edit self, source: Source, event: Event) -> Verdict? {
  @apply(source, event, Clock.now())?.verdict
}

fn Board.raise(edit self, source: Source) { expect @report(source, :latched) is none }

fn Board.notify(edit self, step: Step, cycle: CycleNumber) -> Verdict? {
  @report(power, :notice(Notice { step, cycle }))
}

fn Board.suspend(edit self, cycle: CycleNumber) {
  expect @notify(:suspending, cycle) is none
  expect @notify(:suspended, cycle) is none
}

test "the highest priority wins, whichever latched first" {
  var board = Board.new()
  board.suspend(1)
  for source in each([lid, timer], [timer, lid]) { board.raise(source) }

  expect board.notify(:resumed, 1) == :wake(lid)
  expect board.history[0].sources == [lid, timer]
}

test "a source that lost doesn't carry over to the next cycle" {
  var board = Board.new()
  board.suspend(1)
  board.raise(timer)
  board.raise(power)
  expect board.notify(:resumed, 1) == :wake(power)
  board.suspend(2)
  expect board.notify(:resumed, 2) == :unknown_wake
}

test "a source that latched while awake stays pending until it's cleared" {
  var board = Board.new()
  board.raise(power)
  board.raise(lid)
  board.suspend(1)
  expect board.report(power, :cleared) is none
  expect board.notify(:resumed, 1) == :wake(lid)
}

test "a late notice of an earlier resume doesn't wake the board again" {
  var board = Board.new()
  board.suspend(1)
  expect board.notify(:resumed, 1) == :unknown_wake
  board.suspend(2)
  expect board.notify(each(Step.all), 1) is none
  expect board.phase is :asleep(_) and board.history.size == 1
}

test "a step can't be skipped" {
  var board = Board.new()
  expect board.timing(Notice { step: each(Step.suspended, Step.resumed, Step.cancelled), cycle: 1 })
    == :early
  expect board.timing(Notice { step: :suspending, cycle: 2 }) == :early
  expect board.notify(:suspending, 1) is none
  expect board.timing(Notice { step: :resumed, cycle: 1 }) == :early
}

test "every source that latches during entry is an abort, and doesn't explain the next wake" {
  var board = Board.new()
  board.raise(lid)
  expect board.notify(:suspending, 1) is none
  expect board.report(timer, :latched) == :abort(timer)
  for source in [lid, power, timer] { board.raise(source) }

  expect board.report(timer, :cleared) is none

  // The host may leave the entry with either notice, with both or with neither.
  if each(true, false) { expect board.notify(:suspended, 1) is none }
  if each(true, false) { expect board.notify(:resumed, 1) is none }
  board.suspend(2)
  expect board.notify(:resumed, 2) == :unknown_wake
  expect board.history[0].verdict == :abort(timer)
  expect board.history[0].sources == [timer, lid, power]
}

test "a source that aborted a suspend can wake the board by latching again" {
  var board = Board.new()
  expect board.notify(:suspending, 1) is none
  expect board.report(lid, :latched) == :abort(lid)
  board.suspend(2)
  board.raise(lid)
  expect board.notify(:resumed, 2) == :wake(lid)
}

test "a source that latched before entry doesn't abort it, and outlasts another's abort" {
  var board = Board.new()
  board.raise(timer)
  expect board.notify(:suspending, 1) is none
  expect board.report(lid, :latched) == :abort(lid)
  board.suspend(2)
  expect board.notify(:resumed, 2) == :wake(timer)
}

test "no way of ending an aborted cycle clears a source that was pending before it" {
  var board = Board.new()
  board.raise(timer)
  expect board.notify(:suspending, 1) is none
  expect board.report(lid, :latched) == :abort(lid)
  expect board.notify(each(Step.suspended, Step.resumed, Step.cancelled), 1) is none
  expect board.phase is :awake and board.pending.keys() == [timer]
}
