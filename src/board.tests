const power: Source = 0
const lid: Source = 1
const timer: Source = 2

fn Board.report(edit self, source: Source, event: Event) -> Verdict? {
  @apply(source, event, Clock.now())?.verdict
}

fn Board.latch(edit self, source: Source) { expect @report(source, :latched) is none }

fn Board.notify(edit self, step: Step, cycle: CycleNumber) -> Verdict? {
  @report(power, :notice(Notice { step, cycle }))
}

fn Board.suspend(edit self, cycle: CycleNumber) {
  expect @notify(:suspending, cycle) is none
  expect @notify(:suspended, cycle) is none
}

test "the highest priority wins, whichever latched first" {
  var board = Board.new()
  board.suspend(1)
  for source in each([lid, timer], [timer, lid]) { board.latch(source) }

  expect board.notify(:resumed, 1) == :wake(lid)
  expect board.history[0].sources == [lid, timer]
}

test "a source that lost doesn't carry over to the next cycle" {
  var board = Board.new()
  board.suspend(1)
  board.latch(timer)
  board.latch(power)
  expect board.notify(:resumed, 1) == :wake(power)
  board.suspend(2)
  expect board.notify(:resumed, 2) == :unknown_wake
}

test "a source that latched while awake stays pending until it's cleared" {
  var board = Board.new()
  board.latch(power)
  board.latch(lid)
  board.suspend(1)
  expect board.report(power, :cleared) is none
  expect board.notify(:resumed, 1) == :wake(lid)
}

test "a late notice of an earlier resume doesn't wake the board again" {
  var board = Board.new()
  board.suspend(1)
  expect board.notify(:resumed, 1) == :unknown_wake
  board.suspend(2)
  expect board.notify(each(Step.all), 1) is none
  expect board.phase is :asleep(_) and board.history.size == 1
}

test "a step can't be skipped" {
  var board = Board.new()
  expect board.timing(Notice { step: each(Step.suspended, Step.resumed), cycle: 1 }) == :early
  expect board.timing(Notice { step: :suspending, cycle: 2 }) == :early
  expect board.notify(:suspending, 1) is none
  expect board.timing(Notice { step: :resumed, cycle: 1 }) == :early
}
