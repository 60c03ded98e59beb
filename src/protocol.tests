// Compares the whole server with plain models, on drawn traffic.
import runtime
import server/scenarios { checkpoint, power_loss, start }
import ./arbiter { Message }
import ./board { Source }
import ./clients { accept, ask, exchange, send }
import ./model { Controller, Model, Move }
import ./scenes { in_memory, on_disk, three_controllers, with_server }

with scenarios

// The name of each of the model's sources, which is also the name of a socket.
const controllers = three_controllers.split(',').map(name => Text(name))

// What README.md says that the server sends and logs. An address is the name of a socket.
type Protocol {
  rules: Model = Model {},
  addresses: List<Text> = ["power", "lid", "timer"],
  log: List<Text> = [],
  has_been_full: Bool = false,  // since the last start
}

fn datagram_for(message: Message) -> Text {
  subject = "{controllers[message.source]} {message.sequence}"
  match message.event {
    :latched => "pending {subject}"
    :cleared => "clear {subject}"
    :notice(notice) => "{notice.step.name} {subject} {notice.cycle}"
  }
}

fn names(sources: [Source]) -> Text { sources.map(source => controllers[source]).join(",") }

fn Protocol.verdict(self, cycle: Int) -> Text {
  match @rules.history[cycle - 1].0 {
    :wake(source) => "cycle={cycle} wake={controllers[source]}"
    :unknown_wake => "cycle={cycle} wake=unknown"
    :abort(source) => "cycle={cycle} abort={controllers[source]}"
    :unknown_abort => "cycle={cycle} abort=unknown"
  }
}

fn Protocol.position(self) -> Text {
  phases = ["awake", if @rules.is_aborted() { "aborting" } else { "entering" }, "asleep"]
  "cycle={@rules.cycle()} phase={phases[@rules.steps_taken % 3]}"
}

fn Protocol.status(self) -> Text {
  "{@position()} pending={names(@rules.priority.filter(source => @rules.pending[source]))}"
}

fn Protocol.newest_page(self) -> List<Text> {
  size = @rules.history.size
  lines = List.filled_by(min(size, 10), at => {
    "{@verdict(size - at)} sources={names(@rules.history[size - at - 1].1)}"
  })

  lines + [if size > 10 { "more before={size - 9}" } else { "end" }]
}

// Returns each datagram that the message brings, after its address.
fn Protocol.receive(
  edit self,
  sender: Str,
  message: Message,
  has_room: Bool,
) -> List<(Text, Text)> {
  if @rules.retired[message.source] { return [(sender, "error unknown-controller\n")] }

  subject = "{controllers[message.source]} {message.sequence}"
  last = @rules.last[message.source]
  next = @rules.history.size + 1
  is_full = not has_room and @rules.would_begin_cycle(message.event)
  was_accepted = @rules.receive(message, has_room)
  repeated = if message.event is :notice(notice) and notice.cycle <= @rules.history.size {
    " {@verdict(notice.cycle)}"
  } else {
    ""
  }

  if message.sequence <= last {
    return [(sender, "ignored {subject} last={last}{repeated}\n")]
  }

  if is_full {
    if not @has_been_full { @log.push("warn: history is full cycle={next}") }
    @has_been_full = true
    return [(sender, "full {subject}\n")]
  }

  if not was_accepted { return [(sender, "early {subject} {@position()}\n")] }

  @addresses[message.source] = sender
  var sent: List<(Text, Text)> = [(sender, "ok {subject}{repeated}\n")]
  (verdict, _) = @rules.history.get(next - 1) else return sent
  for at, name in controllers {
    if not @rules.retired[at] {
      sent.push((@addresses[at], "verdict {name} {@verdict(next)}\n"))
    }
  }

  match verdict {
    :wake(_) => {}
    :unknown_wake => @log.push("warn: unknown wake cycle={next}")
    :abort(source) =>
      @log.push("warn: suspend aborted source=\"{controllers[source]}\" cycle={next}")
    :unknown_abort => @log.push("warn: suspend aborted source=\"unknown\" cycle={next}")
  }

  sent
}

// Each move comes from any of the three sockets, so controllers move about and share addresses.
fn Protocol.compare(edit self, moves: [(Controller, Move)]) {
  for (socket, move) in moves {
    sender = controllers[socket]
    message = @rules.message_for(move)
    runtime.simulate_memory_shortage(not move.has_room())
    arrived = exchange(sender, datagram_for(message))
    runtime.simulate_memory_shortage(false)
    expect arrived.sorted() == @receive(sender, message, move.has_room()).sorted()
    expect ask("status") == [@status()]
  }

  expect ask("history") == @newest_page()
}

type Rounds = List<[(Controller, Move); 8]> where it.size <= 8

test "every datagram, query and log line agrees with a plain model" (rounds: Rounds) {
  with_server(in_memory(three_controllers), () => {
    since = checkpoint()
    var protocol = Protocol {}
    for name in controllers { accept(name, "clear {name} 10") }

    for moves in rounds { protocol.compare(moves) }

    expect since.log_lines() == protocol.log
  })
}

// Before each round the server stops, by a power cut or by SIGTERM, and starts with a new order.
type Ordering = Int where 0 <= it < 6
type Restarts = List<(Bool, Ordering, [(Controller, Move); 6])> where it.size <= 6

const orderings: [[Source; 3]; 6] = [
  [0, 1, 2],
  [0, 2, 1],
  [1, 0, 2],
  [1, 2, 0],
  [2, 0, 1],
  [2, 1, 0],
]

// Runs the scenario once the server has a new folder, and has heard from each controller.
fn with_kept_run(scenario: fn(edit Protocol)) {
  with_server(on_disk(three_controllers), min_log_growth: each(1, 1 << 20), () => {
    for name in controllers { accept(name, "clear {name} 10") }

    since = checkpoint()
    var protocol = Protocol {}
    scenario(edit protocol)
    expect since.log_lines() == protocol.log
  })
}

fn Protocol.restart(edit self, loses_power: Bool, retiring: [Source] = []) {
  history = send("engineer", "history")
  if loses_power { power_loss() }
  on_board = @rules.priority.filter(source => not @rules.retired[source])
  retire = if retiring.is_empty() { none } else { some(names(retiring)) }
  start(on_disk(names(on_board), retire))
  @has_been_full = false
  expect send("engineer", "history") == history
  expect ask("status") == [@status()]
}

test "a run agrees with the model through restarts and changes of priority" (restarts: Restarts) {
  with_kept_run(protocol => {
    for (loses_power, ordering, moves) in restarts {
      protocol.rules.priority = orderings[ordering]
      protocol.restart(loses_power)
      protocol.compare(moves)
    }
  })
}

// The board has the first few controllers of an ordering, and the others are unplugged.
data Refit {
  loses_power: Bool,
  ordering: Ordering,
  last_on_board: Controller,
  repeats_option: Bool,
  moves: [(Controller, Move); 6],
}

type Refits = List<Refit> where it.size <= 6

test "a run agrees with the model as controllers are retired and brought back" (refits: Refits) {
  with_kept_run(protocol => {
    for refit in refits {
      order = orderings[refit.ordering]
      unplugged = order[refit.last_on_board + 1..]
      retiring =
        unplugged.filter(source => refit.repeats_option or not protocol.rules.retired[source])
      protocol.rules.priority = order
      protocol.rules.retired = [false; 3]
      for source in unplugged { protocol.rules.retire(source) }

      protocol.restart(refit.loses_power, retiring)
      protocol.compare(refit.moves)
    }
  })
}

// One of the host's attempts to suspend, as it happens on the board. The host leaves entry by
// finishing it or by giving up, and sources may latch on either side of that.
type Latches = List<Controller> where it.size <= 2
data Attempt { reporter: Controller, during_entry: Latches, gives_up: Bool, after_entry: Latches }
type Attempts = List<Attempt> where it.size <= 6

// Sends a message that's newer than all before it, whatever the answers to those were.
fn report(edit sequence: Int, verb: Str, source: Controller, cycle: Str = "") {
  sequence += 1
  _ = exchange(controllers[source], "{verb} {controllers[source]} {sequence} {cycle}")
}

test "an abort blames just the sources that latched while the host was in that entry" (
  attempts: Attempts,
) {
  with_server(in_memory(three_controllers), () => {
    var sequence = 0, aborts = List<Text>()
    for at, attempt in attempts {
      cycle = "{at + 1}"
      report(edit sequence, "suspending", attempt.reporter, cycle)
      for source in attempt.during_entry { report(edit sequence, "pending", source) }

      leaves = if attempt.gives_up { "cancelled" } else { "suspended" }
      report(edit sequence, leaves, attempt.reporter, cycle)
      for source in attempt.after_entry { report(edit sequence, "pending", source) }

      if not attempt.gives_up { report(edit sequence, "resumed", attempt.reporter, cycle) }

      blamed = Set.of(attempt.during_entry.map(source => Source(source))).keys()
      if blamed.first() is some(first) {
        aborts.push("cycle={cycle} abort={controllers[first]} sources={names(blamed)}")
      } else if attempt.gives_up {
        aborts.push("cycle={cycle} abort=unknown sources=")
      }
    }

    expect ask("history kind=abort") == aborts.reversed() + ["end"]
  })
}
