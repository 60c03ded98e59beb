// These tests run several controllers at once against the server, on a simulated network.
import fake_net
import sim
import test_peers { Client, Step, with_peers }
import ./roster { Roster }

with fake_net

const controllers = ["power", "lid", "timer"]
const port: net.Port = 9000

type Witness {
  transcript: List<Text> = [],  // every datagram that reached a controller
  heard: Set<Text> = Set(),     // the verdicts in those, whether they were announcements or answers
  allowed: Set<Text> = Set(),   // the one right verdict of each cycle that may have one by now
}

fn Witness.allow(edit self, verdict: Str) { @allowed.add(verdict) }

fn Witness.hear(edit self, datagram: Str) {
  @transcript.push(datagram)
  if datagram.cut_text("cycle=").1 is some(rest) and not datagram.starts_with("early") {
    @heard.add("cycle={rest}")
  }
}

fn Witness.sent_to(self, name: Str) -> List<Text> {
  @transcript.filter(datagram => datagram.words().get(1) == name)
}

fn Witness.has_one_reason_per_cycle(self) -> Bool { @allowed.has_all(@heard) }

fn Witness.has_heard_only(self, verdicts: [Text]) -> Bool { Set.of(verdicts).has_all(@heard) }

shared port Bench = Witness { allow, hear, sent_to, has_one_reason_per_cycle, has_heard_only }

with Bench = Witness {}

type Server { roster: Roster, reports: net.Socket, queries: net.Socket }

fn Server.new() -> Server {
  Server {
    roster: Roster.parse(controllers.join(",")),
    reports: net.listen_udp("127.0.0.1", port),
    queries: net.listen_udp("127.0.0.1", 9001),
  }
}

fn Server.run(self) {
  var owner = Owner.new(@roster), kept: Journal? = none
  serve(edit owner, edit kept, @reports, @queries)
}

fn connect() -> net.Socket {
  :ok(socket) = Udp.connect("127.0.0.1", port) else panic("the network is up")
  socket
}

// Returns none if nothing arrives for a while.
fn listen(socket: net.Socket) -> Text? {
  var bytes = List<u8>()
  :ok(_, _) = tasks.limit_waits(1s, () => Udp.receive(socket, edit bytes, 512)) else return none
  Bench.hear(bytes.utf8_lossy().trim())
  bytes.utf8_lossy()
}

// Each row has a time in milliseconds, a controller, its datagram and the answer.
const script: List<(Int, Text, Text, Text)> = [
  (10, "lid", "clear lid 1", "ok lid 1"),
  (20, "power", "suspending power 1 1", "ok power 1"),
  (30, "timer", "pending timer 1", "ok timer 1"),
  (40, "power", "suspended power 2 1", "ok power 2 cycle=1 abort=timer"),
  (50, "power", "suspending power 3 2", "ok power 3"),
  // A copy of the report that aborted the first attempt doesn't abort the second.
  (60, "timer", "pending timer 1", "ignored timer 1 last=1"),
  (70, "power", "suspended power 4 2", "ok power 4"),
  // The lid's report is overtaken by its own clear.
  (80, "lid", "clear lid 3", "ok lid 3"),
  (90, "lid", "pending lid 2", "ignored lid 2 last=3"),
  // The timer is a whole cycle late with its notice, and then it latches.
  (100, "timer", "resumed timer 2 1", "ok timer 2 cycle=1 abort=timer"),
  (110, "timer", "pending timer 3", "ok timer 3"),
  (120, "power", "resumed power 5 2", "ok power 5 cycle=2 wake=timer"),
  (130, "power", "resumed power 5 2", "ignored power 5 last=5 cycle=2 wake=timer"),
  (140, "power", "suspending power 3 2", "ignored power 3 last=5 cycle=2 wake=timer"),
]

// A scripted peer's own sends are TCP, so it sets a timer for each of its datagrams instead.
fn scripted_client(name: Str) -> Client {
  times = [0] + script.filter(row => row.1 == name).map(row => row.0)
  steps = List.filled_by(times.size - 1, at => Step {
    after_ms: times[at + 1] - times[at],
    action: :wake,
  })

  Client { name, steps }
}

test "duplicated, reordered and late datagrams don't change a verdict" {
  fake_net.Network.set_faults(fake_net.no_faults)
  verdicts = ["cycle=1 abort=timer", "cycle=2 wake=timer"]
  server = Server.new()
  sockets = controllers.map(_ => connect())
  var next_row = 0
  run = with_peers(
    1s,
    [],
    controllers.map(name => scripted_client(name)),
    (event, _) => {
      socket = sockets[controllers.find(event.peer) else panic("a peer is a controller")]
      expect Udp.write(socket, script[next_row].2) is :sent
      next_row += 1
      []
    },
    () => server.run(),
  )

  expect run.unfinished_steps.is_empty() and next_row == script.size

  for socket in sockets {
    while listen(socket) is not none {}
  }

  for name in controllers {
    heard = Bench.sent_to(name)
    expect heard.filter(datagram => not datagram.starts_with("verdict"))
      == script.filter(row => row.1 == name).map(row => row.3)
    expect heard.filter(datagram => datagram.starts_with("verdict"))
      == verdicts.map(verdict => "verdict {name} {verdict}")
  }
}

type Controller { name: Text, socket: net.Socket, sequence: Int = 0 }

// Sends a message until it's acknowledged, as README.md tells a controller to. Returns the answer.
fn Controller.deliver(edit self, verb: Str, cycle: Str = "") -> Text {
  @sequence += 1
  subject = [@name, "{@sequence}"]
  deadline = Clock.monotonic() + 1h  // This outlasts any simulated outage.
  while Clock.monotonic() < deadline {
    _ = Udp.write(@socket, "{verb} {subject.join(" ")} {cycle}")
    while listen(@socket) is some(answer) {
      words = answer.words().list()
      if words[0] is "ok" | "ignored" and words[1] == subject[0] and words[2] == subject[1] {
        return answer
      }
    }
  }

  panic("the server never acknowledged a message")
}

// All the controllers send the same notice at once.
fn notify(edit team: List<Controller>, verb: Str, cycle: Int) {
  tasks.each(edit team, (_, controller) => { _ = controller.deliver(verb, "{cycle}") })
}

// Takes the board through a cycle that's chosen at random, and checks that it gets its verdict.
fn run_cycle(edit team: List<Controller>, cycle: Int) {
  latching = controllers.filter(_ => Sim.below(2) == 0)
  is_aborted = not latching.is_empty() and Sim.below(3) == 0
  first = latching.first() else "unknown"
  verdict = "cycle={cycle} {if is_aborted { "abort" } else { "wake" }}={first}"
  notify(edit team, "suspending", cycle)
  if is_aborted {
    Bench.allow(verdict)
    _ = team[controllers.find(first) else panic("it's a controller")].deliver("pending")
  } else {
    notify(edit team, "suspended", cycle)
  }

  tasks.each(edit team, (_, controller) => {
    if latching.has(controller.name) { _ = controller.deliver("pending") }
  })

  if not is_aborted { Bench.allow(verdict) }
  tasks.each(edit team, (_, controller) => {
    expect controller.deliver("resumed", "{cycle}").ends_with(" {verdict}\n")
  })
}

const bad_network = fake_net.Faults {
  losses_per_1000: 150,
  duplicates_per_1000: 300,
  max_datagram_delay_ms: 1200,
}

test "each resume has one reason, though datagrams are lost, repeated and delayed" {
  fake_net.Network.set_faults(bad_network)
  server = Server.new()
  var team = controllers.map(name => Controller { name, socket: connect() })
  always(
    () => Bench.has_one_reason_per_cycle(),
    () => simulate(
      () => tasks.cancel_when(
        () => {
          for cycle in 1..=3 { run_cycle(edit team, cycle) }
        },
        () => server.run(),
      )
    ),
  )
}

// The lid latches while the others cancel, and then the board sleeps and resumes.
fn race_latch_with_cancel(edit team: List<Controller>) {
  notify(edit team, "suspending", 1)
  tasks.each(edit team, (_, controller) => {
    if controller.name == "lid" { _ = controller.deliver("pending") }
    expect controller.deliver("cancelled", "1").contains(" cycle=1 abort=")
  })

  for verb in ["suspending", "suspended"] { notify(edit team, verb, 2) }

  tasks.each(edit team, (_, controller) => {
    expect controller.deliver("resumed", "2").contains(" cycle=2 wake=")
  })
}

test "a latch that races a cancel is either the abort or pending, and all are told the same" {
  fake_net.Network.set_faults(bad_network)
  server = Server.new()
  var team = controllers.map(name => Controller { name, socket: connect() })
  always(
    () => Bench.has_heard_only(["cycle=1 abort=lid", "cycle=2 wake=unknown"])
      or Bench.has_heard_only(["cycle=1 abort=unknown", "cycle=2 wake=lid"]),
    () => simulate(
      () => tasks.cancel_when(() => race_latch_with_cancel(edit team), () => server.run())
    ),
  )
}
