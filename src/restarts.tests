// These tests stop the real main and start it again, on a simulated disk.
import shlex
import tasks
import time
import server/scenarios {
  DiskFault, checkpoint, kill, power_loss, run_command, send_sigterm, set_disk_fault, start, wait,
}
import ./clients { accept, ask, receive, send, wake_by_lid }
import ./scenes {
  Stop, connect_controller, connect_engineer, files, five_controllers, folder, halt, in_memory,
  on_disk, ports, refusal, restart, with_machine, with_server, without_radio,
}

with scenarios

test "a restart has the same history and sequence numbers, and goes on to the next cycle" {
  with_server(on_disk(), () => {
    wake_by_lid()
    history = send("engineer", "history")
    restart(each(Stop.all))
    expect send("engineer", "history") == history
    expect ask("history") == ["cycle=1 wake=lid sources=lid,timer", "end"]
    expect send("lid", "pending lid 1") == "ignored lid 1 last=1\n"
    expect send("power", "resumed power 3 1") == "ignored power 3 last=3 cycle=1 wake=lid\n"
    expect ask("status") == ["cycle=2 phase=awake pending="]
    expect send("power", "suspending power 4 2") == "ok power 4\n"
  })
}

test "an entry and its abort go on through restarts, which send and log nothing" {
  stop = each(Stop.all)
  with_server(on_disk(), () => {
    accept("keypad", "clear keypad 1")
    accept("power", "suspending power 1 1")
    first_stop = Moment.from_ms(checkpoint().at)
    restart(stop)
    wait(1s)
    expect ask("status") == ["cycle=1 phase=entering pending="]
    expect send("radio", "pending radio 1") == "ok radio 1\n"
    for name in ["keypad", "power", "radio"] {
      expect receive(name) == "verdict {name} cycle=1 abort=radio\n"
    }

    since = checkpoint()
    restart(stop)
    for name in five_controllers.split(',') { expect receive(name) == "" }

    expect ask("status") == ["cycle=1 phase=aborting pending="]
    accept("lid", "pending lid 1")
    expect send("power", "cancelled power 2 1") == "ok power 2 cycle=1 abort=radio\n"
    restart(stop)
    expect ask("history") == ["cycle=1 abort=radio sources=radio,lid", "end"]
    began = send("engineer", "history").words().list()[3].trim_prefix("began=")
    expect time.parse(began) is some(moment) and moment < first_stop
    expect since.log_lines() == []
  })
}

test "an early notice isn't kept, and a second server can't have the folder" {
  with_server(on_disk(), () => {
    expect send("power", "suspended power 1 1") == "early power 1 cycle=1 phase=awake\n"
    restart(:kill)
    expect send("power", "suspending power 1 1") == "ok power 1\n"
    second = ports(8092, 8093) + ["--priority", five_controllers, "--data", folder]
    expect refusal(second, exit_code: 1).contains("another server")
    expect ask("status") == ["cycle=1 phase=entering pending="]
  })
}

test "without --data, a restart is a fresh run, and nothing is written" {
  with_server(on_disk(), () => {
    start(in_memory())
    before = files()
    accept("power", "suspending power 1 1")
    restart(:kill)
    expect ask("status") == ["cycle=1 phase=awake pending="]
    expect files() == before
  })
}

test "queries and datagrams that aren't accepted write nothing" {
  with_server(on_disk(), () => {
    wake_by_lid()
    before = files()
    for query in ["status", "history", "history kind=nap"] { expect not ask(query).is_empty() }

    for text in ["pending lid 1", "resumed lid 2 2", "pending lid", "pending usb 1", "hello"] {
      expect not send("lid", text).starts_with("ok ")
    }

    expect files() == before
  })
}

test "a new order applies to what's pending, and leaves decided cycles as they were" {
  with_server(on_disk(), () => {
    wake_by_lid()
    accept("power", "suspending power 4 2")
    accept("power", "suspended power 5 2")
    accept("lid", "pending lid 2")
    accept("timer", "pending timer 2")
    since = checkpoint()
    send_sigterm()
    expect since.exit_codes() == [0]

    start(on_disk("usb,timer,power,lid"))
    expect ask("status") == ["cycle=2 phase=asleep pending=timer,lid"]
    expect send("power", "resumed power 6 2") == "ok power 6 cycle=2 wake=timer\n"
    for name in ["power", "lid", "timer"] {
      expect receive(name) == "verdict {name} cycle=2 wake=timer\n"
    }

    connect_controller("usb")
    expect send("usb", "pending usb 1") == "ok usb 1\n"
    expect send("radio", "pending radio 1") == "error unknown-controller\n"
    history: List<Text> = [
      "cycle=2 wake=timer sources=timer,lid",
      "cycle=1 wake=lid sources=lid,timer",
      "end",
    ]
    expect ask("history") == history
    restart(:kill)
    expect ask("history") == history
    expect ask("history source=lid") == history and ask("history source=usb") == ["end"]
  })
}

test "a controller that has been heard from can't be left out" {
  with_server(on_disk(), () => {
    accept("radio", "clear radio 1")
    accept("timer", "pending timer 1")
    expect send("keypad", "resumed keypad 1 1").starts_with("early ")
    send_sigterm()
    expect refusal(on_disk("power,lid,timer"), exit_code: 2).ends_with(" radio\n")
    expect refusal(on_disk("power,lid"), exit_code: 2).contains("radio,timer")
    start(on_disk())
    expect send("radio", "clear radio 1") == "ignored radio 1 last=1\n"
  })
}

test "a refused start names every controller that's left out, in full" {
  count = each(30, 31, 128)
  names = List.filled_by(count, at => at.zero_pad(32))
  with_server(on_disk(), () => {
    start(on_disk(names.join(",")))
    for name in names { accept("power", "clear {name} 1") }

    send_sigterm()
    expect refusal(on_disk("power"), exit_code: 2).contains(names.join(","))
  })
}

test "a message that can't be saved isn't answered, announced or logged, and the server exits" {
  fault = each(DiskFault.full, DiskFault.error)
  with_server(on_disk(), () => {
    accept("lid", "clear lid 1")
    accept("power", "suspending power 1 1")
    accept("power", "suspended power 2 1")
    since = checkpoint()
    set_disk_fault(fault)
    expect send("power", "resumed power 3 1") == ""
    expect receive("power") == "" and receive("lid") == ""
    expect since.exit_codes() == [1]
    expect since.was_logged("couldn't be saved") and not since.was_logged("unknown wake")

    set_disk_fault(:ok)
    start([])
    expect ask("status") == ["cycle=1 phase=asleep pending="]
    expect send("power", "resumed power 3 1") == "ok power 3 cycle=1 wake=unknown\n"
  })
}

test "a start on a full disk is refused, and a later one carries on" {
  with_server(on_disk(), () => {
    wake_by_lid()
    kill()
    set_disk_fault(:full)
    result = run_command(on_disk("timer,lid,power").join(" "))
    expect result.exit_code == 1 and result.stdout == ""
    set_disk_fault(:ok)
    start([])
    expect ask("history") == ["cycle=1 wake=lid sources=lid,timer", "end"]
  })
}

test "a compacted log has the whole run, and doesn't grow with each message" {
  with_server(on_disk(), min_log_growth: 1, () => {
    wake_by_lid()
    accept("radio", "pending radio 1")
    accept("power", "suspending power 4 2")
    history = send("engineer", "history")
    for sequence in 1..=100 { accept("keypad", "clear keypad {sequence}") }

    kill()
    expect files().values().sum(file => file.count(byte => byte != 0)) < 2000
    expect refusal(on_disk("power,keypad,radio"), exit_code: 2).contains("timer,lid")
    start(on_disk("timer,radio,keypad,lid,power"))
    expect send("engineer", "history") == history
    expect ask("status") == ["cycle=2 phase=entering pending=radio"]
    expect send("lid", "pending lid 1") == "ignored lid 1 last=1\n"
    accept("power", "cancelled power 5 2")
    for name in five_controllers.split(',') {
      expect receive(name) == "verdict {name} cycle=2 abort=unknown\n"
    }
  })
}

// Sends a message once, and returns whether it was acknowledged. Every verdict that its controller
// hears is added to `told`.
fn deliver(text: Str, edit told: Set<Text>) -> Bool {
  name = text.words().list()[1]
  var answer = send(name, text), is_acknowledged = false
  while not answer.is_empty() {
    expect not answer.starts_with("early ")
    if answer.cut_text(" cycle=").1 is some(verdict) { told.add("cycle={verdict.trim()}") }
    if not answer.starts_with("verdict ") { is_acknowledged = true }
    answer = receive(name)
  }

  is_acknowledged
}

const two_cycles = [
  "suspending power 1 1",
  "pending radio 1",
  "pending lid 1",
  "suspending power 2 2",
  "suspended power 3 2",
  "pending timer 1",
  "resumed power 4 2",
]

test "whatever fails, from the first start on, nothing that was acknowledged is lost" {
  with_machine(min_log_growth: each(1, 1 << 20), () => {
    var told = Set<Text>(), done = 0
    simulate(() => {
      start(on_disk())
      while done < 3 and deliver(two_cycles[done], edit told) { done += 1 }

      kill()
      start(on_disk("timer,lid,radio,power"))
      while done < two_cycles.size and deliver(two_cycles[done], edit told) { done += 1 }
    })

    restart(:power_loss)
    for text in two_cycles[..done] { expect send("keypad", text).starts_with("ignored ") }
    for text in two_cycles[done..] { expect deliver(text, edit told) }

    restart(:power_loss)
    expect ask("history")
      == ["cycle=2 wake=timer sources=timer", "cycle=1 abort=radio sources=radio,lid", "end"]

    // A crash just after the abort was saved can cost it its announcement, but not this answer.
    expect deliver(two_cycles[0], edit told)
    expect told.keys().sorted() == ["cycle=1 abort=radio", "cycle=2 wake=timer"]
  })
}

// Sends a report while an engineer asks for the status. Returns both answers.
fn report_and_watch(name: Str) -> (Text, Text) {
  tasks.all(() => send(name, "pending {name} 1"), () => send("{name}'s engineer", "status"))
}

test "whatever controllers and engineers are told at the same time outlasts a power cut" {
  names = ["power", "lid", "timer"]
  with_server(on_disk(), () => {
    for name in names { connect_engineer("{name}'s engineer") }

    told = simulate(() => tasks.map(names, name => report_and_watch(name)))
    restart(:power_loss)
    status = send("engineer", "status")

    // An answer that was held up may have arrived since.
    answers = told.flat_map(((answer, seen)) => [answer, seen])
      + names.flat_map(name => [receive(name), receive("{name}'s engineer")])
    for name in names {
      if answers.any(answer => answer.contains(name)) { expect status.contains(name) }

      // A message that wasn't answered is kept whole or not at all.
      again = send(name, "pending {name} 1")
      expect again
        == if status.contains(name) { "ignored {name} 1 last=1\n" } else { "ok {name} 1\n" }
    }
  })
}

test "a retired controller's latch doesn't wake the board, and it's sent no verdict" {
  with_server(on_disk(), min_log_growth: each(1, 1 << 20), () => {
    accept("power", "suspending power 1 1")
    accept("power", "suspended power 2 1")
    accept("radio", "pending radio 1")
    accept("timer", "pending timer 1")
    start(on_disk(without_radio, retire: "radio"))
    expect ask("status") == ["cycle=1 phase=asleep pending=timer"]
    expect send("power", "resumed power 3 1") == "ok power 3 cycle=1 wake=timer\n"
    for name in ["power", "timer"] {
      expect receive(name) == "verdict {name} cycle=1 wake=timer\n"
    }

    expect receive("radio") == ""
    expect ask("history") == ["cycle=1 wake=timer sources=timer", "end"]
  })
}

test "a retired controller can't abort an entry, which goes on" {
  with_server(on_disk(), () => {
    accept("radio", "clear radio 1")
    accept("power", "suspending power 1 1")
    start(on_disk(without_radio, retire: "radio"))
    expect send("radio", "pending radio 2") == "error unknown-controller\n"
    expect ask("status") == ["cycle=1 phase=entering pending="]
    expect send("power", "suspended power 2 1") == "ok power 2\n"
    expect send("power", "resumed power 3 1") == "ok power 3 cycle=1 wake=unknown\n"
  })
}

test "the run remembers who's retired, until the priority list brings it back" {
  stop = each(Stop.all)
  with_server(on_disk(), () => {
    accept("radio", "pending radio 1")
    accept("lid", "pending lid 1")
    start(on_disk(without_radio, retire: "radio"))
    halt(stop)
    for retire in [none, some("radio,usb")] {
      start(on_disk(without_radio, retire))
      expect ask("status") == ["cycle=1 phase=awake pending=lid"]
    }

    expect ask("history source=usb") == ["error unknown-controller"]
    start(on_disk("radio,power,lid,keypad,timer"))
    expect ask("status") == ["cycle=1 phase=awake pending=lid"]
    expect send("radio", "pending radio 1") == "ignored radio 1 last=1\n"
    expect send("radio", "pending radio 2") == "ok radio 2\n"
    expect ask("status") == ["cycle=1 phase=awake pending=radio,lid"]
    halt(stop)
    expect refusal(on_disk(without_radio), exit_code: 2).contains("radio")
  })
}

test "a start that leaves out another controller retires nobody" {
  with_server(on_disk(), () => {
    accept("radio", "pending radio 1")
    accept("keypad", "pending keypad 1")
    send_sigterm()
    expect refusal(on_disk("power,lid,timer", retire: "radio"), exit_code: 2).ends_with(" keypad\n")
    start(on_disk())
    expect ask("status") == ["cycle=1 phase=awake pending=keypad,radio"]
  })
}

test "an abort stands when its source is retired, and the history can still be searched for it" {
  with_server(on_disk(), min_log_growth: each(1, 1 << 20), () => {
    accept("radio", "suspending radio 1 1")
    accept("radio", "pending radio 2")
    expect receive("radio") == "verdict radio cycle=1 abort=radio\n"
    start(on_disk(without_radio, retire: "radio"))
    expect ask("status") == ["cycle=1 phase=aborting pending="]
    for sequence in 1..=20 { accept("lid", "pending lid {sequence}") }

    expect send("power", "cancelled power 1 1") == "ok power 1 cycle=1 abort=radio\n"
    start(on_disk(without_radio))
    expect ask("history source=radio") == ["cycle=1 abort=radio sources=radio,lid", "end"]
  })
}

// Either the radio is retired and the lid is back, or neither has happened. Returns which.
fn has_swapped() -> Bool {
  result = run_command(shlex.join(on_disk("power")))
  expect result.exit_code == 2
  expect result.stderr.ends_with(" lacks lid\n") or result.stderr.ends_with(" lacks radio\n")
  result.stderr.ends_with(" lid\n")
}

fn retire_lid() {
  for name in ["radio", "lid", "power"] { accept(name, "pending {name} 1") }

  start(on_disk("power,radio", retire: "lid"))
  kill()
}

test "a start that the disk fails at any sync retires nobody and brings nobody back" {
  with_server(on_disk(), () => {
    retire_lid()
    for syncs in 0..20 {
      set_disk_fault(:error_after(syncs), optional: true)
      attempt = scenarios.start_command(shlex.join(on_disk("power,lid", retire: "radio")))
      exit_code = attempt.wait_for_exit(1s)
      set_disk_fault(:ok)
      if exit_code is none {
        expect syncs > 0 and attempt.stdout() == "ready\n"
        power_loss()
        expect has_swapped()
        return
      }

      expect exit_code == 1 and attempt.stdout() == ""
      expect not has_swapped()
    }

    panic("no start was ready")
  })
}

test "whatever fails, a start retires and brings back all or nothing, and all once it's ready" {
  waits_until_ready = each(false, true)
  with_server(on_disk(), () => {
    retire_lid()
    since = checkpoint()

    // This returns once the ports are open, which is before the folder has been read.
    simulate(() => start(on_disk("power,lid", retire: "radio")))
    if waits_until_ready {
      scenarios.wait_for(1m, () => since.output().contains("ready"))
    }

    power_loss()
    swapped = has_swapped()
    if since.output().contains("ready") { expect swapped }

    start(on_disk())
    expect ask("status")
      == ["cycle=1 phase=awake pending={if swapped { "power" } else { "power,radio" }}"]
  })
}
