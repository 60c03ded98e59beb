// These tests stop the real main and start it again, on a simulated disk.
import tasks
import time
import server/scenarios {
  DiskFault, checkpoint, kill, run_command, send_sigterm, set_disk_fault, start, wait,
}
import ./clients { accept, ask, receive, send, wake_by_lid }
import ./scenes {
  Stop, connect_controller, connect_engineer, files, five_controllers, folder, in_memory, on_disk,
  ports, refusal, restart, with_machine, with_server,
}

with scenarios

test "a restart has the same history and sequence numbers, and goes on to the next cycle" {
  with_server(on_disk(), () => {
    wake_by_lid()
    history = send("engineer", "history")
    restart(each(Stop.all))
    expect send("engineer", "history") == history
    expect ask("history") == ["cycle=1 wake=lid sources=lid,timer", "end"]
    expect send("lid", "pending lid 1") == "ignored lid 1 last=1\n"
    expect send("power", "resumed power 3 1") == "ignored power 3 last=3 cycle=1 wake=lid\n"
    expect ask("status") == ["cycle=2 phase=awake pending="]
    expect send("power", "suspending power 4 2") == "ok power 4\n"
  })
}

test "an entry and its abort go on through restarts, which send and log nothing" {
  stop = each(Stop.all)
  with_server(on_disk(), () => {
    accept("keypad", "clear keypad 1")
    accept("power", "suspending power 1 1")
    first_stop = Moment.from_ms(checkpoint().at)
    restart(stop)
    wait(1s)
    expect ask("status") == ["cycle=1 phase=entering pending="]
    expect send("radio", "pending radio 1") == "ok radio 1\n"
    for name in ["keypad", "power", "radio"] {
      expect receive(name) == "verdict {name} cycle=1 abort=radio\n"
    }

    since = checkpoint()
    restart(stop)
    for name in five_controllers.split(',') { expect receive(name) == "" }

    expect ask("status") == ["cycle=1 phase=aborting pending="]
    accept("lid", "pending lid 1")
    expect send("power", "cancelled power 2 1") == "ok power 2 cycle=1 abort=radio\n"
    restart(stop)
    expect ask("history") == ["cycle=1 abort=radio sources=radio,lid", "end"]
    began = send("engineer", "history").words().list()[3].trim_prefix("began=")
    expect time.parse(began) is some(moment) and moment < first_stop
    expect since.log_lines() == []
  })
}

test "an early notice isn't kept, and a second server can't have the folder" {
  with_server(on_disk(), () => {
    expect send("power", "suspended power 1 1") == "early power 1 cycle=1 phase=awake\n"
    restart(:kill)
    expect send("power", "suspending power 1 1") == "ok power 1\n"
    second = ports(8092, 8093) + ["--priority", five_controllers, "--data", folder]
    expect refusal(second, exit_code: 1).contains("another server")
    expect ask("status") == ["cycle=1 phase=entering pending="]
  })
}

test "without --data, a restart is a fresh run, and nothing is written" {
  with_server(on_disk(), () => {
    start(in_memory())
    before = files()
    accept("power", "suspending power 1 1")
    restart(:kill)
    expect ask("status") == ["cycle=1 phase=awake pending="]
    expect files() == before
  })
}

test "queries and datagrams that aren't accepted write nothing" {
  with_server(on_disk(), () => {
    wake_by_lid()
    before = files()
    for query in ["status", "history", "history kind=nap"] { expect not ask(query).is_empty() }

    for text in ["pending lid 1", "resumed lid 2 2", "pending lid", "pending usb 1", "hello"] {
      expect not send("lid", text).starts_with("ok ")
    }

    expect files() == before
  })
}

test "a new order applies to what's pending, and leaves decided cycles as they were" {
  with_server(on_disk(), () => {
    wake_by_lid()
    accept("power", "suspending power 4 2")
    accept("power", "suspended power 5 2")
    accept("lid", "pending lid 2")
    accept("timer", "pending timer 2")
    since = checkpoint()
    send_sigterm()
    expect since.exit_codes() == [0]

    start(on_disk("usb,timer,power,lid"))
    expect ask("status") == ["cycle=2 phase=asleep pending=timer,lid"]
    expect send("power", "resumed power 6 2") == "ok power 6 cycle=2 wake=timer\n"
    for name in ["power", "lid", "timer"] {
      expect receive(name) == "verdict {name} cycle=2 wake=timer\n"
    }

    connect_controller("usb")
    expect send("usb", "pending usb 1") == "ok usb 1\n"
    expect send("radio", "pending radio 1") == "error unknown-controller\n"
    history: List<Text> = [
      "cycle=2 wake=timer sources=timer,lid",
      "cycle=1 wake=lid sources=lid,timer",
      "end",
    ]
    expect ask("history") == history
    restart(:kill)
    expect ask("history") == history
    expect ask("history source=lid") == history and ask("history source=usb") == ["end"]
  })
}

test "a message that can't be saved isn't answered, announced or logged, and the server exits" {
  fault = each(DiskFault.full, DiskFault.error)
  with_server(on_disk(), () => {
    accept("lid", "clear lid 1")
    accept("power", "suspending power 1 1")
    accept("power", "suspended power 2 1")
    since = checkpoint()
    set_disk_fault(fault)
    expect send("power", "resumed power 3 1") == ""
    expect receive("power") == "" and receive("lid") == ""
    expect since.exit_codes() == [1]
    expect since.was_logged("couldn't be saved") and not since.was_logged("unknown wake")

    set_disk_fault(:ok)
    start([])
    expect ask("status") == ["cycle=1 phase=asleep pending="]
    expect send("power", "resumed power 3 1") == "ok power 3 cycle=1 wake=unknown\n"
  })
}

test "a start on a full disk is refused, and a later one carries on" {
  with_server(on_disk(), () => {
    wake_by_lid()
    kill()
    set_disk_fault(:full)
    result = run_command(on_disk("timer,lid,power").join(" "))
    expect result.exit_code == 1 and result.stdout == ""
    set_disk_fault(:ok)
    start([])
    expect ask("history") == ["cycle=1 wake=lid sources=lid,timer", "end"]
  })
}

test "a compacted log has the whole run, and doesn't grow with each message" {
  with_server(on_disk(), min_log_growth: 1, () => {
    wake_by_lid()
    accept("radio", "pending radio 1")
    accept("power", "suspending power 4 2")
    history = send("engineer", "history")
    for sequence in 1..=100 { accept("keypad", "clear keypad {sequence}") }

    kill()
    expect files().values().sum(file => file.count(byte => byte != 0)) < 2000
    expect refusal(on_disk("power,keypad,radio"), exit_code: 2).contains("timer,lid")
    start(on_disk("timer,radio,keypad,lid,power"))
    expect send("engineer", "history") == history
    expect ask("status") == ["cycle=2 phase=entering pending=radio"]
    expect send("lid", "pending lid 1") == "ignored lid 1 last=1\n"
    accept("power", "cancelled power 5 2")
    for name in five_controllers.split(',') {
      expect receive(name) == "verdict {name} cycle=2 abort=unknown\n"
    }
  })
}

// Sends a message once, and returns whether it was acknowledged. Every verdict that its controller
// hears is added to `told`.
fn deliver(text: Str, edit told: Set<Text>) -> Bool {
  name = text.words().list()[1]
  var answer = send(name, text), is_acknowledged = false
  while not answer.is_empty() {
    expect not answer.starts_with("early ")
    if answer.cut_text(" cycle=").1 is some(verdict) { told.add("cycle={verdict.trim()}") }
    if not answer.starts_with("verdict ") { is_acknowledged = true }
    answer = receive(name)
  }

  is_acknowledged
}

const two_cycles = [
  "suspending power 1 1",
  "pending radio 1",
  "pending lid 1",
  "suspending power 2 2",
  "suspended power 3 2",
  "pending timer 1",
  "resumed power 4 2",
]

test "whatever fails, from the first start on, nothing that was acknowledged is lost" {
  with_machine(min_log_growth: each(1, 1 << 20), () => {
    var told = Set<Text>(), done = 0
    simulate(() => {
      start(on_disk())
      while done < 3 and deliver(two_cycles[done], edit told) { done += 1 }

      kill()
      start(on_disk("timer,lid,radio,power"))
      while done < two_cycles.size and deliver(two_cycles[done], edit told) { done += 1 }
    })

    restart(:power_loss)
    for text in two_cycles[..done] { expect send("keypad", text).starts_with("ignored ") }
    for text in two_cycles[done..] { expect deliver(text, edit told) }

    restart(:power_loss)
    expect ask("history")
      == ["cycle=2 wake=timer sources=timer", "cycle=1 abort=radio sources=radio,lid", "end"]

    // A crash just after the abort was saved can cost it its announcement, but not this answer.
    expect deliver(two_cycles[0], edit told)
    expect told.keys().sorted() == ["cycle=1 abort=radio", "cycle=2 wake=timer"]
  })
}

// Sends a report while an engineer asks for the status. Returns both answers.
fn report_and_watch(name: Str) -> (Text, Text) {
  tasks.all(() => send(name, "pending {name} 1"), () => send("{name}'s engineer", "status"))
}

test "whatever controllers and engineers are told at the same time outlasts a power cut" {
  names = ["power", "lid", "timer"]
  with_server(on_disk(), () => {
    for name in names { connect_engineer("{name}'s engineer") }

    told = simulate(() => tasks.map(names, name => report_and_watch(name)))
    restart(:power_loss)
    status = send("engineer", "status")

    // An answer that was held up may have arrived since.
    answers = told.flat_map(((answer, seen)) => [answer, seen])
      + names.flat_map(name => [receive(name), receive("{name}'s engineer")])
    for name in names {
      if answers.any(answer => answer.contains(name)) { expect status.contains(name) }

      // A message that wasn't answered is kept whole or not at all.
      again = send(name, "pending {name} 1")
      expect again
        == if status.contains(name) { "ignored {name} 1 last=1\n" } else { "ok {name} 1\n" }
    }
  })
}
