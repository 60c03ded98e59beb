// Leaving controllers out of a kept run, retiring them and bringing them back.
import shlex
import server/scenarios {
  checkpoint, kill, power_loss, run_command, send_sigterm, set_disk_fault, start,
}
import ./clients { accept, ask, receive, send }
import ./scenes { Stop, halt, on_disk, refusal, with_server, without_radio }

with scenarios

test "a controller that has been heard from can't be left out" {
  with_server(on_disk(), () => {
    accept("radio", "clear radio 1")
    accept("timer", "pending timer 1")
    expect send("keypad", "resumed keypad 1 1").starts_with("early ")
    send_sigterm()
    expect refusal(on_disk("power,lid,timer"), exit_code: 2).ends_with(" radio\n")
    expect refusal(on_disk("power,lid"), exit_code: 2).contains("radio,timer")
    start(on_disk())
    expect send("radio", "clear radio 1") == "ignored radio 1 last=1\n"
  })
}

test "a refused start names every controller that's left out, in full" {
  count = each(30, 31, 128)
  names = List.filled_by(count, at => at.zero_pad(32))
  with_server(on_disk(), () => {
    start(on_disk(names.join(",")))
    for name in names { accept("power", "clear {name} 1") }

    send_sigterm()
    expect refusal(on_disk("power"), exit_code: 2).contains(names.join(","))
  })
}

test "a retired controller's latch doesn't wake the board, and it's sent no verdict" {
  with_server(on_disk(), min_log_growth: each(1, 1 << 20), () => {
    accept("power", "suspending power 1 1")
    accept("power", "suspended power 2 1")
    accept("radio", "pending radio 1")
    accept("timer", "pending timer 1")
    start(on_disk(without_radio, retire: "radio"))
    expect ask("status") == ["cycle=1 phase=asleep pending=timer"]
    expect send("power", "resumed power 3 1") == "ok power 3 cycle=1 wake=timer\n"
    for name in ["power", "timer"] {
      expect receive(name) == "verdict {name} cycle=1 wake=timer\n"
    }

    expect receive("radio") == ""
    expect ask("history") == ["cycle=1 wake=timer sources=timer", "end"]
  })
}

test "a retired controller can't abort an entry, which goes on" {
  with_server(on_disk(), () => {
    accept("radio", "clear radio 1")
    accept("power", "suspending power 1 1")
    start(on_disk(without_radio, retire: "radio"))
    expect send("radio", "pending radio 2") == "error unknown-controller\n"
    expect ask("status") == ["cycle=1 phase=entering pending="]
    expect send("power", "suspended power 2 1") == "ok power 2\n"
    expect send("power", "resumed power 3 1") == "ok power 3 cycle=1 wake=unknown\n"
  })
}

test "the run remembers who's retired, until the priority list brings it back" {
  stop = each(Stop.all)
  with_server(on_disk(), () => {
    accept("radio", "pending radio 1")
    accept("lid", "pending lid 1")
    start(on_disk(without_radio, retire: "radio"))
    halt(stop)
    for retire in [none, some("radio,usb")] {
      start(on_disk(without_radio, retire))
      expect ask("status") == ["cycle=1 phase=awake pending=lid"]
    }

    expect ask("history source=usb") == ["error unknown-controller"]
    start(on_disk("radio,power,lid,keypad,timer"))
    expect ask("status") == ["cycle=1 phase=awake pending=lid"]
    expect send("radio", "pending radio 1") == "ignored radio 1 last=1\n"
    expect send("radio", "pending radio 2") == "ok radio 2\n"
    expect ask("status") == ["cycle=1 phase=awake pending=radio,lid"]
    halt(stop)
    expect refusal(on_disk(without_radio), exit_code: 2).contains("radio")
  })
}

test "a controller that has used the last sequence number isn't heard, even once it's brought back" {
  last = "18446744073709551615"
  with_server(on_disk(), () => {
    expect send("radio", "clear radio {last}") == "ok radio {last}\n"
    start(on_disk(without_radio, retire: "radio"))
    start(on_disk())
    expect send("radio", "pending radio 0") == "ignored radio 0 last={last}\n"
    expect send("radio", "pending radio 18446744073709551616") == "error malformed\n"
    expect ask("status") == ["cycle=1 phase=awake pending="]
  })
}

test "a start that leaves out another controller retires nobody" {
  with_server(on_disk(), () => {
    accept("radio", "pending radio 1")
    accept("keypad", "pending keypad 1")
    send_sigterm()
    expect refusal(on_disk("power,lid,timer", retire: "radio"), exit_code: 2).ends_with(" keypad\n")
    start(on_disk())
    expect ask("status") == ["cycle=1 phase=awake pending=keypad,radio"]
  })
}

test "an abort stands when its source is retired, and the history can still be searched for it" {
  with_server(on_disk(), min_log_growth: each(1, 1 << 20), () => {
    accept("radio", "suspending radio 1 1")
    accept("radio", "pending radio 2")
    expect receive("radio") == "verdict radio cycle=1 abort=radio\n"
    start(on_disk(without_radio, retire: "radio"))
    expect ask("status") == ["cycle=1 phase=aborting pending="]
    for sequence in 1..=20 { accept("lid", "pending lid {sequence}") }

    expect send("power", "cancelled power 1 1") == "ok power 1 cycle=1 abort=radio\n"
    start(on_disk(without_radio))
    expect ask("history source=radio") == ["cycle=1 abort=radio sources=radio,lid", "end"]
  })
}

// Either the radio is retired and the lid is back, or neither has happened. Returns which.
fn has_swapped() -> Bool {
  result = run_command(shlex.join(on_disk("power")))
  expect result.exit_code == 2
  expect result.stderr.ends_with(" lacks lid\n") or result.stderr.ends_with(" lacks radio\n")
  result.stderr.ends_with(" lid\n")
}

fn retire_lid() {
  for name in ["radio", "lid", "power"] { accept(name, "pending {name} 1") }

  start(on_disk("power,radio", retire: "lid"))
  kill()
}

test "a start that the disk fails at any sync retires nobody and brings nobody back" {
  with_server(on_disk(), () => {
    retire_lid()
    for syncs in 0..20 {
      set_disk_fault(:error_after(syncs), optional: true)
      attempt = scenarios.start_command(shlex.join(on_disk("power,lid", retire: "radio")))
      exit_code = attempt.wait_for_exit(1s)
      set_disk_fault(:ok)
      if exit_code is none {
        expect syncs > 0 and attempt.stdout() == "ready\n"
        power_loss()
        expect has_swapped()
        return
      }

      expect exit_code == 1 and attempt.stdout() == ""
      expect not has_swapped()
    }

    panic("no start was ready")
  })
}

test "whatever fails, a start retires and brings back all or nothing, and all once it's ready" {
  waits_until_ready = each(false, true)
  with_server(on_disk(), () => {
    retire_lid()
    since = checkpoint()

    // This returns once the ports are open, which is before the folder has been read.
    simulate(() => start(on_disk("power,lid", retire: "radio")))
    if waits_until_ready {
      scenarios.wait_for(1m, () => since.output().contains("ready"))
    }

    power_loss()
    swapped = has_swapped()
    if since.output().contains("ready") { expect swapped }

    start(on_disk())
    expect ask("status")
      == ["cycle=1 phase=awake pending={if swapped { "power" } else { "power,radio" }}"]
  })
}
