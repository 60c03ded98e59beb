// What the server answers, saves and logs once the history has filled the memory.
import runtime
import server/scenarios { DiskFault, checkpoint, set_disk_fault, start }
import ./clients { accept, ask, receive, send }
import ./scenes { Stop, files, halt, in_memory, on_disk, restart, with_server }

with scenarios

test "a notice that gets full still ends the abort before it, and later reports are pending" {
  with_server(in_memory(), () => {
    accept("power", "suspending power 1 1")
    accept("lid", "pending lid 1")
    for name in ["power", "lid"] { expect receive(name) == "verdict {name} cycle=1 abort=lid\n" }

    runtime.simulate_memory_shortage(true)
    expect send("power", "suspending power 2 2") == "full power 2\n"
    expect ask("status") == ["cycle=2 phase=awake pending="]
    expect send("radio", "pending radio 1") == "ok radio 1\n"
    expect send("power", "cancelled power 3 2") == "early power 3 cycle=2 phase=awake\n"
    expect send("timer", "pending timer 1") == "ok timer 1\n"
    expect ask("status") == ["cycle=2 phase=awake pending=radio,timer"]
    expect ask("history") == ["cycle=1 abort=lid sources=lid", "end"]
  })
}

test "a notice that's ignored or early doesn't end an abort, however short memory is" {
  is_short = each(false, true)
  with_server(in_memory(), () => {
    accept("power", "suspending power 5 1")
    accept("lid", "pending lid 1")
    expect receive("power") == "verdict power cycle=1 abort=lid\n"
    runtime.simulate_memory_shortage(is_short)
    expect send("power", "suspending power 5 2") == "ignored power 5 last=5\n"
    expect send("power", "suspending power 6 3") == "early power 6 cycle=1 phase=aborting\n"
    accept("radio", "pending radio 1")
    expect ask("history") == ["cycle=1 abort=lid sources=lid,radio", "end"]
  })
}

// Leaves the host about to retry, with no room for another cycle.
fn abort_and_run_short() {
  accept("power", "suspending power 1 1")
  accept("lid", "pending lid 1")
  for name in ["power", "lid"] { expect receive(name) == "verdict {name} cycle=1 abort=lid\n" }

  runtime.simulate_memory_shortage(true)
}

test "an abort that a full notice ended stays ended, and the notice's number and address don't count" {
  stop = each(Stop.all)
  with_server(on_disk(), () => {
    abort_and_run_short()
    expect send("keypad", "suspending power 2 2") == "full power 2\n"
    halt(stop)
    runtime.simulate_memory_shortage(false)
    start([])
    expect send("radio", "pending radio 1") == "ok radio 1\n"
    expect ask("status") == ["cycle=2 phase=awake pending=radio"]
    for at, step in ["suspending", "suspended", "resumed"] {
      accept("timer", "{step} timer {at} 2")
    }

    expect receive("power") == "verdict power cycle=2 wake=radio\n" and receive("keypad") == ""
    expect send("power", "suspending power 2 2") == "ok power 2 cycle=2 wake=radio\n"
    expect ask("history")
      == ["cycle=2 wake=radio sources=radio", "cycle=1 abort=lid sources=lid", "end"]
  })
}

test "a full notice writes only if it ends an abort, and isn't answered if that can't be saved" {
  fault = each(DiskFault.full, DiskFault.error)
  with_server(on_disk(), () => {
    abort_and_run_short()
    since = checkpoint()
    set_disk_fault(fault)
    expect send("power", "suspending power 2 2") == ""
    expect since.exit_codes() == [1]
    expect since.was_logged("couldn't be saved") and not since.was_logged("history is full")

    set_disk_fault(:ok)
    runtime.simulate_memory_shortage(false)
    start([])
    expect ask("status") == ["cycle=1 phase=aborting pending="]
    runtime.simulate_memory_shortage(true)
    expect send("power", "suspending power 2 2") == "full power 2\n"
    before = files()
    expect send("power", "suspending power 2 2") == "full power 2\n"
    expect files() == before
  })
}

test "the first full after each start is logged, and no later one" {
  with_server(on_disk(), () => {
    abort_and_run_short()
    for _ in 0..2 {
      since = checkpoint()
      runtime.simulate_memory_shortage(true)
      for _ in 0..4 {
        expect send("power", "suspending power 2 2") == "full power 2\n"
      }

      expect since.log_lines() == ["warn: history is full cycle=2"]
      runtime.simulate_memory_shortage(false)
      restart(:sigterm)
    }
  })
}
