// These tests run the real main on a simulated network and clock.
import server/scenarios { checkpoint, send_sigterm, write_bytes }
import ./clients { accept, ask, receive, send }
import ./scenes {
  connect_controller, in_memory, port, ports, refusal, three_controllers, with_machine, with_server,
  without_radio,
}

with scenarios

test "each controller that has been heard from is told the wake reason, once" {
  with_server(in_memory(three_controllers), () => {
    accept("timer", "clear timer 1")
    accept("power", "suspending power 1 1")
    accept("power", "suspended power 2 1")
    accept("timer", "pending timer 2")
    accept("lid", "pending lid 1")
    expect send("power", "resumed power 3 1") == "ok power 3 cycle=1 wake=lid\n"
    for name in three_controllers.split(',') {
      expect receive(name) == "verdict {name} cycle=1 wake=lid\n"
    }

    // Neither a copy of the notice nor another controller's brings a second round of verdicts.
    expect send("power", "resumed power 3 1") == "ignored power 3 last=3 cycle=1 wake=lid\n"
    expect send("timer", "resumed timer 3 1") == "ok timer 3 cycle=1 wake=lid\n"
    for name in three_controllers.split(',') { expect receive(name) == "" }
  })
}

test "a latch during entry aborts the suspend at once, and is logged" {
  with_server(in_memory(three_controllers), () => {
    since = checkpoint()
    accept("power", "suspending power 1 1")
    accept("lid", "pending lid 1")
    for name in ["power", "lid"] { expect receive(name) == "verdict {name} cycle=1 abort=lid\n" }

    expect send("power", "suspended power 2 1") == "ok power 2 cycle=1 abort=lid\n"
    expect send("power", "resumed power 3 1") == "ok power 3 cycle=1 abort=lid\n"
    expect receive("lid") == ""
    expect since.log_lines() == [`warn: suspend aborted source="lid" cycle=1`]
  })
}

test "a late copy of a report doesn't explain a later wake, which is logged as unknown" {
  with_server(in_memory(three_controllers), () => {
    since = checkpoint()
    accept("lid", "pending lid 1")
    accept("lid", "clear lid 2")
    accept("power", "suspending power 1 1")
    accept("power", "suspended power 2 1")
    expect send("lid", "pending lid 1") == "ignored lid 1 last=2\n"
    expect send("power", "resumed power 3 1") == "ok power 3 cycle=1 wake=unknown\n"
    expect since.log_lines() == ["warn: unknown wake cycle=1"]
  })
}

test "a notice that overtook another is refused, and counts when it's sent again" {
  with_server(in_memory(three_controllers), () => {
    accept("power", "suspending power 1 1")
    expect send("power", "resumed power 3 1") == "early power 3 cycle=1 phase=entering\n"
    accept("power", "suspended power 2 1")
    expect send("power", "resumed power 3 1") == "ok power 3 cycle=1 wake=unknown\n"
  })
}

test "verdicts follow a controller to a new address, but not a stale datagram" {
  with_server(in_memory(three_controllers), () => {
    for socket in ["moved", "replayer"] { connect_controller(socket) }

    accept("lid", "clear lid 1")
    accept("moved", "clear lid 2")
    expect send("replayer", "clear lid 2") == "ignored lid 2 last=2\n"
    for at, step in ["suspending", "suspended", "resumed"] {
      accept("power", "{step} power {at} 1")
    }

    expect receive("moved") == "verdict lid cycle=1 wake=unknown\n"
    expect receive("lid") == "" and receive("replayer") == ""
  })
}

test "each controller's duplicated and reordered reports are ignored" {
  with_server(in_memory(three_controllers), () => {
    expect send("lid", "pending lid 5\n") == "ok lid 5\n"
    expect send("lid", "pending lid 5") == "ignored lid 5 last=5\n"
    expect send("lid", "pending lid 4") == "ignored lid 4 last=5\n"
    expect send("timer", "pending timer 0") == "ok timer 0\n"
    expect send("lid", "pending lid 9") == "ok lid 9\n"
  })
}

test "a controller that restarts alone gets back in step, and is told verdicts again" {
  with_server(in_memory(three_controllers), () => {
    accept("lid", "pending lid 41")
    connect_controller("restarted")
    expect send("restarted", "clear lid 1") == "ignored lid 1 last=41\n"
    accept("restarted", "clear lid 42")
    accept("power", "suspending power 1 1")
    accept("restarted", "pending lid 43")
    expect receive("restarted") == "verdict lid cycle=1 abort=lid\n"
  })
}

test "a host that gives up on entry gets an abort with no source, and a later latch is pending" {
  with_server(in_memory(), () => {
    since = checkpoint()
    accept("power", "suspending power 1 1")
    expect send("power", "cancelled power 2 1") == "ok power 2 cycle=1 abort=unknown\n"
    expect receive("power") == "verdict power cycle=1 abort=unknown\n"
    expect send("keypad", "pending keypad 1") == "ok keypad 1\n"
    expect ask("status") == ["cycle=2 phase=awake pending=keypad"]
    for query in ["history", "history kind=abort"] {
      expect ask(query) == ["cycle=1 abort=unknown sources=", "end"]
    }

    for filter in ["kind=unknown", "kind=wake", "source=keypad", "source=power"] {
      expect ask("history {filter}") == ["end"]
    }

    expect since.log_lines() == [`warn: suspend aborted source="unknown" cycle=1`]
  })
}

test "a source that was pending before a cancelled entry can wake the next cycle" {
  with_server(in_memory(), () => {
    accept("lid", "pending lid 1")
    accept("power", "suspending power 1 1")
    accept("power", "cancelled power 2 1")
    for name in ["power", "lid"] {
      expect receive(name) == "verdict {name} cycle=1 abort=unknown\n"
    }

    expect ask("status") == ["cycle=2 phase=awake pending=lid"]
    expect ask("history source=lid") == ["end"]
    accept("power", "suspending power 3 2")
    accept("power", "suspended power 4 2")
    expect send("power", "resumed power 5 2") == "ok power 5 cycle=2 wake=lid\n"
  })
}

test "a cancel after a latch ends the entry, and the abort stands" {
  with_server(in_memory(), () => {
    accept("power", "suspending power 1 1")
    accept("radio", "pending radio 1")
    for name in ["power", "radio"] {
      expect receive(name) == "verdict {name} cycle=1 abort=radio\n"
    }

    expect send("power", "cancelled power 2 1") == "ok power 2 cycle=1 abort=radio\n"
    expect receive("power") == "" and receive("radio") == ""
    accept("timer", "pending timer 1")
    expect ask("status") == ["cycle=2 phase=awake pending=timer"]
    expect ask("history") == ["cycle=1 abort=radio sources=radio", "end"]
  })
}

test "a cancel of a cycle that's asleep or over has passed" {
  with_server(in_memory(), () => {
    accept("power", "suspending power 1 1")
    accept("power", "suspended power 2 1")
    expect send("lid", "cancelled lid 1 1") == "ok lid 1\n"
    expect ask("status") == ["cycle=1 phase=asleep pending="]
    expect send("power", "resumed power 3 1") == "ok power 3 cycle=1 wake=unknown\n"
    expect receive("lid") == "verdict lid cycle=1 wake=unknown\n"
    expect send("lid", "cancelled lid 2 1") == "ok lid 2 cycle=1 wake=unknown\n"
  })
}

test "a cancel that's early, stale or malformed changes nothing" {
  with_server(in_memory(), () => {
    expect send("power", "cancelled power 1 1") == "early power 1 cycle=1 phase=awake\n"
    expect send("power", "suspending power 1 1") == "ok power 1\n"
    for text in ["cancelled power 2 2", "resumed power 2 1"] {
      expect send("power", text) == "early power 2 cycle=1 phase=entering\n"
    }

    expect send("power", "cancelled power 1 1") == "ignored power 1 last=1\n"
    expect send("power", "cancelled power 2") == "error malformed\n"
    expect send("power", "cancelled modem 2 1") == "error unknown-controller\n"
    expect ask("status") == ["cycle=1 phase=entering pending="]
  })
}

test "later notices about a cancelled cycle get its verdict, and leave the next one alone" {
  with_server(in_memory(), () => {
    accept("power", "suspending power 1 1")
    accept("power", "cancelled power 2 1")
    expect receive("power") == "verdict power cycle=1 abort=unknown\n"
    accept("power", "suspending power 3 2")
    expect send("power", "cancelled power 2 1") == "ignored power 2 last=3 cycle=1 abort=unknown\n"
    expect send("lid", "cancelled lid 1 1") == "ok lid 1 cycle=1 abort=unknown\n"
    expect send("lid", "suspended lid 2 1") == "ok lid 2 cycle=1 abort=unknown\n"
    expect ask("status") == ["cycle=2 phase=entering pending="]
    expect ask("history") == ["cycle=1 abort=unknown sources=", "end"]
  })
}

test "a bad request gets an error, and any other datagram gets no reply" {
  with_server(in_memory(three_controllers), () => {
    expect send("lid", "pending lid one") == "error malformed\n"
    expect send("lid", "pending radio 1") == "error unknown-controller\n"
    expect send("lid", "error malformed\n") == ""
    expect send("lid", "pending lid 1".pad_end(513)) == ""
    expect send("lid", "pending lid 1".pad_end(512)) == "ok lid 1\n"
  })
}

test "a request with a byte that isn't UTF-8 still gets its error" {
  (socket, start, end, answer) = each(
    ("lid", "pending lid 1", "", "error malformed\n"),
    ("lid", "suspending lid 1 1 ", "", "error malformed\n"),
    ("lid", "pending l", "d 1", "error unknown-controller\n"),
    ("lid", "pending", " lid 1", ""),
    ("engineer", "status ", "", "error malformed\n"),
    ("engineer", "history kind=", "", "error malformed\n"),
    ("engineer", "history source=l", "d", "error unknown-controller\n"),
    ("engineer", "history", "", ""),
  )
  with_server(in_memory(three_controllers), () => {
    datagram = concat([start, [0xe9], end])
    expect write_bytes(socket, datagram, 100ms).bytes().utf8_lossy() == answer
    expect ask("status") == ["cycle=1 phase=awake pending="]
  })
}

test "a bad priority list stops the server from starting" {
  with_machine(() => {
    expect refusal(in_memory("lid,lid"), exit_code: 2).contains("twice")
  })
}

test "a shutdown is prompt and clean" {
  with_server(in_memory(three_controllers), () => {
    expect send("lid", "pending lid 1") == "ok lid 1\n"
    since = checkpoint()
    send_sigterm()
    expect since.exit_codes() == [0] and checkpoint().at - since.at < 1000
  })
}

test "each port ignores what's meant for the other" {
  with_server(in_memory(three_controllers), () => {
    expect send("engineer", "pending lid 1") == ""
    expect send("lid", "status") == ""
    expect ask("status") == ["cycle=1 phase=awake pending="]
    expect send("lid", "pending lid 1") == "ok lid 1\n"
  })
}

test "a bad option stops the server from starting, and says why" {
  (options, reason) = each(
    (in_memory("lid,unknown"), "can't be a controller's name"),
    (ports(port, port) + ["--priority", "lid"], "have to differ"),
    (ports(), "--priority"),
    (in_memory(without_radio) + ["--retire", "radio"], "--data"),
  )
  with_machine(() => { expect refusal(options, exit_code: 2).contains(reason) })
}
