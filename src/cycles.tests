// What controllers are told as the host suspends, resumes and cancels.
import server/scenarios { checkpoint }
import ./clients { accept, ask, receive, send }
import ./scenes { in_memory, three_controllers, with_server }

with scenarios

test "each controller that has been heard from is told the wake reason, once" {
  with_server(in_memory(three_controllers), () => {
    accept("timer", "clear timer 1")
    accept("power", "suspending power 1 1")
    accept("power", "suspended power 2 1")
    accept("timer", "pending timer 2")
    accept("lid", "pending lid 1")
    expect send("power", "resumed power 3 1") == "ok power 3 cycle=1 wake=lid\n"
    for name in three_controllers.split(',') {
      expect receive(name) == "verdict {name} cycle=1 wake=lid\n"
    }

    // Neither a copy of the notice nor another controller's brings a second round of verdicts.
    expect send("power", "resumed power 3 1") == "ignored power 3 last=3 cycle=1 wake=lid\n"
    expect send("timer", "resumed timer 3 1") == "ok timer 3 cycle=1 wake=lid\n"
    for name in three_controllers.split(',') { expect receive(name) == "" }
  })
}

test "a latch during entry aborts the suspend at once, and is logged" {
  with_server(in_memory(three_controllers), () => {
    since = checkpoint()
    accept("power", "suspending power 1 1")
    accept("lid", "pending lid 1")
    for name in ["power", "lid"] { expect receive(name) == "verdict {name} cycle=1 abort=lid\n" }

    expect send("power", "suspended power 2 1") == "ok power 2 cycle=1 abort=lid\n"
    expect send("power", "resumed power 3 1") == "ok power 3 cycle=1 abort=lid\n"
    expect receive("lid") == ""
    expect since.log_lines() == [`warn: suspend aborted source="lid" cycle=1`]
  })
}

test "if the host sleeps despite an abort, what woke it is still pending in the next cycle" {
  with_server(in_memory(), () => {
    accept("power", "suspending power 1 1")
    accept("lid", "pending lid 1")
    expect receive("power") == "verdict power cycle=1 abort=lid\n"
    accept("power", "suspended power 2 1")
    accept("timer", "pending timer 1")
    expect send("power", "resumed power 3 1") == "ok power 3 cycle=1 abort=lid\n"
    expect ask("status") == ["cycle=2 phase=awake pending=timer"]
    accept("power", "suspending power 4 2")
    accept("power", "suspended power 5 2")
    expect send("power", "resumed power 6 2") == "ok power 6 cycle=2 wake=timer\n"
  })
}

test "a late copy of a report doesn't explain a later wake, which is logged as unknown" {
  with_server(in_memory(three_controllers), () => {
    since = checkpoint()
    accept("lid", "pending lid 1")
    accept("lid", "clear lid 2")
    accept("power", "suspending power 1 1")
    accept("power", "suspended power 2 1")
    expect send("lid", "pending lid 1") == "ignored lid 1 last=2\n"
    expect send("power", "resumed power 3 1") == "ok power 3 cycle=1 wake=unknown\n"
    expect since.log_lines() == ["warn: unknown wake cycle=1"]
  })
}

test "a notice that overtook another is refused, and counts when it's sent again" {
  with_server(in_memory(three_controllers), () => {
    accept("power", "suspending power 1 1")
    expect send("power", "resumed power 3 1") == "early power 3 cycle=1 phase=entering\n"
    accept("power", "suspended power 2 1")
    expect send("power", "resumed power 3 1") == "ok power 3 cycle=1 wake=unknown\n"
  })
}

test "a host that gives up on entry gets an abort with no source, and a later latch is pending" {
  with_server(in_memory(), () => {
    since = checkpoint()
    accept("power", "suspending power 1 1")
    expect send("power", "cancelled power 2 1") == "ok power 2 cycle=1 abort=unknown\n"
    expect receive("power") == "verdict power cycle=1 abort=unknown\n"
    expect send("keypad", "pending keypad 1") == "ok keypad 1\n"
    expect ask("status") == ["cycle=2 phase=awake pending=keypad"]
    for query in ["history", "history kind=abort"] {
      expect ask(query) == ["cycle=1 abort=unknown sources=", "end"]
    }

    for filter in ["kind=unknown", "kind=wake", "source=keypad", "source=power"] {
      expect ask("history {filter}") == ["end"]
    }

    expect since.log_lines() == [`warn: suspend aborted source="unknown" cycle=1`]
  })
}

test "a source that was pending before a cancelled entry can wake the next cycle" {
  with_server(in_memory(), () => {
    accept("lid", "pending lid 1")
    accept("power", "suspending power 1 1")
    accept("power", "cancelled power 2 1")
    for name in ["power", "lid"] {
      expect receive(name) == "verdict {name} cycle=1 abort=unknown\n"
    }

    expect ask("status") == ["cycle=2 phase=awake pending=lid"]
    expect ask("history source=lid") == ["end"]
    accept("power", "suspending power 3 2")
    accept("power", "suspended power 4 2")
    expect send("power", "resumed power 5 2") == "ok power 5 cycle=2 wake=lid\n"
  })
}

test "a cancel after a latch ends the entry, and the abort stands" {
  with_server(in_memory(), () => {
    accept("power", "suspending power 1 1")
    accept("radio", "pending radio 1")
    for name in ["power", "radio"] {
      expect receive(name) == "verdict {name} cycle=1 abort=radio\n"
    }

    expect send("power", "cancelled power 2 1") == "ok power 2 cycle=1 abort=radio\n"
    expect receive("power") == "" and receive("radio") == ""
    accept("timer", "pending timer 1")
    expect ask("status") == ["cycle=2 phase=awake pending=timer"]
    expect ask("history") == ["cycle=1 abort=radio sources=radio", "end"]
  })
}

test "a cancel of a cycle that's asleep or over has passed" {
  with_server(in_memory(), () => {
    accept("power", "suspending power 1 1")
    accept("power", "suspended power 2 1")
    expect send("lid", "cancelled lid 1 1") == "ok lid 1\n"
    expect ask("status") == ["cycle=1 phase=asleep pending="]
    expect send("power", "resumed power 3 1") == "ok power 3 cycle=1 wake=unknown\n"
    expect receive("lid") == "verdict lid cycle=1 wake=unknown\n"
    expect send("lid", "cancelled lid 2 1") == "ok lid 2 cycle=1 wake=unknown\n"
  })
}

test "a cancel that's early, stale or malformed changes nothing" {
  with_server(in_memory(), () => {
    expect send("power", "cancelled power 1 1") == "early power 1 cycle=1 phase=awake\n"
    expect send("power", "suspending power 1 1") == "ok power 1\n"
    for text in ["cancelled power 2 2", "resumed power 2 1"] {
      expect send("power", text) == "early power 2 cycle=1 phase=entering\n"
    }

    expect send("power", "cancelled power 1 1") == "ignored power 1 last=1\n"
    expect send("power", "cancelled power 2") == "error malformed\n"
    expect send("power", "cancelled modem 2 1") == "error unknown-controller\n"
    expect ask("status") == ["cycle=1 phase=entering pending="]
  })
}

test "later notices about a cancelled cycle get its verdict, and leave the next one alone" {
  with_server(in_memory(), () => {
    accept("power", "suspending power 1 1")
    accept("power", "cancelled power 2 1")
    expect receive("power") == "verdict power cycle=1 abort=unknown\n"
    accept("power", "suspending power 3 2")
    expect send("power", "cancelled power 2 1") == "ignored power 2 last=3 cycle=1 abort=unknown\n"
    expect send("lid", "cancelled lid 1 1") == "ok lid 1 cycle=1 abort=unknown\n"
    expect send("lid", "suspended lid 2 1") == "ok lid 2 cycle=1 abort=unknown\n"
    expect ask("status") == ["cycle=2 phase=entering pending="]
    expect ask("history") == ["cycle=1 abort=unknown sources=", "end"]
  })
}
