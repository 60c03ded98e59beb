// What engineers are told by `status` and `history`.
import time
import server/scenarios { checkpoint, wait }
import ./clients { accept, ask, exchange, receive, send }
import ./scenes { in_memory, three_controllers, with_server }

with scenarios

test "an engineer can follow the board, and search its history" {
  with_server(in_memory(three_controllers), () => {
    expect ask("history") == ["end"]
    accept("power", "suspending power 1 1")
    accept("timer", "pending timer 1")
    accept("lid", "pending lid 1")
    expect ask("status") == ["cycle=1 phase=aborting pending="]
    expect receive("power") == "verdict power cycle=1 abort=timer\n"
    expect receive("timer") == "verdict timer cycle=1 abort=timer\n"
    accept("power", "suspending power 2 2")
    accept("power", "suspended power 3 2")
    accept("timer", "pending timer 2")
    accept("lid", "pending lid 2")
    expect ask("status") == ["cycle=2 phase=asleep pending=lid,timer"]
    accept("power", "resumed power 4 2")

    abort = "cycle=1 abort=timer sources=timer,lid"
    expect ask("history source=timer") == ["cycle=2 wake=lid sources=lid,timer", abort, "end"]
    expect ask("history kind=abort") == [abort, "end"]
    expect ask("history source=power") == ["end"]
    expect ask("history kind=nap") == ["error malformed"]
  })
}

test "an engineer can page through a long history" {
  with_server(in_memory(three_controllers), () => {
    // Each attempt is aborted, and the host goes straight on to the next.
    for cycle in 1..=11 {
      for text in ["suspending lid {2 * cycle} {cycle}", "pending lid {2 * cycle + 1}"] {
        _ = exchange("lid", text)
      }
    }

    lines = List.filled_by(11, at => "cycle={11 - at} abort=lid sources=lid")
    expect ask("history") == lines[..10] + ["more before=2"]
    expect ask("history before=2") == [lines[10], "end"]
  })
}

fn time_in(field: Str, key: Str) -> Moment {
  time.parse(field.trim_prefix(key)) else panic("not a time")
}

test "the history says when a cycle began and ended" {
  with_server(in_memory(three_controllers), () => {
    start = Moment.from_ms(checkpoint().at)
    accept("power", "suspending power 1 1")
    accept("power", "suspended power 2 1")
    wait(60s)
    accept("power", "resumed power 3 1")
    [_, _, _, began, ended, "end"] =
      send("engineer", "history").words().list()[..] else panic("not one cycle")
    expect 0s <= time_in(began, "began=") - start < 1s
    expect 60s <= time_in(ended, "ended=") - start < 61s
  })
}
