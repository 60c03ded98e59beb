// What the server does with a datagram that's stale, malformed or from a new address.
import server/scenarios { write_bytes }
import ./clients { accept, ask, receive, send }
import ./scenes { connect_controller, in_memory, three_controllers, with_server }

with scenarios

test "verdicts follow a controller to a new address, but not a stale datagram" {
  with_server(in_memory(three_controllers), () => {
    for socket in ["moved", "replayer"] { connect_controller(socket) }

    accept("lid", "clear lid 1")
    accept("moved", "clear lid 2")
    expect send("replayer", "clear lid 2") == "ignored lid 2 last=2\n"
    for at, step in ["suspending", "suspended", "resumed"] {
      accept("power", "{step} power {at} 1")
    }

    expect receive("moved") == "verdict lid cycle=1 wake=unknown\n"
    expect receive("lid") == "" and receive("replayer") == ""
  })
}

test "each controller's duplicated and reordered reports are ignored" {
  with_server(in_memory(three_controllers), () => {
    expect send("lid", "pending lid 5\n") == "ok lid 5\n"
    expect send("lid", "pending lid 5") == "ignored lid 5 last=5\n"
    expect send("lid", "pending lid 4") == "ignored lid 4 last=5\n"
    expect send("timer", "pending timer 0") == "ok timer 0\n"
    expect send("lid", "pending lid 9") == "ok lid 9\n"
  })
}

test "a controller that restarts alone gets back in step, and is told verdicts again" {
  with_server(in_memory(three_controllers), () => {
    accept("lid", "pending lid 41")
    connect_controller("restarted")
    expect send("restarted", "clear lid 1") == "ignored lid 1 last=41\n"
    accept("restarted", "clear lid 42")
    accept("power", "suspending power 1 1")
    accept("restarted", "pending lid 43")
    expect receive("restarted") == "verdict lid cycle=1 abort=lid\n"
  })
}

test "a bad request gets an error, and any other datagram gets no reply" {
  with_server(in_memory(three_controllers), () => {
    expect send("lid", "pending lid one") == "error malformed\n"
    expect send("lid", "pending radio 1") == "error unknown-controller\n"
    expect send("lid", "error malformed\n") == ""
    expect send("lid", "pending lid 1".pad_end(513)) == ""
    expect send("lid", "pending lid 1".pad_end(512)) == "ok lid 1\n"
  })
}

test "a request with a byte that isn't UTF-8 still gets its error" {
  (socket, start, end, answer) = each(
    ("lid", "pending lid 1", "", "error malformed\n"),
    ("lid", "suspending lid 1 1 ", "", "error malformed\n"),
    ("lid", "pending l", "d 1", "error unknown-controller\n"),
    ("lid", "pending", " lid 1", ""),
    ("engineer", "status ", "", "error malformed\n"),
    ("engineer", "history kind=", "", "error malformed\n"),
    ("engineer", "history source=l", "d", "error unknown-controller\n"),
    ("engineer", "history", "", ""),
  )
  with_server(in_memory(three_controllers), () => {
    datagram = concat([start, [0xe9], end])
    expect write_bytes(socket, datagram, 100ms).bytes().utf8_lossy() == answer
    expect ask("status") == ["cycle=1 phase=awake pending="]
  })
}

test "each port ignores what's meant for the other" {
  with_server(in_memory(three_controllers), () => {
    expect send("engineer", "pending lid 1") == ""
    expect send("lid", "status") == ""
    expect ask("status") == ["cycle=1 phase=awake pending="]
    expect send("lid", "pending lid 1") == "ok lid 1\n"
  })
}

test "names are case-sensitive and may be the protocol's words, and numbers may have leading zeros" {
  with_server(in_memory("Lid,lid,status,end"), () => {
    expect send("lid", "pending lid 007") == "ok lid 7\n"
    expect send("lid", "pending Lid 1") == "ok Lid 1\n"
    expect send("lid", "pending LID 1") == "error unknown-controller\n"
    expect send("lid", "suspending status 1 01") == "ok status 1\n"
    expect send("lid", "pending end 1") == "ok end 1\n"
    expect ask("status") == ["cycle=1 phase=aborting pending=Lid,lid"]
    expect ask("history source=end") == ["cycle=1 abort=end sources=end", "end"]
  })
}
