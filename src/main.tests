// These tests run the real main on a simulated network and clock.
import server/scenarios { checkpoint, run_command, send_sigterm, udp_connect_to, write_bytes }

with scenarios

const controllers = ["power", "lid", "timer"]

// Each controller gets a socket of its own name.
fn with_server(scenario: fn()) {
  scenarios.run(main, settings: ["--priority", "power,lid,timer", "--port", "8090"], () => {
    for name in controllers { udp_connect_to(name, 8090) }
    scenario()
  })
}

// Sends a datagram, unless it's empty, and returns the next one that arrives, or "" if none does.
fn send(socket: Str, text: Str) -> Text { write_bytes(socket, text, 100ms).bytes().utf8_lossy() }

test "each controller's duplicated and reordered reports are ignored" {
  with_server(() => {
    expect send("lid", "pending lid 5\n") == "ok lid 5\n"
    expect send("lid", "pending lid 5") == "ignored lid 5 last=5\n"
    expect send("lid", "pending lid 4") == "ignored lid 4 last=5\n"
    expect send("timer", "pending timer 0") == "ok timer 0\n"
    expect send("lid", "pending lid 9") == "ok lid 9\n"
  })
}

test "a bad request gets an error, and any other datagram gets no reply" {
  with_server(() => {
    expect send("lid", "pending lid one") == "error malformed\n"
    expect send("lid", "pending radio 1") == "error unknown-controller\n"
    expect send("lid", "error malformed\n") == ""
    expect send("lid", "pending lid 1".pad_end(513)) == ""
    expect send("lid", "pending lid 1".pad_end(512)) == "ok lid 1\n"
  })
}

test "a bad priority list stops the server from starting" {
  scenarios.run(main, autostart: false, () => {
    result = run_command("--priority lid,lid --port 8090")
    expect result.exit_code == 2 and result.stderr.contains("twice")
  })
}

test "a shutdown is prompt and clean" {
  with_server(() => {
    expect send("lid", "pending lid 1") == "ok lid 1\n"
    since = checkpoint()
    send_sigterm()
    expect since.exit_codes() == [0] and checkpoint().at - since.at < 1000
  })
}
