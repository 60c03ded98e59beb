// These tests run the real main on a simulated network and clock.
import server/scenarios { checkpoint, send_sigterm }
import ./clients { send }
import ./scenes {
  in_memory, port, ports, refusal, three_controllers, with_machine, with_server, without_radio,
}

with scenarios

test "a bad priority list stops the server from starting" {
  with_machine(() => {
    expect refusal(in_memory("lid,lid"), exit_code: 2).contains("twice")
  })
}

test "a shutdown is prompt and clean" {
  with_server(in_memory(three_controllers), () => {
    expect send("lid", "pending lid 1") == "ok lid 1\n"
    since = checkpoint()
    send_sigterm()
    expect since.exit_codes() == [0] and checkpoint().at - since.at < 1000
  })
}

test "a bad option stops the server from starting, and says why" {
  (options, reason) = each(
    (in_memory("lid,unknown"), "can't be a controller's name"),
    (ports(port, port) + ["--priority", "lid"], "have to differ"),
    (ports(), "--priority"),
    (in_memory(without_radio) + ["--retire", "radio"], "--data"),
  )
  with_machine(() => { expect refusal(options, exit_code: 2).contains(reason) })
}
