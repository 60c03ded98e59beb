// The options that stop the server from starting, and its shutdown.
import server/scenarios { checkpoint, send_sigterm, start }
import ./clients { accept, ask, send }
import ./scenes {
  five_controllers, folder, in_memory, is_folder, on_disk, port, ports, query_port, refusal,
  three_controllers, with_machine, with_server, without_radio,
}

with scenarios

test "a bad option stops the server from starting, and says why" {
  (options, reason) = each(
    (in_memory("lid,lid"), "twice"),
    (in_memory("lid,unknown"), "can't be a controller's name"),
    (ports(port, port) + ["--priority", "lid"], "have to differ"),
    (ports(), "--priority"),
    (in_memory(without_radio) + ["--retire", "radio"], "--data"),
    (on_disk(five_controllers, retire: "radio"), "both"),
    (on_disk(without_radio, retire: "radio,radio"), "twice"),
    (on_disk(without_radio, retire: "unknown"), "can't be a controller's name"),
    (on_disk(without_radio, retire: "radio,"), "can't be a controller's name"),
    (on_disk(without_radio, retire: ""), "no controller"),
  )
  with_machine(() => { expect refusal(options, exit_code: 2).contains(reason) })
}

test "an option that's given twice is named, and the start changes nothing" {
  (option, value) = each(
    ("--retire", "keypad"),
    ("--retire", "radio"),
    ("--data", "other"),
    ("--data", folder),
    ("--priority", without_radio),
    ("--port", "8092"),
    ("--query-port", "{query_port}"),
  )
  again = "{option}{each(" ", "=")}{value}".words().map(word => Text(word))
  with_server(on_disk(), () => {
    accept("radio", "pending radio 1")
    accept("keypad", "pending keypad 1")
    send_sigterm()
    priority = if value == "keypad" { "power,lid,radio,timer" } else { without_radio }
    reason = refusal(on_disk(priority, retire: "radio") + again, exit_code: 2)
    expect reason.contains("{option} was given twice")
    expect not is_folder("other")
    start(on_disk())
    expect ask("status") == ["cycle=1 phase=awake pending=keypad,radio"]
  })
}

test "a shutdown is prompt and clean" {
  with_server(in_memory(three_controllers), () => {
    expect send("lid", "pending lid 1") == "ok lid 1\n"
    since = checkpoint()
    send_sigterm()
    expect since.exit_codes() == [0] and checkpoint().at - since.at < 1000
  })
}
