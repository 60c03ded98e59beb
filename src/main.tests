// The options that stop the server from starting, and its shutdown.
import io
import server/scenarios { checkpoint, send_sigterm, start }
import ./clients { accept, ask, send }
import ./scenes {
  folder, in_memory, is_folder, on_disk, port, ports, query_port, refusal, three_controllers,
  with_machine, with_server, without_radio,
}

with scenarios

// The list c1,c2 and so on.
fn numbered(count: Size) -> Text { List.filled_by(count, at => "c{at + 1}").join(",") }

test "a bad option stops the server from starting, and says why" {
  (options, reason) = each(
    (ports(port, port) + ["--priority", "lid"], "have to differ"),
    (ports(), "--priority"),
    (in_memory(without_radio) + ["--retire", "radio"], "--retire needs --data"),
    (on_disk(""), "--priority names no controller"),
    (in_memory("lid,lid"), "--priority names lid twice"),
    (on_disk("lid,lid"), "--priority names lid twice"),
    (in_memory("lid,unknown"), `"unknown" can't be a controller's name`),
    (on_disk("lid,unknown"), `"unknown" can't be a controller's name`),
    (on_disk(numbered(129)), "--priority names more than 128 controllers"),
    (on_disk("lid", retire: ""), "--retire names no controller"),
    (on_disk("lid", retire: "radio,radio"), "--retire names radio twice"),
    (on_disk("lid", retire: "unknown"), "--retire has unknown, which can't be a controller's name"),
    (on_disk("lid", retire: "radio,"), `--retire has "", which can't be a controller's name`),
    (on_disk("lid", retire: "lid"), `"lid" can't be in both --priority and --retire`),
    (on_disk(retire: "radio"), `"radio" can't be in both --priority and --retire`),
    // A list with two faults is refused for the one that comes first.
    (on_disk("{numbered(128)},c1"), "--priority names c1 twice"),
    (on_disk("{numbered(129)},c1"), "--priority names more than 128 controllers"),
    (on_disk("lid", retire: "lid,unknown"), `"lid" can't be in both --priority and --retire`),
    (on_disk("lid", retire: "usb,usb,lid"), "--retire names usb twice"),
  )
  with_machine(() => {
    scenarios.main_host().run_function(() => io.make_folders(folder))
    expect refusal(options, exit_code: 2).contains(reason)
  })
}

test "an option that's given twice is named, and the start changes nothing" {
  (option, value) = each(
    ("--retire", "keypad"),
    ("--retire", "radio"),
    ("--data", "other"),
    ("--data", folder),
    ("--priority", without_radio),
    ("--port", "8092"),
    ("--query-port", "{query_port}"),
  )
  again = "{option}{each(" ", "=")}{value}".words().map(word => Text(word))
  with_server(on_disk(), () => {
    accept("radio", "pending radio 1")
    accept("keypad", "pending keypad 1")
    send_sigterm()
    priority = if value == "keypad" { "power,lid,radio,timer" } else { without_radio }
    reason = refusal(on_disk(priority, retire: "radio") + again, exit_code: 2)
    expect reason.contains("{option} was given twice")
    expect not is_folder("other")
    start(on_disk())
    expect ask("status") == ["cycle=1 phase=awake pending=keypad,radio"]
  })
}

test "a start that can't have one of its ports retires nobody, and makes no folder" {
  one_is_taken = each(ports(port, 8093), ports(8092, query_port))
  with_server(on_disk(), () => {
    accept("radio", "pending radio 1")
    start(in_memory())  // This holds the usual ports, and not the folder.
    for data in [folder, "other"] {
      options = one_is_taken + ["--priority", without_radio, "--retire", "radio", "--data", data]
      _ = refusal(options, exit_code: 1)
    }

    expect not is_folder("other")
    start(on_disk())
    expect ask("status") == ["cycle=1 phase=awake pending=radio"]
  })
}

test "a shutdown is prompt and clean" {
  with_server(in_memory(three_controllers), () => {
    expect send("lid", "pending lid 1") == "ok lid 1\n"
    since = checkpoint()
    send_sigterm()
    expect since.exit_codes() == [0] and checkpoint().at - since.at < 1000
  })
}
