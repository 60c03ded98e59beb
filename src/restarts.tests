// What a run keeps when the server is stopped and started again.
import time
import server/scenarios { checkpoint, kill, send_sigterm, start, wait }
import ./clients { accept, ask, receive, send, wake_by_lid }
import ./scenes {
  Stop, connect_controller, files, five_controllers, folder, in_memory, on_disk, ports, refusal,
  restart, with_server,
}

with scenarios

test "a restart has the same history and sequence numbers, and goes on to the next cycle" {
  with_server(on_disk(), () => {
    wake_by_lid()
    history = send("engineer", "history")
    restart(each(Stop.all))
    expect send("engineer", "history") == history
    expect ask("history") == ["cycle=1 wake=lid sources=lid,timer", "end"]
    expect send("lid", "pending lid 1") == "ignored lid 1 last=1\n"
    expect send("power", "resumed power 3 1") == "ignored power 3 last=3 cycle=1 wake=lid\n"
    expect ask("status") == ["cycle=2 phase=awake pending="]
    expect send("power", "suspending power 4 2") == "ok power 4\n"
  })
}

test "an entry and its abort go on through restarts, which send and log nothing" {
  stop = each(Stop.all)
  with_server(on_disk(), () => {
    accept("keypad", "clear keypad 1")
    accept("power", "suspending power 1 1")
    first_stop = Moment.from_ms(checkpoint().at)
    restart(stop)
    wait(1s)
    expect ask("status") == ["cycle=1 phase=entering pending="]
    expect send("radio", "pending radio 1") == "ok radio 1\n"
    for name in ["keypad", "power", "radio"] {
      expect receive(name) == "verdict {name} cycle=1 abort=radio\n"
    }

    since = checkpoint()
    restart(stop)
    for name in five_controllers.split(',') { expect receive(name) == "" }

    expect ask("status") == ["cycle=1 phase=aborting pending="]
    accept("lid", "pending lid 1")
    expect send("power", "cancelled power 2 1") == "ok power 2 cycle=1 abort=radio\n"
    restart(stop)
    expect ask("history") == ["cycle=1 abort=radio sources=radio,lid", "end"]
    began = send("engineer", "history").words().list()[3].trim_prefix("began=")
    expect time.parse(began) is some(moment) and moment < first_stop
    expect since.log_lines() == []
  })
}

test "an early notice isn't kept, and a second server can't have the folder" {
  with_server(on_disk(), () => {
    expect send("power", "suspended power 1 1") == "early power 1 cycle=1 phase=awake\n"
    restart(:kill)
    expect send("power", "suspending power 1 1") == "ok power 1\n"
    second = ports(8092, 8093) + ["--priority", five_controllers, "--data", folder]
    expect refusal(second, exit_code: 1).contains("another server")
    expect ask("status") == ["cycle=1 phase=entering pending="]
  })
}

test "without --data, a restart is a fresh run, and nothing is written" {
  with_server(on_disk(), () => {
    start(in_memory())
    before = files()
    accept("power", "suspending power 1 1")
    restart(:kill)
    expect ask("status") == ["cycle=1 phase=awake pending="]
    expect files() == before
  })
}

test "queries and datagrams that aren't accepted write nothing" {
  with_server(on_disk(), () => {
    wake_by_lid()
    before = files()
    for query in ["status", "history", "history kind=nap"] { expect not ask(query).is_empty() }

    for text in ["pending lid 1", "resumed lid 2 2", "pending lid", "pending usb 1", "hello"] {
      expect not send("lid", text).starts_with("ok ")
    }

    expect files() == before
  })
}

test "a new order applies to what's pending, and leaves decided cycles as they were" {
  with_server(on_disk(), () => {
    wake_by_lid()
    accept("power", "suspending power 4 2")
    accept("power", "suspended power 5 2")
    accept("lid", "pending lid 2")
    accept("timer", "pending timer 2")
    since = checkpoint()
    send_sigterm()
    expect since.exit_codes() == [0]

    start(on_disk("usb,timer,power,lid"))
    expect ask("status") == ["cycle=2 phase=asleep pending=timer,lid"]
    expect send("power", "resumed power 6 2") == "ok power 6 cycle=2 wake=timer\n"
    for name in ["power", "lid", "timer"] {
      expect receive(name) == "verdict {name} cycle=2 wake=timer\n"
    }

    connect_controller("usb")
    expect send("usb", "pending usb 1") == "ok usb 1\n"
    expect send("radio", "pending radio 1") == "error unknown-controller\n"
    history: List<Text> = [
      "cycle=2 wake=timer sources=timer,lid",
      "cycle=1 wake=lid sources=lid,timer",
      "end",
    ]
    expect ask("history") == history
    restart(:kill)
    expect ask("history") == history
    expect ask("history source=lid") == history and ask("history source=usb") == ["end"]
  })
}

test "a compacted log has the whole run, and doesn't grow with each message" {
  with_server(on_disk(), min_log_growth: 1, () => {
    wake_by_lid()
    accept("radio", "pending radio 1")
    accept("power", "suspending power 4 2")
    history = send("engineer", "history")
    for sequence in 1..=100 { accept("keypad", "clear keypad {sequence}") }

    kill()
    expect files().values().sum(file => file.count(byte => byte != 0)) < 2000
    expect refusal(on_disk("power,keypad,radio"), exit_code: 2).contains("timer,lid")
    start(on_disk("timer,radio,keypad,lid,power"))
    expect send("engineer", "history") == history
    expect ask("status") == ["cycle=2 phase=entering pending=radio"]
    expect send("lid", "pending lid 1") == "ignored lid 1 last=1\n"
    accept("power", "cancelled power 5 2")
    for name in five_controllers.split(',') {
      expect receive(name) == "verdict {name} cycle=2 abort=unknown\n"
    }
  })
}

test "a host that counts from cycle 1 again gets the old verdict, and isn't recorded" {
  with_server(on_disk(data: "soak"), () => {
    accept("power", "suspending power 1 1")
    accept("power", "suspended power 2 1")
    accept("lid", "pending lid 1")
    accept("power", "resumed power 3 1")
    expect receive("power") == "verdict power cycle=1 wake=lid\n"
    start(on_disk(data: "soak/"))
    expect send("power", "suspending power 4 1") == "ok power 4 cycle=1 wake=lid\n"
    accept("timer", "pending timer 1")
    expect send("power", "resumed power 5 1") == "ok power 5 cycle=1 wake=lid\n"
    expect ask("status") == ["cycle=2 phase=awake pending=timer"]
    expect ask("history") == ["cycle=1 wake=lid sources=lid", "end"]
  })
}
