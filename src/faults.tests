// Nothing that the server has told anyone is lost when the disk, the network or the power fails.
import tasks
import server/scenarios { DiskFault, checkpoint, kill, run_command, set_disk_fault, start }
import ./clients { accept, ask, receive, send, wake_by_lid }
import ./scenes { connect_engineer, on_disk, restart, with_machine, with_server }

with scenarios

test "a message that can't be saved isn't answered, announced or logged, and the server exits" {
  fault = each(DiskFault.full, DiskFault.error)
  with_server(on_disk(), () => {
    accept("lid", "clear lid 1")
    accept("power", "suspending power 1 1")
    accept("power", "suspended power 2 1")
    since = checkpoint()
    set_disk_fault(fault)
    expect send("power", "resumed power 3 1") == ""
    expect receive("power") == "" and receive("lid") == ""
    expect since.exit_codes() == [1]
    expect since.was_logged("couldn't be saved") and not since.was_logged("unknown wake")

    set_disk_fault(:ok)
    start([])
    expect ask("status") == ["cycle=1 phase=asleep pending="]
    expect send("power", "resumed power 3 1") == "ok power 3 cycle=1 wake=unknown\n"
  })
}

test "a start on a full disk is refused, and a later one carries on" {
  with_server(on_disk(), () => {
    wake_by_lid()
    kill()
    set_disk_fault(:full)
    result = run_command(on_disk("timer,lid,power").join(" "))
    expect result.exit_code == 1 and result.stdout == ""
    set_disk_fault(:ok)
    start([])
    expect ask("history") == ["cycle=1 wake=lid sources=lid,timer", "end"]
  })
}

// Sends a message once, and returns whether it was acknowledged. Every verdict that its controller
// hears is added to `told`.
fn deliver(text: Str, edit told: Set<Text>) -> Bool {
  name = text.words().list()[1]
  var answer = send(name, text), is_acknowledged = false
  while not answer.is_empty() {
    expect not answer.starts_with("early ")
    if answer.cut_text(" cycle=").1 is some(verdict) { told.add("cycle={verdict.trim()}") }
    if not answer.starts_with("verdict ") { is_acknowledged = true }
    answer = receive(name)
  }

  is_acknowledged
}

const two_cycles = [
  "suspending power 1 1",
  "pending radio 1",
  "pending lid 1",
  "suspending power 2 2",
  "suspended power 3 2",
  "pending timer 1",
  "resumed power 4 2",
]

test "whatever fails, from the first start on, nothing that was acknowledged is lost" {
  with_machine(min_log_growth: each(1, 1 << 20), () => {
    var told = Set<Text>(), done = 0
    simulate(() => {
      start(on_disk())
      while done < 3 and deliver(two_cycles[done], edit told) { done += 1 }

      kill()
      start(on_disk("timer,lid,radio,power"))
      while done < two_cycles.size and deliver(two_cycles[done], edit told) { done += 1 }
    })

    restart(:power_loss)
    for text in two_cycles[..done] { expect send("keypad", text).starts_with("ignored ") }
    for text in two_cycles[done..] { expect deliver(text, edit told) }

    restart(:power_loss)
    expect ask("history")
      == ["cycle=2 wake=timer sources=timer", "cycle=1 abort=radio sources=radio,lid", "end"]

    // A crash just after the abort was saved can cost it its announcement, but not this answer.
    expect deliver(two_cycles[0], edit told)
    expect told.keys().sorted() == ["cycle=1 abort=radio", "cycle=2 wake=timer"]
  })
}

// Sends a report while an engineer asks for the status. Returns both answers.
fn report_and_watch(name: Str) -> (Text, Text) {
  tasks.all(() => send(name, "pending {name} 1"), () => send("{name}'s engineer", "status"))
}

test "whatever controllers and engineers are told at the same time outlasts a power cut" {
  names = ["power", "lid", "timer"]
  with_server(on_disk(), () => {
    for name in names { connect_engineer("{name}'s engineer") }

    told = simulate(() => tasks.map(names, name => report_and_watch(name)))
    restart(:power_loss)
    status = send("engineer", "status")

    // An answer that was held up may have arrived since.
    answers = told.flat_map(((answer, seen)) => [answer, seen])
      + names.flat_map(name => [receive(name), receive("{name}'s engineer")])
    for name in names {
      if answers.any(answer => answer.contains(name)) { expect status.contains(name) }

      // A message that wasn't answered is kept whole or not at all.
      again = send(name, "pending {name} 1")
      expect again
        == if status.contains(name) { "ignored {name} 1 last=1\n" } else { "ok {name} 1\n" }
    }
  })
}
