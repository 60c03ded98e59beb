// Starts and stops the real main in a scene, which has a simulated network, clock and disk.
import io
import net
import shlex
import server/scenarios { kill, power_loss, run_command, send_sigterm, start, udp_connect_to }
import ./main

pub const port: net.Port = 8090
pub const query_port: net.Port = 8091
pub const folder = "runs/soak"

pub const three_controllers = "power,lid,timer"
pub const five_controllers = "power,lid,keypad,radio,timer"
pub const without_radio = "power,lid,keypad,timer"

pub fn ports(for_controllers: net.Port = port, for_engineers: net.Port = query_port) -> List<Text> {
  ["--port", "{for_controllers}", "--query-port", "{for_engineers}"]
}

// The options of a server that keeps nothing on disk.
pub fn in_memory(priority: Str = five_controllers) -> List<Text> {
  ports() + ["--priority", priority]
}

// The options of a server that keeps its run in a folder.
pub fn on_disk(
  priority: Str = five_controllers,
  retire: Str? = none,
  data: Str = folder,
) -> List<Text> {
  options = in_memory(priority) + ["--data", data]
  if retire is some(names) { options + ["--retire", names] } else { options }
}

pub fn connect_controller(socket: Str) { udp_connect_to(socket, port) }

pub fn connect_engineer(socket: Str) { udp_connect_to(socket, query_port) }

// Runs a scenario that starts the server itself. Each of the five controllers gets a socket of its
// own name, and so does "engineer". With a `min_log_growth` of 1, the log is compacted often.
pub fn with_machine(min_log_growth: Int? = none, scenario: fn()) {
  if min_log_growth is some(bytes) {
    scenarios.run(() => run_main(bytes), autostart: false, () => connect_and_play(scenario))
  } else {
    scenarios.run(main.main, autostart: false, () => connect_and_play(scenario))
  }
}

// The same, once the server has been started with these options.
pub fn with_server(options: [Text], min_log_growth: Int? = none, scenario: fn()) {
  with_machine(min_log_growth, () => {
    start(options)
    scenario()
  })
}

// If main fails, the process logs that and exits with 1. A closure's failure would end the test.
fn run_main(min_log_growth: Int) -> u8 {
  main.run(min_log_growth) catch e { io.report(1, "error: {e}") }
}

fn connect_and_play(scenario: fn()) {
  for name in five_controllers.split(',') { connect_controller(name) }
  connect_engineer("engineer")
  scenario()
}

pub type Stop = kill | power_loss | sigterm

pub fn halt(stop: Stop) {
  match stop {
    :kill => kill()
    :power_loss => power_loss()
    :sigterm => send_sigterm()
  }
}

// The server starts again with the options that it had.
pub fn restart(stop: Stop) {
  halt(stop)
  start([])
}

pub fn files() -> Map<Text, List<u8>> { scenarios.main_host().edit_disk(disk => copy disk.files) }

pub fn is_folder(path: Str) -> Bool {
  scenarios.main_host().edit_disk(disk => disk.is_folder(path))
}

// Expects a start to be refused with that code and to change no file. Returns its standard error.
pub fn refusal(options: [Text], exit_code: Int) -> Text {
  before = files()
  result = run_command(shlex.join(options))
  expect result.exit_code == exit_code and result.stdout == ""
  expect files() == before
  result.stderr
}
