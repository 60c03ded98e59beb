// A UDP server that says why a simulated board woke. README.md describes the protocol.
//
// It listens only on this machine, because nothing checks who sent a datagram.
import cli
import io
import net
import serving
import tasks
import ./roster { Roster }
import ./sockets

const host: Host = "127.0.0.1"

// Names the reason for each of a simulated board's wakes.
data Options is cli.Cli {
  priority: Text,        // the controllers, highest priority first, as in power,lid,timer
  port: net.Port,        // where controllers send their datagrams
  query_port: net.Port,  // where engineers send their queries
} where port != query_port, "--port and --query-port have to differ"

// The exit code is 2 for a bad option, and 1 for any other failure.
fn main() -> u8 {
  options = cli.read<Options>("wake-arbiter") catch e { return cli.report(e) }
  roster = Roster.parse(options.priority) catch e {
    return cli.report(cli.invalid("wake-arbiter", "{e}"))
  }

  _serving = serving.begin()
  controllers = net.listen_udp(host, options.port)
  engineers = net.listen_udp(host, options.query_port)
  Console.line("ready")
  was_told_to_stop = tasks.cancel_when(
    () => {
      sockets.serve(roster, controllers, engineers)
      tasks.is_canceled()
    },
    () => { _ = Signal.wait_for_term() },
  )
  if was_told_to_stop { 0 } else { io.report(1, "wake-arbiter: a socket failed") }
}
