// A UDP server that says why a simulated board woke. README.md describes the protocol.
//
// It listens only on this machine, because nothing checks who sent a datagram.
import cli
import error
import io
import net
import serving
import tasks
import ./journal { Journal }
import ./owner { Owner }
import ./reading { LeftOut }
import ./roster { Roster }
import ./sockets

const host: Host = "127.0.0.1"

// Names the reason for each of a simulated board's wakes.
data Options is cli.Cli {
  priority: Text,        // the controllers, highest priority first, as in power,lid,timer
  port: net.Port,        // where controllers send their datagrams
  query_port: net.Port,  // where engineers send their queries
  data: cli.File?,       // a folder that keeps the run, so that a restart carries on
  retire: Text?,         // controllers to take out of that run, as in radio,keypad
} where port != query_port, "--port and --query-port have to differ"

// The exit code is 2 for a bad option, and 1 for any other failure.
pub fn main() -> u8 { run(min_log_growth: 4 << 20) }

// Tests pass less, to have the log compacted often.
pub fn run(min_log_growth: Int) -> u8 {
  options = cli.read<Options>("wake-arbiter", reject_repeats: true) catch e { return cli.report(e) }
  if options.retire is not none and options.data is none {
    return cli.report(cli.invalid("wake-arbiter", "--retire needs --data"))
  }

  (roster, retiring) = parse_names(options.priority, options.retire) catch e {
    return cli.report(cli.invalid("wake-arbiter", "{e}"))
  }

  _serving = serving.begin()

  // These come first, so that a start that can't have its ports leaves the folder alone.
  controllers = net.listen_udp(host, options.port)
  engineers = net.listen_udp(host, options.query_port)
  {
    var (owner, kept) = begin_run(options.data, roster, retiring, min_log_growth)
    serve(edit owner, edit kept, controllers, engineers)
  } catch e {
    return io.report(if e is LeftOut(_) { 2 } else { 1 }, "wake-arbiter: {e}")
  }

  0
}

fn parse_names(priority: Str, retire: Text?) -> (Roster, Set<Text>) {
  roster = Roster.parse(priority)
  list = retire else return (roster, Set())
  (roster, roster.parse_retiring(list))
}

// Returns once it's told to stop.
fn serve(edit owner: Owner, edit kept: Journal?, controllers: net.Socket, engineers: net.Socket) {
  Console.line("ready")
  tasks.cancel_when(
    () => {
      sockets.serve(edit owner, edit kept, controllers, engineers)
      if not tasks.is_canceled() { fail error.other("a socket failed") }
    },
    () => { _ = Signal.wait_for_term() },
  )
}

fn begin_run(
  data: cli.File?,
  roster: Roster,
  retiring: Set<Text>,
  min_log_growth: Int,
) -> (Owner, Journal?) {
  folder = data else return (Owner.new(roster), none)
  opened = journal.open(folder.path(), roster, retiring, min_log_growth)
  (Owner.restore(opened.roster, take opened.run), take opened.journal)
}
