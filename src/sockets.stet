// Carries datagrams between the network and the owner.
import net
import tasks
import server/mailbox
import ./owner { Datagram, Inbox }
import ./replies
import ./requests { ParseError, Request }
import ./roster { Roster }

// A receive starts again after this long, so one that's stuck can't leave the server deaf.
const receive_timeout = 10s

// Runs the server until this task is canceled or a socket fails. Engineers have a socket of their
// own, so that their queries can't fill the controllers' one and cost a report its place.
pub fn serve(roster: Roster, controllers: net.Socket, engineers: net.Socket) {
  with Inbox = mailbox.new() {
    _ = tasks.race(
      () => owner.run(roster),
      () => relay(controllers, bytes => :message(requests.parse_message(roster, bytes))),
      () => relay(engineers, bytes => :query(requests.parse_query(roster, bytes))),
    )
  }
}

// Passes on one datagram at a time. With a task for each, a report could be overtaken on its way to
// the owner.
fn relay(socket: net.Socket, parse: fn([u8]) -> Request fails ParseError) {
  loop {
    var bytes = List<u8>()
    received =
      tasks.limit_waits(receive_timeout, () => Udp.receive(socket, edit bytes, requests.max_size))
    sender = match received {
      :ok(_, peer) => peer
      :refused | :timed_out => continue
      :closed | :canceled | :malformed => return
    }

    request = parse(bytes) catch error {
      if replies.unparsed(error) is some(text) { send(socket, Datagram { to: sender, text }) }
      continue
    }

    // The call only fails once the server is stopping.
    datagrams = mailbox.call(Inbox, (sender, request)) catch _ { return }
    for datagram in datagrams { send(socket, datagram) }
  }
}

// A datagram that can't be sent is like one that's lost on the way, which its receiver has to allow
// for.
fn send(socket: net.Socket, datagram: Datagram) {
  _ = Udp.reply(socket, datagram.to, datagram.text)
}
