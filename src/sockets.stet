// Carries datagrams between the network and the owner.
import error
import net
import tasks
import server/mailbox
import ./address { Address }
import ./journal { Journal }
import ./owner { Datagram, Inbox, Owner }
import ./replies
import ./requests { ParseError, Request }

// A receive starts again after this long, so one that's stuck can't leave the server deaf.
const receive_timeout = 10s

// Runs the server until this task is canceled, a socket fails or a message can't be saved.
// Engineers have a socket of their own, so that their queries can't fill the controllers' one and
// cost a report its place.
pub fn serve(
  edit owner: Owner,
  edit kept: Journal?,
  controllers: net.Socket,
  engineers: net.Socket,
) {
  roster = copy owner.roster
  var unsaved: error.Error? = none
  with Inbox = mailbox.new() {
    _ = tasks.race(
      () => owner.run(edit kept) catch e { unsaved = e },
      () => relay(controllers, bytes => :message(requests.parse_message(roster, bytes))),
      () => relay(engineers, bytes => :query(requests.parse_query(roster, bytes))),
    )
  }

  if unsaved is some(e) { fail error.other("a message couldn't be saved: {e}") }
}

// Passes on one datagram at a time. With a task for each, a report could be overtaken on its way to
// the owner.
fn relay(socket: net.Socket, parse: fn([u8]) -> Request fails ParseError) {
  loop {
    var bytes = List<u8>()
    received =
      tasks.limit_waits(receive_timeout, () => Udp.receive(socket, edit bytes, requests.max_size))
    sender: Address = match received {
      :ok(_, peer) => :peer(peer)
      :refused | :timed_out => continue
      :closed | :canceled | :malformed => return
    }

    request = parse(bytes) catch error {
      if replies.unparsed(error) is some(text) { send(socket, Datagram { to: sender, text }) }
      continue
    }

    // The call only fails once the server is stopping.
    datagrams = mailbox.call(Inbox, (sender, request)) catch _ { return }
    for datagram in datagrams { send(socket, datagram) }
  }
}

// A datagram that can't be sent is like one that's lost on the way, which its receiver has to allow
// for.
fn send(socket: net.Socket, datagram: Datagram) {
  match datagram.to {
    :peer(peer) => _ = Udp.reply(socket, peer, datagram.text)
    :saved(endpoint) => {
      // It came from an accepted datagram, and the socket can't reach beyond this machine.
      host = net.any_host("{endpoint.address}")
      _ = Udp.send(socket, host, net.Port(Int(endpoint.port)), datagram.text)
    }
  }
}
