// Carries datagrams between the network and the owner.
import net
import tasks
import server/mailbox
import ./owner { Datagram, Inbox, Request }
import ./replies
import ./requests
import ./roster { Roster }

// Runs the server until this task is canceled or the socket fails.
pub fn serve(roster: Roster, socket: net.Socket) {
  with Inbox = mailbox.new() {
    tasks.cancel_when(() => relay(roster, socket), () => owner.run(roster))
  }
}

// Passes on one datagram at a time. With a task for each, a report could be overtaken on its way to
// the owner.
fn relay(roster: Roster, socket: net.Socket) {
  loop {
    var bytes = List<u8>()
    sender = match Udp.receive(socket, edit bytes, requests.max_size) {
      :ok(_, peer) => peer
      :refused | :timed_out => continue
      :closed | :canceled | :malformed => return
    }

    message = requests.parse_message(roster, bytes) catch error {
      if replies.unparsed(error) is some(text) { send(socket, Datagram { to: sender, text }) }
      continue
    }

    // The call only fails once the server is stopping.
    datagrams = mailbox.call(Inbox, Request { sender, message }) catch _ { return }
    for datagram in datagrams { send(socket, datagram) }
  }
}

// A datagram that can't be sent is like one that's lost on the way, which its receiver has to allow
// for.
fn send(socket: net.Socket, datagram: Datagram) {
  _ = Udp.reply(socket, datagram.to, datagram.text)
}
