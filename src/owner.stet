// The one task that holds the state. It takes requests in order of arrival, and says what to send.
import net
import server/mailbox
import ./arbiter { Arbiter, Message }
import ./replies
import ./roster { Roster }

pub data Request { sender: net.Peer, message: Message }
pub data Datagram { to: net.Peer, text: Text }

pub shared port Inbox = mailbox.Mailbox<Request, List<Datagram>>

type Owner { roster: Roster, arbiter: Arbiter = Arbiter.new() }

// Serves the inbox until this task is canceled.
pub fn run(roster: Roster) {
  var owner = Owner { roster }
  mailbox.serve(Inbox, request => owner.receive(request.sender, request.message))
}

fn Owner.receive(edit self, sender: net.Peer, message: Message) -> List<Datagram> {
  @arbiter.receive(message) catch rejection {
    return [Datagram { to: sender, text: replies.rejected(@roster, message, rejection) }]
  }

  [Datagram { to: sender, text: replies.accepted(@roster, message) }]
}
