// The one task that holds the state. It takes requests in order of arrival, and says what to send.
import logging
import net
import server/config
import server/mailbox
import ./arbiter { Arbiter, Message }
import ./board { Cycle, Source }
import ./history
import ./replies
import ./requests { Query, Request }
import ./roster { Roster }

// The history grows by moving to a list of twice the size, which takes this much for each cycle.
const growth_bytes_per_cycle = 128

pub data Datagram { to: net.Peer, text: Text }

pub shared port Inbox = mailbox.Mailbox<(net.Peer, Request), List<Datagram>>

type Owner {
  roster: Roster,
  arbiter: Arbiter = Arbiter.new(),
  // where each controller's last accepted message came from
  addresses: Map<Source, net.Peer> = Map(),
}

// Serves the inbox until this task is canceled.
pub fn run(roster: Roster) {
  var owner = Owner { roster }
  mailbox.serve(Inbox, ((sender, request)) => match request {
    :message(message) => owner.receive(sender, message)
    :query(query) => [Datagram { to: sender, text: owner.answer(query) }]
  })
}

fn Owner.answer(self, query: Query) -> Text {
  match query {
    :status => replies.status(@roster, @arbiter.board)
    :history(search) => replies.history_page(@roster, history.find(@arbiter.board.history, search))
  }
}

fn Owner.receive(edit self, sender: net.Peer, message: Message) -> List<Datagram> {
  has_room = config.has_memory_for_growth(@arbiter.board.history.size * growth_bytes_per_cycle)
  decided = @arbiter.receive(message, Clock.now(), has_room) catch rejection {
    text = replies.rejected(@roster, @arbiter.board, message, rejection)
    return [Datagram { to: sender, text }]
  }

  @addresses[message.source] = sender
  answer = Datagram { to: sender, text: replies.accepted(@roster, @arbiter.board, message) }
  cycle = decided else return [answer]
  @log(cycle)
  [answer] + @announcements(cycle)
}

fn Owner.announcements(self, cycle: Cycle) -> List<Datagram> {
  @addresses.map((source, to) => Datagram { to, text: replies.verdict(@roster, source, cycle) })
}

fn Owner.log(self, cycle: Cycle) {
  numbers: [(LogLine, Int)] = [("cycle", cycle.number)]
  match cycle.verdict {
    :wake(_) => {}
    :unknown_wake => logging.log(:warn, "unknown wake", numbers: numbers)
    :abort(source) =>
      logging.log(:warn, "suspend aborted", [("source", "{@roster.name(source)}")], numbers)
  }
}
