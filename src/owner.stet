// The one task that holds the state. It takes requests in order of arrival, and says what to send.
import logging
import server/config
import server/mailbox
import ./address { Address }
import ./arbiter {
  Arbiter, Message, Rejection, Sequence, forgets_nothing, has_heard_from, is_newer,
  is_same_but_awake,
}
import ./board { Board, Cycle, Source, begins_cycle, continues_cycle, has_moved_on, is_in_entry_of }
import ./history
import ./journal { Journal }
import ./memory
import ./replies
import ./requests { Query, Request }
import ./roster { Roster }
import ./saved { Controller, Damaged, Fact, Run }

pub data Datagram { to: Address, text: Text }

// What became of a message. An accepted one may have given a cycle its verdict.
type Outcome = accepted(decided: Cycle?) | rejected(Rejection)

// The datagrams are the sender's answer, and then any verdicts.
data Receipt { outcome: Outcome, datagrams: List<Datagram> }

pub shared port Inbox = mailbox.Mailbox<(Address, Request), List<Datagram>>

pub type Owner {
  pub readonly roster: Roster,
  arbiter: Arbiter = Arbiter.new(),
  // where each controller's last accepted message came from
  addresses: Map<Source, Address> = Map(),
  has_been_full: Bool = false,  // since this start
}
  // Only a controller that has had a message accepted has an address. A retired one keeps its own.
  claim every source: Source { @addresses.has(source) == has_heard_from(@arbiter, source) }

  // A retired controller is never pending, so it can't wake the board.
  claim every source in @arbiter.board.pending { source < @roster.on_board_count }

  // The priorities and the names never change, and the arbiter is never swapped for a fresh one.
  claim every method {
    identical(@roster, old @roster) and forgets_nothing(old @arbiter, @arbiter)
  }

pub fn Owner.new(roster: Roster) -> Owner { Owner { roster } }

pub fn Owner.restore(roster: Roster, take run: Run) -> Owner fails Damaged {
  proved require every source in run.pending { source < roster.on_board_count }

  // A restart isn't an event. The owner has just what was saved.
  claim if succeeds {
    identical(result.roster, roster) and saved.has_board(old run, result.arbiter.board)
  }

  claim if succeeds {
    every source: Source {
      if (old run).controllers.get(source) is some(controller) {
        result.arbiter.last_accepted.get(source) == controller.last
          and result.addresses.get(source) == :saved(controller.address)
      } else {
        not has_heard_from(result.arbiter, source)
      }
    }
  }

  Run { controllers, phase, pending, history: cycles } = take run
  restored = Board.restore(phase, pending, cycles) else fail Damaged {}
  var last_accepted = Map<Source, Sequence>(), addresses = Map<Source, Address>()
  for source, controller in controllers {
    last_accepted[source] = controller.last
    addresses[source] = :saved(controller.address)
  }

  Owner { roster, arbiter: Arbiter.restore(restored, last_accepted), addresses }
}

// Serves the inbox until this task is canceled. It fails if a message can't be saved, and then
// answers nothing more, since the owner knows something that the disk doesn't.
pub fn Owner.run(edit self, edit kept: Journal?) {
  while mailbox.receive(Inbox) is some((ticket, (sender, request))) {
    datagrams = match request {
      :message(message) => @handle(edit kept, sender, message)
      :query(query) => [Datagram { to: sender, text: @answer(query) }]
    }

    Inbox.reply(ticket, datagrams)
  }
}

fn Owner.handle(
  edit self,
  edit kept: Journal?,
  sender: Address,
  message: Message,
) -> List<Datagram> {
  // The message is received once, and what's sent is what that gave.
  claim Owner.receive.calls.size == 1
  claim before Owner.receive(_, from, passed) { from == sender and passed == message }
  claim if succeeds {
    last Owner.receive returned receipt and result == receipt.datagrams
  }

  // An accepted message isn't answered, announced or logged until it's saved.
  claim (kept is none) == (old kept is none)
  claim if succeeds and kept is not none and has_accepted(old self, self, message) {
    any Journal.save(_, facts) returned _ {
      facts == saved.changes(@arbiter.board, message.source, Controller {
        last: message.sequence,
        address: sender.endpoint(),
      })
    }
  }

  claim before Owner.log_verdict(_, _) { old kept is none or Journal.save returned _ }

  // Nor is a refused one that changed the board, whose number and address aren't saved. No other
  // saves anything.
  claim if succeeds
      and kept is not none
      and not has_accepted(old self, self, message)
      and not identical(@arbiter.board, old @arbiter.board) {
    Journal.save.calls.size == 1
      and any Journal.save(_, facts) returned _ { facts == [saved.position(@arbiter.board)] }
  }

  claim if kept is none
      or (not has_accepted(old self, self, message)
        and identical(@arbiter.board, old @arbiter.board)) {
    Journal.save never called and Journal.compact_if_due never called
  }

  // Only a notice that gets `full` uses up the log line that says so.
  claim if @has_been_full != old @has_been_full {
    last Owner.receive returned receipt and receipt.outcome is :rejected(:history_full(_))
  }

  Receipt { outcome, datagrams } = @receive(sender, message)
  if edit kept is some(disk) { @save(edit disk, sender, message, outcome) }
  match outcome {
    :accepted(some(cycle)) => @log_verdict(cycle)
    :rejected(:history_full(_)) => @log_first_full()
    :accepted(none) | :rejected(:stale(_) | :early) => {}
  }

  datagrams
}

fn Owner.save(self, edit disk: Journal, sender: Address, message: Message, outcome: Outcome) {
  match outcome {
    :accepted(_) => {
      controller = Controller { last: message.sequence, address: sender.endpoint() }
      disk.save(saved.changes(@arbiter.board, message.source, controller))
      disk.compact_if_due(put => @describe(put))
    }
    :rejected(:history_full(ended_abort)) => if ended_abort {
      disk.save([saved.position(@arbiter.board)])
    }
    :rejected(:stale(_) | :early) => {}
  }
}

// The controllers come first, so that a reader knows of any that are left out before it needs them.
fn Owner.describe(self, put: fn(take Fact)) {
  for source, last in @arbiter.last_accepted {
    address = @addresses.get(source) else panic("it has been heard from")
    put(:controller(source, Controller { last, address: address.endpoint() }))
  }

  for cycle in @arbiter.board.history { put(:cycle(cycle)) }

  put(saved.position(@arbiter.board))
}

fn Owner.answer(self, query: Query) -> Text {
  match query {
    :status => replies.status(@roster, @arbiter.board)
    :history(search) => replies.history_page(@roster, history.find(@arbiter.board.history, search))
  }
}

spec fn has_accepted(was: Owner, now: Owner, message: Message) -> Bool {
  is_newer(was.arbiter, message) and not is_newer(now.arbiter, message)
}

spec fn mentions(cycle: Cycle, source: Source) -> Bool {
  cycle.verdict == :wake(source) or cycle.verdict == :abort(source) or cycle.sources.has(source)
}

spec fn tells_everyone(owner: Owner, datagrams: [Datagram], cycle: Cycle) -> Bool {
  told = owner.addresses.entry_list().filter(entry => entry.key < owner.roster.on_board_count)
  datagrams.size == told.size and every at, entry in told {
    datagrams[at].to == entry.value
      and owner.roster.names.get(entry.key) is some(name)
      and datagrams[at].text.starts_with("verdict {name} ")
      and replies.tells_verdict(datagrams[at].text, owner.roster, cycle)
  }
}

fn Owner.receive(edit self, sender: Address, message: Message) -> Receipt {
  // The parser refuses a retired controller's datagrams, but proofs don't follow the mailbox.
  require @roster.is_on_board(message.source)

  spec is_new = is_newer(old @arbiter, message)
  spec reply = result.datagrams[0].text

  // Each message goes to the arbiter once, as it came, and the arbiter decides whether to accept
  // it.
  claim has_accepted(old self, self, message) == (Arbiter.receive returned _)
  claim Arbiter.receive.calls.size == 1
  claim before Arbiter.receive(_, passed, now, has_room) {
    passed == message
      and last Clock.now returned now
      and last config.has_memory_for_growth returned has_room
  }

  // The sender is answered first. The answer's first word is true, since it tells a controller
  // whether to send the message again.
  claim result.datagrams.size >= 1 and result.datagrams[0].to == sender
  claim reply.starts_with("ok ") == has_accepted(old self, self, message)
  claim reply.starts_with("ignored ") == not is_new

  // An answer about a decided cycle has the recorded verdict.
  claim if (has_accepted(old self, self, message) or not is_new)
      and message.event is :notice(notice)
      and @arbiter.board.history.get(notice.cycle - 1) is some(cycle) {
    replies.tells_verdict(reply, @roster, cycle)
  }

  // Each new verdict goes once to every controller that isn't retired, as it was recorded. Nothing
  // else is sent.
  claim if @arbiter.board.history.get((old @arbiter.board.history).size) is some(cycle) {
    tells_everyone(self, result.datagrams[1..], cycle)
  } else {
    result.datagrams.size == 1
  }

  // The outcome agrees with the answer, and says just what there is to save and to log.
  claim (result.outcome is :rejected(:history_full(_))) == reply.starts_with("full ")
  claim (result.outcome is :accepted(_)) == has_accepted(old self, self, message)
  claim match result.outcome {
    :accepted(decided) => decided == @arbiter.board.history.get((old @arbiter.board.history).size)
    :rejected(:history_full(ended_abort)) =>
      ended_abort == not identical(@arbiter.board, old @arbiter.board)
    :rejected(:stale(_) | :early) => true
  }

  // However short memory is, no report is lost, and a cycle that's under way can finish.
  claim if is_new and message.event is not :notice(_) { has_accepted(old self, self, message) }
  claim if is_new and continues_cycle(old @arbiter.board, message.event) {
    has_accepted(old self, self, message)
  }

  // An accepted message does just what Board.apply claims. It moves its own controller's address,
  // and no other's.
  claim if has_accepted(old self, self, message) {
    last Clock.now returned now
      and identical(
        @arbiter.board,
        (old @arbiter.board).after(message.source, message.event, now).0,
      )
  }

  claim if has_accepted(old self, self, message) {
    every source: Source {
      if source == message.source {
        @addresses.get(source) == sender
      } else {
        @addresses.get(source) == (old @addresses).get(source)
      }
    }
  }

  // A refused message changes nothing, so a stale one can't divert a controller's verdicts. The
  // exception is `full`, which only refuses a new cycle that has no room, and leaves the board
  // awake.
  claim if reply.starts_with("full ") {
    begins_cycle(old @arbiter.board, message.event)
      and config.has_memory_for_growth returned false
      and is_same_but_awake(old @arbiter, @arbiter)
      and identical(@addresses, old @addresses)
  } else if not has_accepted(old self, self, message) {
    identical(self, old self)
  }

  // No cycle comes to blame a retired controller, or to list it as a source.
  claim every at, cycle in @arbiter.board.history {
    every source: Source {
      if source >= @roster.on_board_count and mentions(cycle, source) {
        (old @arbiter.board.history).get(at) is some(was) and mentions(was, source)
      }
    }
  }

  // However short memory is, a source is only blamed for an abort by its own report, during that
  // cycle's entry.
  claim every at, cycle in @arbiter.board.history {
    every blamed in cycle.sources {
      cycle.verdict is :wake(_)
        or ((old @arbiter.board.history).get(at) is some(was) and was.sources.has(blamed))
        or (blamed == message.source
          and message.event is :latched
          and is_in_entry_of(old @arbiter.board, cycle.number))
    }
  }

  // And an entry is over once the host says that it has moved on, unless it's told that its notice
  // is ignored or early.
  claim if message.event is :notice(notice)
      and not reply.starts_with("ignored ")
      and not reply.starts_with("early ") {
    every cycle: Int {
      if has_moved_on(notice, cycle) { not is_in_entry_of(@arbiter.board, cycle) }
    }
  }

  has_room = memory.has_room_to_record(@arbiter.board.history.size)
  decided = @arbiter.receive(message, Clock.now(), has_room) catch rejection {
    text = replies.rejected(@roster, @arbiter.board, message, rejection)
    return Receipt { outcome: :rejected(rejection), datagrams: [Datagram { to: sender, text }] }
  }

  @addresses[message.source] = sender
  answer = Datagram { to: sender, text: replies.accepted(@roster, @arbiter.board, message) }
  datagrams = if decided is some(cycle) { [answer] + @announcements(cycle) } else { [answer] }
  Receipt { outcome: :accepted(decided), datagrams }
}

fn Owner.announcements(self, cycle: Cycle) -> List<Datagram> {
  @addresses.entry_list()
    .filter(entry => @roster.is_on_board(entry.key))
    .map(entry => Datagram { to: entry.value, text: replies.verdict(@roster, entry.key, cycle) })
}

fn Owner.log_verdict(self, cycle: Cycle) {
  numbers: [(LogLine, Int)] = [("cycle", cycle.number)]
  match cycle.verdict {
    :wake(_) => {}
    :unknown_wake => logging.log(:warn, "unknown wake", numbers: numbers)
    :abort(source) => log_abort(@roster.name(source), numbers)
    :unknown_abort => log_abort("unknown", numbers)
  }
}

fn log_abort(source: Str, numbers: [(LogLine, Int)]) {
  logging.log(:warn, "suspend aborted", [("source", "{source}")], numbers)
}

fn Owner.log_first_full(edit self) {
  if @has_been_full { return }
  @has_been_full = true
  logging.log(:warn, "history is full", numbers: [("cycle", @arbiter.board.current_cycle())])
}
