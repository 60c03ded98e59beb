// Keeps the run's records in the data folder.
import bytes
import error
import io
import server/wal
import ./memory
import ./reading { Origin, Reader }
import ./roster { Roster }
import ./saved { Damaged, Fact, Record, Run }

const log_name = "run"

// The log's two files, and the one where it puts the remains of a write that was cut short.
const log_files = ["run.0", "run.1"]
const torn_name = "run.torn"

// This empty file is made once the log has its first record. Without it, a log that had been
// emptied would look like one whose first start was cut short.
const marker_name = "run.begun"

pub unique type Journal { log: wal.BlockingLog, lock: io.Lock, roster: Roster }

// The roster is the configured one, followed by the run's retired controllers.
pub data Opened { journal: Journal, roster: Roster, run: Run }

// Takes the folder for this server, and returns the run that's in it. The log isn't compacted until
// it has grown by `min_growth` bytes.
pub fn open(folder: Path, configured: Roster, retiring: Set<Text>, min_growth: Int) -> Opened {
  claim if succeeds { result.roster.priority() == configured.priority() }
  claim if succeeds {
    every source in result.run.pending { source < result.roster.on_board_count }
  }

  lock = lock_folder(folder)

  // Opening the log rewrites it. So it's only read at first, in case the start has to be refused.
  reader = read_log(folder, configured)
  origin = copy reader.origin
  (roster, run) = reader.finish(retiring)

  var journal = Journal { log: open_log(folder, origin, min_growth), lock, roster }
  journal.record_start(folder, origin)
  Opened { journal, roster, run }
}

fn lock_folder(folder: Path) -> io.Lock {
  io.make_folders(folder)
  io.lock("{folder}/", 0s) catch io.Error { reason: :busy, .. } {
    fail error.other("another server is using {folder}")
  }
}

fn open_log(folder: Path, origin: Origin, min_growth: Int) -> wal.BlockingLog {
  // A log that couldn't be found just now mustn't turn out to have records.
  var log = wal.open_blocking(folder, log_name, _ => origin is :kept(_))
  if not log.is_ok() {
    fail error.other("the disk has no room to open the run in {folder}")
  }

  log.set_checkpoint_size(min_growth)
  log
}

// Leaves the folder marked as a run's, with this start's roster as its latest.
fn Journal.record_start(edit self, folder: Path, origin: Origin) {
  match origin {
    :fresh => {
      @append(roster_record(@roster))
      mark_begun(folder)
    }
    :kept(previous) => {
      mark_begun(folder)  // A crash may have come between the first record and the marker.

      // This retires controllers and brings them back, so it follows all that the disk can refuse.
      if not previous.matches(@roster) { @append(roster_record(@roster)) }
    }
  }
}

fn mark_begun(folder: Path) { _ = io.open_to_write("{folder}/{marker_name}") }

// A run in which nobody has been retired stays readable by a build that has no `roster` record.
fn roster_record(roster: Roster) -> Record {
  if roster.retired().is_empty() { return :priority(roster.names) }
  :roster(copy roster.priority(), copy roster.retired())
}

// A fresh run may only begin in a folder that's empty, but for what a first start has left there.
fn check_is_unused(folder: Path) {
  names = io.list_names(folder)
  if names.has(marker_name) { fail Damaged {} }
  has_log = log_files.all(name => names.has(name))
  for name in names {
    if name != "lost+found" and not is_from_first_start(folder, name, has_log) {
      fail error.other("{folder} has no run in it, but isn't empty")
    }
  }
}

// The log makes both of its files before it writes anything. Once both are there, reading it has
// already refused any contents that aren't its own.
fn is_from_first_start(folder: Path, name: Str, has_log: Bool) -> Bool {
  if not log_files.has(name) and not (has_log and name == torn_name) { return false }
  stat = io.stat_no_follow("{folder}/{name}") else return false
  stat.kind is :file and (has_log or stat.size == 0)
}

// Refuses a run that's damaged or too large, and a folder that has no run but isn't unused.
fn read_log(folder: Path, configured: Roster) -> Reader {
  var reader = Reader.new(configured), fits = true
  wal.read(folder, log_name, encoded => {
    record = bytes.try_decode<Record>(encoded) else return false
    fits = has_room_for(record, reader.run.history.size)
    if not fits { return false }
    reader.read(record) catch Damaged {} { return false }
    true
  }) catch e {
    if not fits {
      fail error.other("the run in {folder} doesn't fit in the memory limit")
    }

    if e.cause is :damaged { fail Damaged {} }
    if e.cause is not :missing { fail e }
  }

  if reader.origin is :fresh { check_is_unused(folder) }
  reader
}

// Like the owner, this asks only before the history grows. Afterward the room has been used.
fn has_room_for(record: Record, cycles: Size) -> Bool {
  :facts(facts) = record else return true
  adds_cycle = facts.any(fact => fact is :cycle(cycle) and cycle.number > cycles)
  not adds_cycle or memory.has_room_to_read(cycles)
}

// Returns once the facts would survive a power cut.
pub fn Journal.save(edit self, facts: [Fact]) {
  claim if succeeds {
    any wal.BlockingLog.append(_, encoded) returned _ {
      bytes.try_decode<Record>(encoded) is some(:facts(written)) and written == facts
    }
  }

  @append(:facts(copy facts))
}

// Once the log has grown enough, replaces it with the facts that `describe` gives, which have to be
// the whole run. So a start takes time for each cycle, and not for each message. If that fails, the
// old log stays in use.
pub fn Journal.compact_if_due(edit self, describe: fn(fn(take Fact))) {
  @log.checkpoint_if_due(put => {
    put(bytes.encode(roster_record(@roster)))
    describe(fact => put(bytes.encode(Record.facts([fact]))))
  })
}

fn Journal.append(edit self, record: Record) { @log.append(bytes.encode(record)) }
