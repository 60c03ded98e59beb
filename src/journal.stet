// Keeps the run's records in the data folder.
import bytes
import error
import io
import server/wal
import ./roster { Roster }
import ./saved { Damaged, Fact, Record, Run }

const log_name = "run"

pub unique type Journal { log: wal.BlockingLog, lock: io.Lock }

// Takes the folder for this server, and returns the run that's in it.
pub fn open(folder: Path, roster: Roster) -> (Journal, Run) {
  io.make_folders(folder)
  lock = io.lock("{folder}/", 0s) catch io.Error { reason: :busy, .. } {
    fail error.other("another server is using {folder}")
  }

  var run = Run {}
  log = wal.open_blocking(folder, log_name, record => {
    replay(edit run, roster, record) catch Damaged {} { return false }
    true
  })

  var journal = Journal { log, lock }
  journal.append(:priority(roster.names))
  (journal, run)
}

fn replay(edit run: Run, roster: Roster, record: [u8]) fails Damaged {
  match bytes.try_decode<Record>(record) else fail Damaged {} {
    :priority(names) => if names != roster.names { fail Damaged {} }
    :facts(facts) => for fact in facts { run.add(fact) }
  }
}

// Returns once the facts would survive a power cut.
pub fn Journal.save(edit self, take facts: List<Fact>) { @append(:facts(facts)) }

fn Journal.append(edit self, record: Record) { @log.append(bytes.encode(record)) }
