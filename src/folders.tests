// Which --data folders a start accepts, and which it refuses as damaged or as somebody else's.
import io
import server/scenarios {
  kill, read_file_bytes, remove_file, send_sigterm, start, wait, write_file,
}
import ./clients { accept, ask, receive, wake_by_lid }
import ./scenes { Stop, files, folder, halt, on_disk, refusal, restart, with_machine, with_server }

with scenarios

test "a file isn't taken for the folder" {
  with_machine(() => {
    write_file("notes", "mine")
    expect refusal(on_disk("lid", data: "notes"), exit_code: 1).contains("notes")
    expect scenarios.read_file("notes") == "mine"
  })
}

test "a path that ends with a dot is refused" {
  with_server(on_disk(), () => {
    send_sigterm()
    expect refusal(on_disk(data: "{folder}/."), exit_code: 1).contains("invalid path")
  })
}

const log_file = "{folder}/run.0"
const spare_file = "{folder}/run.1"

// The log is followed by zeros, which are room for later records.
fn written_log() -> List<u8> {
  log = read_file_bytes(log_file) else panic("there's a log")
  last = log.find_last_where(byte => byte != 0) else panic("it has a record")
  copy log[..last + 1]
}

test "a last write that was cut short is dropped, and can be sent again" {
  kept_bytes = each(1, 10, 40)
  with_server(on_disk(), () => {
    accept("power", "suspending power 1 1")
    end = written_log().size
    accept("lid", "pending lid 1")
    expect receive("lid") == "verdict lid cycle=1 abort=lid\n"
    kill()
    write_file(log_file, written_log()[..end + kept_bytes])
    start([])
    expect ask("status") == ["cycle=1 phase=entering pending="]
    accept("lid", "pending lid 1")
    restart(:power_loss)
    expect ask("history") == ["cycle=1 abort=lid sources=lid", "end"]
  })
}

type Damage =
  | early_byte
  | middle_byte
  | last_record
  | emptied
  | both_emptied
  | removed
  | both_removed

fn damage_run(damage: Damage) {
  var log = written_log()
  match damage {
    :early_byte => log[20] ^= 1
    :middle_byte => log[log.size / 2] ^= 1
    :last_record => log[log.size - 30] ^= 1
    :emptied | :both_emptied | :removed | :both_removed => log.clear()
  }

  write_file(log_file, log)
  if damage is :both_emptied { write_file(spare_file, []) }
  if damage is :removed | :both_removed { remove_file(log_file) }
  if damage is :both_removed { remove_file(spare_file) }
}

test "a damaged run is refused, and left as it is" {
  damage = each(Damage.all)
  with_server(on_disk(), () => {
    wake_by_lid()
    kill()
    damage_run(damage)
    expect refusal(on_disk(), exit_code: 1).contains("damaged")
  })
}

test "a fresh run doesn't begin among other files" {
  with_machine(() => {
    write_file("{folder}/old-run.0", "")
    expect refusal(on_disk(), exit_code: 1).contains("isn't empty")
  })
}

test "a fresh run doesn't begin among files that are named like a run's" {
  names = each("run.sh", "run.log run.py", "run.2", "run.torn").words().list()
  with_machine(() => {
    for name in names { write_file("{folder}/{name}", "") }

    expect refusal(on_disk(), exit_code: 1).contains("isn't empty")
  })
}

// Somebody else's file or folder, whose name is often one of the server's, or close to it.
type Stem = u8 where it < 8
type Ending = u8 where it < 8
data Stranger { stem: Stem, ending: Ending, is_folder: Bool }
type Strangers = List<Stranger> where 1 <= it.size <= 3

const stems = ["run.0", "run.1", "run.torn", "run.begun", "run.end", "run", "lost+found.", ".run"]
const endings = ["", "", "", "", "0", ".1", ".gz", "~"]

fn Stranger.name(self) -> Text { "{stems[@stem]}{endings[@ending]}" }

test "a start on a folder with anything of somebody else's and no run is refused, and leaves it alone" (
  strangers: Strangers,
) {
  own = each("lost+found", "run.0", "run.1")  // It may be there too, but doesn't excuse the rest.
  by_name = Map.of(strangers, stranger => (stranger.name(), stranger))
  with_machine(() => {
    if not by_name.has(own) { write_file("{folder}/{own}", "") }
    for name, stranger in by_name {
      write_file("{folder}/{name}{if stranger.is_folder { "/notes" } else { "" }}", "mine")
    }

    _ = refusal(on_disk(), exit_code: 1)
  })
}

test "a fresh run begins on whatever first starts left, wherever they were cut short" {
  has_lost_and_found = each(false, true)
  stop = each(Stop.kill, Stop.power_loss)
  with_machine(() => {
    if has_lost_and_found { write_file("{folder}/lost+found/#12", "found") }
    simulate(() => {
      for _ in 0..2 {
        start(on_disk())
        wait(1s)
        halt(stop)
      }
    })

    start(on_disk())
    expect ask("status") == ["cycle=1 phase=awake pending="]
  })
}

test "a fresh run begins where a first start's first record was cut short, even twice" {
  kept_bytes = each(0, 1, 10, 20)
  with_server(on_disk(), () => {
    for _ in 0..2 {
      kill()
      write_file(log_file, written_log()[..kept_bytes])
      write_file(spare_file, "")
      remove_file("{folder}/run.begun")
      start([])
      expect ask("status") == ["cycle=1 phase=awake pending="]
    }

    expect files().has("{folder}/run.torn") == (kept_bytes == 20)
  })
}

fn rename_in_folder(from: Str, to: Str) {
  inside: Path = folder
  scenarios.main_host().run_function(() => io.rename("{inside}/{from}", "{inside}/{to}"))
}

test "a fresh run doesn't begin on an archived one, which opens once it's put back" {
  names = ["run.0", "run.1", "run.begun"]
  with_server(on_disk(), () => {
    wake_by_lid()
    send_sigterm()
    for name in names { rename_in_folder(name, "{name}.gz") }

    expect refusal(on_disk(), exit_code: 1).contains("isn't empty")
    for name in names { rename_in_folder("{name}.gz", name) }

    write_file("{folder}/run.sh", "")
    start([])
    expect ask("status") == ["cycle=2 phase=awake pending="]
  })
}
