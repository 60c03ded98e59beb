import addr
import ./saved { Controller }

const controller = Controller {
  last: 7,
  address: addr.Endpoint { address: :v4(0x7f00_0001), port: 5000 },
}

// What's saved once the first `count` controllers have each reported that they're pending.
fn all_pending(count: Size) -> Record {
  sources = List.filled_by(count, at => Source(at))
  :facts(sources.map(source => Fact.controller(source, controller)) + [:position(:awake, sources)])
}

fn read_all(records: [Record], priority: Str, retiring: [Text] = []) -> (Roster, Run) {
  var reader = Reader.new(Roster.parse(priority))
  for record in records { reader.read(record) }

  reader.finish(Set.of(retiring))
}

fn heard_from_three() -> List<Record> {
  [:priority(["radio", "lid", "timer", "usb"]), all_pending(3)]
}

test "a controller that's retired keeps its number and address, and isn't pending" {
  (roster, run) = read_all(heard_from_three(), "timer,lid", retiring: ["usb", "radio", "modem"])
  expect roster.priority() == ["timer", "lid"] and roster.retired() == ["radio"]
  expect run.pending == Set.of([0, 1])
  expect run.controllers.get(2) == controller
  expect read_all(heard_from_three(), "timer", retiring: ["radio"]) fails :not_retired(["lid"])
}

test "only the latest roster says who's retired" {
  retired = heard_from_three() + [:roster(["lid", "timer"], ["radio"])]
  expect read_all(retired, "lid,timer").0.retired() == ["radio"]

  (roster, run) = read_all(retired, "radio,lid,timer")
  expect roster.retired().is_empty() and run.pending == Set.of([1, 2])
  back = retired + [:priority(roster.names)]
  expect read_all(back, "radio,lid,timer").1.pending == Set.of([1, 2])
  expect read_all(back, "lid,timer") fails :not_retired(["radio"])
}

test "128 controllers can be retired, and no more" {
  names = List.filled_by(256, at => "c{at}")
  records: List<Record> = [
    :priority(copy names[128..]),
    all_pending(128),
    :roster(copy names[..128], copy names[128..]),
    all_pending(128),
  ]
  (roster, run) = read_all(records, names[1..129].join(","), retiring: ["c0"])
  expect roster.retired().size == 128 and run.controllers.size == 256 and run.pending.size == 127
  expect read_all(records, names[1..128].join(","), retiring: ["c0"]) fails :too_many_retired(129)
  expect read_all(records, "usb", retiring: names) fails :too_many_retired(256)
  expect read_all(records, "usb", retiring: names[2..]) fails :not_retired(["c0", "c1"])
}
