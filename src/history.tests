fn history_of(verdicts: [Verdict]) -> List<Cycle> {
  now = Clock.now()
  List.filled_by(verdicts.size, at => {
    sources: List<Source> = match verdicts[at] {
      :wake(source) | :abort(source) => [source]
      :unknown_wake | :unknown_abort => []
    }

    Cycle { number: at + 1, verdict: verdicts[at], sources, began: now, ended: now }
  })
}

// Follows the pages to the end, and returns the numbers on each.
fn pages(history: [Cycle], search: Search) -> List<List<Int>> {
  var found = List<List<Int>>(), before = search.before
  loop {
    page = find(history, Search { ..search, before })
    found.push(page.cycles.map(cycle => Int(cycle.number)))
    before = page.more_before
    if before is none { return found }
  }
}

test "a search finds a kind of verdict, a source, or both" {
  history = history_of([:wake(0), :abort(0), :unknown_wake, :wake(1)])
  expect pages(history, Search {}) == [[4, 3, 2, 1]]
  expect pages(history, Search { kind: :unknown }) == [[3]]
  expect pages(history, Search { source: 0 }) == [[2, 1]]
  expect pages(history, Search { kind: :wake, source: 0 }) == [[1]]
  expect pages(history, Search { before: 3 }) == [[2, 1]]
  expect pages(history, Search { before: 1 }) == [[]]
  expect pages(history, Search { before: Int.max_value() }) == [[4, 3, 2, 1]]
}

test "the pages have each match once" (verdicts: List<Verdict>) {
  history = history_of(verdicts + verdicts + verdicts)
  aborts = history
    .filter(cycle => cycle.verdict is :abort(_) | :unknown_abort)
    .map(cycle => Int(cycle.number))
  found = pages(history, Search { kind: :abort })
  expect found.flat_map(page => page) == aborts.reversed()
  expect found.all(page => page.size <= 10)
}

test "a search of a long history stops early, and goes on where it left off" {
  var verdicts = List.filled(max_examined + 2, Verdict.wake(0))
  for at in 0..3 { verdicts[at] = :unknown_wake }

  expect pages(history_of(verdicts), Search { kind: :unknown }) == [[3], [2, 1]]
}
