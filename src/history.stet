// Finds cycles in the history for an engineer, newest first and a page at a time.
must not panic

import ./board { Cycle, CycleNumber, Source, Verdict }

// A page fits in one datagram even if each of its cycles lists the longest priority list.
const page_size = 10

// Reports wait while the owner searches, so a page may end early in a long history.
const max_examined = 100_000

pub type Kind = wake | unknown | abort

pub data Search { kind: Kind? = none, source: Source? = none, before: CycleNumber? = none }

// Unless the search is over, it goes on from `more_before`.
pub data Page { cycles: List<Cycle>, more_before: CycleNumber? }

table kind_of(verdict: Verdict) -> Kind {
  :wake(_)       => :wake
  :unknown_wake  => :unknown
  :abort(_)      => :abort
  :unknown_abort => :abort
}

fn Search.matches(self, cycle: Cycle) -> Bool {
  if @kind is some(kind) and kind_of(cycle.verdict) != kind { return false }
  if @source is some(source) { cycle.sources.has(source) } else { true }
}

// Whether a cycle passes the `kind` and `source` filters, as README.md describes them.
spec fn is_wanted(search: Search, cycle: Cycle) -> Bool {
  has_kind = match search.kind {
    none => true
    some(:wake) => cycle.verdict is :wake(_)
    some(:unknown) => cycle.verdict is :unknown_wake
    some(:abort) => cycle.verdict is :abort(_) | :unknown_abort
  }

  has_kind and (search.source is none or any source in cycle.sources { search.source == source })
}

pub fn find(history: [Cycle], search: Search) -> Page {
  proved require every at, cycle in history { cycle.number == at + 1 }

  // A page has just the wanted cycles from where the search began to where the next page begins.
  spec end = if search.before is some(number) {
    min(number - 1, history.size)
  } else {
    history.size
  }

  claim if result.more_before is some(number) {
    1 < number <= end
      and result.cycles
        == history[number - 1..end].filter(cycle => is_wanted(search, cycle)).reversed()
  } else {
    result.cycles == history[..end].filter(cycle => is_wanted(search, cycle)).reversed()
  }

  // A page ends early only when it's full, or after a long search.
  claim result.cycles.size <= 10
  claim if result.more_before is some(number) {
    result.cycles.size == 10 or end - (number - 1) == max_examined
  }

  candidates = if search.before is some(number) { history.first_items(number - 1) } else { history }
  var cycles = List<Cycle>()
  for at, cycle in reverse candidates {
    if cycles.size == page_size or candidates.size - at > max_examined {
      return Page { cycles, more_before: cycle.number + 1 }
    }

    if search.matches(cycle) { cycles.push(cycle) }
  }

  Page { cycles, more_before: none }
}
