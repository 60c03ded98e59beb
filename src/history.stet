// Finds cycles in the history for an engineer, newest first and a page at a time.
import ./board { Cycle, CycleNumber, Source, Verdict }

// A page fits in one datagram even if each of its cycles lists the largest roster.
const page_size = 10

// Reports wait while the owner searches, so a page may end early in a long history.
const max_examined = 100_000

pub type Kind = wake | unknown | abort

pub data Search { kind: Kind? = none, source: Source? = none, before: CycleNumber? = none }

// Unless the search is over, it goes on from `more_before`.
pub data Page { cycles: List<Cycle>, more_before: CycleNumber? }

table kind_of(verdict: Verdict) -> Kind {
  :wake(_)      => :wake
  :unknown_wake => :unknown
  :abort(_)     => :abort
}

fn Search.matches(self, cycle: Cycle) -> Bool {
  if @kind is some(kind) and kind_of(cycle.verdict) != kind { return false }
  if @source is some(source) { cycle.sources.has(source) } else { true }
}

pub fn find(history: [Cycle], search: Search) -> Page {
  candidates = if search.before is some(number) { history.first_items(number - 1) } else { history }
  var cycles = List<Cycle>()
  for at, cycle in reverse candidates {
    if cycles.size == page_size or candidates.size - at > max_examined {
      return Page { cycles, more_before: cycle.number + 1 }
    }

    if search.matches(cycle) { cycles.push(cycle) }
  }

  Page { cycles, more_before: none }
}
