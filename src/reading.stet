// Reads a run's records for a roster, which may not be the one that they were saved with.
import system
import ./board { Cycle, Source, Verdict }
import ./roster { Roster, max_retired }
import ./saved { Damaged, Fact, Record, Run }

// The names in a `priority` or `roster` record, where the retired follow those on the board.
pub type SavedRoster { names: List<Text>, on_board_count: Size } where on_board_count <= names.size

// A run is fresh until its first roster has been saved.
pub type Origin = fresh | kept(SavedRoster)

pub type Reader {
  // Each controller that's left out joins this as retired, since only the last records can say
  // whether it may be.
  roster: Roster,
  left_out: Set<Text> = Set(),
  // the roster of the records that are being read, and where each of its names is in the new one
  pub readonly origin: Origin = :fresh,
  places: List<Source?> = [],
  pub readonly run: Run = Run {},
}
  // A source's new place has the name that it was saved under.
  claim @places.size == @origin.names().size and every at, name in @origin.names() {
    if @places[at] is some(place) {
      @roster.names.get(place) == name
    } else {
      not @roster.names.has(name)
    }
  }

  // Nothing that was saved changes who's on the board.
  claim every method { @roster.priority() == (old @roster).priority() }

// Why the run can't go on without the controllers that the priority list leaves out.
pub type LeftOut = not_retired(List<Text>) | too_many_retired(Size)

pub LeftOut is Shown {
  fn text(self) -> LogLine {
    match self {
      :not_retired(names) => {
        list = system.unquoted_line(names.join(","))  // Plain text would be cut at 1,000 bytes.
        "--priority has to name each controller that this run has heard from and hasn't retired, but lacks {list}"
      }
      :too_many_retired(count) =>
        "--retire would leave {count} controllers retired, and only {max_retired} can be"
    }
  }
}

pub fn SavedRoster.matches(self, roster: Roster) -> Bool {
  @names == roster.names and @on_board_count == roster.on_board_count
}

fn Origin.names(self) -> [Text] {
  match self {
    :fresh => []
    :kept(saved) => saved.names
  }
}

pub fn Reader.new(roster: Roster) -> Reader { Reader { roster } }

pub fn Reader.read(edit self, record: Record) fails Damaged {
  claim never panics

  match record {
    :priority(names) => @change_names(names, retired: [])
    :roster(priority, retired) => @change_names(priority, retired)
    :facts(facts) => for fact in facts { @add(fact) }
  }
}

spec fn is_named_in(names: [Text], roster: Roster, source: Source) -> Bool {
  source < roster.names.size and names.has(roster.names[source])
}

fn Reader.change_names(edit self, priority: [Text], retired: [Text]) {
  // Reading that controllers were retired changes nothing but that they aren't pending.
  claim identical(@run, Run { ..old @run, pending: @run.pending })
  claim every source: Source {
    @run.pending.has(source)
      == ((old @run).pending.has(source) and not is_named_in(retired, @roster, source))
  }

  @origin = :kept(SavedRoster { names: priority + retired, on_board_count: priority.size })
  @places = find_each(@roster, @origin.names())

  // This is why a controller that has been brought back isn't pending.
  for name in retired {
    if @roster.find(name) is some(source) { @run.pending.swap_remove(source) }
  }
}

fn find_each(roster: Roster, names: [Text]) -> List<Source?> {
  names.map(name => roster.find(name))
}

fn Reader.add(edit self, fact: Fact) fails Damaged {
  if fact is :controller(source, _)
      and @origin.names().get(source) is some(name)
      and @places[source] is none {
    @left_out.add(name)
    if @roster.add_retired(name) is not none { @places = find_each(@roster, @origin.names()) }
  }

  // After that the run is refused, and only the other names that are left out still matter.
  if @left_out.size <= max_retired { @run.add(renumber(fact, @places)) }
}

fn Reader.was_retired(self, name: Text) -> Bool {
  @origin is :kept(saved) and saved.names[saved.on_board_count..].has(name)
}

// Returns the run, and a roster in which each controller that was left out is retired. Those that
// weren't already have to be in `retiring`.
pub fn Reader.finish(take self, retiring: Set<Text>) -> (Roster, Run) fails LeftOut {
  claim succeeds
    == (@left_out.size <= 128
      and every name in @left_out { retiring.has(name) or @was_retired(name) })

  // Retiring decides no cycle, and moves no address. Only the retired stop being pending.
  claim if succeeds {
    identical(result.0, @roster)
      and identical(result.1, Run { ..@run, pending: result.1.pending })
      and every source: Source {
        result.1.pending.has(source)
          == (@run.pending.has(source) and source < @roster.on_board_count)
      }
  }

  missing = @left_out.keys().filter(name => not retiring.has(name) and not @was_retired(name))
  if not missing.is_empty() { fail :not_retired(missing) }
  if @left_out.size > max_retired { fail :too_many_retired(@left_out.size) }

  Reader { roster, run: so_far, .. } = take self
  var run = so_far
  run.pending.retain(source => roster.is_on_board(source))
  (roster, run)
}

spec fn moves(places: [Source?], was: Source, now: Source) -> Bool {
  was < places.size and places[was] == now
}

spec fn moves_each(places: [Source?], was: [Source], now: [Source]) -> Bool {
  was.size == now.size and every at, source in was { moves(places, source, now[at]) }
}

spec fn moves_verdict(places: [Source?], was: Verdict, now: Verdict) -> Bool {
  match was {
    :wake(source) => now is :wake(moved) and moves(places, source, moved)
    :abort(source) => now is :abort(moved) and moves(places, source, moved)
    :unknown_wake | :unknown_abort => now == was
  }
}

fn renumber(fact: Fact, places: [Source?]) -> Fact fails Damaged {
  // Only the sources' numbers change. A cycle's keep their order, whatever the priorities are now.
  claim if succeeds {
    match fact {
      :controller(source, was) =>
        result is :controller(moved, now) and now == was and moves(places, source, moved)
      :position(was, pending) =>
        result is :position(now, moved) and now == was and moves_each(places, pending, moved)
      :cycle(was) => result is :cycle(now)
        and (now.number, now.began, now.ended) == (was.number, was.began, was.ended)
        and moves_verdict(places, was.verdict, now.verdict)
        and moves_each(places, was.sources, now.sources)
    }
  }

  match fact {
    :controller(source, controller) => :controller(place_of(source, places), controller)
    :position(phase, pending) => :position(phase, places_of(pending, places))
    :cycle(cycle) => {
      verdict: Verdict = match cycle.verdict {
        :wake(source) => :wake(place_of(source, places))
        :abort(source) => :abort(place_of(source, places))
        :unknown_wake | :unknown_abort => cycle.verdict
      }

      :cycle(Cycle { ..cycle, verdict, sources: places_of(cycle.sources, places) })
    }
  }
}

fn place_of(source: Source, places: [Source?]) -> Source fails Damaged {
  some(some(place)) = places.get(source) else fail Damaged {}
  place
}

fn places_of(sources: [Source], places: [Source?]) -> List<Source> fails Damaged {
  sources.map(source => place_of(source, places))
}
