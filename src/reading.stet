// Reads a run's records for a roster, which may not be the one that they were saved with.
import ./board { Cycle, Source, Verdict }
import ./roster { Roster }
import ./saved { Damaged, Fact, Record, Run }

pub type Reader {
  roster: Roster,
  // the priority list of the records that are being read, and where each of those is in the roster
  pub readonly names: List<Text> = [],
  places: List<Source?> = [],
  pub readonly run: Run = Run {},
  left_out: Set<Text> = Set(),
}
  // A source's new place has the name that it was saved under.
  claim @places.size == @names.size and every at, name in @names {
    if @places[at] is some(place) {
      @roster.names.get(place) == name
    } else {
      not @roster.names.has(name)
    }
  }

// The controllers that have had a message accepted, but aren't in the roster.
pub data LeftOut { names: List<Text> }

pub LeftOut is Shown {
  fn text(self) -> LogLine {
    "--priority has to name each controller that this run has heard from, but lacks {@names.join(",")}"
  }
}

pub fn Reader.new(roster: Roster) -> Reader { Reader { roster } }

pub fn Reader.read(edit self, take record: Record) fails Damaged {
  claim never panics

  match take record {
    :priority(names) => {
      @places = names.map(name => @roster.find(name))
      @names = names
    }
    :facts(facts) => for fact in facts { @add(fact) }
  }
}

fn Reader.add(edit self, fact: Fact) fails Damaged {
  if fact is :controller(source, _)
      and @names.get(source) is some(name)
      and not @roster.names.has(name) {
    @left_out.add(name)
  }

  // After that the run is refused, and only the other names that are left out still matter.
  if @left_out.is_empty() { @run.add(renumber(fact, @places)) }
}

pub fn Reader.finish(take self) -> Run fails LeftOut {
  if not @left_out.is_empty() { fail LeftOut { names: @left_out.keys() } }
  take @run
}

spec fn moves(places: [Source?], was: Source, now: Source) -> Bool {
  was < places.size and places[was] == now
}

spec fn moves_each(places: [Source?], was: [Source], now: [Source]) -> Bool {
  was.size == now.size and every at, source in was { moves(places, source, now[at]) }
}

spec fn moves_verdict(places: [Source?], was: Verdict, now: Verdict) -> Bool {
  match was {
    :wake(source) => now is :wake(moved) and moves(places, source, moved)
    :abort(source) => now is :abort(moved) and moves(places, source, moved)
    :unknown_wake | :unknown_abort => now == was
  }
}

fn renumber(fact: Fact, places: [Source?]) -> Fact fails Damaged {
  // Only the sources' numbers change. A cycle's keep their order, whatever the priorities are now.
  claim if succeeds {
    match fact {
      :controller(source, was) =>
        result is :controller(moved, now) and now == was and moves(places, source, moved)
      :position(was, pending) =>
        result is :position(now, moved) and now == was and moves_each(places, pending, moved)
      :cycle(was) => result is :cycle(now)
        and (now.number, now.began, now.ended) == (was.number, was.began, was.ended)
        and moves_verdict(places, was.verdict, now.verdict)
        and moves_each(places, was.sources, now.sources)
    }
  }

  match fact {
    :controller(source, controller) => :controller(place_of(source, places), controller)
    :position(phase, pending) => :position(phase, places_of(pending, places))
    :cycle(cycle) => {
      verdict: Verdict = match cycle.verdict {
        :wake(source) => :wake(place_of(source, places))
        :abort(source) => :abort(place_of(source, places))
        :unknown_wake | :unknown_abort => cycle.verdict
      }

      :cycle(Cycle { ..cycle, verdict, sources: places_of(cycle.sources, places) })
    }
  }
}

fn place_of(source: Source, places: [Source?]) -> Source fails Damaged {
  some(some(place)) = places.get(source) else fail Damaged {}
  place
}

fn places_of(sources: [Source], places: [Source?]) -> List<Source> fails Damaged {
  sources.map(source => place_of(source, places))
}
