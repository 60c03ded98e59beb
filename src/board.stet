// The board's way through each suspend, the sources that are pending, and the history of its
// cycles.
must not panic

// A controller's place in the order of priority, where 0 is the highest. Each controller is one
// source of interrupts.
pub type Source = u8

// Cycles count from 1, with no gaps.
pub type CycleNumber = Int where it >= 1

// The host starts entering suspend, finishes entering it, and resumes.
pub type Step = suspending | suspended | resumed

// A notice names its cycle, so that several controllers can report the same step, however late.
pub data Notice { step: Step, cycle: CycleNumber }

pub type Event = latched | cleared | notice(Notice)

// Whether the step in a notice has already been taken, is the next one, or has to wait for another.
pub type Timing = past | due | early

pub type Phase = awake | entering(began: Moment) | asleep(began: Moment)

pub type Verdict = wake(Source) | unknown_wake

pub data Cycle {
  number: CycleNumber,
  verdict: Verdict,
  sources: List<Source>,  // all that were pending at the resume
  began: Moment,
  ended: Moment,
}

pub type Board {
  pub readonly phase: Phase = :awake,
  pub readonly pending: Set<Source> = Set(),
  pub readonly history: List<Cycle> = [],
}
  // The history has each cycle once, in order.
  claim every at, cycle in @history { cycle.number == at + 1 }

pub fn Board.new() -> Board { Board {} }

// The cycle that's under way, or the next one if the board is awake.
pub fn Board.current_cycle(self) -> CycleNumber { @history.size + 1 }

// Returns none unless that cycle has its verdict.
pub fn Board.recorded(self, number: CycleNumber) -> read Cycle? { @history.get(number - 1) }

table timing_in_cycle(phase: Phase, step: Step) -> Timing {
  :awake       | :suspending => :due
  :awake       | _           => :early
  :entering(_) | :suspending => :past
  :entering(_) | :suspended  => :due
  :entering(_) | :resumed    => :early
  :asleep(_)   | :resumed    => :due
  :asleep(_)   | _           => :past
}

pub fn Board.timing(self, notice: Notice) -> Timing {
  current = @current_cycle()
  if notice.cycle < current { return :past }
  if notice.cycle == current { timing_in_cycle(@phase, notice.step) } else { :early }
}

spec fn completes_resume(board: Board, event: Event) -> Bool {
  board.phase is :asleep(_)
    and event is :notice(notice)
    and notice.step is :resumed
    and notice.cycle == board.history.size + 1
}

spec fn names_highest(verdict: Verdict, pending: Set<Source>) -> Bool {
  match verdict {
    :wake(reason) => pending.has(reason) and every other in pending { reason <= other }
    :unknown_wake => pending.is_empty()
  }
}

// Returns the cycle that this event gave a verdict, if any. A notice that isn't due does nothing.
pub fn Board.apply(edit self, source: Source, event: Event, now: Moment) -> Cycle? {
  // A resume gets a verdict, and nothing else does.
  claim (result is not none) == completes_resume(old self, event)

  // The verdict names the highest-priority source that was pending, and the next cycle starts
  // afresh.
  claim if result is some(cycle) {
    names_highest(cycle.verdict, old @pending) and @phase is :awake and @pending.is_empty()
  }

  // Each verdict is added to the history, which doesn't change in any other way.
  claim @history == if result is some(cycle) { old @history + [cycle] } else { old @history }

  // Until then, a source is pending from when it latches until it's cleared.
  claim if result is none {
    every other: Source {
      @pending.has(other)
        == if other == source and event is not :notice(_) {
          event is :latched
        } else {
          (old @pending).has(other)
        }
    }
  }

  match event {
    :latched => @pending.add(source)
    :cleared => @pending.swap_remove(source)
    :notice(notice) => if @timing(notice) is :due { return @take_next_step(now) }
  }

  none
}

fn Board.take_next_step(edit self, now: Moment) -> Cycle? {
  match @phase {
    :awake => @phase = :entering(now)
    :entering(began) => @phase = :asleep(began)
    :asleep(began) => return @wake(began, now)
  }

  none
}

fn Board.wake(edit self, began: Moment, now: Moment) -> Cycle {
  sources = @pending.keys().sorted()
  verdict: Verdict = if sources.first() is some(highest) { :wake(highest) } else { :unknown_wake }
  cycle = Cycle { number: @current_cycle(), verdict, sources, began, ended: now }
  @history.push(cycle)
  @pending = Set()
  @phase = :awake
  cycle
}
