// The board's way through each suspend, the sources that are pending, and the history of its
// cycles.
must not panic

// A controller's place in the order of priority, where 0 is the highest. Each controller is one
// source of interrupts.
pub type Source = u8

// Cycles count from 1, with no gaps.
pub type CycleNumber = Int where it >= 1

// The host starts entering suspend, finishes entering it, and resumes. Or it cancels, and leaves
// entry without sleeping.
pub type Step = suspending | suspended | resumed | cancelled

// A notice names its cycle, so that several controllers can report the same step, however late.
pub data Notice { step: Step, cycle: CycleNumber }

pub type Event = latched | cleared | notice(Notice)

// Whether the step in a notice has already been taken, is the next one, or has to wait for another.
pub type Timing = past | due | early

// While it's `aborting`, the cycle has its verdict, but the host hasn't yet said that it has left
// suspend entry. A source that latches then belongs to the same abort.
pub type Phase = awake | entering(began: Moment) | aborting | asleep(began: Moment)

pub type Verdict = wake(Source) | unknown_wake | abort(Source) | unknown_abort

pub data Cycle {
  number: CycleNumber,
  verdict: Verdict,
  sources: List<Source>,  // all that were pending at the resume, or that latched during the entry
  began: Moment,
  ended: Moment,
}

pub type Board {
  pub readonly phase: Phase = :awake,
  pub readonly pending: Set<Source> = Set(),
  pub readonly history: List<Cycle> = [],
}
  // The history has each cycle once, in order.
  claim every at, cycle in @history { cycle.number == at + 1 }
  claim if @phase is :aborting { @history.last()?.verdict is some(:abort(_)) }

  // A search by source finds every cycle that it woke or aborted, and never an unknown one.
  claim every cycle in @history { lists_its_reason(cycle) }

  // No method, even one that's added later, drops a cycle or changes its verdict or its times.
  claim every method { keeps_outcomes(old @history, @history) }

pub spec fn keeps_outcomes(was: [Cycle], now: [Cycle]) -> Bool {
  was.size <= now.size and every at, cycle in was { is_same_outcome(cycle, now[at]) }
}

spec fn lists_its_reason(cycle: Cycle) -> Bool {
  match cycle.verdict {
    :wake(source) | :abort(source) => cycle.sources.first() == source
    :unknown_wake | :unknown_abort => cycle.sources.is_empty()
  }
}

pub fn Board.new() -> Board { Board {} }

// Returns none if no board could be in that state.
pub fn Board.restore(phase: Phase, take pending: Set<Source>, take history: List<Cycle>) -> Board? {
  claim if result is some(board) {
    board.phase == phase and board.pending == pending and board.history == history
  }

  // Whatever a board was in can be restored.
  claim every board: Board {
    if board.phase == phase and board.history == history { result is not none }
  }

  if phase is :aborting and history.last()?.verdict is not some(:abort(_)) { return none }
  for at, cycle in history {
    reason: Source? = if cycle.verdict is :wake(source) | :abort(source) { source } else { none }
    if cycle.number != at + 1 or cycle.sources.first() != reason { return none }
  }

  Board { phase, pending, history }
}

// The cycle that's under way, or the next one if the board is awake.
pub fn Board.current_cycle(self) -> CycleNumber {
  if @phase is :aborting { @history.size } else { @history.size + 1 }
}

// Returns none unless that cycle has its verdict.
pub fn Board.recorded(self, number: CycleNumber) -> read Cycle? { @history.get(number - 1) }

table timing_in_cycle(phase: Phase, step: Step) -> Timing {
  :awake       | :suspending => :due
  :awake       | _           => :early
  :entering(_) | :suspending => :past
  :entering(_) | :suspended  => :due
  :entering(_) | :resumed    => :early
  :entering(_) | :cancelled  => :due
  :aborting    | :suspending => :past
  :aborting    | _           => :due
  :asleep(_)   | :resumed    => :due
  :asleep(_)   | _           => :past
}

// Whether the event starts the host's next attempt to suspend.
pub spec fn begins_cycle(board: Board, event: Event) -> Bool {
  board.phase is :awake | :aborting and announces(event, :suspending, board.history.size + 1)
}

// Whether the event is a next step of the cycle that's under way.
pub spec fn continues_cycle(board: Board, event: Event) -> Bool {
  decided = board.history.size
  match board.phase {
    :awake => false
    :entering(_) => leaves_entry(event, decided + 1)
    :asleep(_) => announces(event, :resumed, decided + 1)
    :aborting => leaves_entry(event, decided) or announces(event, :resumed, decided)
  }
}

// Whether the notice skips a step or a cycle.
pub spec fn skips_ahead(board: Board, notice: Notice) -> Bool {
  skips_a_step = match board.phase {
    :awake | :aborting => notice.step is not :suspending
    :entering(_) => notice.step is :resumed
    :asleep(_) => false
  }

  undecided = board.history.size + 1
  notice.cycle > undecided or (notice.cycle == undecided and skips_a_step)
}

pub fn Board.timing(self, notice: Notice) -> Timing {
  claim (result is :due)
    == (begins_cycle(self, :notice(notice)) or continues_cycle(self, :notice(notice)))
  claim (result is :early) == skips_ahead(self, notice)

  current = @current_cycle()
  if notice.cycle < current { return :past }
  if notice.cycle == current { return timing_in_cycle(@phase, notice.step) }

  // A host that's told of an abort may go straight on to its next attempt.
  is_retry = @phase is :aborting and notice.step is :suspending and notice.cycle - 1 == current
  if is_retry { :due } else { :early }
}

pub spec fn announces(event: Event, step: Step, cycle: Int) -> Bool {
  event is :notice(notice) and notice.step == step and notice.cycle == cycle
}

spec fn leaves_entry(event: Event, cycle: Int) -> Bool {
  announces(event, :suspended, cycle) or announces(event, :cancelled, cycle)
}

// Whether the notice says that the host is past that cycle's entry.
pub spec fn has_moved_on(notice: Notice, cycle: Int) -> Bool {
  notice.cycle > cycle or (notice.cycle == cycle and notice.step is not :suspending)
}

spec fn is_in_entry(board: Board) -> Bool { board.phase is :entering(_) | :aborting }

pub spec fn is_in_entry_of(board: Board, cycle: Int) -> Bool {
  match board.phase {
    :entering(_) => cycle == board.history.size + 1
    :aborting => cycle == board.history.size
    :awake | :asleep(_) => false
  }
}

pub spec fn names_highest(verdict: Verdict, pending: Set<Source>) -> Bool {
  match verdict {
    :wake(reason) => pending.has(reason) and every other in pending { reason <= other }
    :unknown_wake => pending.is_empty()
    :abort(_) | :unknown_abort => false
  }
}

spec fn lists_by_priority(sources: [Source], pending: Set<Source>) -> Bool {
  (every source in pending { sources.has(source) })
    and (every source in sources { pending.has(source) })
    and every at in 1..sources.size { sources[at - 1] < sources[at] }
}

// Whether two records of a cycle differ at most in their sources.
spec fn is_same_outcome(was: Cycle, now: Cycle) -> Bool {
  now.number == was.number
    and now.verdict == was.verdict
    and now.began == was.began
    and now.ended == was.ended
}

spec fn gains_source(was: Cycle, now: Cycle, source: Source) -> Bool {
  is_same_outcome(was, now)
    and now.sources == if was.sources.has(source) { was.sources } else { was.sources + [source] }
}

// Returns the cycle that this event gave a verdict, if any. A notice that isn't due does nothing.
pub fn Board.apply(edit self, source: Source, event: Event, now: Moment) -> Cycle? {
  spec next = (old @history).size + 1
  spec resumes = old @phase is :asleep(_) and announces(event, :resumed, next)
  spec aborts = old @phase is :entering(_) and event is :latched
  spec cancels = old @phase is :entering(_) and announces(event, :cancelled, next)

  // A resume gets a verdict, and so does the first latch or cancel during entry, but nothing else.
  claim (result is not none) == (resumes or aborts or cancels)
  claim if aborts { result is some(cycle) and cycle.verdict == :abort(source) }
  claim if cancels {
    result is some(cycle) and cycle.verdict is :unknown_abort and @phase is :awake
  }

  // A resume names the highest-priority source that was pending, and the next cycle starts afresh.
  claim if resumes {
    result is some(cycle)
      and names_highest(cycle.verdict, old @pending)
      and @phase is :awake
      and @pending.is_empty()
  }

  // A wake's sources are exactly those that were pending, each once, in order of priority.
  claim if resumes and result is some(cycle) { lists_by_priority(cycle.sources, old @pending) }

  // An abort's sources are just those that latched during its entry: the first one here, and any
  // others by the last claim below.
  claim if aborts and result is some(cycle) { cycle.sources == [source] }

  // Entry begins with the host's notice, and lasts until it announces a later step of that cycle.
  spec current = if old @phase is :aborting { next - 1 } else { next }
  spec begins_entry = begins_cycle(old self, event)
  spec ends_entry = leaves_entry(event, current)
    or (old @phase is :aborting and announces(event, :resumed, current))

  claim if begins_entry { @phase == :entering(now) }
  claim is_in_entry(self) == (begins_entry or (is_in_entry(old self) and not ends_entry))

  // Only the host's notice puts the board in a cycle's entry, and it's never still there once the
  // host has left.
  claim every number: Int {
    if is_in_entry_of(self, number) {
      (is_in_entry_of(old self, number) or announces(event, :suspending, number))
        and not leaves_entry(event, number)
    }
  }

  // No source is blamed for an abort except by its own latch, during that cycle's entry.
  claim every at, cycle in @history {
    every blamed in cycle.sources {
      cycle.verdict is :wake(_)
        or ((old @history).get(at) is some(was) and was.sources.has(blamed))
        or (blamed == source and event is :latched and is_in_entry_of(old self, cycle.number))
    }
  }

  // An abort is unknown only if the host cancelled an entry that no latch had aborted.
  claim if result is some(cycle) and cycle.verdict is :unknown_abort {
    announces(event, :cancelled, cycle.number) and old @phase is :entering(_)
  }

  // A notice that has passed, or is early, changes nothing.
  claim if event is :notice(_) and not begins_entry and not continues_cycle(old self, event) {
    identical(self, old self)
  }

  // The board is asleep from when it finishes an entry that had no latch until its resume.
  claim (@phase is :asleep(_))
    == if old @phase is :asleep(_) {
      not resumes
    } else {
      old @phase is :entering(_) and announces(event, :suspended, next)
    }

  // A cycle lasts from the start of its entry until its verdict.
  claim if old @phase is :entering(began) | :asleep(began) {
    if result is some(cycle) {
      cycle.began == began and cycle.ended == now
    } else {
      @phase is :entering(kept) | :asleep(kept) and kept == began
    }
  }

  // Every latch during entry is recorded in an abort.
  claim if is_in_entry(old self) and event is :latched {
    @history.last() is some(cycle) and cycle.verdict is :abort(_) and cycle.sources.has(source)
  }

  // Only a latch outside entry makes a source pending, so no other can become a wake reason. It
  // stays pending until its controller's next report or a resume.
  claim if not resumes {
    every other: Source {
      @pending.has(other)
        == if other == source and event is not :notice(_) {
          event is :latched and not is_in_entry(old self)
        } else {
          (old @pending).has(other)
        }
    }
  }

  // Each verdict is added to the history. The only other change is a further source for an abort.
  claim if result is some(cycle) {
    @history == old @history + [cycle]
  } else if old @phase is :aborting and event is :latched {
    @history.size == next - 1 and every at, was in old @history {
      if was.number == current {
        gains_source(was, @history[at], source)
      } else {
        @history[at] == was
      }
    }
  } else {
    @history == old @history
  }

  match event {
    :latched => return @latch(source, now)
    :cleared => @pending.swap_remove(source)
    :notice(notice) => if @timing(notice) is :due { return @take_step(notice.step, now) }
  }

  none
}

// The board and the verdict that `apply` leaves. It's for claims, which can't make a call that
// edits.
pub fn Board.after(self, source: Source, event: Event, now: Moment) -> (Board, Cycle?) {
  var board = copy self
  decided = board.apply(source, event, now)
  (board, decided)
}

// For a host that has gone on to its next attempt, when that cycle can't begin. Returns whether
// there was an abort to end.
pub fn Board.end_abort(edit self) -> Bool {
  if @phase is not :aborting { return false }
  @phase = :awake
  true
}

fn Board.latch(edit self, source: Source, now: Moment) -> Cycle? {
  match @phase {
    :awake | :asleep(_) => @pending.add(source)
    :entering(began) => return @abort(source, began, now)
    :aborting => {
      @pending.swap_remove(source)
      @history[@history.size - 1].sources.push_unique(source)
    }
  }

  none
}

// The step has to be due.
fn Board.take_step(edit self, step: Step, now: Moment) -> Cycle? {
  match @phase {
    :awake => @phase = :entering(now)
    :entering(began) if step is :cancelled => return @cancel(began, now)
    :entering(began) => @phase = :asleep(began)
    :aborting => @phase = if step is :suspending { :entering(now) } else { :awake }
    :asleep(began) => return @wake(began, now)
  }

  none
}

fn Board.abort(edit self, source: Source, began: Moment, now: Moment) -> Cycle {
  cycle = Cycle {
    number: @history.size + 1,
    verdict: :abort(source),
    sources: [source],
    began,
    ended: now,
  }

  @history.push(cycle)
  @pending.swap_remove(source)
  @phase = :aborting
  cycle
}

fn Board.cancel(edit self, began: Moment, now: Moment) -> Cycle {
  cycle = Cycle {
    number: @history.size + 1,
    verdict: :unknown_abort,
    sources: [],
    began,
    ended: now,
  }

  @history.push(cycle)
  @phase = :awake
  cycle
}

fn Board.wake(edit self, began: Moment, now: Moment) -> Cycle {
  sources = @pending.keys().sorted()
  verdict: Verdict = if sources.first() is some(highest) { :wake(highest) } else { :unknown_wake }
  cycle = Cycle { number: @history.size + 1, verdict, sources, began, ended: now }
  @history.push(cycle)
  @pending = Set()
  @phase = :awake
  cycle
}
