// Keeps the totals for a report, as threads end.
import ./faults { Cause, ThreadId }
import ./instructions { Instruction }
import ./machine { Machine }
import ./report { ThreadRun, are_totals, is_longest, never_overlap }

pub data UnitTotals {
  threads: Int = 0,
  work: Int = 0,
  busy: Int = 0,
  // The cycle in which its latest thread ended.
  free_at: ProofOnly<Int> = proof_only(0),
}

pub type Tally {
  pub readonly keeps_trace: Bool,
  // Whether max_traced_threads applies, and how many threads have ended and count toward it.
  pub readonly limits_threads: Bool,
  pub readonly max_traced_threads: Size,
  counted: Int = 0,
  // The instructions that the threads which have ended executed. The count stops at the highest
  // Int, which is far above any max_work.
  pub readonly work: Int = 0,
  pub readonly units: List<UnitTotals>,
  pub readonly longest: ThreadRun? = none,
  pub readonly trace: List<ThreadRun> = [],
  // Every thread that has ended, whether or not a trace is kept.
  pub readonly ended: ProofOnly<List<ThreadRun>> = proof_only([]),
  // Every instruction that those threads executed.
  pub readonly executed: ProofOnly<List<Instruction>> = proof_only([]),
}
  claim if @keeps_trace { @trace == @ended } else { @trace.is_empty() }
  claim if @limits_threads { @counted == @ended.size <= @max_traced_threads }
  claim @trace.size <= @max_traced_threads and (@limits_threads or not @keeps_trace)
  // The totals are those of the threads that have ended.
  claim is_longest(@longest, @ended) and never_overlap(@ended)
  claim every run in @ended {
    0 <= run.unit < @units.size and run.end <= @units[run.unit].free_at
  }
  claim every index, unit in @units {
    are_totals(unit.threads, unit.work, unit.busy, index, @ended)
  }
  claim every unit in @units { 0 <= unit.threads <= unit.work <= unit.busy <= unit.free_at }
  claim @units.sum(unit => unit.threads) == @ended.size
  // Each of their instructions counts once.
  claim @units.sum(unit => unit.work) == @executed.size
  claim @ended.sum(run => run.work) == @executed.size
  claim @work == min(@executed.size, Int.max_value())

pub spec fn Tally.times_ended(self, id: ThreadId) -> Int { @ended.count(run => run.id == id) }

// Whether every thread that had ended by then is still counted.
pub spec fn Tally.has_all_of(self, earlier: Tally) -> Bool {
  every id: ThreadId { @times_ended(id) >= earlier.times_ended(id) }
}

// Whether it still has the settings and the number of units that it had then.
pub spec fn Tally.has_settings_of(self, earlier: Tally) -> Bool {
  @keeps_trace == earlier.keeps_trace
    and @limits_threads == earlier.limits_threads
    and @max_traced_threads == earlier.max_traced_threads
    and @units.size == earlier.units.size
}

pub fn Tally.new(machine: Machine) -> Tally {
  Tally {
    keeps_trace: machine.keeps_trace,
    limits_threads: machine.keeps_trace or machine.finds_races,
    max_traced_threads: machine.max_traced_threads,
    units: List.filled(machine.units, UnitTotals {}),
  }
}

// The most threads that the next launch may have.
pub fn Tally.room(self) -> Int {
  claim result == if @limits_threads { @max_traced_threads - @ended.size } else { Int.max_value() }

  if @limits_threads { @max_traced_threads - @counted } else { Int.max_value() }
}

// What's wrong with asking for more threads than there's room for.
pub fn Tally.lack_of_room(self) -> Cause {
  if @limits_threads { :trace_full(@max_traced_threads) } else { :counter_full }
}

// Cores run ahead of the clock, so threads aren't recorded in any particular order.
pub fn Tally.record(edit self, run: ThreadRun, executed: ProofOnly<List<Instruction>>) {
  proved require 0 <= run.unit < @units.size and @units[run.unit].free_at <= run.start
  proved require run.work == executed.size and 1 <= run.work <= run.end - run.start
  proved require @room() > 0

  claim @executed == old @executed + executed and @ended == old @ended + [run]
  claim every id: ThreadId {
    @times_ended(id) == (old self).times_ended(id) + Int(id == run.id)
  }

  claim @units.size == old @units.size
  claim every index, unit in @units {
    unit.free_at == if index == run.unit { run.end } else { (old @units)[index].free_at }
  }

  @ended = proof_only(@ended + [run])
  @executed = proof_only(@executed + executed)
  @work = @work.saturating_add(run.work)
  edit totals = @units[run.unit]
  totals.free_at = proof_only(run.end)
  totals.threads += 1
  totals.work += run.work
  totals.busy += run.end - run.start
  if @longest is not some(longest) or outranks(run, longest) { @longest = run }
  if @limits_threads {
    @counted += 1
    if @keeps_trace { @trace.push(run) }
  }
}

fn outranks(run: ThreadRun, other: ThreadRun) -> Bool {
  if run.work != other.work { run.work > other.work } else { run.id < other.id }
}
