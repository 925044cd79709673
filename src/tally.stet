// Keeps the totals for a report, as threads end.
import ./machine { Machine }
import ./report { ThreadRun }

pub data UnitTotals { threads: Int = 0, work: Int = 0, busy: Int = 0 }

pub type Tally {
  keeps_trace: Bool,
  pub readonly units: List<UnitTotals>,
  pub readonly longest: ThreadRun? = none,
  pub readonly trace: List<ThreadRun> = [],
}

pub fn Tally.new(machine: Machine) -> Tally {
  Tally { keeps_trace: machine.keeps_trace, units: List.filled(machine.units, UnitTotals {}) }
}

// Cores run ahead of the clock, so threads aren't recorded in any particular order.
pub fn Tally.record(edit self, run: ThreadRun) {
  edit totals = @units[run.unit]
  totals.threads += 1
  totals.work += run.work
  totals.busy += run.end - run.start
  if @longest is not some(longest) or outranks(run, longest) { @longest = run }
  if @keeps_trace { @trace.push(run) }
}

fn outranks(run: ThreadRun, other: ThreadRun) -> Bool {
  if run.work != other.work { run.work > other.work } else { run.id < other.id }
}
