// Keeps the totals for a report, as threads end.
import ./faults { ThreadId }
import ./instructions { Instruction }
import ./machine { Machine }
import ./report { ThreadRun }

pub data UnitTotals { threads: Int = 0, work: Int = 0, busy: Int = 0 }

pub type Tally {
  keeps_trace: Bool,
  pub readonly units: List<UnitTotals>,
  pub readonly longest: ThreadRun? = none,
  pub readonly trace: List<ThreadRun> = [],
  // Every thread that has ended, whether or not a trace is kept.
  ended: ProofOnly<List<ThreadId>> = proof_only([]),
  // Every instruction that those threads executed.
  pub readonly executed: ProofOnly<List<Instruction>> = proof_only([]),
}
  claim if @keeps_trace { @ended == @trace.map(run => run.id) }

pub spec fn Tally.times_ended(self, id: ThreadId) -> Int { @ended.count(each => each == id) }

pub fn Tally.new(machine: Machine) -> Tally {
  Tally { keeps_trace: machine.keeps_trace, units: List.filled(machine.units, UnitTotals {}) }
}

// Cores run ahead of the clock, so threads aren't recorded in any particular order.
pub fn Tally.record(edit self, run: ThreadRun, executed: ProofOnly<List<Instruction>>) {
  claim @executed == old @executed + executed
  claim every id: ThreadId {
    @times_ended(id) == (old self).times_ended(id) + Int(id == run.id)
  }

  @ended = proof_only(@ended + [run.id])
  @executed = proof_only(@executed + executed)
  edit totals = @units[run.unit]
  totals.threads += 1
  totals.work += run.work
  totals.busy += run.end - run.start
  if @longest is not some(longest) or outranks(run, longest) { @longest = run }
  if @keeps_trace { @trace.push(run) }
}

fn outranks(run: ThreadRun, other: ThreadRun) -> Bool {
  if run.work != other.work { run.work > other.work } else { run.id < other.id }
}
