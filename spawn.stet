// Simulates a processor that launches thousands of tiny numbered threads with one instruction.

pub module

must only panic explicitly

import ./src/code
import ./src/faults
import ./src/instructions
import ./src/machine as machines
import ./src/master
import ./src/program as programs
import ./src/races
import ./src/report

pub type Register = instructions.Register
pub type Code = code.Code
pub type Program = programs.Program
pub type BuildError = programs.BuildError
pub type Mistake = programs.Mistake
pub type Machine = machines.Machine
pub type Cycles = machines.Cycles
pub type Work = machines.Work
pub type UnitCount = machines.UnitCount
pub type Report = report.Report
pub type UnitReport = report.UnitReport
pub type ThreadRun = report.ThreadRun
pub type RaceGroup = races.RaceGroup
pub type Race = races.Race
pub type Access = races.Access
pub type AccessKind = races.AccessKind
pub type ThreadId = faults.ThreadId
pub type Fault = faults.Fault
pub type Cause = faults.Cause
pub type Unfinished = faults.Unfinished
pub type Limit = faults.Limit

// Runs a program on a memory of words. The master's registers start at zero. If the run fails,
// memory has the stores that had landed by then.
pub fn run(program: Program, edit memory: [Int], machine: Machine = Machine {}) -> Report
    fails Fault | Unfinished {
  // No program can crash its importer, short of executing 2^63 instructions, or outlast max_cycles.
  claim never panics except [master.total]
  claim terminates

  claim if succeeds { result.adds_up() and result.units.size == machine.units }
  claim if succeeds {
    result.cycles <= machine.max_cycles and result.work <= machine.max_work
  }

  claim if succeeds and machine.keeps_trace { result.summarizes(result.trace) }
  claim if succeeds { result.trace.size <= machine.max_traced_threads }
  claim if succeeds { (result.races is not none) == machine.finds_races }

  master.run(program, edit memory, machine)
}
