// Simulates a processor that launches thousands of tiny numbered threads with one instruction.

pub module

import ./src/code
import ./src/faults
import ./src/instructions
import ./src/machine as machines
import ./src/master
import ./src/program as programs
import ./src/report

pub type Register = instructions.Register
pub type Code = code.Code
pub type Program = programs.Program
pub type BuildError = programs.BuildError
pub type Machine = machines.Machine
pub type Cycles = machines.Cycles
pub type Report = report.Report
pub type Fault = faults.Fault
pub type Cause = faults.Cause
pub type OutOfCycles = faults.OutOfCycles

// Runs a program. The master's registers start at zero.
pub fn run(program: Program, machine: Machine = Machine {}) -> Report fails Fault | OutOfCycles {
  master.run(program, machine)
}
