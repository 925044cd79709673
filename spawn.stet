// Simulates a processor that launches thousands of tiny numbered threads with one instruction.

pub module

import ./src/code
import ./src/faults
import ./src/instructions
import ./src/master
import ./src/report

pub type Register = instructions.Register
pub type Code = code.Code
pub type Program = code.Program
pub type Report = report.Report
pub type Fault = faults.Fault
pub type Cause = faults.Cause

// Runs a program. The master's registers start at zero.
pub fn run(program: Program) -> Report fails Fault { master.run(program) }
