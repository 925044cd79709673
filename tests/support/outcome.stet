// Runs a program for a test or a script, and keeps all that it gave, even if it failed.
import spawn { Code, Machine, Program, Report }

// It has a report if the run succeeded, and otherwise the failure's message.
pub data Outcome { report: Report? = none, failure: Text = "", memory: List<Int> }

pub fn outcome(master: Code, take memory: List<Int>, machine: Machine = Machine {}) -> Outcome {
  program = Program.new(master)
  report = spawn.run(program, edit memory, machine) catch failure {
    return Outcome { failure: "{failure}", memory }
  }

  Outcome { report, memory }
}

// The report or the failure, as it prints.
pub fn Outcome.text(self) -> Text { @report.map(report => "{report}") else @failure }

pub fn Outcome.cycles(self) -> Int? { @report?.cycles }
