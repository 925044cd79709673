// Runs a trial on the processor and on the model, and expects the two to agree on everything.
import spawn { Fault, Machine, Program, Register, Unfinished }
import ../printing { expect_printed_in_place }
import ./builder { build }
import ./generator { Trial }
import ./model { Model }

pub type Ending = ended | ended_with_added_threads | faulted | ran_out

// Compares the trial with overlaps_loads on and off, and returns how it ended with that off.
pub fn compare(trial: Trial) -> Ending {
  _ = compare_on(trial, Machine { ..trial.machine, overlaps_loads: true })
  compare_on(trial, Machine { ..trial.machine, overlaps_loads: false })
}

fn compare_on(trial: Trial, machine: Machine) -> Ending {
  steps = trial.steps
  var memory = copy trial.memory
  var model = Model { memory }
  program = Program.new(build(steps))
  model.run(steps, machine) catch expected {
    match expected {
      Fault(fault) => {
        Fault { cause, thread, position, cycle } = fault
        expect spawn.run(program, edit memory, machine) fails Fault {
          cause,
          thread,
          position,
          cycle,
        }
      }
      Unfinished(stop) => {
        Unfinished { limit, thread, position } = stop
        expect spawn.run(program, edit memory, machine) fails Unfinished { limit, thread, position }
      }
    }

    expect memory == model.memory
    return if expected is Fault(_) { :faulted } else { :ran_out }
  }

  report = spawn.run(program, edit memory, machine)
  expect memory == model.memory
  expect Register.all.map(register => report.register(register)) == model.registers
  expect if machine.keeps_trace { report.trace == model.trace } else { report.trace.is_empty() }
  expect report.races == if machine.finds_races { some(model.race_groups()) } else { none }
  expect report.units == model.units
  expect report.cycles == model.cycles and report.master_cycles == model.master_cycles
  expect report.launches == model.launches and report.threads == model.trace.size
  expect report.master_work == model.master_work
  expect report.work == model.master_work + model.trace.sum(run => run.work)
  most_work = model.trace.map(run => run.work).max()
  longest = model.trace.first_where(run => run.work == most_work)
  expect report.longest_thread == longest
  expect_printed_in_place(report)
  if model.added_threads > 0 { :ended_with_added_threads } else { :ended }
}
