import spawn { Code, Machine, Program, Report }
import ./outcome { outcome }

// Runs a program that needs no memory.
pub fn run_alone(program: Program, machine: Machine = Machine {}) -> Report {
  var memory = List<Int>()
  spawn.run(program, edit memory, machine)
}

pub fn each_machine() -> Machine {
  Machine { units: each(1, 3, 64), memory_cycles: each(1, 7), overlaps_loads: each(false, true) }
}

pub type Setting = max_cycles | max_work

// How a run ended, and what it left in a memory of one word. If this setting stopped it, the text
// is just the place. Neither depends on a trace, or on looking for races.
pub fn ending(master: Code, machine: Machine, setting: Setting) -> (Text, Int) {
  either = Machine { ..machine, keeps_trace: each(false, true), finds_races: each(false, true) }
  ran = outcome(master, [0], either)
  limit = if setting is :max_cycles { Int(machine.max_cycles) } else { Int(machine.max_work) }
  text = ran.report.map(report => "{report.work} instructions in {report.cycles} cycles")
    else ran.failure.trim_prefix("the program didn't end within {setting.name}, which is {limit}: ")
  (text, ran.memory[0])
}
