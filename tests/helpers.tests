import spawn { Machine, Program, Report }

// Runs a program that needs no memory.
pub fn run_alone(program: Program, machine: Machine = Machine {}) -> Report {
  var memory = List<Int>()
  spawn.run(program, edit memory, machine)
}

pub fn each_machine() -> Machine {
  Machine { units: each(1, 3, 64), memory_cycles: each(1, 7), overlaps_loads: each(false, true) }
}
