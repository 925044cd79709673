import spawn { Machine, Program, Report }

// Runs a program that needs no memory.
pub fn run_alone(program: Program, machine: Machine = Machine {}) -> Report {
  var memory = List<Int>()
  spawn.run(program, edit memory, machine)
}
