import spawn { Code, Machine, Program, Report }

// Runs a program that needs no memory.
pub fn run_alone(program: Program, machine: Machine = Machine {}) -> Report {
  var memory = List<Int>()
  spawn.run(program, edit memory, machine)
}

// A master that launches count threads, each with its number in r1. They start in cycle 2.
pub fn launching(count: Int, block: Code) -> Code {
  var master = Code.new()
  master.set(:r31, count)
  master.spawn(:r1, :r31, block)
  master
}

pub fn each_machine() -> Machine {
  Machine { units: each(1, 3, 64), memory_cycles: each(1, 7), overlaps_loads: each(false, true) }
}
