import spawn { Code, Fault, Machine, Program }
import ./support/helpers { each_machine }
import ./support/programs { launching }

// Each thread counts its own run, at size + its number. Then it loads a height from the queue at 0,
// and unless that's zero, adds some children that are one lower.
fn tree(children: Int, size: Int) -> Program {
  var block = Code.new()
  block.set(:r2, 1)
  block.fetch_add(:r3, :r2, :r1, size)
  block.load(:r3, :r1)
  block.jump_if_equal(:r3, :r0, "leaf")
  block.add_constant(:r3, :r3, -1)
  for _ in 0..children { block.add_thread(:r3, :r0) }
  block.label("leaf")
  Program.new(launching(1, block))
}

test "every added thread runs exactly once, with its own item" {
  size = 2047
  var memory = List.filled(2 * size, 0)
  memory[0] = 10
  expect spawn.run(tree(2, size), edit memory, each_machine()).threads == size
  expect memory[size..].all(runs => runs == 1)
  for height in 0..=10 {
    expect memory[..size].count(item => item == height) == 1024 >> height
  }
}

test "a launch goes on when its only running thread adds another and ends" {
  var memory = List.filled(200, 0)
  memory[0] = 99
  expect spawn.run(tree(1, 100), edit memory, each_machine()).threads == 100
  expect memory == List.filled_by(100, i => 99 - i) + List.filled(100, 1)
}

test "an added thread sees its parent's stores, but not its registers" {
  var block = Code.new(), memory = [0, 0, 0, -1, -1]
  block.jump_if_not_equal(:r1, :r0, "child")
  block.set(:r4, 42)
  block.store(:r4, :r0, 2)
  block.add_thread(:r4, :r0)
  block.end()
  block.label("child")
  block.load(:r3, :r0, 2)
  block.store(:r3, :r0, 3)
  block.store(:r4, :r0, 4)
  _ = spawn.run(Program.new(launching(1, block)), edit memory, each_machine())
  expect memory == [0, 42, 42, 42, 0]
}

test "an idle unit starts an added thread in the next cycle" {
  var block = Code.new(), memory = [0, 0]
  block.jump_if_not_equal(:r1, :r0, "child")
  block.add_thread(:r0, :r0)  // This is in cycle 3.
  block.end()
  block.label("child")
  block.divide(:r0, :r0, :r0)
  expect spawn.run(Program.new(launching(1, block)), edit memory, Machine {
    memory_cycles: 9,
  }) fails Fault { cause: :division_by_zero, cycle: 5, .. }
}

test "threads that multiply forever stop at the end of memory" {
  var block = Code.new(), memory = List.filled(1000, 0)
  block.add_thread(:r1, :r0)
  block.add_thread(:r1, :r0)
  expect spawn.run(Program.new(launching(1, block)), edit memory, each_machine()) fails Fault {
    cause: :outside_memory(1000),
    ..,
  }
}

test "the counter doesn't wrap around" {
  var block = Code.new(), memory = [0, 0]
  block.add_thread(:r1, :r0, 1 - Int.max_value())
  expect spawn.run(Program.new(launching(Int.max_value() - 1, block)), edit memory) fails Fault {
    cause: :counter_full,
    ..,
  }
}
