// Programs that the tests, the scripts and the benchmark share.
import spawn { Code, Register }

// A master that sets r2 to count, sets any other registers in turn, and then spawns r2 threads,
// each with its number in r1. With no others to set, the threads start in cycle 2.
pub fn launching(count: Int, block: Code, others: [(Register, Int)] = []) -> Code {
  var master = Code.new()
  master.set(:r2, count)
  for (register, value) in others { master.set(register, value) }
  master.spawn(:r1, :r2, block)
  master
}

// Each thread counts itself in at word 0, and waits for all the others. That's a deadlock if there
// are more threads than units.
pub fn barrier(threads: Int) -> Code {
  var block = Code.new()
  block.fetch_add(:r4, :r3, :r0)
  block.label("w")
  block.fetch_add(:r4, :r0, :r0)
  block.jump_if_less(:r4, :r2, "w")
  launching(threads, block, [(:r3, 1)])
}

// Of a thousand threads, number 637 never leaves its loop, which is instructions 1 and 2.
pub fn one_stuck_thread() -> Code {
  var block = Code.new()
  block.set(:r4, 1)
  block.label("a")
  block.add(:r5, :r5, :r4)
  block.jump_if_equal(:r1, :r3, "a")
  launching(1000, block, [(:r3, 637)])
}

// Adds up the numbers from 1 to n, in r2. It takes 4n + 3 cycles.
pub fn triangle(n: Int) -> Code {
  var code = Code.new()
  code.set(:r1, n)
  code.label("again")
  code.jump_if_equal(:r1, :r0, "done")
  code.add(:r2, :r2, :r1)
  code.add_constant(:r1, :r1, -1)
  code.jump("again")
  code.label("done")
  code
}
