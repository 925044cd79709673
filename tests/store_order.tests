// Nobody misses an earlier store, even if it's still on its way when its core pauses in a long
// loop.
import spawn { Code, Machine, Program }
import ./support/programs { launching }

fn each_slow() -> Machine {
  Machine { memory_cycles: 5000, overlaps_loads: each(false, true) }
}

// Stores 7 in word 0, and then loops for about this many cycles. A core pauses once it's 1,024
// ahead of the clock.
fn store_and_loop(edit code: Code, cycles: Int) {
  code.set(:r2, 7)
  code.store(:r2, :r0)
  code.set(:r3, cycles / 2)
  code.label("again")
  code.add_constant(:r3, :r3, -1)
  code.jump_if_less(:r0, :r3, "again")
}

fn each_delay() -> Int { each(2, 1020, 1024, 1200, 4000, 4998, 6000) }

// Copies word 0 to word 1.
fn copy_word(edit code: Code) {
  if each(true, false) { code.load(:r4, :r0) } else { code.fetch_add(:r4, :r0, :r0) }
  code.store(:r4, :r0, 1)
}

test "the master or a thread sees its own store after a loop" {
  var code = Code.new(), memory = [0, 0]
  store_and_loop(edit code, each_delay())
  copy_word(edit code)
  _ = spawn.run(Program.new(each(code, launching(1, code))), edit memory, each_slow())
  expect memory == [7, 7]
}

test "a thread sees what the master stored before a loop" {
  var block = Code.new(), master = Code.new(), memory = [0, 0]
  copy_word(edit block)
  store_and_loop(edit master, each_delay())
  master.set(:r5, 1)
  master.spawn(:r1, :r5, block)
  _ = spawn.run(Program.new(master), edit memory, each_slow())
  expect memory == [7, 7]
}

test "an added thread sees what its parent stored before a loop" {
  var block = Code.new(), memory = [0, 0, 0]
  block.jump_if_not_equal(:r1, :r0, "child")
  store_and_loop(edit block, each_delay())
  block.add_thread(:r0, :r0, 1)
  block.end()
  block.label("child")
  copy_word(edit block)
  _ = spawn.run(Program.new(launching(1, block)), edit memory, each_slow())
  expect memory == [7, 7, 0]
}

test "a program doesn't end before a store that came before a loop has landed" {
  var code = Code.new(), memory = [0]
  store_and_loop(edit code, each_delay())
  _ = spawn.run(Program.new(each(code, launching(1, code))), edit memory, each_slow())
  expect memory == [7]
}
