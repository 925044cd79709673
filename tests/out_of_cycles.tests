// A run that reaches max_cycles has to say where it had got to.
import spawn { Code, Machine, Program, Unfinished }
import ./support/helpers { ending, run_alone }
import ./support/programs { launching, one_stuck_thread, triangle }

test "a run may take max_cycles, and no more" {
  program = Program.new(triangle(10))
  expect run_alone(program, Machine { max_cycles: 43 }).cycles == 43
  expect run_alone(program, Machine { max_cycles: 42 }) fails Unfinished {
    limit: :max_cycles(42),
    thread: none,
    position: 5,
  }
}

test "max_cycles stops an endless loop" {
  var code = Code.new()
  code.label("forever")
  code.jump("forever")
  expect run_alone(Program.new(code), Machine { max_cycles: 5000 }) fails Unfinished { .. }
}

test "the one thread of a thousand that's stuck is named" {
  (max_cycles, position) = each((10_000, 1), (10_001, 2))
  expect ending(one_stuck_thread(), Machine { max_cycles }, :max_cycles).0
    == "thread 637 of launch 0 was at instruction {position}"
}

// The threads run in cycles 2 to 6 and 7 to 11.
fn two_short_threads(max_cycles: Int) -> Text {
  var block = Code.new()
  for _ in 0..4 { block.set(:r3, 1) }
  ending(launching(2, block), Machine { units: 1, max_cycles }, :max_cycles).0
}

test two_short_threads {
  1  => "the master was at instruction 1"
  2  => "thread 0 of launch 0 was at instruction 0"
  4  => "thread 0 of launch 0 was at instruction 2"
  6  => "thread 0 of launch 0 was at instruction 4"
  7  => "thread 1 of launch 0 was at instruction 0"
  12 => "the master was at instruction 2"
  13 => "13 instructions in 13 cycles"
}

test "the master is named when only a store is left of its launch" {
  var block = Code.new()
  block.store(:r1, :r0)
  expect ending(launching(1, block), Machine { memory_cycles: 50, max_cycles: 20 }, :max_cycles).0
    == "the master was at instruction 2"
}

// The store is in cycle 2, so the load begins in cycle 52. The end is in cycle 102.
fn store_and_load_within_cycles(max_cycles: Int) -> Text {
  var block = Code.new()
  block.store(:r1, :r0)
  block.load(:r3, :r0)
  ending(launching(1, block), Machine { memory_cycles: 50, max_cycles }, :max_cycles).0
}

test store_and_load_within_cycles {
  3   => "thread 0 of launch 0 was at instruction 1"
  52  => "thread 0 of launch 0 was at instruction 1"
  53  => "thread 0 of launch 0 was at instruction 2"
  102 => "thread 0 of launch 0 was at instruction 2"
  103 => "the master was at instruction 2"
}

test "a core that's far ahead of the clock is stopped at the limit" {
  // From cycle 2, the thread spends 1,000 cycles on a loop or a load, and 3,000 on straight code.
  var block = Code.new()
  first_set = if each(false, true) {
    block.set(:r3, 499)
    block.label("again")
    block.add_constant(:r3, :r3, -1)
    block.jump_if_less(:r0, :r3, "again")
    block.set(:r3, 1)
    4
  } else {
    block.load(:r3, :r0)
    1
  }

  for _ in 0..3000 { block.set(:r3, 1) }
  sets_done = each(0, 1, 1500, 2999, 3000)
  expect ending(
    launching(1, block),
    Machine { memory_cycles: 1000, max_cycles: 1002 + sets_done },
    :max_cycles,
  ).0 == "thread 0 of launch 0 was at instruction {first_set + sets_done}"
}

test "a run can still be allowed far more cycles than the default" {
  var master = Code.new()
  master.load(:r3, :r0)
  slow = Machine { memory_cycles: (1 << 60) - 1 }
  expect ending(master, slow, :max_cycles).0 == "the master was at instruction 1"
  expect ending(master, Machine { ..slow, max_cycles: 1 << 60 }, :max_cycles).0
    == "2 instructions in {1 << 60} cycles"
}
