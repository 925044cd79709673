// A wide machine has to stop a deadlock soon, and not slow a run that's within max_work.
import spawn { Code, Machine }
import /tests/support/lesson { Expected, Lesson, deadlock, run_lessons }
import /tests/support/programs { launching }

const most_units = 1_048_576

fn main() -> u8 {
  // slow/deadlock.stet has the default max_work.
  stuck = deadlock(40_000_000, cpu: 30s)
  run_lessons([stuck, unit_for_each(), long_master(), straggler(), late_child()])
}

// A lesson that should end in this many cycles.
fn lasting(cycles: Int, name: Str, master: Code, machine: Machine) -> Lesson {
  expected = Expected.report_starts_with("time            {cycles.with_commas()} cycles")
  Lesson { name, master, words: 2, machine, cpu: 30s, megabytes: 1024, expected }
}

// Takes two instructions for each that r3 counts down.
fn count_down(edit code: Code) {
  code.label("a")
  code.add_constant(:r3, :r3, -1)
  code.jump_if_less(:r0, :r3, "a")
}

fn unit_for_each() -> Lesson {
  var block = Code.new()
  block.jump_if_less(:r1, :r3, "e")
  block.set(:r4, 1)
  block.label("e")
  var master = launching(1001, block, [(:r3, 1000)])
  count_down(edit master)
  machine = Machine { units: most_units }
  lasting(2007, "a unit for each", master, machine)
}

// In this and the rest, max_work is just what the run needs, and one core does nearly all of it.
fn long_master() -> Lesson {
  var master = launching(100_000, Code.new(), [(:r3, 50_000_000)])
  count_down(edit master)
  machine = Machine { units: most_units, max_work: 100_100_004 }
  lasting(100_000_005, "long master", master, machine)
}

// The last of 100,000 threads runs long after the others have ended.
fn straggler() -> Lesson {
  var block = Code.new()
  block.add_constant(:r1, :r1, 1)
  block.jump_if_less(:r1, :r2, "e")
  count_down(edit block)
  block.label("e")
  master = launching(100_000, block, [(:r3, 100_000)])
  machine = Machine { units: 100_000, max_work: 500_004 }
  lasting(200_007, "straggler", master, machine)
}

// A thread that could fill the machine with others at any time adds just one, at its end.
fn late_child() -> Lesson {
  var block = Code.new()
  block.jump_if_not_equal(:r1, :r0, "e")
  count_down(edit block)
  block.add_thread(:r0, :r0)
  block.label("e")
  master = launching(1, block, [(:r3, 5_000_000)])
  machine = Machine { units: most_units, max_work: 10_000_009 }
  lasting(10_000_008, "late child", master, machine)
}
