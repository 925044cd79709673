// A wide machine has to stop a deadlock soon, and not slow a run that's within max_work.
import spawn { Code, Machine, Program }
import tasks
import /tests/support/programs { barrier, launching }

// The run's report or failure should start with the text in start.
type Lesson { name: Text, master: Code, machine: Machine, start: Text }

const most_units = 1_048_576

fn main() -> u8 {
  for lesson in [deadlock(), unit_for_each(), long_master(), straggler(), late_child()] {
    start = Clock.monotonic()
    limits = tasks.Limits { cpu: :total(30s), memory: 1 << 30 }
    printed = tasks.isolated(limits: limits, () => run(lesson))
    Console.print("{lesson.name}: {(Clock.monotonic() - start).ms()} ms")
    if not printed.starts_with(lesson.start) {
      Console.print(printed.first_bytes(1000))
      return 1
    }
  }

  0
}

fn run(lesson: Lesson) -> Text {
  var memory = [0, 0]
  program = Program.new(lesson.master)
  report = spawn.run(program, edit memory, lesson.machine) catch failure { return "{failure}" }
  "{report}"
}

// Takes two instructions for each that r3 counts down.
fn count_down(edit code: Code) {
  code.label("a")
  code.add_constant(:r3, :r3, -1)
  code.jump_if_less(:r0, :r3, "a")
}

// A barrier for more threads than there are units. slow/deadlock.stet has the default max_work.
fn deadlock() -> Lesson {
  start = "the program didn't end within max_work, which is 40000000: "
    + "thread 0 of launch 0 was at instruction 2"
  machine = Machine { units: 64, max_work: 40_000_000 }
  Lesson { name: "deadlock", master: barrier(65), machine, start }
}

fn unit_for_each() -> Lesson {
  var block = Code.new()
  block.jump_if_less(:r1, :r3, "e")
  block.set(:r4, 1)
  block.label("e")
  var master = launching(1001, block, [(:r3, 1000)])
  count_down(edit master)
  machine = Machine { units: most_units }
  Lesson { name: "a unit for each", master, machine, start: "time            2,007 cycles" }
}

// In this and the rest, max_work is just what the run needs, and one core does nearly all of it.
fn long_master() -> Lesson {
  var master = launching(100_000, Code.new(), [(:r3, 50_000_000)])
  count_down(edit master)
  machine = Machine { units: most_units, max_work: 100_100_004 }
  Lesson { name: "long master", master, machine, start: "time            100,000,005 cycles" }
}

// The last of 100,000 threads runs long after the others have ended.
fn straggler() -> Lesson {
  var block = Code.new()
  block.add_constant(:r1, :r1, 1)
  block.jump_if_less(:r1, :r2, "e")
  count_down(edit block)
  block.label("e")
  master = launching(100_000, block, [(:r3, 100_000)])
  machine = Machine { units: 100_000, max_work: 500_004 }
  Lesson { name: "straggler", master, machine, start: "time            200,007 cycles" }
}

// A thread that could fill the machine with others at any time adds just one, at its end.
fn late_child() -> Lesson {
  var block = Code.new()
  block.jump_if_not_equal(:r1, :r0, "e")
  count_down(edit block)
  block.add_thread(:r0, :r0)
  block.label("e")
  master = launching(1, block, [(:r3, 5_000_000)])
  machine = Machine { units: most_units, max_work: 10_000_009 }
  Lesson { name: "late child", master, machine, start: "time            10,000,008 cycles" }
}
