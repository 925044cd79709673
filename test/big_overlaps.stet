// Overlapping loads has to stay quick, and small, with many stores on their way.
import spawn { Code, Machine, Program }
import tasks

// The block should leave n + 1 in word n, for each thread n.
type Lesson { name: Text, block: Code, threads: Size, machine: Machine, megabytes: Size }

fn main() -> u8 {
  for lesson in [crowded_bus(), full_bus(), bursts(then_waits: false), bursts(then_waits: true)] {
    start = Clock.monotonic()
    limits = tasks.Limits { cpu: :total(10s), memory: lesson.megabytes << 20 }
    is_right = tasks.isolated(limits: limits, () => each_sees_its_store(lesson))
    Console.print("{lesson.name}: {(Clock.monotonic() - start).ms()} ms")
    if not is_right { return 1 }
  }

  0
}

// A thread's number is in r1. The word after the threads' own is shared, and r3 has its address.
fn each_sees_its_store(lesson: Lesson) -> Bool {
  var master = Code.new(), memory = List.filled(lesson.threads + 1, 0)
  master.set(:r3, lesson.threads)
  master.spawn(:r1, :r3, lesson.block)
  _ = spawn.run(Program.new(master), edit memory, Machine {
    ..lesson.machine,
    overlaps_loads: true,
  })

  memory[..lesson.threads] == List.filled_by(lesson.threads, n => n + 1)
}

// Stores n + 1 in the thread's own word, and then fills the bus with stores to the shared one.
fn store_many(edit block: Code, count: Int) {
  block.add_constant(:r2, :r1, 1)
  block.store(:r2, :r1)
  block.set(:r5, count)
  block.label("store")
  block.store(:r0, :r3)
  block.add_constant(:r5, :r5, -1)
  block.jump_if_less(:r0, :r5, "store")
}

// Loads the thread's own word, and stores what it got there.
fn load_and_store(edit block: Code) {
  block.load(:r4, :r1)
  block.store(:r4, :r1)
}

// Each load's own store is behind 100,000 of other threads'.
fn crowded_bus() -> Lesson {
  var block = Code.new()
  store_many(edit block, 10)
  load_and_store(edit block)
  machine = Machine { units: 10_000, memory_cycles: 100 }
  Lesson { name: "crowded bus", block, threads: 1_000_000, machine, megabytes: 64 }
}

// One load's own store is the oldest of as many as the default machine allows.
fn full_bus() -> Lesson {
  var block = Code.new()
  store_many(edit block, 3_999_999)
  load_and_store(edit block)
  machine = Machine { memory_cycles: 20_000_000 }
  Lesson { name: "full bus", block, threads: 1, machine, megabytes: 384 }
}

// Each unit in turn has 100,000 stores on their way. Then its thread ends, or waits for the others.
fn bursts(then_waits: Bool) -> Lesson {
  var block = Code.new()
  block.move(:r6, :r1)
  wait(edit block, "before")
  store_many(edit block, 100_000)
  if then_waits {
    block.subtract(:r6, :r3, :r1)
    wait(edit block, "after")
  }

  name = if then_waits { "bursts and waits" } else { "bursts" }
  Lesson {
    name,
    block,
    threads: 64,
    machine: Machine { units: 64, memory_cycles: 400_000 },
    megabytes: 32,
  }
}

// Waits for memory r6 + 1 times.
fn wait(edit block: Code, name: Str) {
  block.label(name)
  block.fetch_add(:r7, :r0, :r3)
  block.add_constant(:r6, :r6, -1)
  block.jump_if_at_least(:r6, :r0, name)
}
