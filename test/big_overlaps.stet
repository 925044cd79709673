// Overlapping loads has to stay quick, and small, with many stores on their way.
import spawn { Code, Machine }
import /tests/support/lesson { Lesson, run_lessons }
import /tests/support/programs { launching }

fn main() -> u8 {
  run_lessons([crowded_bus(), full_bus(), bursts(then_waits: false), bursts(then_waits: true)])
}

// A lesson whose block should leave n + 1 in word n, for each thread n. The word after the threads'
// own is shared, and stays zero. Its address is their count, which is in r2.
fn overlapping(name: Str, block: Code, threads: Size, machine: Machine, megabytes: Size) -> Lesson {
  Lesson {
    name,
    master: launching(threads, block),
    words: threads + 1,
    machine: Machine { ..machine, overlaps_loads: true },
    megabytes,
    expected: :memory(List.filled_by(threads, n => n + 1) + [0]),
  }
}

// Stores n + 1 in the thread's own word, and then fills the bus with stores to the shared one.
fn store_many(edit block: Code, count: Int) {
  block.add_constant(:r3, :r1, 1)
  block.store(:r3, :r1)
  block.set(:r5, count)
  block.label("store")
  block.store(:r0, :r2)
  block.add_constant(:r5, :r5, -1)
  block.jump_if_less(:r0, :r5, "store")
}

// Loads the thread's own word, and stores what it got there.
fn load_and_store(edit block: Code) {
  block.load(:r4, :r1)
  block.store(:r4, :r1)
}

// Each load's own store is behind 100,000 of other threads'.
fn crowded_bus() -> Lesson {
  var block = Code.new()
  store_many(edit block, 10)
  load_and_store(edit block)
  machine = Machine { units: 10_000, memory_cycles: 100 }
  overlapping("crowded bus", block, 1_000_000, machine, megabytes: 64)
}

// One load's own store is the oldest of as many as the default machine allows.
fn full_bus() -> Lesson {
  var block = Code.new()
  store_many(edit block, 3_999_999)
  load_and_store(edit block)
  machine = Machine { memory_cycles: 20_000_000 }
  overlapping("full bus", block, 1, machine, megabytes: 384)
}

// Each unit in turn has 100,000 stores on their way. Then its thread ends, or waits for the others.
fn bursts(then_waits: Bool) -> Lesson {
  var block = Code.new()
  block.move(:r6, :r1)
  wait(edit block, "before")
  store_many(edit block, 100_000)
  if then_waits {
    block.subtract(:r6, :r2, :r1)
    wait(edit block, "after")
  }

  name = if then_waits { "bursts and waits" } else { "bursts" }
  machine = Machine { units: 64, memory_cycles: 400_000 }
  overlapping(name, block, 64, machine, megabytes: 32)
}

// Waits for memory r6 + 1 times.
fn wait(edit block: Code, name: Str) {
  block.label(name)
  block.fetch_add(:r7, :r0, :r2)
  block.add_constant(:r6, :r6, -1)
  block.jump_if_at_least(:r6, :r0, name)
}
