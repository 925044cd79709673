// Looking for races has to stay quick, and small, on the largest lessons.
import spawn { Code, Machine }
import /tests/support/lesson { Expected, Lesson, run_lessons }
import /tests/support/programs { launching }

const machine = Machine { finds_races: true, max_cycles: 20_000_000 }
const no_races = Expected.report_ends_with("\n\nno races")

fn main() -> u8 {
  run_lessons([long_chain(), distant_ancestor(), many_launches(), shared_table(), endless_load()])
}

// Each of a million threads loads what the first one stored, and adds the next.
fn long_chain() -> Lesson {
  var block = Code.new()
  block.jump_if_not_equal(:r1, :r0, "a")
  block.store(:r2, :r0)
  block.label("a")
  block.load(:r4, :r0)
  block.jump_if_at_least(:r1, :r3, "e")
  block.add_thread(:r4, :r0, 1)
  block.label("e")
  master = launching(1, block, [(:r3, 999_999)])
  Lesson {
    name: "long chain",
    master,
    words: 1_000_001,
    machine,
    megabytes: 512,
    expected: no_races,
  }
}

// The same, but each loads after it has added the next, so no load vouches for the one after it.
fn distant_ancestor() -> Lesson {
  var block = Code.new()
  block.jump_if_not_equal(:r1, :r0, "a")
  block.store(:r2, :r0)
  block.label("a")
  block.jump_if_at_least(:r1, :r3, "e")
  block.add_thread(:r4, :r0, 1)
  block.label("e")
  block.load(:r4, :r0)
  master = launching(1, block, [(:r3, 999_999)])
  Lesson {
    name: "distant ancestor",
    master,
    words: 1_000_001,
    machine,
    megabytes: 512,
    expected: no_races,
  }
}

// Each launch uses one word of a large memory.
fn many_launches() -> Lesson {
  var block = Code.new(), master = Code.new()
  block.store(:r1, :r0)
  master.set(:r2, 2)
  master.set(:r3, 100_000)
  master.label("a")
  master.spawn(:r1, :r2, block)
  master.add_constant(:r3, :r3, -1)
  master.jump_if_less(:r0, :r3, "a")
  ending = """


    100,000 races in the block that instruction 2 spawns, first on word 0 in launch 0:
      thread 0: store at instruction 0 in cycle 3
      thread 1: store at instruction 0 in cycle 3
    """

  Lesson {
    name: "many launches",
    master,
    words: 1_000_000,
    machine,
    megabytes: 32,
    expected: :report_ends_with(ending),
  }
}

// Each of 3,000 threads loads each of 3,000 words.
fn shared_table() -> Lesson {
  var block = Code.new()
  block.label("a")
  block.load(:r4, :r5)
  block.add_constant(:r5, :r5, 1)
  block.jump_if_less(:r5, :r3, "a")
  master = launching(3000, block, [(:r3, 3000)])
  Lesson { name: "shared table", master, words: 3000, machine, megabytes: 8, expected: no_races }
}

fn endless_load() -> Lesson {
  var block = Code.new()
  block.label("a")
  block.load(:r4, :r0)
  block.jump("a")
  message = "the program didn't end within max_cycles, which is 20000000: "
    + "thread 0 of launch 0 was at instruction 1"
  Lesson {
    name: "endless load",
    master: launching(1, block, [(:r3, 0)]),
    words: 1,
    machine,
    megabytes: 8,
    expected: :failure(message),
  }
}
