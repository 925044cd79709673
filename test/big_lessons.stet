// Looking for races has to stay quick, and small, on the largest lessons.
import spawn { Code, Machine, Program, Unfinished }
import tasks
import /tests/support/programs { launching }

// The run's report or failure should end with the text in ending.
type Lesson { name: Text, master: Code, words: Size, megabytes: Size, ending: Text }

fn main() -> u8 {
  for lesson in [
    long_chain(),
    distant_ancestor(),
    many_launches(),
    shared_table(),
    endless_load(),
  ] {
    start = Clock.monotonic()
    limits = tasks.Limits { cpu: :total(10s), memory: lesson.megabytes << 20 }
    printed = tasks.isolated(limits: limits, () => run(lesson))
    Console.print("{lesson.name}: {(Clock.monotonic() - start).ms()} ms")
    if not printed.ends_with(lesson.ending) {
      Console.print(printed)
      return 1
    }
  }

  0
}

fn run(lesson: Lesson) -> Text {
  var memory = List.filled(lesson.words, 0)
  machine = Machine { finds_races: true, max_cycles: 20_000_000 }
  report = spawn.run(Program.new(lesson.master), edit memory, machine) catch Unfinished(stop) {
    return "{stop}"
  }

  "{report}"
}

// Each of a million threads loads what the first one stored, and adds the next.
fn long_chain() -> Lesson {
  var block = Code.new()
  block.jump_if_not_equal(:r1, :r0, "a")
  block.store(:r2, :r0)
  block.label("a")
  block.load(:r4, :r0)
  block.jump_if_at_least(:r1, :r3, "e")
  block.add_thread(:r4, :r0, 1)
  block.label("e")
  master = launching(1, block, [(:r3, 999_999)])
  Lesson { name: "long chain", master, words: 1_000_001, megabytes: 512, ending: "\n\nno races" }
}

// The same, but each loads after it has added the next, so no load vouches for the one after it.
fn distant_ancestor() -> Lesson {
  var block = Code.new()
  block.jump_if_not_equal(:r1, :r0, "a")
  block.store(:r2, :r0)
  block.label("a")
  block.jump_if_at_least(:r1, :r3, "e")
  block.add_thread(:r4, :r0, 1)
  block.label("e")
  block.load(:r4, :r0)
  master = launching(1, block, [(:r3, 999_999)])
  Lesson {
    name: "distant ancestor",
    master,
    words: 1_000_001,
    megabytes: 512,
    ending: "\n\nno races",
  }
}

// Each launch uses one word of a large memory.
fn many_launches() -> Lesson {
  var block = Code.new(), master = Code.new()
  block.store(:r1, :r0)
  master.set(:r2, 2)
  master.set(:r3, 100_000)
  master.label("a")
  master.spawn(:r1, :r2, block)
  master.add_constant(:r3, :r3, -1)
  master.jump_if_less(:r0, :r3, "a")
  ending = """


    100,000 races in the block that instruction 2 spawns, first on word 0 in launch 0:
      thread 0: store at instruction 0 in cycle 3
      thread 1: store at instruction 0 in cycle 3
    """

  Lesson { name: "many launches", master, words: 1_000_000, megabytes: 32, ending }
}

// Each of 3,000 threads loads each of 3,000 words.
fn shared_table() -> Lesson {
  var block = Code.new()
  block.label("a")
  block.load(:r4, :r5)
  block.add_constant(:r5, :r5, 1)
  block.jump_if_less(:r5, :r3, "a")
  master = launching(3000, block, [(:r3, 3000)])
  Lesson { name: "shared table", master, words: 3000, megabytes: 8, ending: "\n\nno races" }
}

fn endless_load() -> Lesson {
  var block = Code.new()
  block.label("a")
  block.load(:r4, :r0)
  block.jump("a")
  ending = "which is 20000000: thread 0 of launch 0 was at instruction 1"
  Lesson {
    name: "endless load",
    master: launching(1, block, [(:r3, 0)]),
    words: 1,
    megabytes: 8,
    ending,
  }
}
