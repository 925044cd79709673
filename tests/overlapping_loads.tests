// With overlaps_loads, a load doesn't wait for the stores that are on their way.
import spawn { Code, Machine, Program }
import ./support/outcome { outcome }
import ./support/programs { launching }

const on = Machine { memory_cycles: 10, overlaps_loads: true }
const off = Machine { memory_cycles: 10 }

fn copying_two_words_each() -> Code {
  var block = Code.new()
  block.load(:r4, :r1)
  block.store(:r4, :r1, 4)
  block.load(:r4, :r1, 2)
  block.store(:r4, :r1, 6)
  launching(2, block)
}

test "a thread's load overlaps the store before it" {
  master = copying_two_words_each()
  memory: List<Int> = [1, 2, 3, 4, 0, 0, 0, 0]
  copied = outcome(master, memory, on)
  expect copied.memory == [1, 2, 3, 4, 1, 2, 3, 4]
  expect copied.text() == """
    time            34 cycles (3 in the master)
    work            13 instructions (3 in the master)
    threads         2 in 1 launch
    longest thread  5 instructions (thread 0 of launch 0)

    unit  threads  work  busy  idle
       0        1     5    23    11
       1        1     5    23    11
       2        0     0     0    34
       3        0     0     0    34
    """

  expect outcome(master, memory, off).cycles() == 43
  expect outcome(master, memory, Machine { overlaps_loads: each(true, false) }).cycles() == 8
}

// Stores 5 in word 0, and then loads this word into r4.
fn storing_and_loading(word: Int) -> Code {
  var code = Code.new()
  code.set(:r3, 5)
  code.store(:r3, :r0)
  code.load(:r4, :r0, word)
  code
}

test "the master's load overlaps the store before it" {
  (machine, cycles) = each((on, 13), (off, 22))
  var memory = [0, 7]
  report = spawn.run(Program.new(storing_and_loading(1)), edit memory, machine)
  expect report.cycles == cycles and report.register(:r4) == 7 and memory == [5, 7]
}

test "a load's fault comes in its earlier cycle, before the store has landed" {
  message = "the master used address 2, which is outside memory, at instruction 2 in cycle"
  early = outcome(storing_and_loading(2), [0, 7], on)
  expect early.text() == "{message} 2" and early.memory == [0, 7]
  late = outcome(storing_and_loading(2), [0, 7], off)
  expect late.text() == "{message} 11" and late.memory == [5, 7]
}

test "a load has begun by max_cycles, where it would have been waiting" {
  (machine, position) = each((on, 3), (off, 2))
  expect outcome(storing_and_loading(1), [0, 7], Machine { ..machine, max_cycles: 5 }).text()
    == "the program didn't end within max_cycles, which is 5: the master was at instruction {position}"
}

// Each of two threads raises its own flag, looks at the other's, and stores what it saw.
fn raising_flags(looks_by_fetch_add: Bool) -> Code {
  var block = Code.new()
  block.subtract(:r5, :r3, :r1)
  block.store(:r3, :r1)
  if looks_by_fetch_add { block.fetch_add(:r4, :r0, :r5) } else { block.load(:r4, :r5) }
  block.store(:r4, :r1, 2)
  launching(2, block, [(:r3, 1)])
}

test "two threads can each miss the other's flag, and the race has the load's earlier cycle" {
  (machine, seen, cycles, load_cycle) = each((on, 0, 26, 5), (off, 1, 35, 14))
  checking = Machine { ..machine, finds_races: true, keeps_trace: each(false, true) }
  flags = outcome(raising_flags(looks_by_fetch_add: false), [0, 0, 9, 9], checking)
  expect flags.memory == [1, 1, seen, seen] and flags.cycles() == cycles
  expect flags.text().ends_with("""
    2 races in the block that instruction 2 spawns, first on word 1 in launch 0:
      thread 1: store at instruction 1 in cycle 4
      thread 0: load at instruction 2 in cycle {load_cycle}
    """)
}

test "with overlaps_loads a fetch_add still waits, and so sees another thread's flag" {
  checking = Machine { ..each(on, off), finds_races: true }
  flags = outcome(raising_flags(looks_by_fetch_add: true), [0, 0, 9, 9], checking)
  expect flags.memory == [1, 1, 1, 1] and flags.cycles() == 35
}

test "a load of the word that was just stored gets that value, and still doesn't wait" {
  var memory = [0, 7]
  report = spawn.run(Program.new(storing_and_loading(0)), edit memory, on)
  expect report.cycles == 13 and report.register(:r4) == 5
}

test "of several stores on their way, a load gets the latest to its own word" {
  var code = Code.new()
  for (value, word) in [(5, 0), (6, 0), (7, 1)] {
    code.set(:r3, value)
    code.store(:r3, :r0, word)
  }

  code.load(:r4, :r0)
  code.store(:r4, :r0, 2)
  expect outcome(each(code, launching(1, code)), [0, 0, 0], on).memory == [6, 7, 6]
}

test "a thread doesn't see what the one before it on its unit still has on the way" {
  var block = Code.new()
  block.jump_if_not_equal(:r1, :r0, "second")
  block.store(:r2, :r0)
  block.end()
  block.label("second")
  block.store(:r1, :r0, 1)
  block.load(:r4, :r0)
  block.store(:r4, :r0, 2)
  expect outcome(launching(2, block), [9, 0, 0], Machine { ..on, units: 1 }).memory == [2, 1, 9]
}

test "a thread sees its own store until that lands, and from then on what memory holds" {
  // Both store their numbers in word 0 in one cycle, so thread 1's stays.
  (delay, seen) = each((0, 0), (8, 0), (9, 1), (20, 1))
  var block = Code.new()
  block.store(:r1, :r0)
  for _ in 0..delay { block.set(:r5, 0) }
  block.load(:r4, :r0)
  block.store(:r4, :r1, 1)
  expect outcome(launching(2, block), [9, 9, 9], on).memory == [1, seen, 1]
}

test "a load that gets its own thread's store still races with another's" {
  var block = Code.new()
  block.store(:r2, :r0)
  block.load(:r4, :r0)
  expect outcome(launching(2, block), [0], Machine { ..on, finds_races: true }).text().ends_with("""
    1 race in the block that instruction 1 spawns, first on word 0 in launch 0:
      thread 1: store at instruction 0 in cycle 2
      thread 0: load at instruction 1 in cycle 3
    """)
}

test "copying in a loop takes 23 cycles a word, and 40 with the setting off" {
  (overlaps_loads, cycles_a_word) = each((true, 23), (false, 40))
  machine = Machine { memory_cycles: 20, overlaps_loads }
  expect cycles_to_copy(100, machine) - cycles_to_copy(1, machine) == 99 * cycles_a_word
}

fn cycles_to_copy(words: Size, machine: Machine) -> Int {
  var block = Code.new(), memory = List.filled(2 * words, 0)
  block.set(:r3, words)
  block.label("again")
  block.load(:r4, :r1)
  block.store(:r4, :r1, words)
  block.add_constant(:r1, :r1, 1)
  block.jump_if_less(:r1, :r3, "again")
  spawn.run(Program.new(launching(1, block)), edit memory, machine).cycles
}
