import spawn {
  Access, AccessKind, Code, Fault, Machine, Program, Race, RaceGroup, Report, UnitCount,
}
import ./support/outcome { outcome }
import ./support/programs { launching }

const checking = Machine { finds_races: true }
const one_unit = Machine { finds_races: true, units: 1 }

// Thread n copies word n + from to word n + to.
fn copying(from: Int, to: Int) -> Code {
  var block = Code.new()
  block.load(:r4, :r1, from)
  block.store(:r4, :r1, to)
  block
}

// What's printed after the totals and the units.
fn findings(report: Report) -> Text { "{report}".split_text("\n\n").list()[2..].join("\n\n") }

test "a shift in place goes wrong on one unit, and the report says why" {
  var memory = [1, 2, 3, 4, 5]
  report = spawn.run(Program.new(launching(4, copying(0, 1))), edit memory, one_unit)
  expect memory == [1, 1, 1, 1, 1] and report.trace.is_empty()
  expect "{report}" == """
    time            15 cycles (3 in the master)
    work            15 instructions (3 in the master)
    threads         4 in 1 launch
    longest thread  3 instructions (thread 0 of launch 0)

    unit  threads  work  busy  idle
       0        4    12    12     3

    3 races in the block that instruction 1 spawns, first on word 1 in launch 0:
      thread 0: store at instruction 1 in cycle 3
      thread 1: load at instruction 0 in cycle 5
    """
}

test "a shift in place has races even where it's lucky, with or without a trace" {
  var memory = [1, 2, 3, 4, 5]
  machine = Machine { ..checking, units: each(2, 4), keeps_trace: each(false, true) }
  report = spawn.run(Program.new(launching(4, copying(0, 1))), edit memory, machine)
  if machine.units == 4 { expect memory == [1, 1, 2, 3, 4] }
  expect findings(report) == """
    3 races in the block that instruction 1 spawns, first on word 1 in launch 0:
      thread 1: load at instruction 0 in cycle 2
      thread 0: store at instruction 1 in cycle 3
    """
}

test "four threads are too many to look for races in if max_traced_threads is 3" {
  var memory = [1, 2, 3, 4, 5]
  machine = Machine { ..checking, max_traced_threads: 3 }
  expect spawn.run(Program.new(launching(4, copying(0, 1))), edit memory, machine) fails Fault {
    cause: :trace_full(3),
    thread: none,
    position: 1,
    cycle: 1,
  }
}

test "an importer reads races as values, and can tell none found from none looked for" {
  var memory = [1, 2, 3, 4, 5]
  first = Race {
    launch: 0,
    word: 1,
    earlier: Access { thread: 1, kind: :load, position: 0, cycle: 2 },
    later: Access { thread: 0, kind: :store, position: 1, cycle: 3 },
  }

  racy = Program.new(launching(4, copying(0, 1)))
  expect spawn.run(racy, edit memory, checking).races is some([group])
    and group == RaceGroup { spawn_position: 1, count: 3, first }
  expect spawn.run(Program.new(launching(4, copying(0, 0))), edit memory, checking).races
    is some([])
  expect spawn.run(racy, edit memory).races is none
}

test "each spawn instruction has groups of its own" {
  var memory = [1, 2, 3, 4, 5]
  var master = launching(4, copying(0, 1))
  master.spawn(:r1, :r2, copying(0, 1))
  report = spawn.run(Program.new(master), edit memory, checking)
  expect findings(report) == """
    3 races in the block that instruction 1 spawns, first on word 1 in launch 0:
      thread 1: load at instruction 0 in cycle 2
      thread 0: store at instruction 1 in cycle 3
    3 races in the block that instruction 2 spawns, first on word 1 in launch 1:
      thread 1: load at instruction 0 in cycle 6
      thread 0: store at instruction 1 in cycle 7
    """
}

test "a group has the races of every launch of its spawn" {
  var master = Code.new(), memory = [1, 2, 3, 4, 5]
  master.set(:r3, 4)
  master.label("again")
  master.add_constant(:r2, :r2, 1)
  master.spawn(:r1, :r2, copying(0, 1))
  master.jump_if_less(:r2, :r3, "again")
  expect findings(spawn.run(Program.new(master), edit memory, checking)) == """
    6 races in the block that instruction 2 spawns, first on word 1 in launch 1:
      thread 1: load at instruction 0 in cycle 9
      thread 0: store at instruction 1 in cycle 10
    """
}

test "groups are listed in the order that they raced, and not that of their spawns" {
  var block = Code.new(), master = Code.new(), memory = [0]
  block.store(:r1, :r0)
  master.set(:r2, 2)
  master.jump("b")
  master.label("a")
  master.spawn(:r1, :r2, block)
  master.end()
  master.label("b")
  master.spawn(:r1, :r2, block)
  master.jump("a")
  report = spawn.run(Program.new(master), edit memory, checking)
  expect memory == [1]
  expect findings(report) == """
    1 race in the block that instruction 4 spawns, first on word 0 in launch 0:
      thread 0: store at instruction 0 in cycle 3
      thread 1: store at instruction 0 in cycle 3
    1 race in the block that instruction 2 spawns, first on word 0 in launch 1:
      thread 0: store at instruction 0 in cycle 7
      thread 1: store at instruction 0 in cycle 7
    """
}

test "threads of different launches don't race" {
  var memory = [1, 2, 3, 4, 5, 0, 0, 0, 0]
  var master = launching(4, copying(0, 5))
  master.spawn(:r1, :r2, copying(5, 1))
  report = spawn.run(Program.new(master), edit memory, checking)
  expect memory == [1, 1, 2, 3, 4, 1, 2, 3, 4] and findings(report) == "no races"
}

test "loads don't race with each other, nor do equal stores, nor do fetch_adds" {
  var block = Code.new(), memory = [0]
  match each(0..3) {
    0 => block.load(:r4, :r0)
    1 => block.store(:r2, :r0)
    else => block.fetch_add(:r4, :r2, :r0)
  }

  expect findings(spawn.run(Program.new(launching(3, block)), edit memory, checking)) == "no races"
}

test "a load races with the latest fetch_add of another thread" {
  var block = Code.new(), memory = [0]
  block.fetch_add(:r4, :r2, :r0)
  block.load(:r4, :r0)
  expect findings(spawn.run(Program.new(launching(3, block)), edit memory, checking)) == """
    1 race in the block that instruction 1 spawns, first on word 0 in launch 0:
      thread 2: fetch_add at instruction 0 in cycle 2
      thread 0: load at instruction 1 in cycle 3
    """
}

// A chain of three threads, each of which adds one to word 0.
fn counting_chain(stores_first: Bool) -> Program {
  var block = Code.new()
  block.load(:r4, :r0)
  block.add_constant(:r4, :r4, 1)
  if stores_first { block.store(:r4, :r0) }
  block.jump_if_at_least(:r1, :r3, "e")
  block.add_thread(:r4, :r0, 1)
  block.label("e")
  if not stores_first { block.store(:r4, :r0) }
  Program.new(launching(1, block, [(:r3, 2)]))
}

test "what a thread does before an add_thread comes before the added threads" {
  var memory = [0, 0, 0, 0]
  report = spawn.run(counting_chain(stores_first: true), edit memory, one_unit)
  expect memory == [3, 0, 1, 2] and findings(report) == "no races"
}

test "what a thread does after an add_thread can race with the added thread" {
  var memory = [0, 0, 0, 0]
  report = spawn.run(counting_chain(stores_first: false), edit memory, one_unit)
  expect memory == [3, 0, 1, 2]
  expect findings(report) == """
    1 race in the block that instruction 2 spawns, first on word 0 in launch 0:
      thread 0: store at instruction 4 in cycle 7
      thread 1: load at instruction 0 in cycle 9
    """
}

test "stores between two add_threads race with just the first child" {
  var block = Code.new(), memory = [0, 0, 0, 0, 0, 0]
  block.jump_if_not_equal(:r1, :r0, "child")
  block.add_thread(:r0, :r0, 3)
  block.store(:r2, :r0, 1)
  block.store(:r2, :r0, 2)
  block.add_thread(:r0, :r0, 3)
  block.end()
  block.label("child")
  block.load(:r4, :r1)
  report = spawn.run(Program.new(launching(1, block)), edit memory, Machine {
    ..one_unit,
    memory_cycles: 10,
  })

  expect findings(report) == """
    1 race in the block that instruction 1 spawns, first on word 1 in launch 0:
      thread 0: store at instruction 2 in cycle 13
      thread 1: load at instruction 6 in cycle 36
    """
}

test "an add_thread's item races with a thread that it didn't add" {
  var block = Code.new(), memory = [0, 0, 0]
  block.jump_if_not_equal(:r1, :r0, "others")
  block.add_thread(:r2, :r0)
  block.label("others")
  block.load(:r4, :r2)
  expect findings(spawn.run(Program.new(launching(2, block)), edit memory, checking)) == """
    1 race in the block that instruction 1 spawns, first on word 2 in launch 0:
      thread 0: add_thread at instruction 1 in cycle 3
      thread 1: load at instruction 2 in cycle 3
    """
}

test "an access that waits for its thread's stores begins when they've landed" {
  kind = each(AccessKind.load, :fetch_add, :add_thread)
  var block = Code.new(), memory = [0, 0, 0]
  block.jump_if_equal(:r1, :r2, "done")
  block.jump_if_equal(:r1, :r0, "waiter")
  block.store(:r1, :r2)
  block.end()
  block.label("waiter")
  block.store(:r0, :r0)
  match kind {
    :load => block.load(:r4, :r2)
    :fetch_add => block.fetch_add(:r4, :r0, :r2)
    else => block.add_thread(:r0, :r0)
  }

  block.label("done")
  report = spawn.run(Program.new(launching(2, block)), edit memory, Machine {
    ..checking,
    memory_cycles: 10,
  })

  expect findings(report) == """
    1 race in the block that instruction 1 spawns, first on word 2 in launch 0:
      thread 1: store at instruction 2 in cycle 4
      thread 0: {kind.name} at instruction 5 in cycle 14
    """
}

test "in a printed group of races, only the count has commas" {
  access = Access { thread: 1001, kind: :store, position: 1002, cycle: 1003 }
  first = Race { launch: 1004, word: 1005, earlier: access, later: access }
  expect "{RaceGroup { spawn_position: 1006, count: 1007, first }}" == """
    1,007 races in the block that instruction 1006 spawns, first on word 1005 in launch 1004:
      thread 1001: store at instruction 1002 in cycle 1003
      thread 1001: store at instruction 1002 in cycle 1003
    """
}

// What a launch leaves in a memory of zeros, and what its report finds. r3 is 1.
fn answer_and_races(count: Int, block: Code, words: Size, units: UnitCount) -> (List<Int>, Text) {
  master = launching(count, block, [(:r3, 1)])
  ran = outcome(master, List.filled(words, 0), Machine { ..checking, units })
  (ran.memory, ran.report.map(findings) else ran.failure)
}

test "a lock that looks and then takes only races where two threads get in" {
  var block = Code.new()
  block.fetch_add(:r4, :r0, :r0)
  block.jump_if_not_equal(:r4, :r0, "e")
  block.fetch_add(:r4, :r3, :r0)
  block.store(:r1, :r0, 1)
  block.label("e")
  expect answer_and_races(2, block, words: 2, units: 1) == ([1, 0], "no races")

  (memory, found) = answer_and_races(2, block, words: 2, units: 2)
  expect memory == [2, 1]
  expect found == """
    1 race in the block that instruction 2 spawns, first on word 1 in launch 0:
      thread 0: store at instruction 3 in cycle 6
      thread 1: store at instruction 3 in cycle 6
    """
}

test "with fetch_add, the answer can depend on the machine without a race" {
  var block = Code.new()
  block.subtract(:r5, :r2, :r1)
  block.label("a")
  block.add_constant(:r5, :r5, -1)
  block.jump_if_less(:r0, :r5, "a")
  block.fetch_add(:r4, :r3, :r0)
  block.store(:r1, :r4, 1)
  expect answer_and_races(8, block, words: 9, units: 1) == ([8, 0, 1, 2, 3, 4, 5, 6, 7], "no races")
  expect answer_and_races(8, block, words: 9, units: 8) == ([8, 7, 6, 5, 4, 3, 2, 1, 0], "no races")
}

test "with add_thread, the answer can depend on the machine without a race" {
  var block = Code.new(), first = [0, 0, 0, 0], second = [0, 0, 0, 0]
  block.jump_if_at_least(:r1, :r2, "e")
  block.jump_if_not_equal(:r1, :r0, "a")
  for _ in 0..2 { block.set(:r5, 1) }
  block.label("a")
  block.add_constant(:r4, :r1, 10)
  block.add_thread(:r4, :r0)
  block.label("e")
  program = Program.new(launching(2, block))
  expect findings(spawn.run(program, edit first, one_unit)) == "no races"
  expect findings(spawn.run(program, edit second, Machine { ..checking, units: 2 })) == "no races"
  expect first == [0, 0, 10, 11] and second == [0, 0, 11, 10]
}
