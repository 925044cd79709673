import spawn { Code, Fault, Machine, Program, ThreadId, Unfinished }
import ./support/helpers { each_machine, run_alone }
import ./support/outcome { outcome }
import ./support/programs { launching }

test "every number runs exactly once" {
  count = each(0, 1, 2, 3, 4, 5000)
  var block = Code.new(), runs = List.filled(count + 1, 0)
  block.set(:r2, 1)
  block.fetch_add(:r3, :r2, :r1)
  report = spawn.run(Program.new(launching(count, block)), edit runs, each_machine())
  expect runs == List.filled(count, 1) + [0]
  expect report.threads == count and report.work == 3 + 3 * count
}

test "threads that share a word in the same cycle each get their own ticket" {
  var block = Code.new(), memory = List.filled(101, 0)
  block.set(:r2, 1)
  block.fetch_add(:r3, :r2, :r0, 100)
  block.store(:r3, :r1)
  _ = spawn.run(Program.new(launching(100, block)), edit memory, each_machine())
  expect memory.sorted() == List.filled_by(101, i => i)
}

test "the master resumes in the cycle in which the last store lands" {
  var block = Code.new(), memory = [0, 0, 0]
  block.store(:r1, :r1)
  var master = launching(3, block)
  master.load(:r2, :r0, 2)

  // Thread 2 stores in cycle 4 and has ended by cycle 6, but its store doesn't land until 104.
  report = spawn.run(Program.new(master), edit memory, Machine { units: 2, memory_cycles: 100 })
  expect report.register(:r2) == 2
  expect report.cycles == 104 + 100 + 1
}

test "the master waits for a slow thread, though later ones have ended" {
  var block = Code.new(), memory = [0]
  block.jump_if_not_equal(:r1, :r0, "done")
  block.set(:r3, 2000)
  block.label("again")
  block.add_constant(:r5, :r5, 1)
  block.jump_if_less(:r5, :r3, "again")
  block.store(:r5, :r0)
  block.label("done")
  var master = launching(10, block)
  master.load(:r4, :r0)
  expect spawn.run(Program.new(master), edit memory, each_machine()).register(:r4) == 2000
}

test "threads see what the master stored just before the spawn" {
  var block = Code.new(), master = Code.new(), memory = [0, 0, 0]
  block.load(:r3, :r0, 2)
  block.store(:r3, :r1)
  master.set(:r2, 2)
  master.store(:r2, :r0, 2)
  master.spawn(:r1, :r2, block)
  _ = spawn.run(Program.new(master), edit memory, each_machine())
  expect memory == [2, 2, 2]
}

test "each thread starts with the master's registers, whatever the previous one left" {
  // Each thread saves all its registers, and then spoils them.
  var block = Code.new(), master = Code.new(), memory = List.filled(32 * 5, 0)
  for index, register in spawn.Register.all { block.store(register, :r1, 5 * index) }
  for register in spawn.Register.all { block.set(register, -1) }

  // The second launch must see neither the first one's threads nor its broadcast.
  for base in [500, 100] {
    for index, register in spawn.Register.all { master.set(register, base + index) }
    master.set(:r2, 5)
    master.spawn(:r1, :r2, block)
  }

  report = spawn.run(Program.new(master), edit memory, each_machine())
  for index, register in spawn.Register.all {
    broadcast = if index == 2 { 5 } else { 100 + index }
    expect report.register(register) == broadcast
    for number in 0..5 {
      expect memory[5 * index + number] == if index == 1 { number } else { broadcast }
    }
  }
}

test "no register leaks to any of hundreds of threads, whether spawned or added" {
  // Threads below 300 each add one. Each saves all its registers, and then spoils them.
  var block = Code.new(), master = Code.new(), memory = List.filled(33 * 600, 0)
  for index, register in spawn.Register.all { block.store(register, :r1, 600 * index) }
  block.jump_if_at_least(:r1, :r2, "spoil")
  block.add_thread(:r0, :r0, 32 * 600)
  block.label("spoil")
  for register in spawn.Register.all { block.set(register, -1) }

  for index, register in spawn.Register.all { master.set(register, 150 * index) }
  master.spawn(:r1, :r2, block)
  machine = Machine { ..each_machine(), keeps_trace: each(false, true) }
  expect spawn.run(Program.new(master), edit memory, machine).threads == 600
  for index in 0..32 {
    expected = List.filled_by(600, number => if index == 1 { number } else { 150 * index })
    expect memory[600 * index..600 * (index + 1)] == expected
  }
}

test "a store can't be seen by another thread until it lands" {
  // In cycle 3, thread 0 stores and thread 1 loads. Thread 1 loads again in cycle 8.
  var block = Code.new(), memory = [0, -1, -1]
  block.jump_if_not_equal(:r1, :r0, "watch")
  block.store(:r2, :r0)
  block.end()
  block.label("watch")
  block.load(:r4, :r0)
  block.load(:r3, :r0)
  block.store(:r4, :r0, 1)
  block.store(:r3, :r0, 2)
  _ = spawn.run(Program.new(launching(2, block)), edit memory, Machine { memory_cycles: 5 })
  expect memory == [2, 0, 2]
}

test "a thread's fault is reported, even while another loops forever" {
  var block = Code.new()
  block.label("spin")
  block.jump_if_equal(:r1, :r0, "spin")
  block.divide(:r2, :r1, :r0)
  _ = run_alone(Program.new(launching(2, block))) catch Fault(fault) {
    expect fault.thread == ThreadId { launch: 0, number: 1 }
    expect "{fault}" == "thread 1 of launch 0 divided by zero, at instruction 1 in cycle 3"
    return
  }

  expect false
}

test "a launch of no threads still takes a number" {
  var block = Code.new(), master = Code.new()
  block.divide(:r4, :r1, :r0)
  master.spawn(:r1, :r2, Code.new())
  master.set(:r2, 1)
  master.spawn(:r1, :r2, block)
  expect outcome(master, []).failure
    == "thread 0 of launch 1 divided by zero, at instruction 0 in cycle 3"
}

test "a count can't be negative, and a huge one takes no memory" {
  negative = Program.new(launching(-1, Code.new()))
  expect run_alone(negative) fails Fault { cause: :negative_count(-1), thread: none, .. }
  huge = Program.new(launching(Int.max_value(), Code.new()))
  expect run_alone(huge, Machine { max_cycles: 100 }) fails Unfinished { .. }
}
