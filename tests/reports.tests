import spawn { Code, Machine, Program, Report, ThreadId, ThreadRun, UnitReport }
import ./support/helpers { run_alone }
import ./support/programs { launching }

// Runs a thread for each entry, which executes 3 + 2 * entry instructions, or 3 for a zero.
fn run_loops(passes: [Int], machine: Machine) -> Report {
  var block = Code.new(), memory = copy passes
  block.load(:r2, :r1)
  block.jump_if_equal(:r2, :r0, "done")
  block.label("again")
  block.add_constant(:r2, :r2, -1)
  block.jump_if_less(:r0, :r2, "again")
  block.label("done")
  spawn.run(Program.new(launching(passes.size, block)), edit memory, machine)
}

fn thread(number: Int) -> ThreadId { ThreadId { launch: 0, number } }

test "short threads fill one unit while a long one holds the other" {
  report = run_loops([0, 5, 0, 1], Machine { units: 2, keeps_trace: true })
  expect report.trace == [
    ThreadRun { id: thread(0), unit: 0, start: 2, end: 5, work: 3 },
    ThreadRun { id: thread(1), unit: 1, start: 2, end: 15, work: 13 },
    ThreadRun { id: thread(2), unit: 0, start: 5, end: 8, work: 3 },
    ThreadRun { id: thread(3), unit: 0, start: 8, end: 13, work: 5 },
  ]

  expect report.longest_thread == report.trace[1]
  expect "{report}" == """
    time            16 cycles (3 in the master)
    work            27 instructions (3 in the master)
    threads         4 in 1 launch
    longest thread  13 instructions (thread 1 of launch 0)

    unit  threads  work  busy  idle
       0        3    11    11     5
       1        1    13    13     3
    """
}

test "the printed report tells work from time, when they differ" {
  var block = Code.new(), master = Code.new(), memory = [0]
  block.load(:r3, :r0)
  master.load(:r3, :r0)
  master.set(:r2, 1)
  master.spawn(:r1, :r2, block)
  report = spawn.run(Program.new(master), edit memory, Machine { units: 1, memory_cycles: 10 })
  expect "{report}" == """
    time            24 cycles (13 in the master)
    work            6 instructions (4 in the master)
    threads         1 in 1 launch
    longest thread  2 instructions (thread 0 of launch 0)

    unit  threads  work  busy  idle
       0        1     2    11    13
    """
}

// Thread 1000 is the longest of 1,001, and the master then counts down from 1,000.
fn thousands() -> Program {
  var block = Code.new()
  block.jump_if_less(:r1, :r3, "e")
  block.set(:r4, 1)
  block.label("e")
  var master = launching(1001, block, [(:r3, 1000)])
  master.label("a")
  master.add_constant(:r3, :r3, -1)
  master.jump_if_less(:r0, :r3, "a")
  Program.new(master)
}

test "every count is printed with commas, and a thread's number without" {
  expect "{run_alone(thousands(), Machine { units: 1 })}" == """
    time            4,007 cycles (2,004 in the master)
    work            4,007 instructions (2,004 in the master)
    threads         1,001 in 1 launch
    longest thread  3 instructions (thread 1000 of launch 0)

    unit  threads   work   busy   idle
       0    1,001  2,003  2,003  2,004
    """
}

test "a unit is busy while it waits for memory, and a spare one is always idle" {
  report = run_loops([0], Machine { units: 2, memory_cycles: 10 })
  expect report.units == [
    UnitReport { threads: 1, work: 3, busy: 12, idle: 3 },
    UnitReport { threads: 0, work: 0, busy: 0, idle: 15 },
  ]

  expect report.trace.is_empty()
}

test "of threads that tie, the longest is the first" {
  expect run_loops([1, 4, 4, 2, 4], Machine {}).longest_thread?.id == thread(1)
}

test "each of hundreds of launches is counted, and has ids of its own" {
  var master = Code.new(), memory = List<Int>()
  master.set(:r2, 2)
  for _ in 0..300 { master.spawn(:r1, :r2, Code.new()) }
  report = spawn.run(Program.new(master), edit memory, Machine { keeps_trace: true })
  expect report.launches == 300 and report.master_cycles == 302 and report.cycles == 602
  expect report.trace.map(run => run.id)
    == List.filled_by(600, n => ThreadId { launch: n / 2, number: n % 2 })
}

test "an empty launch takes no time, and has no longest thread" {
  report = run_loops([], Machine {})
  expect report.launches == 1 and report.threads == 0 and report.longest_thread is none
  expect report.cycles == 3 and report.master_cycles == 3
  expect "{report}".contains("longest thread  none")
}
