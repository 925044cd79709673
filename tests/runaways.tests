// A program that never ends has to fail before it uses up its importer's memory.
import spawn { Code, Fault, Machine, Program, ThreadId }
import tasks
import ./support/helpers { run_alone }
import ./support/outcome { outcome }
import ./support/programs { launching }

const half_a_gigabyte = tasks.Limits { memory: 512 << 20 }

test "no machine that can be asked for uses up its importer's memory" (machine: Machine) {
  program = Program.new(launching(3, Code.new()))
  expect tasks.isolated(limits: tasks.Limits { memory: 1 << 30 }, () => {
    _ = run_alone(program, machine) catch _ {}  // It may fail at one of the machine's own limits.
  }) succeeds
}

test "a traced launch with a wild count is a fault, and not a crash" {
  program = Program.new(launching(1 << 40, Code.new()))
  machine = Machine { keeps_trace: true }
  expect tasks.isolated(limits: half_a_gigabyte, () => run_alone(program, machine)) fails Fault {
    thread: none,
    position: 1,
    ..,
  }
}

test "storing forever to a very slow memory is a fault, and not a crash" {
  var code = Code.new()
  code.label("again")
  code.store(:r0, :r0)
  code.jump("again")
  program = Program.new(code)
  machine = Machine { memory_cycles: 1 << 40, overlaps_loads: each(false, true) }
  expect tasks.isolated(limits: half_a_gigabyte, () => {
    var memory = [0]
    spawn.run(program, edit memory, machine)
  }) fails Fault { thread: none, position: 0, .. }
}

test "the default limits are met at 4,000,000, and the message says so" {
  expect outcome(launching(4_000_001, Code.new()), [0], Machine { keeps_trace: true }).failure
    == "the master went past max_traced_threads, which is 4000000, at instruction 1 in cycle 1"

  var storing = Code.new()
  storing.label("again")
  storing.store(:r0, :r0)
  storing.jump("again")
  expect outcome(storing, [0], Machine { memory_cycles: 1 << 40 }).failure
    == "the master went past max_pending_stores, which is 4000000, at instruction 0 in cycle 8000000"
}

test "a trace can fill up exactly, counting every launch and added thread" {
  // Each launch has two threads, and its thread 1 adds a third.
  var block = Code.new(), master = Code.new(), memory = [0, 0, 0]
  block.jump_if_not_equal(:r1, :r3, "done")
  block.add_thread(:r0, :r0)
  block.label("done")
  master.set(:r2, 2)
  master.set(:r3, 1)
  for _ in 0..2 { master.spawn(:r1, :r2, block) }
  program = Program.new(master)

  expect spawn.run(program, edit memory, tracing(6)).trace.size == 6
  adder = ThreadId { launch: 1, number: 1 }
  expect spawn.run(program, edit memory, tracing(5)) fails Fault {
    cause: :trace_full(5),
    thread: some(adder),
    position: 1,
    ..,
  }

  expect spawn.run(program, edit memory, tracing(4)) fails Fault {
    cause: :trace_full(4),
    thread: none,
    position: 3,
    ..,
  }

  expect spawn.run(program, edit memory, Machine { max_traced_threads: 0 }).threads == 6
}

fn tracing(max_traced_threads: Size) -> Machine {
  Machine { keeps_trace: true, max_traced_threads }
}

test "looking for races limits the threads, as a trace does" {
  machine = Machine { finds_races: true, max_traced_threads: 3 }
  expect run_alone(Program.new(launching(3, Code.new())), machine).trace.is_empty()
  expect outcome(launching(4, Code.new()), [0], machine).failure
    == "the master went past max_traced_threads, which is 3, at instruction 1 in cycle 1"
}

test "only the stores that haven't landed count toward their limit" {
  var code = Code.new(), memory = [0]
  for _ in 0..100 { code.store(:r0, :r0) }
  program = Program.new(code)
  machine = Machine { memory_cycles: 10, max_pending_stores: 10 }
  expect spawn.run(program, edit memory, machine) succeeds
  expect spawn.run(program, edit memory, Machine { ..machine, max_pending_stores: 9 }) fails Fault {
    cause: :bus_full(9),
    position: 9,
    cycle: 9,
    ..,
  }
}
