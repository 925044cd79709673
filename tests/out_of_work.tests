// A run that reaches max_work stops at the end of that cycle, and says where it had got to.
import spawn { Code, Machine, Program, ThreadId, Unfinished, Work }
import ./support/helpers { ending }
import ./support/programs { barrier, launching }

fn barrier_on_64_units(threads: Int, max_work: Work) -> (Text, Int) {
  ending(barrier(threads), Machine { units: 64, max_work }, :max_work)
}

test barrier_on_64_units {
  65, 9987   => ("thread 0 of launch 0 was at instruction 2", 64)
  65, 9988   => ("thread 0 of launch 0 was at instruction 1", 64)
  65, 10_000 => ("thread 0 of launch 0 was at instruction 1", 64)
  64, 260    => ("260 instructions in 8 cycles", 64)
  64, 259    => ("the master was at instruction 3", 64)
  64, 3      => ("thread 0 of launch 0 was at instruction 0", 0)
}

test "a stop at max_work has the limit and the place, as values and in its message" {
  var memory = [0]
  stop = Unfinished {
    limit: :max_work(9987),
    thread: ThreadId { launch: 0, number: 0 },
    position: 2,
  }

  Unfinished { limit, thread, position } = stop
  expect spawn.run(Program.new(barrier(65)), edit memory, Machine {
    units: 64,
    max_work: 9987,
  }) fails Unfinished { limit, thread, position }

  expect "{stop}"
    == "the program didn't end within max_work, which is 9987: "
      + "thread 0 of launch 0 was at instruction 2"
}

fn endless_master(max_work: Work) -> Text {
  var master = Code.new()
  master.label("a")
  master.jump("a")
  ending(master, Machine { max_cycles: 100, max_work }, :max_work).0
}

test endless_master {
  99  => "the master was at instruction 0"
  100 => "the program didn't end within max_cycles, which is 100: the master was at instruction 0"
}

// The store is in cycle 1, so the load begins in cycle 11.
fn store_and_load_within_work(max_work: Work) -> (Text, Int) {
  var master = Code.new()
  master.set(:r3, 5)
  master.store(:r3, :r0)
  master.load(:r4, :r0)
  ending(master, Machine { memory_cycles: 10, max_work }, :max_work)
}

test store_and_load_within_work {
  2 => ("the master was at instruction 2", 0)
  3 => ("the master was at instruction 3", 5)
  4 => ("4 instructions in 22 cycles", 5)
}

test "a load that overlaps uses up the work before the store has landed" {
  var master = Code.new()
  master.set(:r3, 5)
  master.store(:r3, :r0)
  master.load(:r4, :r0)
  (overlaps_loads, word) = each((true, 0), (false, 5))
  expect ending(master, Machine { memory_cycles: 10, overlaps_loads, max_work: 3 }, :max_work)
    == ("the master was at instruction 3", word)
}

// The thread stores in cycle 2 and ends in cycle 3, but its store doesn't land until cycle 52.
fn store_that_outlasts_its_thread(max_work: Work) -> (Text, Int) {
  var block = Code.new()
  block.store(:r2, :r0)
  ending(launching(1, block), Machine { memory_cycles: 50, max_work }, :max_work)
}

test store_that_outlasts_its_thread {
  3 => ("thread 0 of launch 0 was at instruction 1", 0)
  4 => ("the master was at instruction 2", 0)
  5 => ("5 instructions in 53 cycles", 1)
}

// The second launch's two threads begin instructions 9 and 10, and end with 11 and 12.
fn endless_launches(max_work: Work) -> (Text, Int) {
  var block = Code.new(), master = Code.new()
  block.fetch_add(:r4, :r2, :r0)
  master.set(:r2, 2)
  master.label("a")
  master.spawn(:r1, :r2, block)
  master.jump("a")
  ending(master, Machine { max_work }, :max_work)
}

test endless_launches {
  10 => ("thread 0 of launch 1 was at instruction 1", 8)
  11 => ("the master was at instruction 2", 8)
  12 => ("the master was at instruction 2", 8)
  13 => ("the master was at instruction 1", 8)
}

// Thread 0 loops, and thread 1 divides by zero in the cycle of the seventh and eighth instructions.
fn loop_and_fault(max_work: Work) -> Text {
  var block = Code.new()
  block.jump_if_equal(:r1, :r0, "a")
  block.set(:r4, 1)
  block.divide(:r4, :r4, :r0)
  block.label("a")
  block.jump("a")
  ending(launching(2, block), Machine { max_work }, :max_work).0
}

test loop_and_fault {
  6 => "thread 0 of launch 0 was at instruction 3"
  7 => "thread 1 of launch 0 divided by zero, at instruction 2 in cycle 4"
}

test "a long run with little work succeeds on a wide machine" {
  var block = Code.new(), memory = [0]
  block.load(:r4, :r0)
  block.store(:r4, :r0)
  machine = Machine { units: 1000, memory_cycles: 1 << 58, max_cycles: 1 << 60, max_work: 6 }
  report = spawn.run(Program.new(launching(1, block)), edit memory, machine)
  expect report.work == 6 and report.cycles == (1 << 59) + 3
}

test "threads that are added stop one that's in a long loop" {
  // From cycle 3, thread 0 goes round a loop of ten. Each of the others adds two more, and spins.
  var block = Code.new(), memory = List.filled(1000, 0)
  block.jump_if_not_equal(:r1, :r0, "add")
  block.label("loop")
  for _ in 0..9 { block.set(:r4, 1) }
  block.jump("loop")
  block.label("add")
  for _ in 0..2 { block.add_thread(:r0, :r0) }
  block.label("spin")
  block.jump("spin")

  // Cycles 2 to 9 begin 2, 2, 3, 4, 5, 7, 9 and 12 instructions, after the master's two.
  (max_work, position) = each((34, 7), (35, 8), (46, 8), (47, 9))
  machine = Machine { units: 100, max_work }
  thread = ThreadId { launch: 0, number: 0 }
  expect spawn.run(Program.new(launching(2, block)), edit memory, machine) fails Unfinished {
    thread: some(thread),
    position,
    ..,
  }
}
