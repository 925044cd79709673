import spawn { Code, Fault, Machine, Program, Unfinished }

const slow = Machine { memory_cycles: 10 }

test "a load waits for the core's own store, and sees it" {
  var code = Code.new(), memory = [0, 0, 0]
  code.set(:r1, 1)
  code.store(:r1, :r1, 1)  // This starts in cycle 1, and lands in cycle 11.
  code.load(:r2, :r0, 2)
  report = spawn.run(Program.new(code), edit memory, slow)
  expect report.register(:r2) == 1 and memory == [0, 0, 1]
  expect report.cycles == 22 and report.work == 4
}

test "stores overlap and land in order, and the program ends after the last" {
  var code = Code.new(), memory = [0]
  code.set(:r1, 7)
  code.set(:r2, 8)
  code.store(:r1, :r0)
  code.store(:r2, :r0)  // This starts in cycle 3, and lands in cycle 13.
  expect spawn.run(Program.new(code), edit memory, slow).cycles == 14
  expect memory == [8]
}

test "fetch_add returns the word as it was, even into the register that held the amount" {
  var code = Code.new(), memory = [0, 40]
  code.set(:r1, 2)
  code.fetch_add(:r1, :r1, :r0, 1)
  expect spawn.run(Program.new(code), edit memory).register(:r1) == 40
  expect memory == [0, 42]
}

test "an address outside memory is a fault" {
  address = each(-1, 2, Int.min_value(), Int.max_value())
  var code = Code.new(), memory = [0, 0]
  code.set(:r1, address)
  match each("load", "store", "fetch_add") {
    "load" => code.load(:r2, :r1)
    "store" => code.store(:r1, :r1)
    else => code.fetch_add(:r2, :r1, :r1)
  }

  expect spawn.run(Program.new(code), edit memory) fails Fault {
    cause: :outside_memory(address),
    position: 1,
    cycle: 1,
    ..,
  }

  expect memory == [0, 0]
}

test "an address wraps around before it's checked" {
  var code = Code.new(), memory = [0, 9]
  code.set(:r1, Int.min_value())
  code.load(:r2, :r1, Int.min_value() + 1)
  code.store(:r2, :r1, Int.min_value())
  code.fetch_add(:r3, :r2, :r1, Int.min_value() + 1)
  code.load(:r2, :r1, -1)
  expect spawn.run(Program.new(code), edit memory) fails Fault {
    cause: :outside_memory(Int.max_value()),
    position: 4,
    ..,
  }

  expect memory == [9, 18]
}

test "a run that fails leaves only the stores that had landed" {
  var code = Code.new(), memory = [0, 0]
  code.set(:r1, 5)
  code.store(:r1, :r0, 0)
  code.store(:r1, :r0, 1)
  machine = Machine { ..slow, max_cycles: 11 }
  expect spawn.run(Program.new(code), edit memory, machine) fails Unfinished { .. }
  expect memory == [5, 0]
}

test "the slowest memory runs the clock out, and doesn't overflow it" {
  var code = Code.new(), memory = [0]
  code.label("again")
  code.store(:r0, :r0)
  code.load(:r1, :r0)
  code.jump("again")
  machine = Machine {
    memory_cycles: each(1 << 57, 1 << 60),
    overlaps_loads: each(false, true),
    max_cycles: 1 << 60,
  }

  expect spawn.run(Program.new(code), edit memory, machine) fails Unfinished { .. }
}
