// Runs random programs on the processor and on the model, and compares all that they report.
import random { Rng }
import spawn { Code, Fault, Machine, OutOfCycles, Program, Register }
import ./model { Condition, Model, Operator, Step }

test "random programs run exactly as they do on the model" (seed: u32) {
  var rng = random.new(seed)
  for _ in 0..10 { _ = compare_one(edit rng) }
}

// The comparison would show little if nearly every random program crashed at once.
test "random programs often add threads and end, and fail in both ways too" {
  var rng = random.new(1), endings = Map<Ending, Int>()
  for _ in 0..300 { endings.increment(compare_one(edit rng)) }
  for ending in Ending.all { expect (endings.get(ending) else 0) >= 20 }
}

type Ending = ended | ended_with_added_threads | faulted | ran_out

fn compare_one(edit rng: Rng) -> Ending {
  machine = Machine {
    units: 1 + rng.below(6),
    memory_cycles: pick(edit rng, [1, 1, 2, 3, 9]),
    max_cycles: pick(edit rng, [1 + rng.below(60), 400, 400, 1500]),
    keeps_trace: true,
  }

  steps = random_master(edit rng)
  var memory = List.filled_by(48, _ => rng.below(6))
  var model = Model { memory }
  program = Program.new(build(steps))
  model.run(steps, machine) catch expected {
    match expected {
      Fault(fault) => {
        Fault { cause, thread, position, cycle } = fault
        expect spawn.run(program, edit memory, machine) fails Fault {
          cause,
          thread,
          position,
          cycle,
        }
      }
      OutOfCycles(_) => expect spawn.run(program, edit memory, machine) fails OutOfCycles { .. }
    }

    expect memory == model.memory
    return if expected is Fault(_) { :faulted } else { :ran_out }
  }

  report = spawn.run(program, edit memory, machine)
  expect memory == model.memory
  expect Register.all.map(register => report.register(register)) == model.registers
  expect report.trace == model.trace and report.units == model.units
  expect report.cycles == model.cycles and report.master_cycles == model.master_cycles
  expect report.launches == model.launches and report.threads == model.trace.size
  expect report.master_work == model.master_work
  expect report.work == model.master_work + model.trace.sum(run => run.work)
  longest = model.trace.first_where(run => model.trace.all(other => other.work <= run.work))
  expect report.longest_thread == longest
  if model.added_threads > 0 { :ended_with_added_threads } else { :ended }
}

fn pick<T: Copy + Owned>(edit rng: Rng, choices: [T]) -> T { choices[rng.below(choices.size)] }

// With so few registers and addresses, instructions often use each other's results.
fn source(edit rng: Rng) -> Register { pick(edit rng, [Register.r0, :r1, :r1, :r2, :r3, :r4]) }
fn target(edit rng: Rng) -> Register { pick(edit rng, [Register.r1, :r2, :r3, :r3, :r4, :r4]) }

fn base(edit rng: Rng) -> Register {
  pick(edit rng, [Register.r0, :r0, :r0, :r1, source(edit rng)])
}

fn value(edit rng: Rng) -> Int {
  if rng.below(20) > 0 { return rng.below(8) }
  pick(edit rng, [-1, 63, 64, Int.min_value(), Int.max_value()])
}

fn random_master(edit rng: Rng) -> List<Step> {
  var steps: List<Step> = [:set(:r2, value(edit rng)), :set(:r3, value(edit rng))]
  for _ in 0..=rng.below(3) {
    for _ in 0..rng.below(3) {
      steps.push(random_step(edit rng, steps.size, steps.size + 3))
    }

    steps.push(:set(:r5, if rng.below(40) == 0 { -1 } else { rng.below(9) }))
    steps.push(:spawn(pick(edit rng, [Register.r1, :r1, :r1, :r5]), :r5, random_block(edit rng)))
  }

  for _ in 0..rng.below(3) {
    steps.push(random_step(edit rng, steps.size, steps.size + 1))
  }

  steps
}

fn random_block(edit rng: Rng) -> List<Step> {
  var steps = List<Step>()
  size = rng.below(9)
  while steps.size < size {
    if rng.below(7) == 0 {
      // Usually just the threads with low numbers add one, so that the launch can end.
      if rng.below(8) > 0 { steps.push(:jump(:at_least, :r1, :r5, steps.size + 2)) }
      steps.push(:add_thread(source(edit rng), base(edit rng), rng.below(3)))
    } else {
      steps.push(random_step(edit rng, steps.size, size))
    }
  }

  steps
}

// A jump goes no further than last, and seldom backward.
fn random_step(edit rng: Rng, position: Int, last: Int) -> Step {
  offset = rng.below(3)
  match rng.below(30) {
    0..=1 => :set(target(edit rng), value(edit rng))
    2..=3 => :add_constant(target(edit rng), source(edit rng), value(edit rng))
    4..=8 =>
      :compute(pick(edit rng, Operator.all), target(edit rng), source(edit rng), source(edit rng))
    9..=12 => {
      first = if rng.below(5) == 0 { 0 } else { position + 1 }
      to = first + rng.below(last + 1 - first)
      :jump(pick(edit rng, Condition.all), source(edit rng), source(edit rng), to)
    }
    13..=17 => :load(target(edit rng), base(edit rng), offset)
    18..=24 => :store(source(edit rng), base(edit rng), offset)
    25..=28 => :fetch_add(target(edit rng), source(edit rng), base(edit rng), offset)
    else => :end
  }
}

fn build(steps: [Step]) -> Code {
  var code = Code.new()
  for position, step in steps {
    code.label("{position}")
    match step {
      :set(to, constant) => code.set(to, constant)
      :add_constant(to, from, constant) => code.add_constant(to, from, constant)
      :compute(:plus, to, a, b) => code.add(to, a, b)
      :compute(:minus, to, a, b) => code.subtract(to, a, b)
      :compute(:times, to, a, b) => code.multiply(to, a, b)
      :compute(:over, to, a, b) => code.divide(to, a, b)
      :compute(:modulo, to, a, b) => code.remainder(to, a, b)
      :compute(:both, to, a, b) => code.bit_and(to, a, b)
      :compute(:either, to, a, b) => code.bit_or(to, a, b)
      :compute(:differ, to, a, b) => code.bit_xor(to, a, b)
      :compute(:up, to, a, b) => code.shift_left(to, a, b)
      :compute(:down, to, a, b) => code.shift_right(to, a, b)
      :jump(:always, _, _, to) => code.jump("{to}")
      :jump(:equal, a, b, to) => code.jump_if_equal(a, b, "{to}")
      :jump(:not_equal, a, b, to) => code.jump_if_not_equal(a, b, "{to}")
      :jump(:less, a, b, to) => code.jump_if_less(a, b, "{to}")
      :jump(:at_least, a, b, to) => code.jump_if_at_least(a, b, "{to}")
      :load(to, address, offset) => code.load(to, address, offset)
      :store(from, address, offset) => code.store(from, address, offset)
      :fetch_add(to, amount, address, offset) => code.fetch_add(to, amount, address, offset)
      :add_thread(item, queue, offset) => code.add_thread(item, queue, offset)
      :spawn(number, count, block) => code.spawn(number, count, build(block))
      :end => code.end()
    }
  }

  code.label("{steps.size}")
  code
}
