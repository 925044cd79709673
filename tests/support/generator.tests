// Makes up programs, with a memory and a machine to try each on.
import random { Rng }
import spawn { Machine, Register }
import ./model { Condition, Operator, Step }

// With long_waits, stores and loops both outlast the 1,024 cycles that a core can run ahead.
pub table Scale | max_count: Int | words: Size {
  small         | 8              | 48
  many_threads  | 300            | 1000
  long_waits    | 3              | 48
  cramped       | 8              | 48
}

pub fn random_machine(edit rng: Rng, scale: Scale) -> Machine {
  (memory_cycles, max_cycles) = match scale {
    :small | :cramped =>
      (pick(edit rng, [1, 1, 2, 3, 9]), pick(edit rng, [1 + rng.below(60), 400, 400, 1500]))
    :many_threads => (pick(edit rng, [1, 1, 2, 3, 9]), 5000)
    :long_waits => (1000 + rng.below(1000), 20_000)
  }

  machine = Machine {
    units: 1 + rng.below(6),
    memory_cycles,
    max_cycles,
    keeps_trace: rng.below(2) == 0,
    finds_races: rng.below(2) == 0,
  }

  if scale is not :cramped { return machine }
  Machine { ..machine, max_traced_threads: rng.below(16), max_pending_stores: rng.below(8) }
}

pub data Trial { steps: List<Step>, memory: List<Int>, machine: Machine }

pub fn Trial.stopped_at(self, max_cycles: Int) -> Trial {
  Trial { ..self, machine: Machine { ..@machine, max_cycles } }
}

pub fn Trial.limited_to(self, max_work: Int) -> Trial {
  Trial { ..self, machine: Machine { ..@machine, max_work } }
}

pub fn random_trial(edit rng: Rng, scale: Scale) -> Trial {
  machine = random_machine(edit rng, scale)
  var names = copy Register.all
  rng.shuffle(edit names)
  steps = random_master(edit rng, scale).map(step => renamed(step, names))
  Trial { steps, memory: List.filled_by(scale.words, _ => rng.below(6)), machine }
}

pub fn pick<T: Copy + Owned>(edit rng: Rng, choices: [T]) -> T { choices[rng.below(choices.size)] }

// With so few registers and addresses, instructions often use each other's results. Each program's
// registers are then renamed, so that all 32 get used.
fn source(edit rng: Rng) -> Register { pick(edit rng, [Register.r0, :r1, :r1, :r2, :r3, :r4]) }
fn target(edit rng: Rng) -> Register { pick(edit rng, [Register.r1, :r2, :r3, :r3, :r4, :r4]) }

fn base(edit rng: Rng) -> Register {
  pick(edit rng, [Register.r0, :r0, :r0, :r1, source(edit rng)])
}

fn value(edit rng: Rng) -> Int {
  if rng.below(20) > 0 { return rng.below(8) }
  pick(edit rng, [-1, 63, 64, Int.min_value(), Int.max_value()])
}

fn random_master(edit rng: Rng, scale: Scale) -> List<Step> {
  var steps: List<Step> = [:set(:r2, value(edit rng)), :set(:r3, value(edit rng))]
  for _ in 0..=rng.below(3) {
    for _ in 0..rng.below(3) {
      steps.push(random_step(edit rng, steps.size, steps.size + 3))
    }

    if scale is :long_waits and rng.below(3) == 0 { add_long_loop(edit rng, edit steps) }
    steps.push(:set(:r5, if rng.below(40) == 0 { -1 } else { rng.below(scale.max_count + 1) }))
    number = pick(edit rng, [Register.r1, :r1, :r1, :r5])
    steps.push(:spawn(number, :r5, random_block(edit rng, scale)))
  }

  for _ in 0..rng.below(3) {
    steps.push(random_step(edit rng, steps.size, steps.size + 1))
  }

  steps
}

fn random_block(edit rng: Rng, scale: Scale) -> List<Step> {
  var steps = List<Step>(), size = rng.below(9)
  while steps.size < size {
    if scale is :long_waits and rng.below(5) == 0 {
      add_long_loop(edit rng, edit steps)
      size += 3
    } else if rng.below(7) == 0 {
      // Usually just the threads with low numbers add one, so that the launch can end.
      if rng.below(8) > 0 { steps.push(:jump(:at_least, :r1, :r5, steps.size + 2)) }
      steps.push(:add_thread(source(edit rng), base(edit rng), rng.below(3)))
    } else {
      steps.push(random_step(edit rng, steps.size, size))
    }
  }

  steps
}

// Adds three steps that take 1,000 to 1,400 cycles.
fn add_long_loop(edit rng: Rng, edit steps: List<Step>) {
  steps.push(:set(:r6, 500 + rng.below(200)))
  steps.push(:add_constant(:r6, :r6, -1))
  steps.push(:jump(:less, :r0, :r6, steps.size - 1))
}

// A jump goes no further than last, and seldom backward.
fn random_step(edit rng: Rng, position: Int, last: Int) -> Step {
  offset = rng.below(3)
  match rng.below(30) {
    0..=1 => :set(target(edit rng), value(edit rng))
    2..=3 => :add_constant(target(edit rng), source(edit rng), value(edit rng))
    4..=8 =>
      :compute(pick(edit rng, Operator.all), target(edit rng), source(edit rng), source(edit rng))
    9..=12 => {
      first = if rng.below(5) == 0 { 0 } else { position + 1 }
      to = first + rng.below(last + 1 - first)
      :jump(pick(edit rng, Condition.all), source(edit rng), source(edit rng), to)
    }
    13..=17 => :load(target(edit rng), base(edit rng), offset)
    18..=24 => :store(source(edit rng), base(edit rng), offset)
    25..=28 => :fetch_add(target(edit rng), source(edit rng), base(edit rng), offset)
    else => :end
  }
}

fn renamed(step: Step, names: [Register]) -> Step {
  match step {
    :set(to, constant) => :set(names[Int(to)], constant)
    :add_constant(to, from, constant) => :add_constant(names[Int(to)], names[Int(from)], constant)
    :compute(operator, to, a, b) => :compute(operator, names[Int(to)], names[Int(a)], names[Int(b)])
    :jump(condition, a, b, to) => :jump(condition, names[Int(a)], names[Int(b)], to)
    :load(to, address, offset) => :load(names[Int(to)], names[Int(address)], offset)
    :store(from, address, offset) => :store(names[Int(from)], names[Int(address)], offset)
    :fetch_add(to, amount, address, offset) =>
      :fetch_add(names[Int(to)], names[Int(amount)], names[Int(address)], offset)
    :add_thread(item, queue, offset) => :add_thread(names[Int(item)], names[Int(queue)], offset)
    :spawn(number, count, block) =>
      :spawn(names[Int(number)], names[Int(count)], block.map(inner => renamed(inner, names)))
    :end => :end
  }
}
