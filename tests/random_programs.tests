// Runs random programs on the processor and on the model, and compares all that they report.
import random { Rng }
import spawn { Code, Fault, Machine, Program, Register, Unfinished }
import ./model { Condition, Model, Operator, Step }
import ./printing { expect_printed_in_place }
import ./support/outcome { Outcome, outcome }

test "random programs run exactly as they do on the model" (seed: u32) {
  var rng = random.new(seed)
  for _ in 0..10 { _ = compare_one(edit rng, :small) }
}

test "so do programs with hundreds of threads, and with long waits" (seed: u32) {
  var rng = random.new(seed)
  for scale in [Scale.many_threads, :long_waits] { _ = compare_one(edit rng, scale) }
}

test "so do programs on machines with little room for a trace or for stores" (seed: u32) {
  var rng = random.new(seed)
  for _ in 0..10 { _ = compare_one(edit rng, :cramped) }
}

test "a program that's stopped in any of its first cycles is where the model is" (seed: u32) {
  var rng = random.new(seed)
  trial = random_trial(edit rng, :small)
  for max_cycles in 1..=100 {
    if compare(trial.stopped_at(max_cycles)) is not :ran_out { break }
  }
}

test "so is a larger one that's stopped anywhere" (seed: u32) {
  var rng = random.new(seed)
  for (scale, cycles) in [(Scale.many_threads, 300), (:long_waits, 5000)] {
    trial = random_trial(edit rng, scale)
    for _ in 0..3 { _ = compare(trial.stopped_at(1 + rng.below(cycles))) }
  }
}

test "so is one that's stopped after any of its first instructions" (seed: u32) {
  var rng = random.new(seed)
  trial = random_trial(edit rng, pick(edit rng, [Scale.small, :cramped]))
  for max_work in 1..=100 {
    if compare(trial.limited_to(max_work)) is not :ran_out { break }
  }
}

test "and one whose max_work is just enough, or anywhere short of that" (seed: u32) {
  var rng = random.new(seed)
  trial = random_trial(edit rng, pick(edit rng, Scale.all))
  var model = Model { memory: trial.memory }
  model.run(trial.steps, trial.machine) catch _ {}  // Then this is the work until it failed.
  for max_work in [model.work, max(model.work - 1, 1), 1 + rng.below(model.work)] {
    _ = compare(trial.limited_to(max_work))
  }
}

// The comparison would show little if nearly every random program crashed at once.
test "random programs often add threads and end, and fail in both ways too" {
  var rng = random.new(1), endings = Map<Ending, Int>()
  for _ in 0..300 { endings.increment(compare_one(edit rng, :small)) }
  for ending in Ending.all { expect (endings.get(ending) else 0) >= 20 }
}

test "larger random programs often end too, with and without added threads" {
  scale = each(Scale.many_threads, :long_waits)
  var rng = random.new(1), endings = Map<Ending, Int>()
  for _ in 0..100 { endings.increment(compare_one(edit rng, scale)) }
  for ending in [Ending.ended, :ended_with_added_threads] {
    expect (endings.get(ending) else 0) >= 10
  }
}

test "looking for races changes nothing else in a report, or in memory" (seed: u32) {
  var rng = random.new(seed)
  for _ in 0..10 {
    trial = random_trial(edit rng, :small)
    for overlaps_loads in [false, true] {
      machine = Machine { ..trial.machine, overlaps_loads }
      plain = trial.run_on(Machine { ..machine, finds_races: false })
      var checked = trial.run_on(Machine { ..machine, finds_races: true })
      if edit checked.report is some(report) { report.races = none }
      expect plain == checked
    }
  }
}

test "with memory_cycles 1, overlapping loads changes nothing" (seed: u32) {
  var rng = random.new(seed)
  for _ in 0..10 {
    trial = random_trial(edit rng, :small)
    fast = Machine { ..trial.machine, memory_cycles: 1 }
    expect trial.run_on(Machine { ..fast, overlaps_loads: true })
      == trial.run_on(Machine { ..fast, overlaps_loads: false })
  }
}

test "with just loads and stores, a program that has no races ends the same anywhere" {
  (first_overlaps, others_overlap) = (each(false, true), each(false, true))
  var rng = random.new(1), racy = 0, race_free = 0
  for _ in 0..3000 {
    var trial = random_trial(edit rng, :small)
    trial.steps = trial.steps.map(with_just_loads_and_stores)
    first =
      trial.run_on(Machine { ..trial.machine, overlaps_loads: first_overlaps, finds_races: true })
    report = first.report else continue
    if report.races is not some([]) {
      racy += 1
      continue
    }

    if report.threads > report.launches and first.memory != trial.memory { race_free += 1 }
    for _ in 0..4 {
      machine = Machine { ..random_machine(edit rng, :small), overlaps_loads: others_overlap }
      other = trial.run_on(machine)
      expect other.report is none or other.memory == first.memory
    }
  }

  expect racy >= 200 and race_free >= 200
}

fn with_just_loads_and_stores(step: Step) -> Step {
  match step {
    :fetch_add(to, _, address, offset) => :load(to, address, offset)
    :add_thread(item, queue, offset) => :store(item, queue, offset)
    :spawn(number, count, block) => :spawn(number, count, block.map(with_just_loads_and_stores))
    else => step
  }
}

fn Trial.run_on(self, machine: Machine) -> Outcome { outcome(build(@steps), @memory, machine) }

type Ending = ended | ended_with_added_threads | faulted | ran_out

// With long_waits, stores and loops both outlast the 1,024 cycles that a core can run ahead.
table Scale    | max_count: Int | words: Size {
  small        | 8              | 48
  many_threads | 300            | 1000
  long_waits   | 3              | 48
  cramped      | 8              | 48
}

fn random_machine(edit rng: Rng, scale: Scale) -> Machine {
  (memory_cycles, max_cycles) = match scale {
    :small | :cramped =>
      (pick(edit rng, [1, 1, 2, 3, 9]), pick(edit rng, [1 + rng.below(60), 400, 400, 1500]))
    :many_threads => (pick(edit rng, [1, 1, 2, 3, 9]), 5000)
    :long_waits => (1000 + rng.below(1000), 20_000)
  }

  machine = Machine {
    units: 1 + rng.below(6),
    memory_cycles,
    max_cycles,
    keeps_trace: rng.below(2) == 0,
    finds_races: rng.below(2) == 0,
  }

  if scale is not :cramped { return machine }
  Machine { ..machine, max_traced_threads: rng.below(16), max_pending_stores: rng.below(8) }
}

type Trial { steps: List<Step>, memory: List<Int>, machine: Machine }

fn Trial.stopped_at(self, max_cycles: Int) -> Trial {
  Trial { ..self, machine: Machine { ..@machine, max_cycles } }
}

fn Trial.limited_to(self, max_work: Int) -> Trial {
  Trial { ..self, machine: Machine { ..@machine, max_work } }
}

fn random_trial(edit rng: Rng, scale: Scale) -> Trial {
  machine = random_machine(edit rng, scale)
  var names = copy Register.all
  rng.shuffle(edit names)
  steps = random_master(edit rng, scale).map(step => renamed(step, names))
  Trial { steps, memory: List.filled_by(scale.words, _ => rng.below(6)), machine }
}

fn compare_one(edit rng: Rng, scale: Scale) -> Ending { compare(random_trial(edit rng, scale)) }

// Compares the trial with overlaps_loads on and off, and returns how it ended with that off.
fn compare(trial: Trial) -> Ending {
  _ = compare_on(trial, Machine { ..trial.machine, overlaps_loads: true })
  compare_on(trial, Machine { ..trial.machine, overlaps_loads: false })
}

fn compare_on(trial: Trial, machine: Machine) -> Ending {
  steps = trial.steps
  var memory = copy trial.memory
  var model = Model { memory }
  program = Program.new(build(steps))
  model.run(steps, machine) catch expected {
    match expected {
      Fault(fault) => {
        Fault { cause, thread, position, cycle } = fault
        expect spawn.run(program, edit memory, machine) fails Fault {
          cause,
          thread,
          position,
          cycle,
        }
      }
      Unfinished(stop) => {
        Unfinished { limit, thread, position } = stop
        expect spawn.run(program, edit memory, machine) fails Unfinished { limit, thread, position }
      }
    }

    expect memory == model.memory
    return if expected is Fault(_) { :faulted } else { :ran_out }
  }

  report = spawn.run(program, edit memory, machine)
  expect memory == model.memory
  expect Register.all.map(register => report.register(register)) == model.registers
  expect if machine.keeps_trace { report.trace == model.trace } else { report.trace.is_empty() }
  expect report.races == if machine.finds_races { some(model.race_groups()) } else { none }
  expect report.units == model.units
  expect report.cycles == model.cycles and report.master_cycles == model.master_cycles
  expect report.launches == model.launches and report.threads == model.trace.size
  expect report.master_work == model.master_work
  expect report.work == model.master_work + model.trace.sum(run => run.work)
  most_work = model.trace.map(run => run.work).max()
  longest = model.trace.first_where(run => run.work == most_work)
  expect report.longest_thread == longest
  expect_printed_in_place(report)
  if model.added_threads > 0 { :ended_with_added_threads } else { :ended }
}

fn pick<T: Copy + Owned>(edit rng: Rng, choices: [T]) -> T { choices[rng.below(choices.size)] }

// With so few registers and addresses, instructions often use each other's results. Each program's
// registers are then renamed, so that all 32 get used.
fn source(edit rng: Rng) -> Register { pick(edit rng, [Register.r0, :r1, :r1, :r2, :r3, :r4]) }
fn target(edit rng: Rng) -> Register { pick(edit rng, [Register.r1, :r2, :r3, :r3, :r4, :r4]) }

fn base(edit rng: Rng) -> Register {
  pick(edit rng, [Register.r0, :r0, :r0, :r1, source(edit rng)])
}

fn value(edit rng: Rng) -> Int {
  if rng.below(20) > 0 { return rng.below(8) }
  pick(edit rng, [-1, 63, 64, Int.min_value(), Int.max_value()])
}

fn random_master(edit rng: Rng, scale: Scale) -> List<Step> {
  var steps: List<Step> = [:set(:r2, value(edit rng)), :set(:r3, value(edit rng))]
  for _ in 0..=rng.below(3) {
    for _ in 0..rng.below(3) {
      steps.push(random_step(edit rng, steps.size, steps.size + 3))
    }

    if scale is :long_waits and rng.below(3) == 0 { add_long_loop(edit rng, edit steps) }
    steps.push(:set(:r5, if rng.below(40) == 0 { -1 } else { rng.below(scale.max_count + 1) }))
    number = pick(edit rng, [Register.r1, :r1, :r1, :r5])
    steps.push(:spawn(number, :r5, random_block(edit rng, scale)))
  }

  for _ in 0..rng.below(3) {
    steps.push(random_step(edit rng, steps.size, steps.size + 1))
  }

  steps
}

fn random_block(edit rng: Rng, scale: Scale) -> List<Step> {
  var steps = List<Step>(), size = rng.below(9)
  while steps.size < size {
    if scale is :long_waits and rng.below(5) == 0 {
      add_long_loop(edit rng, edit steps)
      size += 3
    } else if rng.below(7) == 0 {
      // Usually just the threads with low numbers add one, so that the launch can end.
      if rng.below(8) > 0 { steps.push(:jump(:at_least, :r1, :r5, steps.size + 2)) }
      steps.push(:add_thread(source(edit rng), base(edit rng), rng.below(3)))
    } else {
      steps.push(random_step(edit rng, steps.size, size))
    }
  }

  steps
}

// Adds three steps that take 1,000 to 1,400 cycles.
fn add_long_loop(edit rng: Rng, edit steps: List<Step>) {
  steps.push(:set(:r6, 500 + rng.below(200)))
  steps.push(:add_constant(:r6, :r6, -1))
  steps.push(:jump(:less, :r0, :r6, steps.size - 1))
}

// A jump goes no further than last, and seldom backward.
fn random_step(edit rng: Rng, position: Int, last: Int) -> Step {
  offset = rng.below(3)
  match rng.below(30) {
    0..=1 => :set(target(edit rng), value(edit rng))
    2..=3 => :add_constant(target(edit rng), source(edit rng), value(edit rng))
    4..=8 =>
      :compute(pick(edit rng, Operator.all), target(edit rng), source(edit rng), source(edit rng))
    9..=12 => {
      first = if rng.below(5) == 0 { 0 } else { position + 1 }
      to = first + rng.below(last + 1 - first)
      :jump(pick(edit rng, Condition.all), source(edit rng), source(edit rng), to)
    }
    13..=17 => :load(target(edit rng), base(edit rng), offset)
    18..=24 => :store(source(edit rng), base(edit rng), offset)
    25..=28 => :fetch_add(target(edit rng), source(edit rng), base(edit rng), offset)
    else => :end
  }
}

fn renamed(step: Step, names: [Register]) -> Step {
  match step {
    :set(to, constant) => :set(names[Int(to)], constant)
    :add_constant(to, from, constant) => :add_constant(names[Int(to)], names[Int(from)], constant)
    :compute(operator, to, a, b) => :compute(operator, names[Int(to)], names[Int(a)], names[Int(b)])
    :jump(condition, a, b, to) => :jump(condition, names[Int(a)], names[Int(b)], to)
    :load(to, address, offset) => :load(names[Int(to)], names[Int(address)], offset)
    :store(from, address, offset) => :store(names[Int(from)], names[Int(address)], offset)
    :fetch_add(to, amount, address, offset) =>
      :fetch_add(names[Int(to)], names[Int(amount)], names[Int(address)], offset)
    :add_thread(item, queue, offset) => :add_thread(names[Int(item)], names[Int(queue)], offset)
    :spawn(number, count, block) =>
      :spawn(names[Int(number)], names[Int(count)], block.map(inner => renamed(inner, names)))
    :end => :end
  }
}

fn build(steps: [Step]) -> Code {
  var code = Code.new()
  for position, step in steps {
    code.label("{position}")
    match step {
      :set(to, constant) => code.set(to, constant)
      :add_constant(to, from, constant) => code.add_constant(to, from, constant)
      :compute(:plus, to, a, b) => code.add(to, a, b)
      :compute(:minus, to, a, b) => code.subtract(to, a, b)
      :compute(:times, to, a, b) => code.multiply(to, a, b)
      :compute(:over, to, a, b) => code.divide(to, a, b)
      :compute(:modulo, to, a, b) => code.remainder(to, a, b)
      :compute(:both, to, a, b) => code.bit_and(to, a, b)
      :compute(:either, to, a, b) => code.bit_or(to, a, b)
      :compute(:differ, to, a, b) => code.bit_xor(to, a, b)
      :compute(:up, to, a, b) => code.shift_left(to, a, b)
      :compute(:down, to, a, b) => code.shift_right(to, a, b)
      :jump(:always, _, _, to) => code.jump("{to}")
      :jump(:equal, a, b, to) => code.jump_if_equal(a, b, "{to}")
      :jump(:not_equal, a, b, to) => code.jump_if_not_equal(a, b, "{to}")
      :jump(:less, a, b, to) => code.jump_if_less(a, b, "{to}")
      :jump(:at_least, a, b, to) => code.jump_if_at_least(a, b, "{to}")
      :load(to, address, offset) => code.load(to, address, offset)
      :store(from, address, offset) => code.store(from, address, offset)
      :fetch_add(to, amount, address, offset) => code.fetch_add(to, amount, address, offset)
      :add_thread(item, queue, offset) => code.add_thread(item, queue, offset)
      :spawn(number, count, block) => code.spawn(number, count, build(block))
      :end => code.end()
    }
  }

  code.label("{steps.size}")
  code
}
