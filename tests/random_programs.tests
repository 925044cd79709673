// Runs random programs on the processor and on the model, and compares all that they report.
import random { Rng }
import spawn { Machine }
import ./support/builder { build }
import ./support/comparison { Ending, compare }
import ./support/generator { Scale, Trial, pick, random_machine, random_trial }
import ./support/model { Model, Step }
import ./support/outcome { Outcome, outcome }

test "random programs run exactly as they do on the model" (seed: u32) {
  var rng = random.new(seed)
  for _ in 0..10 { _ = compare_one(edit rng, :small) }
}

test "programs with hundreds of threads, or with long waits, run as they do on the model" (
  seed: u32,
) {
  var rng = random.new(seed)
  for scale in [Scale.many_threads, :long_waits] { _ = compare_one(edit rng, scale) }
}

test "programs with little room for a trace or for stores run as they do on the model" (seed: u32) {
  var rng = random.new(seed)
  for _ in 0..10 { _ = compare_one(edit rng, :cramped) }
}

test "a program that max_cycles stops in any of its first cycles is where the model is" (
  seed: u32,
) {
  var rng = random.new(seed)
  trial = random_trial(edit rng, :small)
  for max_cycles in 1..=100 {
    if compare(trial.stopped_at(max_cycles)) is not :ran_out { break }
  }
}

test "a large program that max_cycles stops anywhere is where the model is" (seed: u32) {
  var rng = random.new(seed)
  for (scale, cycles) in [(Scale.many_threads, 300), (:long_waits, 5000)] {
    trial = random_trial(edit rng, scale)
    for _ in 0..3 { _ = compare(trial.stopped_at(1 + rng.below(cycles))) }
  }
}

test "a program that max_work stops after any early instruction is where the model is" (seed: u32) {
  var rng = random.new(seed)
  trial = random_trial(edit rng, pick(edit rng, [Scale.small, :cramped]))
  for max_work in 1..=100 {
    if compare(trial.limited_to(max_work)) is not :ran_out { break }
  }
}

test "a program with just enough max_work, or any less, ends as it does on the model" (seed: u32) {
  var rng = random.new(seed)
  trial = random_trial(edit rng, pick(edit rng, Scale.all))
  var model = Model { memory: trial.memory }
  model.run(trial.steps, trial.machine) catch _ {}  // Then this is the work until it failed.
  for max_work in [model.work, max(model.work - 1, 1), 1 + rng.below(model.work)] {
    _ = compare(trial.limited_to(max_work))
  }
}

// The comparison would show little if nearly every random program crashed at once.
test "random programs often end, add threads, fault and reach a limit" {
  var rng = random.new(1), endings = Map<Ending, Int>()
  for _ in 0..300 { endings.increment(compare_one(edit rng, :small)) }
  for ending in Ending.all { expect (endings.get(ending) else 0) >= 20 }
}

test "large random programs often end, with and without added threads" {
  scale = each(Scale.many_threads, :long_waits)
  var rng = random.new(1), endings = Map<Ending, Int>()
  for _ in 0..100 { endings.increment(compare_one(edit rng, scale)) }
  for ending in [Ending.ended, :ended_with_added_threads] {
    expect (endings.get(ending) else 0) >= 10
  }
}

test "looking for races changes nothing else in a report, or in memory" (seed: u32) {
  var rng = random.new(seed)
  for _ in 0..10 {
    trial = random_trial(edit rng, :small)
    for overlaps_loads in [false, true] {
      machine = Machine { ..trial.machine, overlaps_loads }
      plain = run_on(trial, Machine { ..machine, finds_races: false })
      var checked = run_on(trial, Machine { ..machine, finds_races: true })
      if edit checked.report is some(report) { report.races = none }
      expect plain == checked
    }
  }
}

test "with memory_cycles 1, overlapping loads changes nothing" (seed: u32) {
  var rng = random.new(seed)
  for _ in 0..10 {
    trial = random_trial(edit rng, :small)
    fast = Machine { ..trial.machine, memory_cycles: 1 }
    expect run_on(trial, Machine { ..fast, overlaps_loads: true })
      == run_on(trial, Machine { ..fast, overlaps_loads: false })
  }
}

test "with just loads and stores, a program that has no races ends the same anywhere" {
  (first_overlaps, others_overlap) = (each(false, true), each(false, true))
  var rng = random.new(1), racy = 0, race_free = 0
  for _ in 0..3000 {
    var trial = random_trial(edit rng, :small)
    trial.steps = trial.steps.map(with_just_loads_and_stores)
    first =
      run_on(trial, Machine { ..trial.machine, overlaps_loads: first_overlaps, finds_races: true })
    report = first.report else continue
    if report.races is not some([]) {
      racy += 1
      continue
    }

    if report.threads > report.launches and first.memory != trial.memory { race_free += 1 }
    for _ in 0..4 {
      machine = Machine { ..random_machine(edit rng, :small), overlaps_loads: others_overlap }
      other = run_on(trial, machine)
      expect other.report is none or other.memory == first.memory
    }
  }

  expect racy >= 200 and race_free >= 200
}

fn with_just_loads_and_stores(step: Step) -> Step {
  match step {
    :fetch_add(to, _, address, offset) => :load(to, address, offset)
    :add_thread(item, queue, offset) => :store(item, queue, offset)
    :spawn(number, count, block) => :spawn(number, count, block.map(with_just_loads_and_stores))
    else => step
  }
}

fn run_on(trial: Trial, machine: Machine) -> Outcome {
  outcome(build(trial.steps), trial.memory, machine)
}

fn compare_one(edit rng: Rng, scale: Scale) -> Ending { compare(random_trial(edit rng, scale)) }
