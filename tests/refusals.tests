// A program that's refused has to say where its mistake is.
import random { Rng }
import spawn { BuildError, Code, Program }
import ./support/programs { launching }

fn refusal(master: Code) -> Text {
  _ = Program.new(master) catch error { return "{error}" }
  "accepted"
}

test "a label has to be placed exactly once" {
  var code = Code.new()
  code.jump("there")
  expect Program.new(code) fails BuildError {
    mistake: :unknown_label("there"),
    spawn_position: none,
    position: 0,
  }

  code.label("there")
  expect Program.new(code) succeeds
  code.label("there")
  expect Program.new(code) fails BuildError {
    mistake: :repeated_label("there"),
    spawn_position: none,
    position: 1,
  }
}

test "a thread can't spawn, or jump out of its block" {
  expect Program.new(launching(1, launching(1, Code.new()))) fails BuildError {
    mistake: :spawn_in_thread,
    spawn_position: some(1),
    position: 1,
  }

  var block = Code.new()
  block.jump("outside")
  var master = launching(1, block)
  master.label("outside")
  expect Program.new(master) fails BuildError {
    mistake: :unknown_label("outside"),
    spawn_position: some(1),
    position: 0,
  }
}

test "the master can't add a thread" {
  var master = Code.new()
  master.add_thread(:r0, :r0)
  expect Program.new(master) fails BuildError {
    mistake: :add_thread_in_master,
    spawn_position: none,
    position: 0,
  }
}

test "of two blocks that jump to a label, the one that lacks it is named" {
  var first = Code.new(), second = Code.new(), master = Code.new()
  first.jump("done")
  first.label("done")
  second.set(:r2, 1)
  second.jump("done")
  master.spawn(:r1, :r2, first)
  master.set(:r2, 1)
  master.spawn(:r1, :r2, second)
  expect refusal(master)
    == `a jump goes to "done", and its code has no such label, `
      + "at instruction 1 of the block that instruction 2 spawns"
}

test "a repeated label is at the instruction that it marks the second time" {
  var master = Code.new()
  master.label("a")
  master.set(:r2, 1)
  master.set(:r2, 2)
  master.label("a")
  expect refusal(master)
    == `the label "a" is in the same code twice, at instruction 2 of the master`
}

test "a missing label is escaped in the message, and not in the failure's value" {
  var master = Code.new()
  master.jump("done\r")
  master.label("done")
  expect refusal(master)
    == `a jump goes to "done\r", and its code has no such label, at instruction 0 of the master`
  expect Program.new(master) fails BuildError { mistake: :unknown_label("done\r"), .. }
}

test "a repeated label is escaped in the message, and not in the failure's value" {
  var master = Code.new()
  for _ in 0..2 { master.label("é\n\"\\b") }
  expect refusal(master)
    == `the label "é\n\"\\b" is in the same code twice, at instruction 0 of the master`
  expect Program.new(master) fails BuildError { mistake: :repeated_label("é\n\"\\b"), .. }
}

test "an add_thread in the master is named" {
  var master = Code.new()
  master.set(:r2, 1)
  master.add_thread(:r0, :r0)
  expect refusal(master) == "only a thread can add a thread, at instruction 1 of the master"
}

test "a spawn in a block is named" {
  var block = Code.new(), master = Code.new()
  block.spawn(:r1, :r2, Code.new())
  master.set(:r2, 1)
  master.spawn(:r1, :r2, block)
  expect refusal(master)
    == "only the master can spawn, at instruction 0 of the block that instruction 1 spawns"
}

test "random code is refused for its first mistake, at that mistake's place" (seed: u32) {
  var rng = random.new(seed)
  for _ in 0..50 {
    calls = random_calls(edit rng, depth: 0)
    expect refusal(build(calls)) == (mistakes(calls).first() else "accepted")
  }
}

test "random code often has each kind of mistake, several, or none" {
  var rng = random.new(1)
  found = List.filled_by(1000, _ => mistakes(random_calls(edit rng, depth: 0)))
  expect found.count(all => all.is_empty()) >= 100 and found.count(all => all.size > 1) >= 100
  for (kind, code) in [
    ("can spawn", "the block"),
    ("can add", "the master"),
    ("twice", "the master"),
    ("twice", "the block"),
    ("no such", "the master"),
    ("no such", "the block"),
  ] {
    firsts = found.filter_map(all => all.first())
    expect firsts.count(first => first.contains(kind) and first.contains("of {code}")) >= 10
  }
}

type Call = set | add_thread | label(Int) | jump(Int) | spawn(List<Call>)

fn random_calls(edit rng: Rng, depth: Int) -> List<Call> {
  var calls = List<Call>()
  for _ in 0..rng.below(8) {
    calls.push(match rng.below(20) {
      0 => :add_thread
      1..=5 => :label(rng.below(3))
      6..=7 => :jump(rng.below(3))
      8..=12 if depth == 0 => :spawn(random_calls(edit rng, 1))
      8 if depth < 3 => :spawn(random_calls(edit rng, depth + 1))
      else => :set
    })
  }

  calls
}

fn build(calls: [Call]) -> Code {
  var code = Code.new()
  for call in calls {
    match call {
      :set => code.set(:r2, 1)
      :add_thread => code.add_thread(:r0, :r0)
      :label(name) => code.label("{name}")
      :jump(name) => code.jump("{name}")
      :spawn(block) => code.spawn(:r1, :r2, build(block))
    }
  }

  code
}

// Every mistake in a master and its blocks, in the order that NOTES.md gives.
fn mistakes(master: [Call]) -> List<Text> {
  var spawns = List<Text>(), add_threads = List<Text>()
  var labels = label_mistakes(master, "the master")
  for at, call in master {
    if call is :add_thread {
      add_threads.push("only a thread can add a thread, {place(master, at, "the master")}")
    }

    :spawn(block) = call else continue
    name = "the block that instruction {position(master, at)} spawns"
    labels.append(label_mistakes(block, name))
    for inner_at, inner in block {
      if inner is :spawn(_) {
        spawns.push("only the master can spawn, {place(block, inner_at, name)}")
      }
    }
  }

  spawns + add_threads + labels
}

fn label_mistakes(calls: [Call], name: Str) -> List<Text> {
  var repeated = List<Text>(), missing = List<Text>()
  for at, call in calls {
    here = place(calls, at, name)
    if call is :label(label) and calls[..at].has(call) {
      repeated.push("the label \"{label}\" is in the same code twice, {here}")
    }

    if call is :jump(label) and not calls.has(:label(label)) {
      missing.push("a jump goes to \"{label}\", and its code has no such label, {here}")
    }
  }

  repeated + missing
}

fn position(calls: [Call], at: Int) -> Int { calls[..at].count(call => call is not :label(_)) }

fn place(calls: [Call], at: Int, name: Str) -> Text {
  "at instruction {position(calls, at)} of {name}"
}
