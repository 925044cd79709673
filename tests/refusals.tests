// A program that's refused has to say where its mistake is.
import spawn { Code, Program }

fn refusal(master: Code) -> Text {
  _ = Program.new(master) catch error { return "{error}" }
  "accepted"
}

test "of two blocks that jump to a label, the one that lacks it is named" {
  var first = Code.new(), second = Code.new(), master = Code.new()
  first.jump("done")
  first.label("done")
  second.set(:r2, 1)
  second.jump("done")
  master.spawn(:r1, :r2, first)
  master.set(:r2, 1)
  master.spawn(:r1, :r2, second)
  expect refusal(master)
    == `a jump goes to "done", and its code has no such label, `
      + "at instruction 1 of the block that instruction 2 spawns"
}

test "a repeated label is at the instruction that it marks the second time" {
  var master = Code.new()
  master.label("a")
  master.set(:r2, 1)
  master.set(:r2, 2)
  master.label("a")
  expect refusal(master)
    == `the label "a" is in the same code twice, at instruction 2 of the master`
}

test "an add_thread in the master is named" {
  var master = Code.new()
  master.set(:r2, 1)
  master.add_thread(:r0, :r0)
  expect refusal(master) == "only a thread can add a thread, at instruction 1 of the master"
}

test "a spawn in a block is named" {
  var block = Code.new(), master = Code.new()
  block.spawn(:r1, :r2, Code.new())
  master.set(:r2, 1)
  master.spawn(:r1, :r2, block)
  expect refusal(master)
    == "only the master can spawn, at instruction 0 of the block that instruction 1 spawns"
}
