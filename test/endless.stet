// An endless program has to fail by itself on the default machine, and say where it was.
import spawn { Code, Program, Unfinished }
import tasks

fn main() -> u8 {
  var block = Code.new(), master = Code.new()
  block.set(:r4, 1)
  block.label("a")
  block.add(:r5, :r5, :r4)
  block.jump_if_equal(:r1, :r3, "a")
  master.set(:r2, 1000)
  master.set(:r3, 637)
  master.spawn(:r1, :r2, block)
  program = Program.new(master)

  message = tasks.isolated(limits: tasks.Limits { cpu: :total(60s) }, () => ending(program))
  Console.print(message)
  expected = "the program didn't end within max_cycles, which is 1000000000: "
    + "thread 637 of launch 0 was at instruction 1"
  if message == expected { 0 } else { 1 }
}

fn ending(program: Program) -> Text {
  var memory = List<Int>()
  _ = spawn.run(program, edit memory) catch Unfinished(stop) { return "{stop}" }
  "it ended"
}
