// An endless program has to fail by itself on the default machine, and say where it was.
import spawn { Program, Unfinished }
import tasks
import /tests/support/programs { one_stuck_thread }

fn main() -> u8 {
  program = Program.new(one_stuck_thread())
  message = tasks.isolated(limits: tasks.Limits { cpu: :total(60s) }, () => ending(program))
  Console.print(message)
  expected = "the program didn't end within max_cycles, which is 1000000000: "
    + "thread 637 of launch 0 was at instruction 1"
  if message == expected { 0 } else { 1 }
}

fn ending(program: Program) -> Text {
  var memory = List<Int>()
  _ = spawn.run(program, edit memory) catch Unfinished(stop) { return "{stop}" }
  "it ended"
}
