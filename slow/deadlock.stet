// With the default limits, a barrier for more threads than units has to fail within a minute. That
// takes an optimized build: `stet build slow/deadlock.stet -o tmp/deadlock && tmp/deadlock`.
import spawn { Machine, Program }
import tasks
import /tests/support/programs { barrier }

fn main() -> u8 {
  program = Program.new(barrier(65))
  message = tasks.isolated(limits: tasks.Limits { cpu: :total(60s) }, () => ending(program))
  Console.print(message)
  expected = "the program didn't end within max_work, which is 4000000000: "
    + "thread 0 of launch 0 was at instruction 2"
  if message == expected { 0 } else { 1 }
}

fn ending(program: Program) -> Text {
  var memory = [0]
  _ = spawn.run(program, edit memory, Machine { units: 64 }) catch failure { return "{failure}" }
  "it ended"
}
