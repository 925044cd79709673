// A program that never ends has to fail before it uses up its importer's memory.
import spawn { Code, Fault, Machine, Program }
import tasks
import ./helpers { launching, run_alone }

const half_a_gigabyte = tasks.Limits { memory: 512 << 20 }

test "a traced launch with a wild count is a fault, and not a crash" {
  program = Program.new(launching(1 << 40, Code.new()))
  machine = Machine { keeps_trace: true }
  expect tasks.isolated(limits: half_a_gigabyte, () => run_alone(program, machine)) fails Fault {
    thread: none,
    position: 1,
    ..,
  }
}

test "storing forever to a very slow memory is a fault, and not a crash" {
  var code = Code.new()
  code.label("again")
  code.store(:r0, :r0)
  code.jump("again")
  program = Program.new(code)
  expect tasks.isolated(limits: half_a_gigabyte, () => {
    var memory = [0]
    spawn.run(program, edit memory, Machine { memory_cycles: 1 << 40 })
  }) fails Fault { thread: none, position: 0, .. }
}
