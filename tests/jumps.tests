import spawn { BuildError, Code, Machine, Program, Unfinished }
import ./helpers { run_alone }

fn does_jump(left: Int, comparison: Str, right: Int) -> Bool {
  var code = Code.new()
  code.set(:r1, left)
  code.set(:r2, right)
  match comparison {
    "==" => code.jump_if_equal(:r1, :r2, "taken")
    "!=" => code.jump_if_not_equal(:r1, :r2, "taken")
    "<" => code.jump_if_less(:r1, :r2, "taken")
    ">=" => code.jump_if_at_least(:r1, :r2, "taken")
    else => panic("unknown comparison")
  }

  code.end()
  code.label("taken")
  code.set(:r3, 1)
  run_alone(Program.new(code)).register(:r3) == 1
}

test "each jump makes its own signed comparison" {
  left = each(Int.min_value(), -1, 0, 1, Int.max_value())
  right = each(Int.min_value(), -1, 0, 1, Int.max_value())
  expect does_jump(left, "==", right) == (left == right)
  expect does_jump(left, "!=", right) == (left != right)
  expect does_jump(left, "<", right) == (left < right)
  expect does_jump(left, ">=", right) == (left >= right)
}

// Adds up the numbers from 1 to n, in r2. It takes 4n + 3 cycles.
fn triangle(n: Int) -> Program {
  var code = Code.new()
  code.set(:r1, n)
  code.label("again")
  code.jump_if_equal(:r1, :r0, "done")
  code.add(:r2, :r2, :r1)
  code.add_constant(:r1, :r1, -1)
  code.jump("again")
  code.label("done")
  Program.new(code)
}

test "a loop takes one cycle for each instruction" {
  report = run_alone(triangle(1000))
  expect report.register(:r2) == 500_500
  expect report.work == 4003 and report.cycles == 4003
}

test "a run may take max_cycles, and no more" {
  expect run_alone(triangle(10), Machine { max_cycles: 43 }).cycles == 43
  expect run_alone(triangle(10), Machine { max_cycles: 42 }) fails Unfinished {
    limit: :max_cycles(42),
    thread: none,
    position: 5,
  }
}

test "max_cycles stops an endless loop" {
  var code = Code.new()
  code.label("forever")
  code.jump("forever")
  expect run_alone(Program.new(code), Machine { max_cycles: 5000 }) fails Unfinished { .. }
}

test "a label has to be placed exactly once" {
  var code = Code.new()
  code.jump("there")
  expect Program.new(code) fails BuildError {
    mistake: :unknown_label("there"),
    spawn_position: none,
    position: 0,
  }

  code.label("there")
  expect Program.new(code) succeeds
  code.label("there")
  expect Program.new(code) fails BuildError {
    mistake: :repeated_label("there"),
    spawn_position: none,
    position: 1,
  }
}
