import spawn { Code, Program }
import ./support/helpers { run_alone }
import ./support/programs { triangle }

fn does_jump(left: Int, comparison: Str, right: Int) -> Bool {
  var code = Code.new()
  code.set(:r1, left)
  code.set(:r2, right)
  match comparison {
    "==" => code.jump_if_equal(:r1, :r2, "taken")
    "!=" => code.jump_if_not_equal(:r1, :r2, "taken")
    "<" => code.jump_if_less(:r1, :r2, "taken")
    ">=" => code.jump_if_at_least(:r1, :r2, "taken")
    else => panic("unknown comparison")
  }

  code.end()
  code.label("taken")
  code.set(:r3, 1)
  run_alone(Program.new(code)).register(:r3) == 1
}

test "each jump makes its own signed comparison" {
  left = each(Int.min_value(), -1, 0, 1, Int.max_value())
  right = each(Int.min_value(), -1, 0, 1, Int.max_value())
  expect does_jump(left, "==", right) == (left == right)
  expect does_jump(left, "!=", right) == (left != right)
  expect does_jump(left, "<", right) == (left < right)
  expect does_jump(left, ">=", right) == (left >= right)
}

test "a loop takes one cycle for each instruction" {
  report = run_alone(Program.new(triangle(1000)))
  expect report.register(:r2) == 500_500
  expect report.work == 4003 and report.cycles == 4003
}
