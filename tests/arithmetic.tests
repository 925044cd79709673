import spawn { Code, Fault, Program }
import ./support/helpers { run_alone }

const lowest = Int.min_value()
const highest = Int.max_value()

fn calculate(left: Int, operator: Str, right: Int) -> Int {
  var code = Code.new()
  code.set(:r1, left)
  code.set(:r2, right)
  match operator {
    "+" => code.add(:r31, :r1, :r2)
    "-" => code.subtract(:r31, :r1, :r2)
    "*" => code.multiply(:r31, :r1, :r2)
    "/" => code.divide(:r31, :r1, :r2)
    "%" => code.remainder(:r31, :r1, :r2)
    "&" => code.bit_and(:r31, :r1, :r2)
    "|" => code.bit_or(:r31, :r1, :r2)
    "^" => code.bit_xor(:r31, :r1, :r2)
    "<<" => code.shift_left(:r31, :r1, :r2)
    ">>" => code.shift_right(:r31, :r1, :r2)
    else => panic("unknown operator")
  }

  run_alone(Program.new(code)).register(:r31)
}

test calculate {
  7, "+", -9        => -2
  highest, "+", 1   => lowest
  7, "-", 9         => -2
  lowest, "-", 1    => highest
  7, "*", -9        => -63
  highest, "*", 2   => -2
  -7, "/", 2        => -3
  7, "/", -1        => -7
  lowest, "/", -1   => lowest
  -7, "%", 2        => -1
  7, "%", -2        => 1
  lowest, "%", -1   => 0
  12, "&", 10       => 8
  12, "|", 10       => 14
  12, "^", 10       => 6
  3, "<<", 2        => 12
  3, "<<", 63       => lowest
  3, "<<", 65       => 6
  -8, ">>", 1       => -4
  highest, ">>", -2 => 1
}

test "dividing by zero is a fault that names the instruction" {
  expect calculate(1, each("/", "%"), 0) fails Fault { cause: :division_by_zero, position: 2, .. }
}

test "registers start at zero, and every instruction counts as work, including the end" {
  var code = Code.new()
  code.add_constant(:r1, :r0, 5)
  code.move(:r2, :r1)
  report = run_alone(Program.new(code))
  expect report.register(:r2) == 5 and report.register(:r3) == 0
  expect report.work == 3
}
