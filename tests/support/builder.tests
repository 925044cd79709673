// Turns the model's steps into the calls that a teacher would make.
import spawn { Code }
import ./model { Step }

pub fn build(steps: [Step]) -> Code {
  var code = Code.new()
  for position, step in steps {
    code.label("{position}")
    match step {
      :set(to, constant) => code.set(to, constant)
      :add_constant(to, from, constant) => code.add_constant(to, from, constant)
      :compute(:plus, to, a, b) => code.add(to, a, b)
      :compute(:minus, to, a, b) => code.subtract(to, a, b)
      :compute(:times, to, a, b) => code.multiply(to, a, b)
      :compute(:over, to, a, b) => code.divide(to, a, b)
      :compute(:modulo, to, a, b) => code.remainder(to, a, b)
      :compute(:both, to, a, b) => code.bit_and(to, a, b)
      :compute(:either, to, a, b) => code.bit_or(to, a, b)
      :compute(:differ, to, a, b) => code.bit_xor(to, a, b)
      :compute(:up, to, a, b) => code.shift_left(to, a, b)
      :compute(:down, to, a, b) => code.shift_right(to, a, b)
      :jump(:always, _, _, to) => code.jump("{to}")
      :jump(:equal, a, b, to) => code.jump_if_equal(a, b, "{to}")
      :jump(:not_equal, a, b, to) => code.jump_if_not_equal(a, b, "{to}")
      :jump(:less, a, b, to) => code.jump_if_less(a, b, "{to}")
      :jump(:at_least, a, b, to) => code.jump_if_at_least(a, b, "{to}")
      :load(to, address, offset) => code.load(to, address, offset)
      :store(from, address, offset) => code.store(from, address, offset)
      :fetch_add(to, amount, address, offset) => code.fetch_add(to, amount, address, offset)
      :add_thread(item, queue, offset) => code.add_thread(item, queue, offset)
      :spawn(number, count, block) => code.spawn(number, count, build(block))
      :end => code.end()
    }
  }

  code.label("{steps.size}")
  code
}
