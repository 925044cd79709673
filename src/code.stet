// Builds a program, with one call for each instruction.
import ./instructions { Instruction, Register }

// A list of instructions. A register holds a signed 64-bit word, and arithmetic wraps around.
pub type Code { instructions: List<Instruction> = [] }

pub fn Code.new() -> Code { Code {} }

// to = value
pub fn Code.set(edit self, to: Register, value: Int) {
  @emit(Instruction { opcode: :set, to, constant: value })
}

// to = from
pub fn Code.move(edit self, to: Register, from: Register) { @add_constant(to, from, 0) }

// to = from + constant
pub fn Code.add_constant(edit self, to: Register, from: Register, constant: Int) {
  @emit(Instruction { opcode: :add_constant, to, left: from, constant })
}

// to = left + right
pub fn Code.add(edit self, to: Register, left: Register, right: Register) {
  @emit(Instruction { opcode: :add, to, left, right })
}

// to = left - right
pub fn Code.subtract(edit self, to: Register, left: Register, right: Register) {
  @emit(Instruction { opcode: :subtract, to, left, right })
}

// to = left * right
pub fn Code.multiply(edit self, to: Register, left: Register, right: Register) {
  @emit(Instruction { opcode: :multiply, to, left, right })
}

// to = left / right, rounded toward zero. Dividing by zero is a fault.
pub fn Code.divide(edit self, to: Register, left: Register, right: Register) {
  @emit(Instruction { opcode: :divide, to, left, right })
}

// to = left % right, which has left's sign. Dividing by zero is a fault.
pub fn Code.remainder(edit self, to: Register, left: Register, right: Register) {
  @emit(Instruction { opcode: :remainder, to, left, right })
}

// to = left & right
pub fn Code.bit_and(edit self, to: Register, left: Register, right: Register) {
  @emit(Instruction { opcode: :bit_and, to, left, right })
}

// to = left | right
pub fn Code.bit_or(edit self, to: Register, left: Register, right: Register) {
  @emit(Instruction { opcode: :bit_or, to, left, right })
}

// to = left ^ right
pub fn Code.bit_xor(edit self, to: Register, left: Register, right: Register) {
  @emit(Instruction { opcode: :bit_xor, to, left, right })
}

// to = left << right, using only the low six bits of right.
pub fn Code.shift_left(edit self, to: Register, left: Register, right: Register) {
  @emit(Instruction { opcode: :shift_left, to, left, right })
}

// to = left >> right, using only the low six bits of right. It keeps the sign.
pub fn Code.shift_right(edit self, to: Register, left: Register, right: Register) {
  @emit(Instruction { opcode: :shift_right, to, left, right })
}

fn Code.emit(edit self, instruction: Instruction) { @instructions.push(instruction) }

// Code that's ready to run, as often as you like.
pub type Program { internal master: List<Instruction> }

// Finishes the master's code, which ends after its last instruction.
pub fn Program.new(master: Code) -> Program {
  Program { master: master.instructions + [Instruction { opcode: :end }] }
}
