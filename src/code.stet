// Builds a program, with one call for each instruction.
import ./instructions { Instruction, Register }

// A list of instructions, for the master or for threads. A register holds a signed 64-bit word, and
// arithmetic wraps around.
pub type Code {
  internal readonly instructions: List<Instruction> = [],
  internal readonly labels: List<Mention> = [],
  internal readonly jumps: List<Mention> = [],
  internal readonly blocks: List<Block> = [],
}
  claim every label in @labels { 0 <= label.position <= @instructions.size }
  claim every jump in @jumps {
    0 <= jump.position < @instructions.size and @instructions[jump.position].is_jump()
  }
  // Program.new fills in where a jump goes.
  claim every each in @instructions {
    if each.is_jump() { each.constant == 0 }
  }
  claim every each in @instructions {
    if each.opcode is :spawn { 0 <= each.constant < @blocks.size }
  }
  claim every index, block in @blocks {
    @instructions.get(block.spawn_position) is some(each)
      and each.opcode is :spawn
      and each.constant == index
  }

// A label's name, and the position of an instruction that it marks or that jumps to it.
pub data Mention { label: Text, position: Int }

// The code for a launch's threads, and the position of the instruction that spawns them.
pub data Block { code: Code, spawn_position: Int }

pub fn Code.new() -> Code { Code {} }

// to = value
pub fn Code.set(edit self, to: Register, value: Int) {
  @emit(Instruction { opcode: :set, to, constant: value })
}

// to = from
pub fn Code.move(edit self, to: Register, from: Register) { @add_constant(to, from, 0) }

// to = from + constant
pub fn Code.add_constant(edit self, to: Register, from: Register, constant: Int) {
  @emit(Instruction { opcode: :add_constant, to, left: from, constant })
}

// to = left + right
pub fn Code.add(edit self, to: Register, left: Register, right: Register) {
  @emit(Instruction { opcode: :add, to, left, right })
}

// to = left - right
pub fn Code.subtract(edit self, to: Register, left: Register, right: Register) {
  @emit(Instruction { opcode: :subtract, to, left, right })
}

// to = left * right
pub fn Code.multiply(edit self, to: Register, left: Register, right: Register) {
  @emit(Instruction { opcode: :multiply, to, left, right })
}

// to = left / right, rounded toward zero. Dividing by zero is a fault.
pub fn Code.divide(edit self, to: Register, left: Register, right: Register) {
  @emit(Instruction { opcode: :divide, to, left, right })
}

// to = left % right, which has left's sign. Dividing by zero is a fault.
pub fn Code.remainder(edit self, to: Register, left: Register, right: Register) {
  @emit(Instruction { opcode: :remainder, to, left, right })
}

// to = left & right
pub fn Code.bit_and(edit self, to: Register, left: Register, right: Register) {
  @emit(Instruction { opcode: :bit_and, to, left, right })
}

// to = left | right
pub fn Code.bit_or(edit self, to: Register, left: Register, right: Register) {
  @emit(Instruction { opcode: :bit_or, to, left, right })
}

// to = left ^ right
pub fn Code.bit_xor(edit self, to: Register, left: Register, right: Register) {
  @emit(Instruction { opcode: :bit_xor, to, left, right })
}

// to = left << right, using only the low six bits of right.
pub fn Code.shift_left(edit self, to: Register, left: Register, right: Register) {
  @emit(Instruction { opcode: :shift_left, to, left, right })
}

// to = left >> right, using only the low six bits of right. It keeps the sign.
pub fn Code.shift_right(edit self, to: Register, left: Register, right: Register) {
  @emit(Instruction { opcode: :shift_right, to, left, right })
}

// Names the place of the next instruction, for jumps before or after it. It isn't an instruction.
pub fn Code.label(edit self, label: Str) {
  @labels.push(Mention { label, position: @instructions.size })
}

pub fn Code.jump(edit self, label: Str) { @emit_jump(Instruction { opcode: :jump }, label) }

// Jumps if left == right.
pub fn Code.jump_if_equal(edit self, left: Register, right: Register, label: Str) {
  @emit_jump(Instruction { opcode: :jump_if_equal, left, right }, label)
}

// Jumps if left != right.
pub fn Code.jump_if_not_equal(edit self, left: Register, right: Register, label: Str) {
  @emit_jump(Instruction { opcode: :jump_if_not_equal, left, right }, label)
}

// Jumps if left < right.
pub fn Code.jump_if_less(edit self, left: Register, right: Register, label: Str) {
  @emit_jump(Instruction { opcode: :jump_if_less, left, right }, label)
}

// Jumps if left >= right.
pub fn Code.jump_if_at_least(edit self, left: Register, right: Register, label: Str) {
  @emit_jump(Instruction { opcode: :jump_if_at_least, left, right }, label)
}

// to = memory[address + offset]. It sees this core's own stores, and first waits for them to land
// unless the machine has overlaps_loads.
pub fn Code.load(edit self, to: Register, address: Register, offset: Int = 0) {
  @emit(Instruction { opcode: :load, to, left: address, constant: offset })
}

// memory[address + offset] = from. The core goes on without waiting for the store to land.
pub fn Code.store(edit self, from: Register, address: Register, offset: Int = 0) {
  @emit(Instruction { opcode: :store, left: address, right: from, constant: offset })
}

// Loads memory[address + offset] and adds amount to that word, with nothing in between. So cores
// that each add 1 all get different answers.
pub fn Code.fetch_add(
  edit self,
  to: Register,
  amount: Register,
  address: Register,
  offset: Int = 0,
) {
  @emit(Instruction { opcode: :fetch_add, to, left: address, right: amount, constant: offset })
}

// Runs block once for each number from 0 up to count, and goes on when all of those threads have
// ended and their stores have landed. Each starts with a private copy of the master's registers,
// except that the register called number holds its own number. Only the master can spawn.
pub fn Code.spawn(edit self, number: Register, count: Register, take block: Code) {
  @instructions.push(Instruction {
    opcode: :spawn,
    to: number,
    left: count,
    constant: @blocks.size,
  })

  @blocks.push(Block { code: block, spawn_position: @instructions.size - 1 })
}

// Adds a thread to this launch. It gets the next unused number n, and before it can start, item is
// written to memory[queue + offset + n] for it to load. It also sees all that this thread has
// stored so far, but none of its registers. Only a thread can add one.
pub fn Code.add_thread(edit self, item: Register, queue: Register, offset: Int = 0) {
  @emit(Instruction { opcode: :add_thread, left: queue, right: item, constant: offset })
}

// Ends the thread, or in the master's code, the program. All code has one of these added after its
// last instruction.
pub fn Code.end(edit self) { @emit(Instruction { opcode: :end }) }

fn Code.emit_jump(edit self, instruction: Instruction, label: Str) {
  proved require instruction.is_jump() and instruction.constant == 0

  @emit(instruction)
  @jumps.push(Mention { label, position: @instructions.size - 1 })
}

fn Code.emit(edit self, instruction: Instruction) {
  proved require if instruction.is_jump() { instruction.constant == 0 }
  proved require instruction.opcode is not :spawn

  @instructions.push(instruction)
}
