// The instruction set, in the form that a core executes. src/code.stet says what each one does.

pub const register_count = 32

pub type Register =
  | r0
  | r1
  | r2
  | r3
  | r4
  | r5
  | r6
  | r7
  | r8
  | r9
  | r10
  | r11
  | r12
  | r13
  | r14
  | r15
  | r16
  | r17
  | r18
  | r19
  | r20
  | r21
  | r22
  | r23
  | r24
  | r25
  | r26
  | r27
  | r28
  | r29
  | r30
  | r31

pub type Registers = [Int; register_count]

pub type Opcode =
  | set
  | add_constant
  | add
  | subtract
  | multiply
  | divide
  | remainder
  | bit_and
  | bit_or
  | bit_xor
  | shift_left
  | shift_right
  | jump
  | jump_if_equal
  | jump_if_not_equal
  | jump_if_less
  | jump_if_at_least
  | load
  | store
  | fetch_add
  | spawn
  | add_thread
  | end

// Every instruction has the same fields, and ignores those that it doesn't need.
pub data Instruction {
  opcode: Opcode,
  to: Register = :r0,
  left: Register = :r0,
  right: Register = :r0,
  // A value, an address's offset, the position that a jump goes to, or the index of a spawn's
  // block.
  constant: Int = 0,
}

pub spec fn Instruction.is_jump(self) -> Bool {
  @opcode is :jump | :jump_if_equal | :jump_if_not_equal | :jump_if_less | :jump_if_at_least
}

pub spec fn Instruction.writes(self, register: Register) -> Bool {
  @to == register and not @is_jump() and @opcode is not :store | :spawn | :add_thread | :end
}

pub spec fn add_threads_in(executed: [Instruction]) -> Int {
  executed.count(instruction => instruction.opcode is :add_thread)
}

pub spec fn spawns_in(executed: [Instruction]) -> Int {
  executed.count(instruction => instruction.opcode is :spawn)
}

// A core can't run off the end of such code, or jump out of it.
pub spec fn is_closed(code: [Instruction]) -> Bool {
  code.size > 0 and code[code.size - 1].opcode is :end and every each in code {
    if each.is_jump() { 0 <= each.constant < code.size }
  }
}

pub spec fn is_block(code: [Instruction]) -> Bool {
  is_closed(code) and every each in code { each.opcode is not :spawn }
}
