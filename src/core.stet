// Executes instructions.
import ./faults { Cause }
import ./instructions { Instruction, Registers, register_count }

pub data Core {
  registers: Registers = [0; register_count],
  position: Int = 0,
  // The instructions that it has executed.
  work: Int = 0,
}

// Why a core stopped. Its position is the instruction that stopped it.
pub type Stop = end | fault(Cause)

pub fn Core.run(edit self, code: [Instruction]) -> Stop {
  loop {
    instruction = code[@position]
    to = Int(instruction.to)
    left = @registers[Int(instruction.left)]
    right = @registers[Int(instruction.right)]
    match instruction.opcode {
      :set => @registers[to] = instruction.constant
      :add_constant => @registers[to] = left +% instruction.constant
      :add => @registers[to] = left +% right
      :subtract => @registers[to] = left -% right
      :multiply => @registers[to] = left *% right
      :divide => {
        if right == 0 { return :fault(:division_by_zero) }
        @registers[to] = if right == -1 { 0 -% left } else { left / right }
      }
      :remainder => {
        if right == 0 { return :fault(:division_by_zero) }
        @registers[to] = if right == -1 { 0 } else { left % right }
      }
      :bit_and => @registers[to] = left & right
      :bit_or => @registers[to] = left | right
      :bit_xor => @registers[to] = left ^ right
      :shift_left => @registers[to] = left <<% (right & 63)
      :shift_right => @registers[to] = left >> (right & 63)
      :end => return :end
    }

    @position += 1
    @work += 1
  }
}
