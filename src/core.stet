// Executes instructions.
import ./faults { Cause }
import ./instructions { Instruction, Registers, register_count }

// A core that's this many cycles ahead of the clock pauses at its next jump. Otherwise an endless
// loop would never give the clock back.
const max_lead = 1024

pub data Core {
  registers: Registers = [0; register_count],
  position: Int = 0,
  // The cycle in which its next instruction starts.
  due: Int = 0,
  // The instructions that it has executed.
  work: Int = 0,
}

// Why a core stopped. Its position is that of the first instruction that it hasn't executed.
pub type Stop = pause | end | fault(Cause)

pub fn Core.run(edit self, code: [Instruction]) -> Stop {
  now = @due
  loop {
    instruction = code[@position]
    to = Int(instruction.to)
    left = @registers[Int(instruction.left)]
    right = @registers[Int(instruction.right)]
    var jumps = false
    match instruction.opcode {
      :set => @registers[to] = instruction.constant
      :add_constant => @registers[to] = left +% instruction.constant
      :add => @registers[to] = left +% right
      :subtract => @registers[to] = left -% right
      :multiply => @registers[to] = left *% right
      :divide => {
        if right == 0 { return :fault(:division_by_zero) }
        @registers[to] = if right == -1 { 0 -% left } else { left / right }
      }
      :remainder => {
        if right == 0 { return :fault(:division_by_zero) }
        @registers[to] = if right == -1 { 0 } else { left % right }
      }
      :bit_and => @registers[to] = left & right
      :bit_or => @registers[to] = left | right
      :bit_xor => @registers[to] = left ^ right
      :shift_left => @registers[to] = left <<% (right & 63)
      :shift_right => @registers[to] = left >> (right & 63)
      :jump => jumps = true
      :jump_if_equal => jumps = left == right
      :jump_if_not_equal => jumps = left != right
      :jump_if_less => jumps = left < right
      :jump_if_at_least => jumps = left >= right
      :end => return :end
    }

    @due += 1
    @work += 1
    if jumps {
      @position = instruction.constant
      if @due - now >= max_lead { return :pause }
    } else {
      @position += 1
    }
  }
}
