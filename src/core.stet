// Executes instructions.
//
// No other core can see a core's registers, so it runs ahead of the clock for as long as it only
// uses those. It pauses before anything that others could notice, until the clock has caught up.
import ./bus { Bus }
import ./faults { Cause }
import ./instructions { Instruction, Registers, register_count }

// A core that's this many cycles ahead of the clock pauses at its next jump. Otherwise an endless
// loop would never give the clock back.
const max_lead = 1024

pub data Core {
  registers: Registers = [0; register_count],
  position: Int = 0,
  // The cycle in which its next instruction starts.
  due: Int = 0,
  // The cycle in which its latest store lands.
  stores_land_at: Int = 0,
  // The instructions that it has executed.
  work: Int = 0,
}

// Why a core stopped. Its position is that of the first instruction that it hasn't executed.
pub type Stop = pause | spawn | add_thread | end | fault(Cause)

// Makes this a new core with the given registers. Assigning a whole Core would copy them twice,
// which is much of the cost of a five-instruction thread.
pub fn Core.reset(edit self, registers: Registers, due: Int) {
  claim self == Core { registers, due }

  @registers = registers
  @position = 0
  @due = due
  @stores_land_at = 0
  @work = 0
}

// Runs a core that's due, as far as it can go without the clock moving.
pub fn Core.run(edit self, code: [Instruction], edit memory: [Int], edit bus: Bus) -> Stop {
  claim @due >= old @due
  claim if result is :pause { @due > bus.now }

  now = bus.now
  loop {
    invariant @due >= old @due

    instruction = code[@position]
    to = Int(instruction.to)
    left = @registers[Int(instruction.left)]
    right = @registers[Int(instruction.right)]
    var jumps = false, cycles = 1
    match instruction.opcode {
      :set => @registers[to] = instruction.constant
      :add_constant => @registers[to] = left +% instruction.constant
      :add => @registers[to] = left +% right
      :subtract => @registers[to] = left -% right
      :multiply => @registers[to] = left *% right
      :divide => {
        if right == 0 {
          return if @due > now { :pause } else { :fault(:division_by_zero) }
        }

        @registers[to] = if right == -1 { 0 -% left } else { left / right }
      }
      :remainder => {
        if right == 0 {
          return if @due > now { :pause } else { :fault(:division_by_zero) }
        }

        @registers[to] = if right == -1 { 0 } else { left % right }
      }
      :bit_and => @registers[to] = left & right
      :bit_or => @registers[to] = left | right
      :bit_xor => @registers[to] = left ^ right
      :shift_left => @registers[to] = left <<% (right & 63)
      :shift_right => @registers[to] = left >> (right & 63)
      :jump => jumps = true
      :jump_if_equal => jumps = left == right
      :jump_if_not_equal => jumps = left != right
      :jump_if_less => jumps = left < right
      :jump_if_at_least => jumps = left >= right
      :load => {
        if @waits_for_stores(now) { return :pause }
        address = left +% instruction.constant
        @registers[to] = memory.get(address) else return :fault(:outside_memory(address))
        cycles = bus.machine.memory_cycles
      }
      :store => {
        if @due > now { return :pause }
        address = left +% instruction.constant
        if not 0 <= address < memory.size { return :fault(:outside_memory(address)) }
        @stores_land_at = bus.send(address, right).lands_at
      }
      :fetch_add => {
        if @waits_for_stores(now) { return :pause }
        address = left +% instruction.constant
        before = memory.get(address) else return :fault(:outside_memory(address))
        memory[address] = before +% right
        @registers[to] = before
        cycles = bus.machine.memory_cycles
      }
      :spawn => return :spawn
      :add_thread => return if @waits_for_stores(now) { :pause } else { :add_thread }
      :end => return :end
    }

    @step(cycles)
    if jumps {
      @position = instruction.constant
      if @due - now >= max_lead { return :pause }
    }
  }
}

// Holds the next instruction back until the core's own stores have landed. Returns whether that
// instruction is then due later than now.
pub fn Core.waits_for_stores(edit self, now: Int) -> Bool {
  @due = max(@due, @stores_land_at)
  @due > now
}

// Moves past an instruction that takes this many cycles.
pub fn Core.step(edit self, cycles: Int) {
  @position += 1
  @due += cycles
  @work += 1
}
