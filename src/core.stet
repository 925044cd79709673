// Executes instructions.
//
// No other core can see a core's registers, so it runs ahead of the clock for as long as it only
// uses those. It pauses before anything that others could notice, until the clock has caught up. It
// never runs past the bus's deadline, so a run that fails there finds each core where it really
// was.
import ./bus { Bus, Store }
import ./faults { Cause }
import ./instructions {
  Instruction, Register, Registers, add_threads_in, is_closed, register_count, spawns_in,
}
import ./machine { Machine, clock_range }
import ./races { AccessKind, access_kind }
import ./store_buffer { StoreBuffer, on_its_way }

// A core that's this many cycles ahead of the clock pauses at its next jump. Otherwise an endless
// loop would never give the clock back.
const max_lead = 1024

pub type Core {
  pub readonly registers: Registers = [0; register_count],
  pub readonly position: Int = 0,
  // The cycle in which its next instruction starts.
  pub readonly due: Int = 0,
  // The cycle in which its latest store lands.
  stores_land_at: Int = 0,
  // This stays empty unless the machine has overlaps_loads.
  buffer: StoreBuffer = StoreBuffer.new(),
  // The instructions that it has executed.
  pub readonly work: Int = 0,
  // The stores that it has executed, whether or not they've landed.
  sent: ProofOnly<List<Store>> = proof_only([]),
  // The registers that it was given, and each instruction that it has executed since.
  pub readonly started_with: ProofOnly<Registers> = proof_only([0; register_count]),
  pub readonly executed: ProofOnly<List<Instruction>> = proof_only([]),
}
  // Only a core's own instructions change its registers.
  claim every register: Register {
    @registers[Int(register)] == @started_with[Int(register)]
      or any instruction in @executed { instruction.writes(register) }
  }
  claim @work == @executed.size
  claim 0 <= @work <= @due and @stores_land_at <= 2 * clock_range
  claim every store in @sent { store.lands_at <= @stores_land_at }

pub fn Core.new() -> Core { Core {} }

// If the machine's loads overlap, the buffer has each of the core's stores that's on its way.
pub spec fn Core.suits(self, machine: Machine) -> Bool {
  opaque  // Looking inside this for every unit nearly doubles the time that `stet add` takes.

  not machine.overlaps_loads or @buffer.covers(@sent, @due)
}

pub spec fn Core.has_no_stores(self) -> Bool { @sent.is_empty() }

pub spec fn Core.stores_have_landed(self, bus: Bus) -> Bool {
  every store in @sent { not bus.in_flight().has(store) }
}

pub spec fn Core.owns_every_store(self, bus: Bus) -> Bool {
  every store in bus.in_flight() { @sent.has(store) }
}

// What's wrong with executing this instruction now, if anything. Its owner checks a spawn or an
// add_thread.
pub spec fn Core.mistake(self, instruction: Instruction, words: Int, bus: Bus) -> Cause? {
  address = @registers[Int(instruction.left)] +% instruction.constant
  if instruction.opcode is :divide | :remainder and @registers[Int(instruction.right)] == 0 {
    some(Cause.division_by_zero)
  } else if instruction.opcode is :load | :store | :fetch_add and not 0 <= address < words {
    some(Cause.outside_memory(address))
  } else if instruction.opcode is :store and bus.is_full() {
    some(Cause.bus_full(bus.machine.max_pending_stores))
  } else {
    none
  }
}

// Why a core stopped. Its position is that of the first instruction that it hasn't executed.
pub type Stop = pause | spawn | add_thread | end | fault(Cause)

// Makes this a new core with the given registers, and a thread's number in one of them. Assigning a
// whole Core would copy them twice, which is much of the cost of a five-instruction thread.
pub fn Core.reset(
  edit self,
  registers: Registers,
  number_register: Register,
  number: Int,
  due: Int,
) {
  proved require due >= 0 and @has_no_stores()

  claim self == Core { buffer: @buffer, registers: @registers, due, started_with: @registers }

  claim @registers == registers.with_item_at(Int(number_register), number)

  @registers = registers
  @registers[Int(number_register)] = number
  @position = 0
  @due = due
  @stores_land_at = 0
  @work = 0
  @started_with = proof_only(@registers)
  @executed = proof_only([])
}

// Leaves an ended thread's stores to the bus.
pub fn Core.forget_stores(edit self) {
  @buffer.clear()
  @sent = proof_only([])
}

// Runs a core that's due, as far as it can go without the clock moving. Most turns are only an
// instruction or two, so a call here would add a tenth to a short thread.
pub inline fn Core.run(edit self, code: [Instruction], edit memory: [Int], edit bus: Bus) -> Stop {
  proved require is_closed(code) and 0 <= @position < code.size
  proved require @due == bus.now < bus.deadline and bus.agrees_with(memory)
  proved require @suits(bus.machine)

  claim @has_run(old self, old bus, result, code, memory, bus)
  claim bus.now == old bus.now
    and bus.deadline == old bus.deadline
    and bus.machine == old bus.machine

  // Testing the setting at each load and store slows a short thread by a tenth. So it's passed on
  // as a constant, to inline functions, and the loop is compiled for each value.
  if bus.machine.overlaps_loads {
    @choose_loop(code, edit memory, edit bus, overlaps_loads: true)
  } else {
    @choose_loop(code, edit memory, edit bus, overlaps_loads: false)
  }
}

// What holds after a turn, given the core and the bus as they were before it.
spec fn Core.has_run(
  self,
  before: Core,
  bus_before: Bus,
  stop: Stop,
  code: [Instruction],
  memory: [Int],
  bus: Bus,
) -> Bool {
  // It stops in its code, for the reason that it gives.
  0 <= @position < code.size
    and 0 <= before.position < code.size
    and match stop {
      :spawn => code[@position].opcode is :spawn
      :add_thread =>
        code[@position].opcode is :add_thread and @due == bus.now and @stores_have_landed(bus)
      :end => code[@position].opcode is :end and @due < bus.deadline
      :fault(cause) => @mistake(code[@position], memory.size, bus) == cause and @due == bus.now
      :pause => @due > bus.now
    }
    // It never moves past a spawn or an add_thread, which only its owner can carry out.
    and spawns_in(@executed) == spawns_in(before.executed)
    and add_threads_in(@executed) == add_threads_in(before.executed)
    and (stop is :add_thread) == (before.next_access(code, bus.machine) is some(:add_thread))
    // Each instruction takes a cycle or more, and the time stays far from overflow.
    and @due - before.due >= @work - before.work >= 0
    and @due <= 3 * clock_range
    // It still keeps track of its registers and its stores.
    and @started_with == before.started_with
    and bus.agrees_with(memory)
    and @suits(bus.machine)
    and (@owns_every_store(bus) or not before.owns_every_store(bus_before))
}

inline fn Core.choose_loop(
  edit self,
  code: [Instruction],
  edit memory: [Int],
  edit bus: Bus,
  overlaps_loads: Bool,
) -> Stop {
  proved require is_closed(code) and 0 <= @position < code.size
  proved require @due == bus.now < bus.deadline and bus.agrees_with(memory)
  proved require overlaps_loads == bus.machine.overlaps_loads and @suits(bus.machine)

  if overlaps_loads { @buffer.drop_landed(bus.now) }

  // Testing the deadline at each instruction slows a loop by a quarter. So most turns use a copy of
  // the loop that's compiled without that test.
  if @could_reach_deadline(code, bus) {
    @run_ahead(code, edit memory, edit bus, overlaps_loads, tests_deadline: true)
  } else {
    @run_ahead(code, edit memory, edit bus, overlaps_loads, tests_deadline: false)
  }
}

// Whether this turn might last until the deadline. At most, a turn has max_lead cycles of loops or
// begins with a wait for memory, and then goes straight through the code.
fn Core.could_reach_deadline(self, code: [Instruction], bus: Bus) -> Bool {
  proved require 0 <= @position < code.size

  margin = bus.deadline - bus.now - code.size
  margin <= max_lead
    or (margin <= bus.machine.memory_cycles and code[@position].opcode is :load | :fetch_add)
}

inline fn Core.run_ahead(
  edit self,
  code: [Instruction],
  edit memory: [Int],
  edit bus: Bus,
  overlaps_loads: Bool,
  tests_deadline: Bool,
) -> Stop {
  proved require is_closed(code) and 0 <= @position < code.size
  proved require @due == bus.now < bus.deadline and bus.agrees_with(memory)
  proved require tests_deadline or not @could_reach_deadline(code, bus)
  proved require overlaps_loads == bus.machine.overlaps_loads and @suits(bus.machine)

  claim @has_run(old self, old bus, result, code, memory, bus)

  loop {
    decreases 3 * clock_range - @due
    invariant @due <= 2 * clock_range + max_lead + @position and bus.agrees_with(memory)
    invariant 0 <= @position < code.size and @suits(bus.machine)
    invariant @due > bus.now or @position == old @position
    invariant if @due == bus.now {
      @next_access(code, bus.machine) == (old self).next_access(code, bus.machine)
    } else {
      (old self).next_access(code, bus.machine) is not some(:add_thread)
    }

    invariant tests_deadline or @due < bus.deadline - code.size + @position + 1
    invariant @due - old @due >= @work - old @work >= 0
    invariant spawns_in(@executed) == spawns_in(old @executed)
    invariant add_threads_in(@executed) == add_threads_in(old @executed)
    invariant if (old self).owns_every_store(old bus) { @owns_every_store(bus) }

    if tests_deadline and @due >= bus.deadline { return :pause }
    if @execute(code, edit memory, edit bus, overlaps_loads) is some(stop) { return stop }
  }
}

// Executes the next instruction, or else returns why it didn't.
inline fn Core.execute(
  edit self,
  code: [Instruction],
  edit memory: [Int],
  edit bus: Bus,
  overlaps_loads: Bool,
) -> Stop? {
  proved require 0 <= @position < code.size and bus.agrees_with(memory)
  proved require overlaps_loads == bus.machine.overlaps_loads and @suits(bus.machine)

  // No instruction begins at the deadline or after it, however far ahead of the clock the core is.
  proved require bus.now <= @due < bus.deadline
  spec next = code[old @position]
  spec word = (old @registers)[Int(next.left)] +% next.constant
  spec operand = (old @registers)[Int(next.right)]
  spec overlaps = next.opcode is :load and (old bus).machine.overlaps_loads

  claim @suits(bus.machine)
  claim @executed == if result is none { old @executed + [next] } else { old @executed }

  // No instruction is skipped, except by a jump to its own target.
  claim if result is none {
    @position == old @position + 1 or (next.is_jump() and @position == next.constant)
  } else {
    @position == old @position
  }

  // No mistake is passed over.
  claim if result is none { (old self).mistake(next, memory.size, old bus) is none }

  // A read comes after all of the core's own stores have landed, and gets what memory holds, unless
  // it's a load that may overlap them.
  claim if result is none and next.opcode is :load | :fetch_add and not overlaps {
    @stores_have_landed(bus) and (old memory).get(word) == @registers[Int(next.to)]
  }

  // Either way, a load misses no store of its own, and sees nobody else's that hasn't landed.
  claim if result is none and next.opcode is :load {
    @registers[Int(next.to)] == (on_its_way(@sent, word, bus.now) else (old memory)[word])
  }

  // One that may overlap begins in the cycle in which it was due, and takes memory_cycles.
  claim if overlaps {
    (result is some(:pause)) == (old @due > bus.now)
      and @due == old @due + if result is none { bus.machine.memory_cycles } else { 0 }
  }

  // Each store that's executed goes on the bus, and nothing else does.
  claim if result is none and next.opcode is :store {
    @sent.last() is some(store)
      and store.address == word
      and store.value == operand
      and @sent == old @sent + [store]
      and bus.in_flight() == (old bus).in_flight() + [store]
  } else {
    @sent == old @sent and bus.in_flight() == (old bus).in_flight()
  }

  claim if result is none and next.opcode is :fetch_add {
    memory == (old memory).with_item_at(word, (old memory)[word] +% operand)
  } else {
    memory == old memory
  }

  // A core that has run ahead of the clock doesn't use memory.
  claim if result is none and next.opcode is :load | :store | :fetch_add { old @due <= bus.now }

  now = bus.now
  instruction = code[@position]

  // Each case reads just the registers that it needs, which is faster than reading both here.
  to = Int(instruction.to)
  left = Int(instruction.left)
  right = Int(instruction.right)
  var jumps = false, cycles = 1
  match instruction.opcode {
    :set => @registers[to] = instruction.constant
    :add_constant => @registers[to] = @registers[left] +% instruction.constant
    :add => @registers[to] = @registers[left] +% @registers[right]
    :subtract => @registers[to] = @registers[left] -% @registers[right]
    :multiply => @registers[to] = @registers[left] *% @registers[right]
    // One arm for both of these would test the opcode again, which slows every instruction.
    :divide => {
      division = divide(@registers[left], @registers[right]) else return @zero_divisor(now)
      @registers[to] = division.quotient
    }
    :remainder => {
      division = divide(@registers[left], @registers[right]) else return @zero_divisor(now)
      @registers[to] = division.remainder
    }
    :bit_and => @registers[to] = @registers[left] & @registers[right]
    :bit_or => @registers[to] = @registers[left] | @registers[right]
    :bit_xor => @registers[to] = @registers[left] ^ @registers[right]
    :shift_left => @registers[to] = @registers[left] <<% (@registers[right] & 63)
    :shift_right => @registers[to] = @registers[left] >> (@registers[right] & 63)
    :jump => jumps = true
    :jump_if_equal => jumps = @registers[left] == @registers[right]
    :jump_if_not_equal => jumps = @registers[left] != @registers[right]
    :jump_if_less => jumps = @registers[left] < @registers[right]
    :jump_if_at_least => jumps = @registers[left] >= @registers[right]
    :load => {
      if not overlaps_loads { @wait_until(@stores_land_at) }
      if @due > now { return :pause }
      address = @address(instruction)
      in_memory = memory.get(address) else return :fault(:outside_memory(address))
      @registers[to] = if overlaps_loads {
        @buffer.pending_value(address, now) else in_memory
      } else {
        in_memory
      }

      cycles = bus.machine.memory_cycles
    }
    :store => {
      if @due > now { return :pause }
      address = @address(instruction)
      if not 0 <= address < memory.size { return :fault(:outside_memory(address)) }
      if bus.is_full() { return :fault(:bus_full(bus.machine.max_pending_stores)) }
      store = bus.send(address, @registers[right])
      @stores_land_at = max(@stores_land_at, store.lands_at)
      if overlaps_loads { @buffer.add(store) }
      @sent = proof_only(@sent + [store])
    }
    :fetch_add => {
      if @waits_for_stores(now) { return :pause }
      address = @address(instruction)
      before = memory.get(address) else return :fault(:outside_memory(address))
      bus.write(address, before +% @registers[right], edit memory)
      @registers[to] = before
      cycles = bus.machine.memory_cycles
    }
    :spawn => return :spawn
    :add_thread => return if @waits_for_stores(now) { :pause } else { :add_thread }
    :end => return :end
  }

  if jumps and @due - now >= max_lead { return :pause }
  @executed = proof_only(@executed + [instruction])
  @position = if jumps { instruction.constant } else { @position + 1 }
  @due += cycles
  @work += 1
  none
}

type Division { quotient: Int, remainder: Int }

// Rounds toward zero, and returns none if the divisor is zero.
inline fn divide(dividend: Int, divisor: Int) -> Division? {
  if divisor == 0 { return none }

  // The lowest Int divided by -1 doesn't fit. The machine wraps around there, where / would panic.
  if divisor == -1 { return Division { quotient: 0 -% dividend, remainder: 0 } }
  Division { quotient: dividend / divisor, remainder: dividend % divisor }
}

// A division by zero is only a fault once the clock has caught up, since another may come first.
inline fn Core.zero_divisor(self, now: Int) -> Stop {
  if @due > now { :pause } else { :fault(:division_by_zero) }
}

// The word that a load, a store or a fetch_add uses.
pub fn Core.address(self, instruction: Instruction) -> Int {
  @registers[Int(instruction.left)] +% instruction.constant
}

// The word where an add_thread leaves the item for the thread with this number.
pub fn Core.item_address(self, instruction: Instruction, number: Int) -> Int {
  @address(instruction) +% number
}

// How it will use memory in the cycle in which it's due, if it will.
pub fn Core.next_access(self, code: [Instruction], machine: Machine) -> AccessKind? {
  proved require 0 <= @position < code.size

  kind = try access_kind(code[@position].opcode)
  never_waits = kind is :store or (kind is :load and machine.overlaps_loads)
  if never_waits or @stores_land_at <= @due { kind } else { none }
}

// Holds the next instruction back until the core's own stores have landed. Returns whether that
// instruction is then due later than now.
pub fn Core.waits_for_stores(edit self, now: Int) -> Bool {
  @wait_until(@stores_land_at)
  @due > now
}

pub fn Core.wait_until(edit self, cycle: Int) { @due = max(@due, cycle) }

// Moves past an instruction that the core stopped at, and that its owner has carried out.
pub fn Core.step(edit self, code: [Instruction], cycles: Int) {
  proved require 0 <= @position < code.size
    and code[@position].opcode is :spawn | :add_thread | :end
  proved require @due <= 3 * clock_range and 1 <= cycles <= clock_range

  @executed = proof_only(@executed + [code[@position]])
  @position += 1
  @due += cycles
  @work += 1
}
