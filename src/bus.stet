// The path from the cores to memory, and the clock that they share. A store stays on the bus, where
// no other thread can see it, until it lands.
import ./faults { Limit }
import ./machine { Machine }

pub data Store { address: Int, value: Int, lands_at: Int }

// The clock has reached its deadline. The launch or the master turns this into an Unfinished, which
// has a place.
pub data TimeUp {}

pub type Bus {
  pub readonly machine: Machine,
  pub readonly now: Int = 0,
  // The clock stops here, and no instruction begins in this cycle or a later one. It's max_cycles,
  // or an earlier cycle by which the work might have reached max_work. Cores run ahead of the
  // clock, so it's only at the deadline that their counts add up to the work that has begun.
  pub readonly deadline: Int = 0,
  stores: Deque<Store> = Deque(),
  // Memory, as this bus last left it.
  contents: ProofOnly<List<Int>>,
}
  claim 0 <= @now <= @deadline <= @machine.max_cycles
  claim @stores.size <= @machine.max_pending_stores
  // No store stays on the bus once it's due.
  claim every store in @stores.items() { @now < store.lands_at <= @now + @machine.memory_cycles }
  // Every store takes equally long, so they land in the order that they were sent.
  claim every later in 0..@stores.size {
    every earlier in 0..later {
      @stores.items()[earlier].lands_at <= @stores.items()[later].lands_at
    }
  }
  // A store only leaves the bus by the methods that write it to memory.
  claim every method except [advance, drain] { (old self).in_flight().is_prefix_of(@in_flight()) }

pub fn Bus.new(machine: Machine, memory: [Int]) -> Bus {
  Bus { machine, contents: proof_only(memory) }
}

// The stores that are on their way, oldest first.
pub spec fn Bus.in_flight(self) -> [Store] { @stores.items() }

pub spec fn Bus.is_empty(self) -> Bool { @in_flight().is_empty() }

// Whether the clock has stopped, and the limit that it gives has really been reached, in a run that
// has executed this many instructions.
pub spec fn Bus.is_at_limit(self, work: Int) -> Bool {
  @now == @deadline and match @limit() {
    :max_cycles(most) => @now == most == @machine.max_cycles
    :max_work(most) => work >= most == @machine.max_work and @now < @machine.max_cycles
  }
}

// Nothing but the bus has changed memory, and each store on its way has a word to land in.
pub spec fn Bus.agrees_with(self, memory: [Int]) -> Bool {
  memory == @contents and every store in @in_flight() { 0 <= store.address < memory.size }
}

// What memory holds once these stores have been written to it, in order.
pub spec fn with_stores(memory: [Int], stores: [Store]) -> [Int] {
  claim result.size == memory.size

  last = stores.last() else return memory
  before = with_stores(memory, stores[..stores.size - 1])
  if 0 <= last.address < memory.size {
    before.with_item_at(last.address, last.value)
  } else {
    before
  }
}

pub fn Bus.is_full(self) -> Bool {
  claim result == (@in_flight().size == @machine.max_pending_stores)

  @stores.size >= @machine.max_pending_stores
}

// Sends a store on its way, and returns it.
pub fn Bus.send(edit self, address: Int, value: Int) -> Store {
  proved require not @is_full()

  claim result.address == address and result.value == value
  claim result.lands_at == @now + @machine.memory_cycles
  claim @in_flight() == (old self).in_flight() + [result]

  store = Store { address, value, lands_at: @now + @machine.memory_cycles }
  @stores.push_back(store)
  store
}

// Writes a word at once, as fetch_add and add_thread do.
pub fn Bus.write(edit self, address: Int, value: Int, edit memory: [Int]) {
  proved require 0 <= address < memory.size and @agrees_with(memory)

  memory[address] = value
  @contents = proof_only(memory)
}

// Puts the deadline just after the first cycle that could use up the spare work, if nothing begins
// before start, and then this many cores each begin an instruction in every cycle. With none to
// spare, it stays where it is, since the work ran out in the cycle just before it.
pub inline fn Bus.set_deadline(edit self, start: Int, spare_work: Int, cores: Int) {
  proved require start >= @now and cores > 0

  if spare_work > 0 {
    @deadline = start + min((spare_work - 1) / cores + 1, @machine.max_cycles - start)
  }
}

// The limit that has stopped the clock.
pub fn Bus.limit(self) -> Limit {
  if @now == @machine.max_cycles {
    :max_cycles(@machine.max_cycles)
  } else {
    :max_work(@machine.max_work)
  }
}

// Moves the clock to the start of a cycle, and lands the stores that are due by then.
pub inline fn Bus.advance(edit self, cycle: Int, edit memory: [Int]) fails TimeUp {
  proved require cycle >= @now and @agrees_with(memory)
  spec before = (old self).in_flight()

  claim @agrees_with(memory)
  claim @now == min(cycle, @deadline) and fails == (cycle >= @deadline)

  // Just the stores that were due have left the bus, and memory has changed by just those.
  claim @in_flight().size <= before.size
  claim {
    landed = before.size - @in_flight().size
    @in_flight() == before[landed..]
      and memory == with_stores(old memory, before[..landed])
      and every store in before[..landed] { store.lands_at <= @now }
  }

  @now = min(cycle, @deadline)
  while @stores.first() is some(store) and store.lands_at <= @now {
    spec landed = before.size - @stores.size

    // The stores that haven't landed are still on the bus.
    invariant landed >= 0 and @stores.items() == before[landed..]

    // The others are in memory.
    invariant memory == with_stores(old memory, before[..landed])

    memory[store.address] = store.value
    @stores.pop_front()
  }

  @contents = proof_only(memory)
  if cycle >= @deadline { fail TimeUp {} }
}

// Moves the clock on until every store has landed. That takes no work, so only max_cycles can stop
// it. Whoever runs next has to set a new deadline.
pub fn Bus.drain(edit self, edit memory: [Int]) fails TimeUp {
  proved require @agrees_with(memory)

  claim @agrees_with(memory)
  claim @deadline == @now
  claim if succeeds { @is_empty() and @now >= old @now } else { @now == @machine.max_cycles }
  claim if succeeds { memory == with_stores(old memory, (old self).in_flight()) }

  @deadline = @machine.max_cycles
  if @stores.last() is some(store) { @advance(store.lands_at, edit memory) }
  @deadline = @now
}
