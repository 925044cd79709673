// The path from the cores to memory, and the clock that they share. A store stays on the bus, where
// no other thread can see it, until it lands.
import ./machine { Machine }

pub data Store { address: Int, value: Int, lands_at: Int }

// The clock has stopped at its deadline. src/stopping.stet turns this into an Unfinished.
pub data TimeUp {}

pub type Bus {
  pub readonly machine: Machine,
  pub readonly now: Int = 0,
  // The clock stops here, and no instruction begins in this cycle or a later one. It's chosen by
  // src/stopping.stet.
  pub readonly deadline: Int = 0,
  stores: Deque<Store> = Deque(),
  // Memory, as this bus last left it.
  contents: ProofOnly<List<Int>>,
}
  claim 0 <= @now <= @deadline <= @machine.max_cycles
  claim @stores.size <= @machine.max_pending_stores
  // No store stays on the bus once it's due.
  claim every store in @stores.items() { @now < store.lands_at <= @now + @machine.memory_cycles }
  // Every store takes equally long, so they land in the order that they were sent.
  claim every later in 0..@stores.size {
    every earlier in 0..later {
      @stores.items()[earlier].lands_at <= @stores.items()[later].lands_at
    }
  }
  // A store only leaves the bus by the method that writes it to memory.
  claim every method except [advance] { (old self).in_flight().is_prefix_of(@in_flight()) }

pub fn Bus.new(machine: Machine, memory: [Int]) -> Bus {
  Bus { machine, contents: proof_only(memory) }
}

// The stores that are on their way, oldest first.
pub spec fn Bus.in_flight(self) -> [Store] { @stores.items() }

pub spec fn Bus.is_empty(self) -> Bool { @in_flight().is_empty() }

// Nothing but the bus has changed memory, and each store on its way has a word to land in.
pub spec fn Bus.agrees_with(self, memory: [Int]) -> Bool {
  memory == @contents and every store in @in_flight() { 0 <= store.address < memory.size }
}

// What memory holds once these stores have been written to it, in order.
pub spec fn with_stores(memory: [Int], stores: [Store]) -> [Int] {
  claim result.size == memory.size

  last = stores.last() else return memory
  before = with_stores(memory, stores[..stores.size - 1])
  if 0 <= last.address < memory.size {
    before.with_item_at(last.address, last.value)
  } else {
    before
  }
}

pub fn Bus.is_full(self) -> Bool {
  claim result == (@in_flight().size == @machine.max_pending_stores)

  @stores.size >= @machine.max_pending_stores
}

// Sends a store on its way, and returns it.
pub fn Bus.send(edit self, address: Int, value: Int) -> Store {
  proved require not @is_full()

  claim result.address == address and result.value == value
  claim result.lands_at == @now + @machine.memory_cycles
  claim @in_flight() == (old self).in_flight() + [result]

  store = Store { address, value, lands_at: @now + @machine.memory_cycles }
  @stores.push_back(store)
  store
}

// Writes a word at once, as fetch_add and add_thread do.
pub fn Bus.write(edit self, address: Int, value: Int, edit memory: [Int]) {
  proved require 0 <= address < memory.size and @agrees_with(memory)

  memory[address] = value
  @contents = proof_only(memory)
}

// The first cycle, from now on, by which every store has landed.
pub fn Bus.empty_at(self) -> Int {
  claim result >= @now and every store in @in_flight() { store.lands_at <= result }

  @stores.last()?.lands_at else @now
}

pub fn Bus.move_deadline(edit self, cycle: Int) {
  proved require @now <= cycle <= @machine.max_cycles

  @deadline = cycle
}

// Moves the clock to the start of a cycle, and lands the stores that are due by then.
pub inline fn Bus.advance(edit self, cycle: Int, edit memory: [Int]) fails TimeUp {
  proved require cycle >= @now and @agrees_with(memory)
  spec before = (old self).in_flight()

  claim @agrees_with(memory)
  claim @now == min(cycle, @deadline) and fails == (cycle >= @deadline)

  // Just the stores that were due have left the bus, and memory has changed by just those.
  claim @in_flight().size <= before.size
  claim {
    landed = before.size - @in_flight().size
    @in_flight() == before[landed..]
      and memory == with_stores(old memory, before[..landed])
      and every store in before[..landed] { store.lands_at <= @now }
  }

  @now = min(cycle, @deadline)
  while @stores.first() is some(store) and store.lands_at <= @now {
    spec landed = before.size - @stores.size

    // The stores that haven't landed are still on the bus.
    invariant landed >= 0 and @stores.items() == before[landed..]

    // The others are in memory.
    invariant memory == with_stores(old memory, before[..landed])

    memory[store.address] = store.value
    @stores.pop_front()
  }

  @contents = proof_only(memory)
  if cycle >= @deadline { fail TimeUp {} }
}
