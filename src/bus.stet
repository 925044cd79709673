// The path from the cores to memory, and the clock that they share. A store stays on the bus, where
// no load can see it, until it lands.
import ./faults { OutOfCycles }
import ./machine { Machine }

type Store { address: Int, value: Int, lands_at: Int }

pub type Bus {
  pub readonly machine: Machine,
  pub readonly now: Int = 0,
  // Every store takes equally long, so they land in the order that they were sent.
  stores: Deque<Store> = Deque(),
}
  claim if @stores.first() is some(store) { store.lands_at > @now }

pub fn Bus.new(machine: Machine) -> Bus { Bus { machine } }

pub spec fn Bus.is_empty(self) -> Bool { @stores.is_empty() }

// Sends a store on its way, and returns the first cycle in which a load can see it.
pub fn Bus.send(edit self, address: Int, value: Int) -> Int {
  lands_at = @now + @machine.memory_cycles
  @stores.push_back(Store { address, value, lands_at })
  lands_at
}

// Moves the clock to the start of a cycle, and lands the stores that are due by then.
pub fn Bus.advance(edit self, cycle: Int, edit memory: [Int]) fails OutOfCycles {
  @now = min(cycle, @machine.max_cycles)
  while @stores.first() is some(store) and store.lands_at <= @now {
    memory[store.address] = store.value
    @stores.pop_front()
  }

  if cycle >= @machine.max_cycles { fail OutOfCycles { max_cycles: @machine.max_cycles } }
}

// Moves the clock on until every store has landed.
pub fn Bus.drain(edit self, edit memory: [Int]) fails OutOfCycles {
  claim if succeeds { @is_empty() and @now >= old @now }

  while @stores.first() is some(store) { @advance(store.lands_at, edit memory) }
}
