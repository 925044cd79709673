// One spawn instruction, from its broadcast until the master may resume.
import ./bus { Bus }
import ./core { Core }
import ./counter { Counter }
import ./faults { Cause, Fault, ThreadId }
import ./instructions { Instruction, Register, Registers }

// What the master sends to every unit.
pub data Broadcast {
  // Counts the run's launches from 0.
  launch: Int,
  block: [Instruction],
  registers: Registers,
  number_register: Register,
}

pub type Unit {
  core: Core = Core {},
  // The number of the thread that it's running.
  thread: Int? = none,
  // These are totals for the threads that it has finished.
  pub readonly threads: Int = 0,
  pub readonly work: Int = 0,
}

pub fn Unit.new() -> Unit { Unit {} }

// The whole core is replaced, so nothing of the previous thread is left.
fn Unit.start(edit self, number: Int, broadcast: Broadcast, now: Int) {
  @core = Core { registers: broadcast.registers, due: now }
  @core.registers[Int(broadcast.number_register)] = number
  @thread = number
}

// Executes a thread's end. Its stores may still be on the bus when the unit starts another.
fn Unit.finish(edit self) {
  @core.step(1)
  @thread = none
  @threads += 1
  @work += @core.work
}

// Runs the threads numbered from 0 up to count, and those that they add. It returns with the clock
// at the first cycle in which all of them have ended and all of their stores have landed.
pub fn run(
  broadcast: Broadcast,
  count: Int,
  edit units: [Unit],
  edit memory: [Int],
  edit bus: Bus,
) {
  var counter = Counter.new(count)
  loop {
    // Units take turns in order, and then the clock skips to the next cycle in which one is due.
    now = bus.now
    var next_due = Int.max_value()
    for edit unit in units {
      if unit.core.due <= now {
        if unit.thread is none {
          number = counter.deal() else continue
          unit.start(number, broadcast, now)
        }

        unit.take_turn(broadcast, edit counter, edit memory, edit bus)
      }

      next_due = min(next_due, unit.core.due)
    }

    if counter.release_added() { next_due = now + 1 }
    if next_due == Int.max_value() { break }
    bus.advance(next_due, edit memory)
  }

  bus.drain(edit memory)
}

fn Unit.take_turn(
  edit self,
  broadcast: Broadcast,
  edit counter: Counter,
  edit memory: [Int],
  edit bus: Bus,
) {
  match @core.run(broadcast.block, edit memory, edit bus) {
    :pause => {}
    :add_thread => {
      instruction = broadcast.block[@core.position]
      number = counter.add() else fail @fault(:counter_full, broadcast)
      address = @core.registers[Int(instruction.left)] +% instruction.constant +% number
      if not 0 <= address < memory.size { fail @fault(:outside_memory(address), broadcast) }
      memory[address] = @core.registers[Int(instruction.right)]
      @core.step(bus.machine.memory_cycles)
    }
    :end => @finish()
    :spawn => panic("Program.new refuses a spawn in a block")
    :fault(cause) => fail @fault(cause, broadcast)
  }
}

fn Unit.fault(self, cause: Cause, broadcast: Broadcast) -> Fault {
  thread = @thread.map(number => ThreadId { launch: broadcast.launch, number })
  Fault { cause, thread, position: @core.position, cycle: @core.due }
}
