// One spawn instruction, from its broadcast until the master may resume.
import ./bus { Bus }
import ./core { Core }
import ./counter { Counter }
import ./faults { Cause, Fault, ThreadId }
import ./instructions { Instruction, Register, Registers }
import ./report { ThreadRun }
import ./tally { Tally }

// What the master sends to every unit.
pub data Broadcast {
  // Counts the run's launches from 0.
  launch: Int,
  block: [Instruction],
  registers: Registers,
  number_register: Register,
}

pub type Unit {
  index: Int,
  core: Core = Core {},
  // The number of the thread that it's running.
  thread: Int? = none,
  started_at: Int = 0,
}

pub fn Unit.new(index: Int) -> Unit { Unit { index } }

fn Unit.start(edit self, number: Int, broadcast: Broadcast, now: Int) {
  @core.reset(broadcast.registers, now)
  @core.registers[Int(broadcast.number_register)] = number
  @thread = number
  @started_at = now
}

// Executes a thread's end. Its stores may still be on the bus when the unit starts another.
fn Unit.finish(edit self, broadcast: Broadcast) -> ThreadRun {
  id = @thread_id(broadcast)
  @core.step(1)
  @thread = none
  ThreadRun { id, unit: @index, start: @started_at, end: @core.due, work: @core.work }
}

// Runs the threads numbered from 0 up to count, and those that they add. It returns with the clock
// at the first cycle in which all of them have ended and all of their stores have landed.
pub fn run(
  broadcast: Broadcast,
  count: Int,
  edit units: [Unit],
  edit memory: [Int],
  edit bus: Bus,
  edit tally: Tally,
) {
  var counter = Counter.new(count)
  loop {
    // Units take turns in order, and then the clock skips to the next cycle in which one is due.
    now = bus.now
    var next_due = Int.max_value()
    for edit unit in units {
      if unit.core.due <= now {
        if unit.thread is none {
          number = counter.deal() else continue
          unit.start(number, broadcast, now)
        }

        unit.take_turn(broadcast, edit counter, edit memory, edit bus, edit tally)
      }

      next_due = min(next_due, unit.core.due)
    }

    if counter.release_added() { next_due = now + 1 }
    if next_due == Int.max_value() { break }
    bus.advance(next_due, edit memory)
  }

  bus.drain(edit memory)
}

fn Unit.take_turn(
  edit self,
  broadcast: Broadcast,
  edit counter: Counter,
  edit memory: [Int],
  edit bus: Bus,
  edit tally: Tally,
) {
  match @core.run(broadcast.block, edit memory, edit bus) {
    :pause => {}
    :add_thread => {
      instruction = broadcast.block[@core.position]
      number = counter.add() else fail @fault(:counter_full, broadcast)
      address = @core.registers[Int(instruction.left)] +% instruction.constant +% number
      if not 0 <= address < memory.size { fail @fault(:outside_memory(address), broadcast) }
      memory[address] = @core.registers[Int(instruction.right)]
      @core.step(bus.machine.memory_cycles)
    }
    :end => tally.record(@finish(broadcast))
    :spawn => panic("Program.new refuses a spawn in a block")
    :fault(cause) => fail @fault(cause, broadcast)
  }
}

fn Unit.fault(self, cause: Cause, broadcast: Broadcast) -> Fault {
  Fault { cause, thread: @thread_id(broadcast), position: @core.position, cycle: @core.due }
}

fn Unit.thread_id(self, broadcast: Broadcast) -> ThreadId {
  number = @thread else panic("an idle unit executes nothing")
  ThreadId { launch: broadcast.launch, number }
}
