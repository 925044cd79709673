// An execution unit, and the life of the thread that it holds, from its start to its end.

must not panic

import ./bus { Bus }
import ./core { Core }
import ./counter { Counter }
import ./faults { Cause, Fault, ThreadId }
import ./finder { RaceFinder }
import ./instructions { Instruction, Register, add_threads_in, is_block }
import ./launch { Broadcast, Launch }
import ./machine { Machine, clock_range }
import ./races { Access }
import ./report { ThreadRun }
import ./tally { Tally }

pub type Unit {
  index: Int,
  pub readonly core: Core,
  // The number of the thread that it's running.
  pub readonly thread: Int? = none,
  started_at: Int = 0,
}

pub fn Unit.new(index: Int) -> Unit { Unit { index, core: Core.new() } }

pub spec fn Unit.has_thread(self) -> Bool { @thread is not none }

// Any thread that it has is somewhere in the block, and started with just what was broadcast.
pub spec fn Unit.follows(self, broadcast: Broadcast) -> Bool {
  if @thread is some(number) {
    0 <= @core.position < broadcast.block.size
      and @core.started_with == broadcast.registers_for(number)
  } else {
    true
  }
}

// Its core suits this machine, and keeps no stores of a thread that has ended.
pub spec fn Unit.suits(self, machine: Machine) -> Bool {
  @core.suits(machine) and (@has_thread() or @core.has_no_stores())
}

// The tally agrees on when its last thread ended. Any that it's running began after that, and has
// taken a cycle or more for each instruction.
spec fn Unit.is_tallied(self, index: Int, tally: Tally) -> Bool {
  @index == index
    and 0 <= index < tally.units.size
    and if @has_thread() {
      tally.units[index].free_at <= @started_at <= @core.due - @core.work
    } else {
      tally.units[index].free_at == @core.due
    }
}

pub spec fn are_tallied(units: [Unit], tally: Tally) -> Bool {
  units.size == tally.units.size and every index, unit in units { unit.is_tallied(index, tally) }
}

// Whether the clock has gone past the cycle of its thread's next instruction.
pub spec fn Unit.is_overdue(self, now: Int) -> Bool { @has_thread() and @core.due < now }

pub spec fn Unit.is_idle(self, now: Int) -> Bool { @thread is none and @core.due <= now }

pub spec fn Unit.was_dealt(self, counter: Counter) -> Bool {
  if @thread is some(number) { 0 <= number < counter.next } else { true }
}

pub spec fn Unit.add_threads(self) -> Int {
  if @has_thread() { add_threads_in(@core.executed) } else { 0 }
}

pub fn Unit.start(edit self, number: Int, broadcast: Broadcast, now: Int) {
  proved require now >= 0 and @core.has_no_stores()

  // The thread sees its own number and the master's registers, whatever the unit held before.
  claim every register: Register {
    @core.registers[Int(register)]
      == if register == broadcast.number_register {
        number
      } else {
        broadcast.registers[Int(register)]
      }
  }

  claim @thread == number and @core.position == 0 and @started_at == now

  @core.reset(broadcast.registers, broadcast.number_register, number, now)
  @thread = number
  @started_at = now
}

// Tells the finder of the access that this turn will make, if any. Only a turn's first instruction
// can use memory, since the core is ahead of the clock after that. If the access is a fault, the
// run fails and nobody reads the races.
pub fn Unit.announce_access(
  self,
  broadcast: Broadcast,
  counter: Counter,
  machine: Machine,
  edit finder: RaceFinder,
) {
  proved require @has_thread() and @follows(broadcast)
  proved require @was_dealt(counter) and finder.family.size() == counter.end

  claim finder.family.size()
    == counter.end + Int(@core.next_access(broadcast.block, machine) is some(:add_thread))

  kind = @core.next_access(broadcast.block, machine) else return
  instruction = broadcast.block[@core.position]
  thread = @thread else never
  word = if kind is :add_thread {
    @core.item_address(instruction, counter.end)
  } else {
    @core.address(instruction)
  }

  access = Access { thread, kind, position: @core.position, cycle: @core.due }
  finder.record(word, access, @core.registers[Int(instruction.right)])
}

pub inline fn Unit.take_turn(
  edit self,
  edit launch: Launch,
  edit memory: [Int],
  edit bus: Bus,
  edit tally: Tally,
) {
  proved require @has_thread() and @follows(launch.broadcast) and is_block(launch.broadcast.block)
  proved require @core.due == bus.now and @is_tallied(@index, tally) and bus.agrees_with(memory)
  proved require tally.room() > 0 and bus.now < bus.deadline and @suits(bus.machine)

  // The thread never has a register but those that it was sent or wrote itself.
  claim @core.started_with == old @core.started_with
  claim if succeeds { @follows(launch.broadcast) and @suits(bus.machine) }

  // The unit is counted as busy from the thread's start to its end, and no longer.
  claim @started_at == old @started_at
  claim if succeeds and not @has_thread() {
    tally.ended.last() is some(run)
      and run.unit == @index
      and run.start == @started_at
      and run.end == @core.due
  }

  // No thread is counted as ended if its end would come after the deadline.
  claim if succeeds and not @has_thread() { @core.due <= bus.deadline }

  // The turn takes time, which is tallied for this unit alone.
  claim if succeeds { @core.due > bus.now and @is_tallied(old @index, tally) }
  claim tally.has_settings_of(old tally)
  claim every index, other in tally.units {
    index == @index or other.free_at == (old tally.units)[index].free_at
  }

  // Saying what a turn leaves alone keeps run_cycle's proof short enough for an importer.
  claim identical(launch, Launch { ..old launch, counter: launch.counter })
  claim @index == old @index and memory.size == old memory.size
  claim bus.now == old bus.now and bus.agrees_with(memory)
  claim bus.deadline == old bus.deadline and bus.machine == old bus.machine

  // The counter only changes by a number for each add_thread that's executed.
  claim launch.counter.next == old launch.counter.next
    and launch.counter.ready == old launch.counter.ready
  claim launch.counter.end >= old launch.counter.end
    and launch.counter.room == old launch.counter.room
  claim if succeeds {
    launch.counter.end - old launch.counter.end
      == Int((old @core).next_access(launch.broadcast.block, bus.machine) is some(:add_thread))
  }

  claim if succeeds {
    launch.counter.end - old launch.counter.end
      == @add_threads()
        + add_threads_in(tally.executed)
        - (old self).add_threads()
        - add_threads_in(old tally.executed)
  }

  // The thread is either still running, or recorded as ended.
  claim @thread is none or @thread == old @thread
  claim if succeeds {
    tally.ended.size == old tally.ended.size + Int(not @has_thread())
  }

  claim if succeeds {
    every id: ThreadId {
      tally.times_ended(id) - (old tally).times_ended(id)
        == Int(not @has_thread() and id.launch == launch.number and old @thread == id.number)
    }
  }

  // An added thread can't miss a store of its parent's, and its item is in the queue.
  claim if launch.counter.end > old launch.counter.end { @core.stores_have_landed(bus) }
  claim if succeeds and launch.counter.end > old launch.counter.end {
    @core.executed.last() is some(adding)
      and adding.opcode is :add_thread
      and memory.get(@core.registers[Int(adding.left)] +% adding.constant +% old launch.counter.end)
        == @core.registers[Int(adding.right)]
  }

  // A fault names the thread, the instruction and the cycle, and is a real mistake of the
  // program's.
  claim if fails Fault(fault) {
    fault.thread is some(id)
      and id.launch == launch.number
      and old @thread == id.number
      and fault.position == @core.position
      and fault.cycle == bus.now
      and fault.cause == @mistake(
        launch.broadcast.block[fault.position],
        old launch.counter,
        memory.size,
        bus,
        tally,
      )
  }

  match @core.run(launch.broadcast.block, edit memory, edit bus) {
    :pause => {}
    :add_thread => @add_thread(edit launch, edit memory, edit bus, tally)
    :end => {
      ended = @finish(launch)
      tally.record(ended, @core.executed)
    }
    :spawn => never  // Program.new refuses one in a block.
    :fault(cause) => fail @fault(cause, launch)
  }
}

// Executes the add_thread that its thread has stopped at.
inline fn Unit.add_thread(
  edit self,
  edit launch: Launch,
  edit memory: [Int],
  edit bus: Bus,
  tally: Tally,
) {
  proved require @has_thread() and @follows(launch.broadcast) and @core.due == bus.now
  proved require launch.broadcast.block[@core.position].opcode is :add_thread
    and bus.agrees_with(memory)
  spec adding = (old launch).broadcast.block[old @core.position]
  spec registers = old @core.registers

  claim identical(launch, Launch { ..old launch, counter: launch.counter })

  // The item is all that it writes.
  claim memory
    == if succeeds {
      (old memory).with_item_at(
        registers[Int(adding.left)] +% adding.constant +% old launch.counter.end,
        registers[Int(adding.right)],
      )
    } else {
      old memory
    }

  instruction = launch.broadcast.block[@core.position]
  number = launch.counter.add() else fail @fault(tally.lack_of_room(), launch)
  address = @core.item_address(instruction, number)
  if not 0 <= address < memory.size { fail @fault(:outside_memory(address), launch) }
  bus.write(address, @core.registers[Int(instruction.right)], edit memory)
  @core.step(launch.broadcast.block, bus.machine.memory_cycles)
}

// Executes a thread's end. Its stores may still be on the bus when the unit starts another.
fn Unit.finish(edit self, launch: Launch) -> ThreadRun {
  proved require @has_thread() and @follows(launch.broadcast) and @core.due <= 3 * clock_range
  proved require launch.broadcast.block[@core.position].opcode is :end

  claim result.id.launch == launch.number and result.id.number == old @thread and @thread is none
  claim result.unit == @index and result.start == @started_at
  claim result.end == @core.due == old @core.due + 1
  claim result.work == @core.work == old @core.work + 1

  id = @thread_id(launch)
  @core.step(launch.broadcast.block, 1)
  @core.forget_stores()
  @thread = none
  ThreadRun { id, unit: @index, start: @started_at, end: @core.due, work: @core.work }
}

// What's wrong with its thread executing this instruction now, if anything.
spec fn Unit.mistake(
  self,
  instruction: Instruction,
  counter: Counter,
  words: Int,
  bus: Bus,
  tally: Tally,
) -> Cause? {
  if instruction.opcode is not :add_thread { return @core.mistake(instruction, words, bus) }
  if counter.end == counter.room {
    return if tally.limits_threads { :trace_full(tally.max_traced_threads) } else { :counter_full }
  }

  address = @core.registers[Int(instruction.left)] +% instruction.constant +% counter.end
  if 0 <= address < words { none } else { some(Cause.outside_memory(address)) }
}

fn Unit.fault(self, cause: Cause, launch: Launch) -> Fault {
  proved require @has_thread()

  Fault { cause, thread: @thread_id(launch), position: @core.position, cycle: @core.due }
}

fn Unit.thread_id(self, launch: Launch) -> ThreadId {
  proved require @has_thread()

  number = @thread else never
  ThreadId { launch: launch.number, number }
}
