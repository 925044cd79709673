// One spawn instruction, from its broadcast until the master may resume.

must not panic

import ./bus { Bus, TimeUp }
import ./core { Core }
import ./counter { Counter }
import ./faults { Cause, Fault, ThreadId, Unfinished }
import ./finder { RaceFinder }
import ./instructions { Instruction, Register, Registers, add_threads_in, is_block }
import ./machine { Machine, clock_range }
import ./races { Access }
import ./report { ThreadRun }
import ./tally { Tally }

// What the master sends to every unit.
pub data Broadcast {
  // Counts the run's launches from 0.
  launch: Int,
  block: [Instruction],
  // Whether the block has an add_thread.
  adds_threads: Bool,
  registers: Registers,
  number_register: Register,
}

// The registers that the thread with this number starts with.
spec fn Broadcast.registers_for(self, number: Int) -> [Int] {
  @registers.with_item_at(Int(@number_register), number)
}

pub type Unit {
  index: Int,
  core: Core,
  // The number of the thread that it's running.
  thread: Int? = none,
  started_at: Int = 0,
}

pub fn Unit.new(index: Int, overlaps_loads: Bool) -> Unit {
  Unit { index, core: Core.new(overlaps_loads) }
}

pub spec fn Unit.has_thread(self) -> Bool { @thread is not none }

// Any thread that it has is somewhere in the block, and started with just what was broadcast.
spec fn Unit.follows(self, broadcast: Broadcast) -> Bool {
  if @thread is some(number) {
    0 <= @core.position < broadcast.block.size
      and @core.started_with == broadcast.registers_for(number)
  } else {
    true
  }
}

// Its core is set up for this machine, and keeps no stores of a thread that has ended.
pub spec fn Unit.suits(self, machine: Machine) -> Bool {
  @core.overlaps_loads == machine.overlaps_loads and (@has_thread() or @core.has_no_stores())
}

// The tally agrees on when its last thread ended. Any that it's running began after that, and has
// taken a cycle or more for each instruction.
spec fn Unit.is_tallied(self, index: Int, tally: Tally) -> Bool {
  @index == index
    and 0 <= index < tally.units.size
    and if @has_thread() {
      tally.units[index].free_at <= @started_at <= @core.due - @core.work
    } else {
      tally.units[index].free_at == @core.due
    }
}

pub spec fn are_tallied(units: [Unit], tally: Tally) -> Bool {
  units.size == tally.units.size and every index, unit in units { unit.is_tallied(index, tally) }
}

// Whether the clock has gone past the cycle of its thread's next instruction.
spec fn Unit.is_overdue(self, now: Int) -> Bool { @has_thread() and @core.due < now }

pub spec fn Unit.is_idle(self, now: Int) -> Bool { @thread is none and @core.due <= now }

fn Unit.start(edit self, number: Int, broadcast: Broadcast, now: Int) {
  proved require now >= 0 and @core.has_no_stores()

  // The thread sees its own number and the master's registers, whatever the unit held before.
  claim every register: Register {
    @core.registers[Int(register)]
      == if register == broadcast.number_register {
        number
      } else {
        broadcast.registers[Int(register)]
      }
  }

  claim @thread == number and @core.position == 0 and @started_at == now

  @core.reset(broadcast.registers, broadcast.number_register, number, now)
  @thread = number
  @started_at = now
}

// Executes a thread's end. Its stores may still be on the bus when the unit starts another.
fn Unit.finish(edit self, broadcast: Broadcast) -> ThreadRun {
  proved require @has_thread() and @follows(broadcast) and @core.due <= 3 * clock_range
  proved require broadcast.block[@core.position].opcode is :end

  id = @thread_id(broadcast)
  @core.step(broadcast.block, 1)
  @core.forget_stores()
  @thread = none
  ThreadRun { id, unit: @index, start: @started_at, end: @core.due, work: @core.work }
}

// Runs the counter's threads, and those that they add, from the next cycle on. It returns with the
// clock at the first cycle in which all of them have ended and all of their stores have landed.
pub inline fn run(
  broadcast: Broadcast,
  edit counter: Counter,
  edit units: [Unit],
  edit memory: [Int],
  edit bus: Bus,
  edit tally: Tally,
  edit finder: RaceFinder?,
  finds_races: Bool,
  master_work: Int,
) {
  proved require units.size > 0 and is_block(broadcast.block)
  proved require counter.next == 0
    and counter.ready == counter.end
    and counter.limit == tally.room()
  proved require are_tallied(units, tally) and every unit in units { unit.is_idle(bus.now) }
  proved require master_work >= 0 and tally.max_work == bus.machine.max_work
  proved require keeps_up(finder, finds_races, counter)
  proved require every unit in units { unit.suits(bus.machine) }

  // No thread can miss a store of the master's.
  proved require bus.is_empty() and bus.agrees_with(memory)

  claim bus.agrees_with(memory)

  // Each of the counter's numbers ran to its end exactly once, and no other thread ran.
  claim counter.end >= old counter.end
  claim if succeeds {
    every id: ThreadId {
      tally.times_ended(id) - (old tally).times_ended(id)
        == Int(id.launch == broadcast.launch and 0 <= id.number < counter.end)
    }
  }

  // Each add_thread that was executed added one number, and nothing else added any.
  claim if succeeds {
    counter.end - old counter.end
      == add_threads_in(tally.executed) - add_threads_in(old tally.executed)
  }

  // Nothing is left waiting, running or on its way.
  claim if succeeds { counter.next == counter.end and bus.is_empty() }
  claim if succeeds {
    every unit in units { unit.is_idle(bus.now) and unit.suits(bus.machine) }
  }

  claim if succeeds {
    are_tallied(units, tally) and bus.deadline == bus.now > old bus.now
  }

  claim if fails Fault(fault) { fault.thread is some(id) and id.launch == broadcast.launch }
  claim if fails Fault(fault) { Unit.take_turn failed fault } else { Unit.take_turn never failed _ }
  claim if fails Unfinished(_) or fails TimeUp(_) {
    bus.is_at_limit(master_work + work_so_far(units, tally))
  }

  // When time runs out, the lowest thread that hasn't ended is named, and it has nothing left to do
  // before the clock stopped. The master is only left to take the blame if every thread has ended.
  claim if fails Unfinished(stop) {
    stop.limit == bus.limit()
      and stop.thread is some(id)
      and id.launch == broadcast.launch
      and 0 <= id.number < counter.end
      and tally.times_ended(id) == (old tally).times_ended(id)
      and is_at(id.number, stop.position, counter, units)
      and every unit in units { not unit.is_overdue(bus.now) }
  }

  claim if fails Unfinished(stop) and stop.thread is some(id) {
    have_ended(id.number, broadcast, old tally, tally)
  }

  claim if fails TimeUp(_) { have_ended(counter.end, broadcast, old tally, tally) }

  // Numbers are dealt from the very next cycle. From then until the last thread has ended, the
  // clock only moves to the cycle that run_cycle chose.
  claim before Bus.advance(_, cycle, _) {
    (run_cycle never called and cycle == old bus.now + 1)
      or (last run_cycle returned chosen and (chosen is none or chosen == cycle))
  }

  var next = bus.now + 1
  bus.set_deadline(next, tally.spare_work - master_work, units.size)
  loop {
    decreases clock_range - bus.now
    invariant next > bus.now >= old bus.now and bus.agrees_with(memory)
    invariant counter.ready == counter.end and are_tallied(units, tally)
    invariant has_room(counter, units, tally)
    invariant counter.end - add_threads_so_far(units, tally)
      == old counter.end - add_threads_in(old tally.executed)
    invariant every unit in units { unit.follows(broadcast) and not unit.is_overdue(next) }
    invariant every id: ThreadId {
      surplus(id, broadcast, counter, units, tally) == (old tally).times_ended(id)
    }

    invariant tally.has_all_of(old tally)
    invariant keeps_up(finder, finds_races, counter)
    invariant every unit in units { unit.was_dealt(counter) and unit.suits(bus.machine) }
    invariant are_unused(units, counter, bus.now)

    // Allowing for units that can't get a thread would bring the deadlines closer together, and
    // slow a run that's near max_work on a wide machine.
    if next >= bus.deadline {
      used = units[..min(counter.next, units.size)]
      cores = if broadcast.adds_threads { units.size } else { unfinished_count(counter, used) }
      bus.set_deadline(next, spare_work(master_work, used, tally), cores.clamp(1, units.size))
    }

    bus.advance(next, edit memory) catch time_up {
      (number, position) = first_unfinished(counter, units) else fail time_up
      thread = ThreadId { launch: broadcast.launch, number }
      fail Unfinished { limit: bus.limit(), thread, position }
    }

    next = run_cycle(
      broadcast,
      edit counter,
      edit units,
      edit memory,
      edit bus,
      edit tally,
      edit finder,
      finds_races,
    ) else break
  }

  // No unit has a thread, so every add_thread is in the tally.
  prove units.sum(unit => unit.add_threads()) == 0
  bus.drain(edit memory)
}

// What's left of max_work, if anything, after the master and every thread so far.
fn spare_work(master_work: Int, units: [Unit], tally: Tally) -> Int {
  proved require master_work >= 0

  claim result == max(tally.max_work - master_work - work_so_far(units, tally), 0)

  var spare = max(tally.spare_work - master_work, 0)
  for unit in units {
    if unit.thread is not none { spare = max(spare - unit.core.work, 0) }
  }

  spare
}

// The instructions that have been executed, by threads that have ended or are running.
pub spec fn work_so_far(units: [Unit], tally: Tally) -> Int {
  tally.executed.size + units.sum(unit => if unit.has_thread() { unit.core.work } else { 0 })
}

// The lowest idle unit takes each number, so a launch only uses as many as it has dealt numbers.
spec fn are_unused(units: [Unit], counter: Counter, now: Int) -> Bool {
  every i in counter.next..units.size { units[i].is_idle(now) }
}

// How many threads are running or waiting.
fn unfinished_count(counter: Counter, units: [Unit]) -> Int {
  proved require units.size <= counter.next

  counter.end - counter.next + units.count(unit => unit.thread is not none)
}

// Whether each of the launch's threads below this number has run to its end.
spec fn have_ended(below: Int, broadcast: Broadcast, before: Tally, after: Tally) -> Bool {
  every id: ThreadId {
    if id.launch == broadcast.launch and 0 <= id.number < below {
      after.times_ended(id) == before.times_ended(id) + 1
    }
  }
}

// Whether the thread with this number would begin the instruction at this position next.
spec fn is_at(number: Int, position: Int, counter: Counter, units: [Unit]) -> Bool {
  if number >= counter.next { return position == 0 }
  any unit in units { unit.thread == number and unit.core.position == position }
}

// The number of the lowest thread that hasn't ended, and the position of its next instruction.
// Numbers are dealt in order, so any that's running is lower than any that's waiting.
fn first_unfinished(counter: Counter, units: [Unit]) -> (Int, Int)? {
  claim {
    lowest = if result is some(found) { found.0 } else { counter.end }
    lowest <= counter.next and every lower: Int {
      if lower < lowest { units.count(unit => unit.thread == lower) == 0 }
    }
  }

  claim if result is some((number, position)) {
    number < counter.end and is_at(number, position, counter, units)
  }

  var number = counter.next, position = 0
  for unit in units {
    if unit.thread is some(running) and running < number {
      (number, position) = (running, unit.core.position)
    }
  }

  if number < counter.end { (number, position) } else { none }
}

// How many times a thread has ended or is now running, less one if its number has been dealt. No
// step of a launch changes this, so none loses a thread or repeats one.
spec fn surplus(
  id: ThreadId,
  broadcast: Broadcast,
  counter: Counter,
  units: [Unit],
  tally: Tally,
) -> Int {
  if id.launch != broadcast.launch { return tally.times_ended(id) }
  running = units.count(unit => unit.thread == id.number)
  tally.times_ended(id) + running - Int(0 <= id.number < counter.next)
}

// The limit leaves room for the running threads, and every number that the counter could still
// deal.
spec fn has_room(counter: Counter, units: [Unit], tally: Tally) -> Bool {
  not tally.limits_threads
    or tally.room() == units.count(unit => unit.has_thread()) + counter.limit - counter.next
}

// There's a finder if one is wanted, and it knows of just the threads that the counter does.
spec fn keeps_up(finder: RaceFinder?, finds_races: Bool, counter: Counter) -> Bool {
  watching = finder else return not finds_races
  finds_races and watching.family.size() == counter.end
}

spec fn Unit.was_dealt(self, counter: Counter) -> Bool {
  if @thread is some(number) { 0 <= number < counter.next } else { true }
}

// The add_thread instructions that have been executed, by threads that have ended or are running.
spec fn add_threads_so_far(units: [Unit], tally: Tally) -> Int {
  add_threads_in(tally.executed) + units.sum(unit => unit.add_threads())
}

spec fn Unit.add_threads(self) -> Int {
  if @has_thread() { add_threads_in(@core.executed) } else { 0 }
}

// Gives a turn to each unit that's due, in order. Returns the next cycle in which one will be, or
// none if no thread is running or waiting.
inline fn run_cycle(
  broadcast: Broadcast,
  edit counter: Counter,
  edit units: [Unit],
  edit memory: [Int],
  edit bus: Bus,
  edit tally: Tally,
  edit finder: RaceFinder?,
  finds_races: Bool,
) -> Int? {
  proved require units.size > 0 and is_block(broadcast.block)
  proved require every unit in units { unit.follows(broadcast) and not unit.is_overdue(bus.now) }
  proved require are_tallied(units, tally)
    and bus.agrees_with(memory)
    and counter.ready == counter.end
  proved require has_room(counter, units, tally) and bus.now < bus.deadline
  proved require keeps_up(finder, finds_races, counter)
  proved require every unit in units { unit.was_dealt(counter) and unit.suits(bus.machine) }
  proved require are_unused(units, counter, bus.now)

  // The next cycle can rely on the same.
  claim if succeeds { are_unused(units, counter, bus.now) }
  claim if succeeds {
    keeps_up(finder, finds_races, counter) and every unit in units { unit.was_dealt(counter) }
  }

  claim if succeeds { has_room(counter, units, tally) }
  claim if succeeds {
    every unit in units { unit.follows(broadcast) and unit.suits(bus.machine) }
  }

  claim if succeeds { are_tallied(units, tally) and counter.ready == counter.end }
  claim bus.agrees_with(memory)

  // No unit is idle while a number is waiting. If one is left waiting, every unit is taken until
  // the next turn, and if one has been added, that turn is in the very next cycle.
  claim if succeeds and counter.next < old counter.end {
    result is some(next) and every unit in units { not unit.is_idle(next - 1) }
  }

  claim if succeeds and counter.end > old counter.end { result == bus.now + 1 }

  // A thread's start is the cycle in which its number is dealt.
  claim before Unit.start(_, _, _, cycle) { cycle == old bus.now }

  // The clock doesn't go back, or skip a cycle in which a thread is due.
  claim if succeeds and result is some(next) {
    next > bus.now and every unit in units { not unit.is_overdue(next) }
  }

  // No thread is lost or repeated, and the counter keeps step with the add_thread instructions.
  claim counter.end >= old counter.end
  claim if succeeds { tally.has_all_of(old tally) }
  claim if succeeds {
    every id: ThreadId {
      surplus(id, broadcast, counter, units, tally)
        == old surplus(id, broadcast, counter, units, tally)
    }
  }

  claim if succeeds {
    counter.end - add_threads_so_far(units, tally)
      == old counter.end - old add_threads_so_far(units, tally)
  }

  claim if fails Fault(fault) { fault.thread is some(id) and id.launch == broadcast.launch }
  claim if fails Fault(fault) { Unit.take_turn failed fault } else { Unit.take_turn never failed _ }

  claim if succeeds and result is none {
    counter.next == counter.end and every unit in units { unit.is_idle(bus.now) }
  }

  now = bus.now
  var any_busy = false, next_due = Int.max_value()
  for at, edit unit in units {
    invariant bus.now == now and next_due > now and bus.agrees_with(memory)
    invariant bus.deadline == old bus.deadline and bus.machine == old bus.machine
    invariant tally.max_work == old tally.max_work
    invariant every i in 0..units.size { units[i].follows(broadcast) }
    invariant every i in at..units.size { not units[i].is_overdue(now) }
    invariant every i in 0..at { not units[i].is_overdue(next_due) }
    invariant every id: ThreadId {
      surplus(id, broadcast, counter, units, tally)
        == old surplus(id, broadcast, counter, units, tally)
    }

    invariant counter.end - add_threads_so_far(units, tally)
      == old counter.end - old add_threads_so_far(units, tally)
    invariant counter.ready == old counter.end and are_tallied(units, tally)
    invariant has_room(counter, units, tally) and tally.has_all_of(old tally)
    invariant keeps_up(finder, finds_races, counter)
    invariant every i in 0..units.size {
      units[i].was_dealt(counter) and units[i].suits(bus.machine)
    }

    invariant every i in counter.next..units.size { units[i].is_idle(now) }
    invariant counter.next == counter.ready or at <= counter.next
    invariant counter.next == counter.ready or every i in 0..at { units[i].core.due >= next_due }
    invariant any_busy
      or every i in 0..at { units[i].is_idle(now) and counter.next == counter.ready }

    // Without this step, the proof takes several times as long.
    prove if unit.has_thread() or counter.next < counter.limit { tally.room() > 0 }

    if unit.core.due <= now {
      if unit.thread is none {
        number = counter.deal() else {
          // The lowest idle unit takes each number, so those from here on have never had one.
          if at >= counter.next { break }
          continue
        }

        unit.start(number, broadcast, now)
      }

      if finds_races and edit finder is some(watching) {
        unit.announce_access(broadcast, counter, edit watching)
      }

      unit.take_turn(broadcast, edit counter, edit memory, edit bus, edit tally)
    }

    any_busy = true
    next_due = min(next_due, unit.core.due)
  }

  if counter.release_added() { now + 1 } else if any_busy { next_due } else { none }
}

// Tells the finder of the access that this turn will make, if any. Only a turn's first instruction
// can use memory, since the core is ahead of the clock after that. If the access is a fault, the
// run fails and nobody reads the races.
fn Unit.announce_access(self, broadcast: Broadcast, counter: Counter, edit finder: RaceFinder) {
  proved require @has_thread() and @follows(broadcast)
  proved require @was_dealt(counter) and finder.family.size() == counter.end

  claim finder.family.size()
    == counter.end + Int(@core.next_access(broadcast.block) is some(:add_thread))

  kind = @core.next_access(broadcast.block) else return
  instruction = broadcast.block[@core.position]
  thread = @thread else never
  address = @core.registers[Int(instruction.left)] +% instruction.constant
  word = if kind is :add_thread { address +% counter.end } else { address }
  access = Access { thread, kind, position: @core.position, cycle: @core.due }
  finder.record(word, access, @core.registers[Int(instruction.right)])
}

inline fn Unit.take_turn(
  edit self,
  broadcast: Broadcast,
  edit counter: Counter,
  edit memory: [Int],
  edit bus: Bus,
  edit tally: Tally,
) {
  proved require @has_thread() and @follows(broadcast) and is_block(broadcast.block)
  proved require @core.due == bus.now and @is_tallied(@index, tally) and bus.agrees_with(memory)
  proved require tally.room() > 0 and bus.now < bus.deadline and @suits(bus.machine)

  // The thread never has a register but those that it was sent or wrote itself.
  claim @core.started_with == old @core.started_with
  claim if succeeds { @follows(broadcast) and @suits(bus.machine) }

  // The unit is counted as busy from the thread's start to its end, and no longer.
  claim @started_at == old @started_at
  claim if succeeds and not @has_thread() {
    tally.ended.last() is some(run)
      and run.unit == @index
      and run.start == @started_at
      and run.end == @core.due
  }

  // No thread is counted as ended if its end would come after the deadline.
  claim if succeeds and not @has_thread() { @core.due <= bus.deadline }

  // The turn takes time, which is tallied for this unit alone.
  claim if succeeds { @core.due > bus.now and @is_tallied(old @index, tally) }
  claim tally.units.size == old tally.units.size
  claim every index, other in tally.units {
    index == @index or other.free_at == (old tally.units)[index].free_at
  }

  claim bus.now == old bus.now and bus.agrees_with(memory)
  claim bus.deadline == old bus.deadline and bus.machine == old bus.machine
  claim tally.max_work == old tally.max_work

  // The counter only changes by a number for each add_thread that's executed.
  claim counter.next == old counter.next and counter.ready == old counter.ready
  claim counter.end >= old counter.end and counter.limit == old counter.limit
  claim if succeeds {
    counter.end - old counter.end
      == Int((old @core).next_access(broadcast.block) is some(:add_thread))
  }

  claim if succeeds {
    counter.end - old counter.end
      == @add_threads()
        + add_threads_in(tally.executed)
        - (old self).add_threads()
        - add_threads_in(old tally.executed)
  }

  // The thread is either still running, or recorded as ended.
  claim @thread is none or @thread == old @thread
  claim if succeeds {
    tally.ended.size == old tally.ended.size + Int(not @has_thread())
  }

  claim if succeeds {
    every id: ThreadId {
      tally.times_ended(id) - (old tally).times_ended(id)
        == Int(not @has_thread() and id.launch == broadcast.launch and old @thread == id.number)
    }
  }

  // An added thread can't miss a store of its parent's, and its item is in the queue.
  claim if counter.end > old counter.end { @core.stores_have_landed(bus) }
  claim if succeeds and counter.end > old counter.end {
    @core.executed.last() is some(adding)
      and adding.opcode is :add_thread
      and memory.get(@core.registers[Int(adding.left)] +% adding.constant +% old counter.end)
        == @core.registers[Int(adding.right)]
  }

  // A fault names the thread, the instruction and the cycle, and is a real mistake of the
  // program's.
  claim if fails Fault(fault) {
    fault.thread is some(id)
      and id.launch == broadcast.launch
      and old @thread == id.number
      and fault.position == @core.position
      and fault.cycle == bus.now
      and fault.cause
        == @mistake(broadcast.block[fault.position], old counter, memory.size, bus, tally)
  }

  match @core.run(broadcast.block, edit memory, edit bus) {
    :pause => {}
    :add_thread => @add_thread(broadcast, edit counter, edit memory, edit bus, tally)
    :end => {
      ended = @finish(broadcast)
      tally.record(ended, @core.executed)
    }
    :spawn => never  // Program.new refuses one in a block.
    :fault(cause) => fail @fault(cause, broadcast)
  }
}

// Executes the add_thread that its thread has stopped at.
inline fn Unit.add_thread(
  edit self,
  broadcast: Broadcast,
  edit counter: Counter,
  edit memory: [Int],
  edit bus: Bus,
  tally: Tally,
) {
  proved require @has_thread() and @follows(broadcast) and @core.due == bus.now
  proved require broadcast.block[@core.position].opcode is :add_thread and bus.agrees_with(memory)
  spec adding = broadcast.block[old @core.position]
  spec registers = old @core.registers

  // The item is all that it writes.
  claim memory
    == if succeeds {
      (old memory).with_item_at(
        registers[Int(adding.left)] +% adding.constant +% old counter.end,
        registers[Int(adding.right)],
      )
    } else {
      old memory
    }

  instruction = broadcast.block[@core.position]
  number = counter.add() else fail @fault(tally.lack_of_room(), broadcast)
  address = @core.registers[Int(instruction.left)] +% instruction.constant +% number
  if not 0 <= address < memory.size { fail @fault(:outside_memory(address), broadcast) }
  bus.write(address, @core.registers[Int(instruction.right)], edit memory)
  @core.step(broadcast.block, bus.machine.memory_cycles)
}

// What's wrong with its thread executing this instruction now, if anything.
spec fn Unit.mistake(
  self,
  instruction: Instruction,
  counter: Counter,
  words: Int,
  bus: Bus,
  tally: Tally,
) -> Cause? {
  if instruction.opcode is not :add_thread { return @core.mistake(instruction, words, bus) }
  if counter.end == counter.limit {
    return if tally.limits_threads { :trace_full(tally.max_traced_threads) } else { :counter_full }
  }

  address = @core.registers[Int(instruction.left)] +% instruction.constant +% counter.end
  if 0 <= address < words { none } else { some(Cause.outside_memory(address)) }
}

fn Unit.fault(self, cause: Cause, broadcast: Broadcast) -> Fault {
  proved require @has_thread()

  Fault { cause, thread: @thread_id(broadcast), position: @core.position, cycle: @core.due }
}

fn Unit.thread_id(self, broadcast: Broadcast) -> ThreadId {
  proved require @has_thread()

  number = @thread else never
  ThreadId { launch: broadcast.launch, number }
}
