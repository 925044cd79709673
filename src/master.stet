// The master core, which runs a program from its first instruction to its last.
import ./bus { Bus, TimeUp }
import ./core { Core }
import ./counter { Counter }
import ./faults { Cause, Fault, ThreadId, Unfinished }
import ./finder { RaceFinder }
import ./instructions { spawns_in }
import ./launch { Broadcast, Launch }
import ./machine { Machine, clock_range }
import ./program { Program }
import ./races { Race, RaceGroup }
import ./report { Report, UnitReport }
import ./scheduler
import ./stopping { is_at_limit, limit_reached, deadline_suits_master, work_so_far }
import ./tally { Tally }
import ./unit { Unit, are_tallied }

type Processor {
  master: Core,
  units: List<Unit>,
  bus: Bus,
  tally: Tally,
  launches: Int = 0,
  launch_cycles: Int = 0,
  // In the order in which their first races were found.
  race_groups: Map<GroupKey, RaceGroup> = Map(),
}
  claim @units.size > 0

// The positions of a spawn, and of the lower and the higher of two instructions in its block.
type GroupKey = (Int, Int, Int)

// What holds whenever the master is running.
spec fn Processor.is_between_launches(self) -> Bool {
  are_tallied(@units, @tally)
    and 0 <= @launches <= @master.work
    and @launches == spawns_in(@master.executed)
    and 0 <= @launch_cycles <= @master.due - @master.work
    and @bus.now <= @master.due
    and (@tally.limits_threads or not @bus.machine.finds_races)
    and @master.suits(@bus.machine)
    and every unit in @units { unit.is_idle(@bus.now) and unit.suits(@bus.machine) }
}

// Whether the run has really reached the limit that has stopped it.
spec fn Processor.is_at_limit(self) -> Bool {
  is_at_limit(@bus, @master.work + work_so_far(@units, @tally))
}

pub fn run(program: Program, edit memory: [Int], machine: Machine) -> Report {
  claim if succeeds {
    result.adds_up() and result.units.size == machine.units and result.cycles <= machine.max_cycles
  }

  claim if succeeds { result.work <= machine.max_work }
  claim if succeeds and machine.keeps_trace { result.summarizes(result.trace) }
  claim if succeeds { result.trace.size <= machine.max_traced_threads }
  claim if succeeds { (result.races is not none) == machine.finds_races }

  // A fault reaches the caller just as it was found.
  claim if fails Fault(fault) { Processor.run failed Fault(fault) }
  claim if succeeds { Processor.run never failed _ }

  // So does a thread's place when time runs out. Otherwise the place is the master's.
  claim if fails Unfinished(stop) {
    Processor.run failed Unfinished(stop)
      or any Processor.run(stopped, _, _) failed TimeUp(_) {
        stop == Unfinished {
          limit: limit_reached(stopped.bus),
          thread: none,
          position: stopped.master.position,
        }
      }
  }

  claim if fails Unfinished(stop) {
    stop.limit == :max_cycles(machine.max_cycles) or stop.limit == :max_work(machine.max_work)
  }

  var processor = Processor {
    master: Core.new(),
    units: List.filled_by(machine.units, index => Unit.new(index)),
    bus: Bus.new(machine, memory),
    tally: Tally.new(machine),
  }

  processor.run(program, edit memory) catch TimeUp(_) {
    fail stopping.in_master(processor.bus, processor.master)
  }

  processor.report()
}

fn Processor.run(edit self, program: Program, edit memory: [Int]) {
  proved require @is_between_launches() and @bus.is_empty() and @master.position == 0
  proved require @bus.agrees_with(memory) and @bus.deadline == 0

  claim if succeeds {
    @is_between_launches()
      and @launches < @master.work
      and @bus.now < @master.due <= @bus.machine.max_cycles
      and @master.work + @tally.executed.size <= @bus.machine.max_work
  }

  // The master's own fault names the instruction and the cycle, and is a real mistake.
  claim if fails Fault(fault) and fault.thread is none {
    @reports_mistake(fault, program, memory.size)
  }

  // A thread's fault is passed on unchanged, and none is made up or dropped.
  claim if fails Fault(fault) and fault.thread is not none {
    Unit.take_turn failed fault
  } else {
    Unit.take_turn never failed _
  }

  // The run only gives up when the clock has reached max_cycles, or the work has reached max_work
  // with the master's end still to come.
  claim if fails Unfinished(_) or fails TimeUp(_) { @is_at_limit() }
  claim if fails Unfinished(stop) { stop.limit == limit_reached(@bus) }

  // A thread's place is passed on unchanged. If the master is named, it has nothing left to do
  // before the clock stopped.
  claim if fails Unfinished(stop) {
    scheduler.run failed Unfinished(stop)
  } else {
    scheduler.run never failed Unfinished(_)
  }

  claim if fails TimeUp(_) { @master.due >= @bus.now or scheduler.run failed TimeUp(_) }

  // Memory only changes through the bus, and only an instruction can write to that.
  claim @bus.agrees_with(memory)
  claim never uses Bus.new
  claim never uses Bus.send except [Core.execute]
  claim never uses Bus.write except [Core.execute, Unit.add_thread]

  // The program doesn't end while a store is on its way.
  claim if succeeds { @bus.is_empty() }

  loop {
    decreases clock_range - @master.due
    invariant @bus.agrees_with(memory)
    invariant 0 <= @master.position < program.master.size
    invariant @is_between_launches() and @master.owns_every_store(@bus)
    invariant deadline_suits_master(@bus, @master.due, @master.work, @tally)

    if @master.due >= @bus.deadline {
      stopping.set_deadline(edit @bus, @master.due, @master.work, @tally, cores: 1)
    }

    @bus.advance(@master.due, edit memory)
    spec now = @bus.now
    prove deadline_suits_master(@bus, now, @master.work, @tally)
    prove @is_between_launches()
    match @master.run(program.master, edit memory, edit @bus) {
      :pause => {}
      :spawn => if not @master_waits() { @spawn(program, edit memory) }
      :end => if not @master_waits() { break }
      :add_thread => never  // Program.new refuses one in the master's code.
      :fault(cause) => fail @fault(cause)
    }

    // Each pass takes time, and so the run ends.
    prove now < clock_range and @master.due > now
    prove @is_between_launches()
  }

  @master.step(program.master, 1)
}

// Holds the master back until the clock has caught up with it, and its stores have landed.
fn Processor.master_waits(edit self) -> Bool {
  proved require @master.owns_every_store(@bus)

  claim result or @bus.is_empty()

  // Any store on the bus would be the master's, and so would make it wait.
  prove if @bus.in_flight().first() is some(store) { @bus.in_flight().has(store) }
  @master.waits_for_stores(@bus.now)
}

inline fn Processor.spawn(edit self, program: Program, edit memory: [Int]) {
  proved require @master.due == @bus.now and @bus.is_empty() and @bus.agrees_with(memory)
  proved require @is_between_launches() and 0 <= @master.position < program.master.size
  proved require program.master[@master.position].opcode is :spawn

  claim if succeeds { @is_between_launches() and @master.due > old @master.due }
  claim if succeeds { @master.position == old @master.position + 1 }

  // Saying what a launch leaves alone keeps the proof of Processor.run short.
  claim @bus.agrees_with(memory) and memory.size == old memory.size
  claim @bus.machine == old @bus.machine and @units.size == old @units.size
  claim @tally.has_settings_of(old @tally)

  // No two launches share a number.
  claim if succeeds { @launches == old @launches + 1 }

  // The launch gets the master's registers, and the block and count that the instruction names.
  claim before scheduler.run(launch) {
    asked = program.master[old @master.position]
    launch.broadcast.registers == old @master.registers
      and launch.broadcast.number_register == asked.to
      and launch.broadcast.block == program.blocks[asked.constant].instructions
      and launch.counter.end == (old @master.registers)[Int(asked.left)]
      and launch.counter.room == (old @tally).room()
  }

  // No unit is kept idle at the start: the launch gets the clock in the spawn's own cycle.
  claim before scheduler.run(bus: clock) { clock.now == old @master.due }

  claim if fails Fault(fault) and fault.thread is none {
    @reports_mistake(fault, program, memory.size)
  }

  claim if fails Fault(fault) and fault.thread is not none {
    Unit.take_turn failed fault
  } else {
    Unit.take_turn never failed _
  }

  claim if fails Unfinished(_) or fails TimeUp(_) { @is_at_limit() }
  claim if fails Unfinished(stop) { stop.limit == limit_reached(@bus) }
  claim if fails Unfinished(stop) {
    scheduler.run failed Unfinished(stop)
  } else {
    scheduler.run never failed Unfinished(_)
  }

  claim if fails TimeUp(_) {
    scheduler.run failed TimeUp(_) and @master.position == old @master.position + 1
  }

  // By the master's next instruction, every thread has ended and no store is still on its way.
  claim if succeeds {
    every unit in @units { unit.is_idle(@master.due) }
  }

  claim if succeeds { @bus.is_empty() and @bus.now <= @master.due }
  claim if succeeds {
    deadline_suits_master(@bus, @master.due, @master.work, @tally)
  }

  // The numbers that the instruction asked for each ran once. scheduler.run covers added ones too.
  claim if succeeds {
    every number in 0..(old @master.registers)[Int(program.master[old @master.position].left)] {
      id = ThreadId { launch: old @launches, number }
      @tally.times_ended(id) == (old @tally).times_ended(id) + 1
    }
  }

  position = @master.position
  instruction = program.master[position]
  count = @master.registers[Int(instruction.left)]
  if count < 0 { fail @fault(:negative_count(count)) }
  if count > @tally.room() { fail @fault(@tally.lack_of_room()) }

  block = program.blocks[instruction.constant]
  @master.step(program.master, 1)
  var launch = Launch {
    number: @launches,
    broadcast: Broadcast {
      block: block.instructions,
      registers: @master.registers,
      number_register: instruction.to,
    },
    adds_threads: block.adds_threads,
    counter: Counter.new(count, @tally.room()),
    finder: if @bus.machine.finds_races { some(RaceFinder.new(@launches, count)) } else { none },
    master_work: @master.work,
  }

  scheduler.run(edit launch, edit @units, edit memory, edit @bus, edit @tally)
  if launch.finder is some(finished) {
    for race in finished.races { add_to_group(race, position, edit @race_groups) }
  }

  @launches += 1
  @launch_cycles += @bus.now - @master.due
  @master.wait_until(@bus.now)
}

fn add_to_group(race: Race, spawn_position: Int, edit groups: Map<GroupKey, RaceGroup>) {
  (a, b) = (race.earlier.position, race.later.position)
  key = (spawn_position, min(a, b), max(a, b))
  edit group = groups.get_or_insert(key, RaceGroup { spawn_position, count: 0, first: race })
  group.count = total([group.count, 1])
}

// Whether the master is at the fault's place, and the instruction there has that cause to fail.
spec fn Processor.reports_mistake(self, fault: Fault, program: Program, words: Int) -> Bool {
  instruction = program.master.get(fault.position) else return false
  fault.position == @master.position
    and fault.cycle == @master.due
    and if instruction.opcode is :spawn {
      count = @master.registers[Int(instruction.left)]
      if count < 0 {
        fault.cause == :negative_count(count)
      } else {
        count > @tally.room() and fault.cause == :trace_full(@tally.max_traced_threads)
      }
    } else {
      @master.mistake(instruction, words, @bus) == fault.cause
    }
}

fn Processor.fault(self, cause: Cause) -> Fault {
  Fault { cause, thread: none, position: @master.position, cycle: @bus.now }
}

fn Processor.report(self) -> Report {
  proved require @is_between_launches() and @launches < @master.work and @bus.now < @master.due

  claim result.adds_up() and result.summarizes(@tally.ended)
  claim if @tally.keeps_trace { is_permutation(result.trace, @tally.ended) }
  claim if @tally.keeps_trace { result.summarizes(result.trace) }

  // Each instruction that was executed counts once, and each spawn made a launch.
  claim result.launches == spawns_in(@master.executed)
  claim result.work == @master.executed.size + @tally.executed.size

  cycles = @master.due
  units = @tally.units.map(unit => {
    UnitReport { threads: unit.threads, work: unit.work, busy: unit.busy, idle: cycles - unit.busy }
  })

  Report {
    cycles,
    master_cycles: cycles - @launch_cycles,
    work: total([@master.work] + units.map(unit => unit.work)),
    master_work: @master.work,
    launches: @launches,
    threads: total(units.map(unit => unit.threads)),
    longest_thread: @tally.longest,
    units,
    trace: @tally.trace.sorted_by(run => run.id),
    races: if @bus.machine.finds_races { some(@race_groups.values()) } else { none },
    registers: @master.registers,
  }
}

// Each core's counts are limited by the clock, but only the time that a run takes limits their sum.
fn total(counts: [Int]) -> Int {
  claim result == counts.sum()

  var sum = 0
  for count in counts {
    sum = sum.checked_add(count) else panic("executing 2^63 instructions would take centuries")
  }

  sum
}
