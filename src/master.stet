// The master core, which runs a program from its first instruction to its last.
import ./bus { Bus }
import ./core { Core }
import ./counter { Counter }
import ./faults { Cause, Fault, ThreadId }
import ./launch { Broadcast, Unit }
import ./machine { Machine }
import ./program { Program }
import ./report { Report, UnitReport }
import ./tally { Tally }

type Processor {
  master: Core = Core.new(),
  units: List<Unit>,
  bus: Bus,
  tally: Tally,
  launches: Int = 0,
  launch_cycles: Int = 0,
}
  claim @units.size > 0

pub fn run(program: Program, edit memory: [Int], machine: Machine) -> Report {
  var processor = Processor {
    units: List.filled_by(machine.units, index => Unit.new(index)),
    bus: Bus.new(machine),
    tally: Tally.new(machine),
  }

  processor.run(program, edit memory)
  processor.report()
}

fn Processor.run(edit self, program: Program, edit memory: [Int]) {
  proved require @master.due >= @bus.now and @bus.is_empty() and @master.position == 0
  proved require every unit in @units { not unit.has_thread() }

  // The program doesn't end while a store is on its way.
  claim if succeeds { @bus.is_empty() }

  loop {
    invariant 0 <= @master.position < program.master.size
    invariant @master.due >= @bus.now and @master.owns_every_store(@bus)

    @bus.advance(@master.due, edit memory)
    match @master.run(program.master, edit memory, edit @bus) {
      :pause => {}
      :spawn => if not @master.waits_for_stores(@bus.now) { @spawn(program, edit memory) }
      :end => if not @master.waits_for_stores(@bus.now) { break }
      :add_thread => panic("Program.new refuses an add_thread in the master's code")
      :fault(cause) => fail @fault(cause)
    }
  }

  @master.step(program.master, 1)
}

fn Processor.spawn(edit self, program: Program, edit memory: [Int]) {
  proved require @master.due == @bus.now and @bus.is_empty()
  proved require every unit in @units { not unit.has_thread() }

  proved require 0 <= @master.position < program.master.size
  proved require program.master[@master.position].opcode is :spawn

  // The launch gets the master's registers, and the block and count that the instruction names.
  claim before launch.run(sent, numbers, _, _, _, _) {
    asked = program.master[old @master.position]
    sent.registers == old @master.registers
      and sent.number_register == asked.to
      and sent.block == program.blocks[asked.constant]
      and numbers.end == (old @master.registers)[Int(asked.left)]
  }

  // By the master's next instruction, every thread has ended and no store is still on its way.
  claim if succeeds {
    every unit in @units { unit.is_idle(@master.due) }
  }

  claim if succeeds { @bus.is_empty() and @bus.now <= @master.due }

  // The numbers that the instruction asked for each ran once. launch.run covers added ones too.
  claim if succeeds {
    every number in 0..(old @master.registers)[Int(program.master[old @master.position].left)] {
      id = ThreadId { launch: old @launches, number }
      @tally.times_ended(id) == (old @tally).times_ended(id) + 1
    }
  }

  instruction = program.master[@master.position]
  count = @master.registers[Int(instruction.left)]
  if count < 0 { fail @fault(:negative_count(count)) }

  broadcast = Broadcast {
    launch: @launches,
    block: program.blocks[instruction.constant],
    registers: @master.registers,
    number_register: instruction.to,
  }

  @master.step(program.master, 1)
  @bus.advance(@master.due, edit memory)
  var counter = Counter.new(count)
  launch.run(broadcast, edit counter, edit @units, edit memory, edit @bus, edit @tally)
  @launches += 1
  @launch_cycles += @bus.now - @master.due
  @master.wait_until(@bus.now)
}

fn Processor.fault(self, cause: Cause) -> Fault {
  Fault { cause, thread: none, position: @master.position, cycle: @bus.now }
}

fn Processor.report(self) -> Report {
  cycles = @master.due
  units = @tally.units.map(unit => {
    UnitReport { threads: unit.threads, work: unit.work, busy: unit.busy, idle: cycles - unit.busy }
  })

  Report {
    cycles,
    master_cycles: cycles - @launch_cycles,
    work: @master.work + units.sum(unit => unit.work),
    master_work: @master.work,
    launches: @launches,
    threads: units.sum(unit => unit.threads),
    longest_thread: @tally.longest,
    units,
    trace: @tally.trace.sorted_by(run => run.id),
    registers: @master.registers,
  }
}
