// Stops a run at one of its two limits, max_cycles and max_work, and finds the place of the stop.
//
// Cores run ahead of the clock, so counting the work in every cycle would slow them. Instead the
// clock has a deadline, which is a cycle before which neither limit can have stopped the run.
//
// The deadline is set whenever the clock passes between the master and a launch. It allows for each
// core beginning an instruction in every cycle. No core begins one at the deadline or after it, so
// when the clock is about to get there, the cores' counts add up to just the work that has begun.
// Then the deadline is set again, from the work that's still spare.
//
// If none is, or the deadline is max_cycles already, it stays where it is. Bus.advance then fails
// with TimeUp, and in_launch or in_master makes the Unfinished that the caller gets.

must not panic

import ./bus { Bus }
import ./core { Core }
import ./counter { Counter }
import ./faults { Limit, ThreadId, Unfinished }
import ./launch { Launch }
import ./machine { Work }
import ./tally { Tally }
import ./unit { Unit }

// Sets the deadline while no thread is running, for this many cores that begin in cycle start.
pub inline fn set_deadline(edit bus: Bus, start: Int, master_work: Int, tally: Tally, cores: Int) {
  proved require start >= bus.now and master_work >= 0 and cores > 0

  claim only_stops_at_limit(bus, start, master_work + tally.executed.size)
  claim if cores == 1 { deadline_suits_master(bus, start, master_work, tally) }

  spare = spare_work(bus.machine.max_work, master_work, tally, [])
  bus.move_deadline(deadline_for(bus, start, spare, cores))
}

// Sets it again in the middle of a launch, whose next instruction begins in cycle start.
pub inline fn renew_deadline(
  edit bus: Bus,
  start: Int,
  launch: Launch,
  units: [Unit],
  tally: Tally,
) {
  proved require start >= bus.now and launch.master_work >= 0 and units.size > 0
  proved require every i in launch.counter.next..units.size { not units[i].has_thread() }

  claim only_stops_at_limit(bus, start, launch.master_work + work_so_far(units, tally))

  // The lowest idle unit takes each number, so no others have had a thread.
  used = units[..min(launch.counter.next, units.size)]
  spare = spare_work(bus.machine.max_work, launch.master_work, tally, used)

  // Allowing for units that can't get a thread would bring the deadlines closer together, and slow
  // a run that's near max_work on a wide machine.
  cores = if launch.adds_threads { units.size } else { unfinished_count(launch.counter, used) }

  bus.move_deadline(deadline_for(bus, start, spare, cores.clamp(1, units.size)))
}

// The cycle just after the first that could use up the spare work, if this many cores each begin an
// instruction in every cycle from start, or max_cycles if that's sooner. With no work to spare, the
// deadline gets no later, since the work ran out in the cycle just before it.
inline fn deadline_for(bus: Bus, start: Int, spare: Int, cores: Int) -> Int {
  proved require start >= bus.now and cores > 0

  if spare <= 0 { return min(bus.deadline, start) }
  start + min((spare - 1) / cores + 1, bus.machine.max_cycles - start)
}

// What's left of max_work after the master, the threads that have ended, and those that are running
// on these units. It's negative if the last cycle went past the limit.
inline fn spare_work(max_work: Work, master_work: Int, tally: Tally, units: [Unit]) -> Int {
  proved require master_work >= 0

  claim result == max_work - min(master_work + work_so_far(units, tally), Int.max_value())

  var work = tally.work.saturating_add(master_work)
  for unit in units {
    if unit.thread is not none { work = work.saturating_add(unit.core.work) }
  }

  max_work - work
}

// How many threads are running or waiting.
fn unfinished_count(counter: Counter, units: [Unit]) -> Int {
  proved require units.size <= counter.next

  counter.end - counter.next + units.count(unit => unit.thread is not none)
}

// The limit that has stopped the clock.
pub fn limit_reached(bus: Bus) -> Limit {
  if bus.now == bus.machine.max_cycles {
    :max_cycles(bus.machine.max_cycles)
  } else {
    :max_work(bus.machine.max_work)
  }
}

// The failure of a run whose clock has stopped with no thread left to end.
pub fn in_master(bus: Bus, master: Core) -> Unfinished {
  Unfinished { limit: limit_reached(bus), thread: none, position: master.position }
}

// The failure of a run whose clock has stopped in this launch, or none if all its threads have
// ended.
pub inline fn in_launch(bus: Bus, launch: Launch, units: [Unit]) -> Unfinished? {
  (number, position) = try first_unfinished(launch.counter, units)
  thread = ThreadId { launch: launch.number, number }
  Unfinished { limit: limit_reached(bus), thread, position }
}

// The number of the lowest thread that hasn't ended, and the position of its next instruction.
// Numbers are dealt in order, so any that's running is lower than any that's waiting.
fn first_unfinished(counter: Counter, units: [Unit]) -> (Int, Int)? {
  claim {
    lowest = if result is some(found) { found.0 } else { counter.end }
    lowest <= counter.next and every lower: Int {
      if lower < lowest { units.count(unit => unit.thread == lower) == 0 }
    }
  }

  claim if result is some((number, position)) {
    number < counter.end and is_at(number, position, counter, units)
  }

  var number = counter.next, position = 0
  for unit in units {
    if unit.thread is some(running) and running < number {
      (number, position) = (running, unit.core.position)
    }
  }

  if number < counter.end { (number, position) } else { none }
}

// The instructions that have been executed, by threads that have ended or are running.
pub spec fn work_so_far(units: [Unit], tally: Tally) -> Int {
  tally.executed.size + units.sum(unit => if unit.has_thread() { unit.core.work } else { 0 })
}

// Whether there's spare work for the master to begin an instruction in each cycle from start until
// the deadline, while no thread is running.
pub spec fn deadline_suits_master(bus: Bus, start: Int, master_work: Int, tally: Tally) -> Bool {
  start >= bus.deadline
    or bus.deadline - start <= bus.machine.max_work - master_work - tally.executed.size
}

// Whether the clock may move to start, unless that's past max_cycles or this much work is too much.
spec fn only_stops_at_limit(bus: Bus, start: Int, work: Int) -> Bool {
  start < bus.deadline or bus.deadline == bus.machine.max_cycles or work >= bus.machine.max_work
}

// Whether the clock has stopped, and the limit that's named has really been reached, in a run that
// has executed this many instructions.
pub spec fn is_at_limit(bus: Bus, work: Int) -> Bool {
  bus.now == bus.deadline and match limit_reached(bus) {
    :max_cycles(most) => bus.now == most == bus.machine.max_cycles
    :max_work(most) => work >= most == bus.machine.max_work and bus.now < bus.machine.max_cycles
  }
}

// Whether the thread with this number would begin the instruction at this position next.
pub spec fn is_at(number: Int, position: Int, counter: Counter, units: [Unit]) -> Bool {
  if number >= counter.next { return position == 0 }
  any unit in units { unit.thread == number and unit.core.position == position }
}
