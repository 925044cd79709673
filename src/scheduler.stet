// Deals a launch's threads to the units and gives them turns, until the master may resume.
//
// A call would cost much of a tiny launch's time, so these functions are inline.

must not panic

import ./bus { Bus, TimeUp }
import ./faults { Fault, ThreadId, Unfinished }
import ./instructions { add_threads_in, is_block }
import ./launch { Launch }
import ./machine { Machine, clock_range }
import ./stopping { deadline_suits_master, is_at, is_at_limit, limit_reached, work_so_far }
import ./tally { Tally }
import ./unit { Unit, are_tallied }

// Runs the counter's threads, and those that they add, from the next cycle on. It returns with the
// clock at the first cycle in which all of them have ended and all of their stores have landed.
pub inline fn run(
  edit launch: Launch,
  edit units: [Unit],
  edit memory: [Int],
  edit bus: Bus,
  edit tally: Tally,
) {
  proved require units.size > 0 and is_block(launch.broadcast.block)
  proved require launch.counter.next == 0
    and launch.counter.ready == launch.counter.end
    and launch.counter.room == tally.room()
  proved require are_tallied(units, tally) and every unit in units { unit.is_idle(bus.now) }
  proved require launch.master_work >= 0
  proved require finder_keeps_up(launch, bus.machine)
  proved require every unit in units { unit.suits(bus.machine) }

  // No thread can miss a store of the master's.
  proved require bus.is_empty() and bus.agrees_with(memory)

  claim bus.agrees_with(memory)
  claim launch.number == old launch.number and launch.master_work == old launch.master_work

  // Each of the counter's numbers ran to its end exactly once, and no other thread ran.
  claim launch.counter.end >= old launch.counter.end
  claim if succeeds {
    every id: ThreadId {
      tally.times_ended(id) - (old tally).times_ended(id)
        == Int(id.launch == launch.number and 0 <= id.number < launch.counter.end)
    }
  }

  // Each add_thread that was executed added one number, and nothing else added any.
  claim if succeeds {
    launch.counter.end - old launch.counter.end
      == add_threads_in(tally.executed) - add_threads_in(old tally.executed)
  }

  // Nothing is left waiting, running or on its way.
  claim if succeeds { launch.counter.next == launch.counter.end and bus.is_empty() }
  claim if succeeds {
    every unit in units { unit.is_idle(bus.now) and unit.suits(bus.machine) }
  }

  claim if succeeds { are_tallied(units, tally) and bus.now > old bus.now }
  claim if succeeds {
    deadline_suits_master(bus, bus.now, launch.master_work, tally)
  }

  claim if fails Fault(fault) { fault.thread is some(id) and id.launch == launch.number }

  claim if fails Fault(fault) { Unit.take_turn failed fault } else { Unit.take_turn never failed _ }
  claim if fails Unfinished(_) or fails TimeUp(_) {
    is_at_limit(bus, launch.master_work + work_so_far(units, tally))
  }

  // When time runs out, the lowest thread that hasn't ended is named, and it has nothing left to do
  // before the clock stopped. The master is only left to take the blame if every thread has ended.
  claim if fails Unfinished(stop) {
    stop.limit == limit_reached(bus)
      and stop.thread is some(id)
      and id.launch == launch.number
      and 0 <= id.number < launch.counter.end
      and tally.times_ended(id) == (old tally).times_ended(id)
      and is_at(id.number, stop.position, launch.counter, units)
      and every unit in units { not unit.is_overdue(bus.now) }
  }

  claim if fails Unfinished(stop) and stop.thread is some(id) {
    have_ended(launch, id.number, old tally, tally)
  }

  claim if fails TimeUp(_) { have_ended(launch, launch.counter.end, old tally, tally) }

  // Numbers are dealt from the very next cycle. From then until the last thread has ended, the
  // clock only moves to the cycle that run_cycle chose.
  claim before Bus.advance(_, cycle, _) {
    (run_cycle never called and cycle == old bus.now + 1)
      or (last run_cycle returned chosen and (chosen is none or chosen == cycle))
  }

  var next = bus.now + 1
  stopping.set_deadline(edit bus, next, launch.master_work, tally, cores: units.size)
  loop {
    decreases clock_range - bus.now
    invariant next > bus.now >= old bus.now and bus.agrees_with(memory)
    invariant launch.counter.ready == launch.counter.end and are_tallied(units, tally)
    invariant has_room(launch, units, tally)
    invariant launch.counter.end - add_threads_so_far(units, tally)
      == old launch.counter.end - add_threads_in(old tally.executed)
    invariant every unit in units { unit.follows(launch.broadcast) and not unit.is_overdue(next) }
    invariant every id: ThreadId {
      surplus(launch, id, units, tally) == (old tally).times_ended(id)
    }

    invariant tally.has_all_of(old tally)
    invariant finder_keeps_up(launch, bus.machine)
    invariant every unit in units { unit.was_dealt(launch.counter) and unit.suits(bus.machine) }
    invariant are_unused(launch, units, bus.now)

    if next >= bus.deadline {
      stopping.renew_deadline(edit bus, next, launch, units, tally)
    }

    bus.advance(next, edit memory) catch time_up {
      stop = stopping.in_launch(bus, launch, units) else fail time_up
      fail stop
    }

    next = run_cycle(edit launch, edit units, edit memory, edit bus, edit tally) else break
  }

  // No unit has a thread, so every instruction is in the tally.
  prove units.sum(unit => unit.add_threads()) == 0
  prove work_so_far(units, tally) == tally.executed.size

  // The master is the next to begin an instruction, once the last store has landed.
  resumes_at = bus.empty_at()
  stopping.set_deadline(edit bus, resumes_at, launch.master_work, tally, cores: 1)
  if resumes_at > bus.now { bus.advance(resumes_at, edit memory) }
}

// Gives a turn to each unit that's due, in order. Returns the next cycle in which one will be, or
// none if no thread is running or waiting.
//
// This has the package's longest proof, and an importer doesn't get proofs/found/, so its
// `stet add` has to find the proof again within the search limit. `stet prove` can pass where that
// fails. After a change here, or to what this calls or claims, add the package to a new project.
inline fn run_cycle(
  edit launch: Launch,
  edit units: [Unit],
  edit memory: [Int],
  edit bus: Bus,
  edit tally: Tally,
) -> Int? {
  proved require units.size > 0 and is_block(launch.broadcast.block)
  proved require every unit in units {
    unit.follows(launch.broadcast) and not unit.is_overdue(bus.now)
  }

  proved require are_tallied(units, tally)
    and bus.agrees_with(memory)
    and launch.counter.ready == launch.counter.end
  proved require has_room(launch, units, tally) and bus.now < bus.deadline
  proved require finder_keeps_up(launch, bus.machine)
  proved require every unit in units { unit.was_dealt(launch.counter) and unit.suits(bus.machine) }
  proved require are_unused(launch, units, bus.now)

  // The next cycle can rely on the same.
  claim if succeeds { are_unused(launch, units, bus.now) }
  claim if succeeds {
    finder_keeps_up(launch, bus.machine) and every unit in units { unit.was_dealt(launch.counter) }
  }

  claim if succeeds { has_room(launch, units, tally) }
  claim if succeeds {
    every unit in units { unit.follows(launch.broadcast) and unit.suits(bus.machine) }
  }

  claim if succeeds {
    are_tallied(units, tally) and launch.counter.ready == launch.counter.end
  }

  claim bus.agrees_with(memory)

  // No unit is idle while a number is waiting. If one is left waiting, every unit is taken until
  // the next turn, and if one has been added, that turn is in the very next cycle.
  claim if succeeds and launch.counter.next < old launch.counter.end {
    result is some(next) and every unit in units { not unit.is_idle(next - 1) }
  }

  claim if succeeds and launch.counter.end > old launch.counter.end { result == bus.now + 1 }

  // A thread's start is the cycle in which its number is dealt.
  claim before Unit.start(_, _, _, cycle) { cycle == old bus.now }

  // The clock doesn't go back, or skip a cycle in which a thread is due.
  claim if succeeds and result is some(next) {
    next > bus.now and every unit in units { not unit.is_overdue(next) }
  }

  // No thread is lost or repeated, and the counter keeps step with the add_thread instructions.
  claim launch.counter.end >= old launch.counter.end
  claim if succeeds { tally.has_all_of(old tally) }
  claim if succeeds {
    every id: ThreadId {
      surplus(launch, id, units, tally) == old surplus(launch, id, units, tally)
    }
  }

  claim if succeeds {
    launch.counter.end - add_threads_so_far(units, tally)
      == old launch.counter.end - old add_threads_so_far(units, tally)
  }

  claim if fails Fault(fault) { fault.thread is some(id) and id.launch == launch.number }

  claim if fails Fault(fault) { Unit.take_turn failed fault } else { Unit.take_turn never failed _ }

  claim if succeeds and result is none {
    launch.counter.next == launch.counter.end and every unit in units { unit.is_idle(bus.now) }
  }

  now = bus.now
  var any_busy = false, next_due = Int.max_value()

  // The lowest idle unit takes each number, so no others have had a thread or can get one now.
  for at in 0..min(launch.counter.ready, units.size) {
    invariant bus.now == now and next_due > now and bus.agrees_with(memory)
    invariant bus.deadline == old bus.deadline and bus.machine == old bus.machine
    invariant every i in 0..units.size { units[i].follows(launch.broadcast) }
    invariant every i in at..units.size { not units[i].is_overdue(now) }
    invariant every i in 0..at { not units[i].is_overdue(next_due) }
    invariant every id: ThreadId {
      surplus(launch, id, units, tally) == old surplus(launch, id, units, tally)
    }

    invariant launch.counter.end - add_threads_so_far(units, tally)
      == old launch.counter.end - old add_threads_so_far(units, tally)
    invariant launch.counter.ready == old launch.counter.end and are_tallied(units, tally)
    invariant has_room(launch, units, tally) and tally.has_all_of(old tally)
    invariant finder_keeps_up(launch, bus.machine)
    invariant every i in 0..units.size {
      units[i].was_dealt(launch.counter) and units[i].suits(bus.machine)
    }

    invariant every i in launch.counter.next..units.size { units[i].is_idle(now) }
    invariant launch.counter.next == launch.counter.ready or at <= launch.counter.next
    invariant launch.counter.next == launch.counter.ready
      or every i in 0..at { units[i].core.due >= next_due }
    invariant any_busy or every i in 0..at {
      units[i].is_idle(now) and launch.counter.next == launch.counter.ready
    }

    edit unit = units[at]

    // Without this step, the proof takes several times as long.
    prove if unit.has_thread() or launch.counter.next < launch.counter.room { tally.room() > 0 }

    if unit.core.due <= now {
      if unit.thread is none {
        number = launch.counter.deal() else continue
        unit.start(number, launch.broadcast, now)
      }

      if edit launch.finder is some(watching) {
        unit.announce_access(launch.broadcast, launch.counter, bus.machine, edit watching)
      }

      unit.take_turn(edit launch, edit memory, edit bus, edit tally)
    }

    any_busy = true
    next_due = min(next_due, unit.core.due)
  }

  if launch.counter.release_added() { now + 1 } else if any_busy { next_due } else { none }
}

// The lowest idle unit takes each number, so a launch only uses as many as it has dealt numbers.
spec fn are_unused(launch: Launch, units: [Unit], now: Int) -> Bool {
  every i in launch.counter.next..units.size { units[i].is_idle(now) }
}

// Whether each of the launch's threads below this number has run to its end.
spec fn have_ended(launch: Launch, below: Int, before: Tally, after: Tally) -> Bool {
  every id: ThreadId {
    if id.launch == launch.number and 0 <= id.number < below {
      after.times_ended(id) == before.times_ended(id) + 1
    }
  }
}

// How many times a thread has ended or is now running, less one if its number has been dealt. No
// step of a launch changes this, so none loses a thread or repeats one.
spec fn surplus(launch: Launch, id: ThreadId, units: [Unit], tally: Tally) -> Int {
  if id.launch != launch.number { return tally.times_ended(id) }
  running = units.count(unit => unit.thread == id.number)
  tally.times_ended(id) + running - Int(0 <= id.number < launch.counter.next)
}

// The tally has room for the running threads, and every number that the counter could still deal.
spec fn has_room(launch: Launch, units: [Unit], tally: Tally) -> Bool {
  not tally.limits_threads
    or tally.room()
      == units.count(unit => unit.has_thread()) + launch.counter.room - launch.counter.next
}

// There's a finder if one is wanted, and it knows of just the threads that the counter does.
spec fn finder_keeps_up(launch: Launch, machine: Machine) -> Bool {
  watching = launch.finder else return not machine.finds_races
  machine.finds_races and watching.family.size() == launch.counter.end
}

// The add_thread instructions that have been executed, by threads that have ended or are running.
spec fn add_threads_so_far(units: [Unit], tally: Tally) -> Int {
  add_threads_in(tally.executed) + units.sum(unit => unit.add_threads())
}
