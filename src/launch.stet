// One spawn instruction, from its broadcast until the master may resume.

must not panic

import ./bus { Bus, TimeUp }
import ./counter { Counter }
import ./faults { Fault, ThreadId, Unfinished }
import ./finder { RaceFinder }
import ./instructions { add_threads_in, is_block }
import ./machine { clock_range }
import ./stopping { is_at, is_at_limit, limit_reached, deadline_suits_master, work_so_far }
import ./tally { Tally }
import ./unit { Broadcast, Unit, are_tallied }

// Runs the counter's threads, and those that they add, from the next cycle on. It returns with the
// clock at the first cycle in which all of them have ended and all of their stores have landed.
pub inline fn run(
  broadcast: Broadcast,
  edit counter: Counter,
  edit units: [Unit],
  edit memory: [Int],
  edit bus: Bus,
  edit tally: Tally,
  edit finder: RaceFinder?,
  finds_races: Bool,
  master_work: Int,
) {
  proved require units.size > 0 and is_block(broadcast.block)
  proved require counter.next == 0 and counter.ready == counter.end and counter.room == tally.room()
  proved require are_tallied(units, tally) and every unit in units { unit.is_idle(bus.now) }
  proved require master_work >= 0
  proved require keeps_up(finder, finds_races, counter)
  proved require every unit in units { unit.suits(bus.machine) }

  // No thread can miss a store of the master's.
  proved require bus.is_empty() and bus.agrees_with(memory)

  claim bus.agrees_with(memory)

  // Each of the counter's numbers ran to its end exactly once, and no other thread ran.
  claim counter.end >= old counter.end
  claim if succeeds {
    every id: ThreadId {
      tally.times_ended(id) - (old tally).times_ended(id)
        == Int(id.launch == broadcast.launch and 0 <= id.number < counter.end)
    }
  }

  // Each add_thread that was executed added one number, and nothing else added any.
  claim if succeeds {
    counter.end - old counter.end
      == add_threads_in(tally.executed) - add_threads_in(old tally.executed)
  }

  // Nothing is left waiting, running or on its way.
  claim if succeeds { counter.next == counter.end and bus.is_empty() }
  claim if succeeds {
    every unit in units { unit.is_idle(bus.now) and unit.suits(bus.machine) }
  }

  claim if succeeds { are_tallied(units, tally) and bus.now > old bus.now }
  claim if succeeds { deadline_suits_master(bus, bus.now, master_work, tally) }

  claim if fails Fault(fault) { fault.thread is some(id) and id.launch == broadcast.launch }
  claim if fails Fault(fault) { Unit.take_turn failed fault } else { Unit.take_turn never failed _ }
  claim if fails Unfinished(_) or fails TimeUp(_) {
    is_at_limit(bus, master_work + work_so_far(units, tally))
  }

  // When time runs out, the lowest thread that hasn't ended is named, and it has nothing left to do
  // before the clock stopped. The master is only left to take the blame if every thread has ended.
  claim if fails Unfinished(stop) {
    stop.limit == limit_reached(bus)
      and stop.thread is some(id)
      and id.launch == broadcast.launch
      and 0 <= id.number < counter.end
      and tally.times_ended(id) == (old tally).times_ended(id)
      and is_at(id.number, stop.position, counter, units)
      and every unit in units { not unit.is_overdue(bus.now) }
  }

  claim if fails Unfinished(stop) and stop.thread is some(id) {
    have_ended(id.number, broadcast, old tally, tally)
  }

  claim if fails TimeUp(_) { have_ended(counter.end, broadcast, old tally, tally) }

  // Numbers are dealt from the very next cycle. From then until the last thread has ended, the
  // clock only moves to the cycle that run_cycle chose.
  claim before Bus.advance(_, cycle, _) {
    (run_cycle never called and cycle == old bus.now + 1)
      or (last run_cycle returned chosen and (chosen is none or chosen == cycle))
  }

  var next = bus.now + 1
  stopping.set_deadline(edit bus, next, master_work, tally, cores: units.size)
  loop {
    decreases clock_range - bus.now
    invariant next > bus.now >= old bus.now and bus.agrees_with(memory)
    invariant counter.ready == counter.end and are_tallied(units, tally)
    invariant has_room(counter, units, tally)
    invariant counter.end - add_threads_so_far(units, tally)
      == old counter.end - add_threads_in(old tally.executed)
    invariant every unit in units { unit.follows(broadcast) and not unit.is_overdue(next) }
    invariant every id: ThreadId {
      surplus(id, broadcast, counter, units, tally) == (old tally).times_ended(id)
    }

    invariant tally.has_all_of(old tally)
    invariant keeps_up(finder, finds_races, counter)
    invariant every unit in units { unit.was_dealt(counter) and unit.suits(bus.machine) }
    invariant are_unused(units, counter, bus.now)

    if next >= bus.deadline {
      stopping.renew_deadline(edit bus, next, master_work, tally, broadcast, counter, units)
    }

    bus.advance(next, edit memory) catch time_up {
      stop = stopping.in_launch(bus, broadcast.launch, counter, units) else fail time_up
      fail stop
    }

    next = run_cycle(
      broadcast,
      edit counter,
      edit units,
      edit memory,
      edit bus,
      edit tally,
      edit finder,
      finds_races,
    ) else break
  }

  // No unit has a thread, so every add_thread is in the tally.
  prove units.sum(unit => unit.add_threads()) == 0

  // The master is the next to begin an instruction, once the last store has landed.
  resumes_at = bus.empty_at()
  stopping.set_deadline(edit bus, resumes_at, master_work, tally, cores: 1)
  if resumes_at > bus.now { bus.advance(resumes_at, edit memory) }
}

// The lowest idle unit takes each number, so a launch only uses as many as it has dealt numbers.
spec fn are_unused(units: [Unit], counter: Counter, now: Int) -> Bool {
  every i in counter.next..units.size { units[i].is_idle(now) }
}

// Whether each of the launch's threads below this number has run to its end.
spec fn have_ended(below: Int, broadcast: Broadcast, before: Tally, after: Tally) -> Bool {
  every id: ThreadId {
    if id.launch == broadcast.launch and 0 <= id.number < below {
      after.times_ended(id) == before.times_ended(id) + 1
    }
  }
}

// How many times a thread has ended or is now running, less one if its number has been dealt. No
// step of a launch changes this, so none loses a thread or repeats one.
spec fn surplus(
  id: ThreadId,
  broadcast: Broadcast,
  counter: Counter,
  units: [Unit],
  tally: Tally,
) -> Int {
  if id.launch != broadcast.launch { return tally.times_ended(id) }
  running = units.count(unit => unit.thread == id.number)
  tally.times_ended(id) + running - Int(0 <= id.number < counter.next)
}

// The tally has room for the running threads, and every number that the counter could still deal.
spec fn has_room(counter: Counter, units: [Unit], tally: Tally) -> Bool {
  not tally.limits_threads
    or tally.room() == units.count(unit => unit.has_thread()) + counter.room - counter.next
}

// There's a finder if one is wanted, and it knows of just the threads that the counter does.
spec fn keeps_up(finder: RaceFinder?, finds_races: Bool, counter: Counter) -> Bool {
  watching = finder else return not finds_races
  finds_races and watching.family.size() == counter.end
}

// The add_thread instructions that have been executed, by threads that have ended or are running.
spec fn add_threads_so_far(units: [Unit], tally: Tally) -> Int {
  add_threads_in(tally.executed) + units.sum(unit => unit.add_threads())
}

// Gives a turn to each unit that's due, in order. Returns the next cycle in which one will be, or
// none if no thread is running or waiting.
inline fn run_cycle(
  broadcast: Broadcast,
  edit counter: Counter,
  edit units: [Unit],
  edit memory: [Int],
  edit bus: Bus,
  edit tally: Tally,
  edit finder: RaceFinder?,
  finds_races: Bool,
) -> Int? {
  proved require units.size > 0 and is_block(broadcast.block)
  proved require every unit in units { unit.follows(broadcast) and not unit.is_overdue(bus.now) }
  proved require are_tallied(units, tally)
    and bus.agrees_with(memory)
    and counter.ready == counter.end
  proved require has_room(counter, units, tally) and bus.now < bus.deadline
  proved require keeps_up(finder, finds_races, counter)
  proved require every unit in units { unit.was_dealt(counter) and unit.suits(bus.machine) }
  proved require are_unused(units, counter, bus.now)

  // The next cycle can rely on the same.
  claim if succeeds { are_unused(units, counter, bus.now) }
  claim if succeeds {
    keeps_up(finder, finds_races, counter) and every unit in units { unit.was_dealt(counter) }
  }

  claim if succeeds { has_room(counter, units, tally) }
  claim if succeeds {
    every unit in units { unit.follows(broadcast) and unit.suits(bus.machine) }
  }

  claim if succeeds { are_tallied(units, tally) and counter.ready == counter.end }
  claim bus.agrees_with(memory)

  // No unit is idle while a number is waiting. If one is left waiting, every unit is taken until
  // the next turn, and if one has been added, that turn is in the very next cycle.
  claim if succeeds and counter.next < old counter.end {
    result is some(next) and every unit in units { not unit.is_idle(next - 1) }
  }

  claim if succeeds and counter.end > old counter.end { result == bus.now + 1 }

  // A thread's start is the cycle in which its number is dealt.
  claim before Unit.start(_, _, _, cycle) { cycle == old bus.now }

  // The clock doesn't go back, or skip a cycle in which a thread is due.
  claim if succeeds and result is some(next) {
    next > bus.now and every unit in units { not unit.is_overdue(next) }
  }

  // No thread is lost or repeated, and the counter keeps step with the add_thread instructions.
  claim counter.end >= old counter.end
  claim if succeeds { tally.has_all_of(old tally) }
  claim if succeeds {
    every id: ThreadId {
      surplus(id, broadcast, counter, units, tally)
        == old surplus(id, broadcast, counter, units, tally)
    }
  }

  claim if succeeds {
    counter.end - add_threads_so_far(units, tally)
      == old counter.end - old add_threads_so_far(units, tally)
  }

  claim if fails Fault(fault) { fault.thread is some(id) and id.launch == broadcast.launch }
  claim if fails Fault(fault) { Unit.take_turn failed fault } else { Unit.take_turn never failed _ }

  claim if succeeds and result is none {
    counter.next == counter.end and every unit in units { unit.is_idle(bus.now) }
  }

  now = bus.now
  var any_busy = false, next_due = Int.max_value()
  for at, edit unit in units {
    invariant bus.now == now and next_due > now and bus.agrees_with(memory)
    invariant bus.deadline == old bus.deadline and bus.machine == old bus.machine
    invariant every i in 0..units.size { units[i].follows(broadcast) }
    invariant every i in at..units.size { not units[i].is_overdue(now) }
    invariant every i in 0..at { not units[i].is_overdue(next_due) }
    invariant every id: ThreadId {
      surplus(id, broadcast, counter, units, tally)
        == old surplus(id, broadcast, counter, units, tally)
    }

    invariant counter.end - add_threads_so_far(units, tally)
      == old counter.end - old add_threads_so_far(units, tally)
    invariant counter.ready == old counter.end and are_tallied(units, tally)
    invariant has_room(counter, units, tally) and tally.has_all_of(old tally)
    invariant keeps_up(finder, finds_races, counter)
    invariant every i in 0..units.size {
      units[i].was_dealt(counter) and units[i].suits(bus.machine)
    }

    invariant every i in counter.next..units.size { units[i].is_idle(now) }
    invariant counter.next == counter.ready or at <= counter.next
    invariant counter.next == counter.ready or every i in 0..at { units[i].core.due >= next_due }
    invariant any_busy
      or every i in 0..at { units[i].is_idle(now) and counter.next == counter.ready }

    // Without this step, the proof takes several times as long.
    prove if unit.has_thread() or counter.next < counter.room { tally.room() > 0 }

    if unit.core.due <= now {
      if unit.thread is none {
        number = counter.deal() else {
          // The lowest idle unit takes each number, so those from here on have never had one.
          if at >= counter.next { break }
          continue
        }

        unit.start(number, broadcast, now)
      }

      if finds_races and edit finder is some(watching) {
        unit.announce_access(broadcast, counter, bus.machine, edit watching)
      }

      unit.take_turn(broadcast, edit counter, edit memory, edit bus, edit tally)
    }

    any_busy = true
    next_due = min(next_due, unit.core.due)
  }

  if counter.release_added() { now + 1 } else if any_busy { next_due } else { none }
}
