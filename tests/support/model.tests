// A slow, plain processor, written from the rules and sharing no code with the real one. It visits
// every unit in every cycle, and never runs ahead.
import spawn {
  Access, AccessKind, Cause, Fault, Limit, Machine, RaceGroup, Register, ThreadId, ThreadRun,
  Unfinished, UnitReport,
}
import ./plain_races { Event, add_to_groups, plain_races }

pub type Operator = plus | minus | times | over | modulo | both | either | differ | up | down
pub type Condition = always | equal | not_equal | less | at_least

// The arguments are in the order that Code's methods take them. A jump goes to a position.
pub type Step =
  | set(Register, Int)
  | add_constant(Register, Register, Int)
  | compute(Operator, Register, Register, Register)
  | jump(Condition, Register, Register, Int)
  | load(Register, Register, Int)
  | store(Register, Register, Int)
  | fetch_add(Register, Register, Register, Int)
  | add_thread(Register, Register, Int)
  | spawn(Register, Register, List<Step>)
  | end

type Context {
  // This is none for the master.
  id: ThreadId?,
  registers: List<Int>,
  start: Int,
  position: Int = 0,
  work: Int = 0,
  stall: Int = 0,
  has_ended: Bool = false,
}

type Flight { sender: ThreadId?, address: Int, value: Int, cycles_left: Int }
type Launch { block: List<Step>, number: Register, unclaimed: List<Int>, size: Int }

pub data Model {
  memory: List<Int>,
  units: List<UnitReport> = [],
  trace: List<ThreadRun> = [],
  cycles: Int = 0,
  master_cycles: Int = 0,
  // The instructions that have begun, the master's or a thread's.
  work: Int = 0,
  master_work: Int = 0,
  launches: Int = 0,
  added_threads: Int = 0,
  registers: List<Int> = [],
  logs: List<LaunchLog> = [],
}

// Every access that a launch's threads made.
pub data LaunchLog { spawn_position: Int, events: List<Event> = [] }

pub fn Model.race_groups(self) -> List<RaceGroup> {
  var groups = List<RaceGroup>()
  for launch, log in @logs {
    for race in plain_races(launch, log.events) {
      add_to_groups(race, log.spawn_position, edit groups)
    }
  }

  groups
}

type State {
  machine: Machine,
  flights: List<Flight> = [],
  launch: Launch? = none,
  // The threads that have been asked for, in all launches.
  threads: Int = 0,
}

fn State.ask_for_threads(edit self, count: Int) fails Cause {
  @threads += count
  limit = @machine.max_traced_threads
  if (@machine.keeps_trace or @machine.finds_races) and @threads > limit { fail :trace_full(limit) }
}

pub fn Model.run(edit self, steps: [Step], machine: Machine) {
  var state = State { machine }
  var master = Context { id: none, registers: List.filled(32, 0), start: 0 }
  var threads = List<Context?>.filled(machine.units, none)
  @units = List.filled(machine.units, UnitReport { threads: 0, work: 0, busy: 0, idle: 0 })
  while not master.has_ended {
    if @cycles == machine.max_cycles {
      fail @unfinished(:max_cycles(@cycles), master, threads, state)
    }

    if @work >= machine.max_work {
      fail @unfinished(:max_work(machine.max_work), master, threads, state)
    }

    if edit state.launch is some(launch) {
      for edit thread in threads {
        if thread is none and not launch.unclaimed.is_empty() {
          id = ThreadId { launch: @launches - 1, number: launch.unclaimed.remove(0) }
          var registers = copy master.registers
          registers[Int(launch.number)] = id.number
          thread = Context { id, registers, start: @cycles }
        }
      }
    }

    if threads.all(thread => thread is none) and state.flights.is_empty() { state.launch = none }
    for unit, thread in threads {
      if thread is none { @units[unit].idle += 1 } else { @units[unit].busy += 1 }
    }

    if state.launch.map(launch => launch.block) is some(block) {
      for unit in 0..threads.size { @tick_unit(unit, edit threads[unit], block, edit state) }
    } else {
      @master_cycles += 1
      @tick(edit master, steps, edit state)
    }

    @cycles += 1
    for edit flight in state.flights {
      flight.cycles_left -= 1
      if flight.cycles_left == 0 { @memory[flight.address] = flight.value }
    }

    state.flights.retain(flight => flight.cycles_left > 0)
  }

  @master_work = master.work
  @registers = master.registers
  @trace.sort_by(run => (run.start, run.unit))
}

// Names the lowest thread that hasn't ended, whether or not it has started, or else the master.
fn Model.unfinished(
  self,
  limit: Limit,
  master: Context,
  threads: [Context?],
  state: State,
) -> Unfinished {
  var unfinished = List<(Int, Int)>()
  for thread in threads {
    if thread is some(running) and running.id is some(id) {
      unfinished.push((id.number, running.position))
    }
  }

  if state.launch is some(launch) {
    for number in launch.unclaimed { unfinished.push((number, 0)) }
  }

  (number, position) = unfinished.min_by(place => place.0)
    else return Unfinished { limit, thread: none, position: master.position }

  Unfinished { limit, thread: ThreadId { launch: @launches - 1, number }, position }
}

fn Model.tick_unit(edit self, unit: Int, edit slot: Context?, block: [Step], edit state: State) {
  edit thread = slot else return
  @tick(edit thread, block, edit state)
  if thread.has_ended and thread.id is some(id) {
    @trace.push(ThreadRun { id, unit, start: thread.start, end: @cycles + 1, work: thread.work })
    @units[unit].threads += 1
    @units[unit].work += thread.work
    slot = none
  }
}

fn Model.tick(edit self, edit context: Context, steps: [Step], edit state: State) {
  if context.stall > 0 {
    context.stall -= 1
    return
  }

  step = if context.position < steps.size { steps[context.position] } else { Step.end }
  is_slow = step is :load(..) | :fetch_add(..) | :add_thread(..)
  overlaps = state.machine.overlaps_loads and step is :load(..)
  is_fence = (is_slow and not overlaps) or (context.id is none and step is :spawn(..) | :end)
  if is_fence and state.flights.any(flight => flight.sender == context.id) { return }

  position = context.position
  context.position += 1
  context.work += 1
  @work += 1
  if is_slow { context.stall = state.machine.memory_cycles - 1 }
  @execute(edit context, step, edit state) catch cause {
    fail Fault { cause, thread: context.id, position, cycle: @cycles }
  }
}

fn Model.execute(edit self, edit context: Context, step: Step, edit state: State) fails Cause {
  position = context.position - 1
  edit r = context.registers
  match step {
    :set(to, value) => r[Int(to)] = value
    :add_constant(to, from, value) => r[Int(to)] = compute(:plus, r[Int(from)], value)
    :compute(operator, to, a, b) => r[Int(to)] = compute(operator, r[Int(a)], r[Int(b)])
    :jump(condition, a, b, to) => if holds(condition, r[Int(a)], r[Int(b)]) {
      context.position = to
    }
    :load(to, base, offset) => {
      at = @address(r[Int(base)], offset)
      @log(context.id, position, :load, at)
      own = state.flights.last_where(flight => flight.sender == context.id and flight.address == at)
      r[Int(to)] = own?.value else @memory[at]
    }
    :store(from, base, offset) => {
      address = @address(r[Int(base)], offset)
      limit = state.machine.max_pending_stores
      if state.flights.size == limit { fail :bus_full(limit) }
      @log(context.id, position, :store, address, r[Int(from)])
      state.flights.push(Flight {
        sender: context.id,
        address,
        value: r[Int(from)],
        cycles_left: state.machine.memory_cycles,
      })
    }
    :fetch_add(to, amount, base, offset) => {
      at = @address(r[Int(base)], offset)
      @log(context.id, position, :fetch_add, at)
      (r[Int(to)], @memory[at]) = (@memory[at], compute(:plus, @memory[at], r[Int(amount)]))
    }
    :add_thread(item, queue, offset) => {
      state.ask_for_threads(1)
      edit launch = state.launch else panic("only threads add threads")
      at = @address(r[Int(queue)], offset + launch.size)
      @log(context.id, position, :add_thread, at, r[Int(item)], launch.size)
      @memory[at] = r[Int(item)]
      launch.unclaimed.push(launch.size)
      launch.size += 1
      @added_threads += 1
    }
    :spawn(number, count, block) => {
      size = r[Int(count)]
      if size < 0 { fail :negative_count(size) }
      state.ask_for_threads(size)
      state.launch = Launch { block, number, unclaimed: List.filled_by(size, n => n), size }
      @launches += 1
      @logs.push(LaunchLog { spawn_position: position })
    }
    :end => context.has_ended = true
  }
}

fn Model.log(
  edit self,
  id: ThreadId?,
  position: Int,
  kind: AccessKind,
  word: Int,
  value: Int = 0,
  child: Int? = none,
) {
  thread = id else return
  access = Access { thread: thread.number, kind, position, cycle: @cycles }
  @logs[thread.launch].events.push(Event { word, access, value, child })
}

fn Model.address(self, base: Int, offset: Int) -> Int fails Cause {
  address = compute(:plus, base, offset)
  if address < 0 or address >= @memory.size { fail :outside_memory(address) }
  address
}

// Works out the exact answer, and keeps its low 64 bits.
fn compute(operator: Operator, left: Int, right: Int) -> Int fails Cause {
  if operator is :over | :modulo and right == 0 { fail :division_by_zero }
  (a, b) = (i128(left), i128(right))
  power = i128(1) << right.floor_mod(64)
  Int.wrap(match operator {
    :plus => a + b
    :minus => a - b
    :times => a * b
    :over => a / b
    :modulo => a % b
    :both => i128(left & right)
    :either => i128(left | right)
    :differ => i128(left ^ right)
    :up => a * power
    :down => (a - (a % power + power) % power) / power
  })
}

table holds(condition: Condition, a: Int, b: Int) -> Bool {
  :always    | _ | _ => true
  :equal     | _ | _ => a == b
  :not_equal | _ | _ => a != b
  :less      | _ | _ => a < b
  :at_least  | _ | _ => a >= b
}
