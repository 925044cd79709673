# spawn

This package simulates a processor on which one instruction starts thousands of tiny numbered
threads. It's for teaching parallel algorithms. You build a program by calls in Stet, run it, and
get a report of its total work, its longest thread and each unit's idle time.

The processor's **master** is the core that runs the main program. Beside it are a few **units**,
which are cores that each run one **thread** at a time. They all share one memory, which is a list
of whole numbers called **words**.

When the master executes the instruction `spawn`, it sends the units a **block** of code and a
count. The block then runs once for each number from 0 up to, but not including, that count. Each of
those runs is a thread, which starts with its own number and a copy of the master's registers. A
unit that has nothing to do takes the next number, and a running thread may add more threads, as a
search does when it finds new neighbors. All of this is one **launch**, and the master goes on when
it's over.

## Run a first program
Make a project, and add this package to it. That takes about a minute, since it checks some proofs.

```sh
stet new lesson tool empty
cd lesson
stet add PATH/TO/THIS/FOLDER school/spawn
```

Put this in src/main.stet. It squares a thousand numbers, with one thread for each, on three units.

```stet
import school/spawn { Code, Machine, Program }

fn main() {
  // Thread n squares word n of memory. Its number is in r1.
  var thread = Code.new()
  thread.load(:r2, :r1)
  thread.multiply(:r2, :r2, :r2)
  thread.store(:r2, :r1)

  var master = Code.new()
  master.set(:r3, 1000)
  master.spawn(number: :r1, count: :r3, block: thread)

  var memory = List.filled_by(1000, n => n)
  report = spawn.run(Program.new(master), edit memory, Machine { units: 3 })
  Console.print("{memory[..5]}\n{report}")
}
```

Then `stet run src/main.stet` prints the first five words of memory, and the report:

```text
[0, 1, 4, 9, 16]
time            1,339 cycles (3 in the master)
work            4,003 instructions (3 in the master)
threads         1,000 in 1 launch
longest thread  4 instructions (thread 0 of launch 0)

unit  threads   work   busy  idle
   0      334  1,336  1,336     3
   1      333  1,332  1,332     7
   2      333  1,332  1,332     7
```

Time is counted in **cycles** of the processor's clock, and **work** is the number of instructions
that were executed. Each thread here has four, since all code gets an `end` after its last one. The
longest thread is the one with the most work, or the first to start if several tie. A unit is busy
while it has a thread, even one that's waiting for memory. It's idle for the rest of the run, which
includes the master's cycles, so the report gives the master's share too.

The demo draws a timeline of the units, and searches a maze with added threads. To see it, run
`stet run demo/main.stet` in this package's folder.

## Instructions
Each instruction is a method of `Code`. There are 32 registers, `:r0` to `:r31`, and the master's
start at zero. Registers and memory hold signed 64-bit words, and arithmetic wraps around. Only
`value`, `constant` and `offset` are plain numbers, and an offset can be left out.

| Call | What it does |
|-|-|
| `set(to, value)`, `move(to, from)`, `add_constant(to, from, constant)` | Sets a register |
| `add`, `subtract`, `multiply`, `divide`, `remainder`, `bit_and`, `bit_or`, `bit_xor`, `shift_left`, `shift_right`, each `(to, left, right)` | Does arithmetic on two registers |
| `label(name)` | Names a place in this code. It isn't an instruction |
| `jump(name)`, and `jump_if_equal`, `jump_if_not_equal`, `jump_if_less`, `jump_if_at_least`, each `(left, right, name)` | Goes to a label |
| `load(to, address, offset)`, `store(from, address, offset)` | Reads or writes the word at address + offset |
| `fetch_add(to, amount, address, offset)` | Loads a word and adds to it, with nothing in between |
| `spawn(number, count, block)` | Runs threads 0 to count - 1, each with a copy of the master's registers and its own number in the register `number`. Only the master can do this |
| `add_thread(item, queue, offset)` | Adds a thread with the next unused number n, and first writes item at queue + offset + n for it to load. Only a thread can do this |
| `end()` | Ends the thread or the program. All code gets one after its last instruction |

Division rounds toward zero, so -7 divided by 2 is -3, and a remainder has the sign of `left`. A
shift uses just the low six bits of its count, so 1 shifted left by 64 is 1. `shift_right` keeps the
sign.

## The machine and its timing
`spawn.run` takes a `Machine`, whose settings you can leave out. A store takes time to reach memory,
and it **lands** when it gets there.

| `Machine` setting | Default | Meaning |
|-|-|-|
| `units` | 4 | The units that run threads, from 1 to 1,048,576. `UnitCount.of(n)` is none for any other number |
| `memory_cycles` | 1 | How long `load`, `fetch_add` and `add_thread` take, and how long a store takes to land |
| `overlaps_loads` | false | Whether a `load` begins at once, [without waiting](#overlapping-loads) for earlier stores to land |
| `max_cycles` | 1,000,000,000 | A longer run fails, so an endless program stops. It can be as high as 2^60 |
| `max_work` | 4,000,000,000 | A run that needs more instructions fails, so a wide machine stops one sooner. It can be from 1 to 2^60 |
| `keeps_trace` | false | Whether the report has a `trace`, which lists each thread's unit, start, end and work |
| `finds_races` | false | Whether the report lists the run's [races](#races) |
| `max_traced_threads` | 4,000,000 | With a trace or `finds_races`, asking for more threads in one run is a fault. Each takes 48 bytes of a trace |
| `max_pending_stores` | 4,000,000 | A `store` is a fault if this many are on their way already. Each takes 24 bytes, or 48 with `overlaps_loads` |

Apart from the three that take `memory_cycles`, each instruction takes one cycle. That includes
`store`: the core goes on, and nobody else sees the word until it lands. `fetch_add`, `add_thread`,
`spawn` and the master's `end` first wait for the stores of the thread or master that executes them.
So does `load`, unless `overlaps_loads` is on.

In each cycle, the stores that are due land, then idle units claim numbers, and then the units
execute. The lowest unit always goes first, so a run repeats exactly.

### Overlapping loads
With `overlaps_loads`, a `load` begins as soon as the instruction before it is done, in the master
as in a thread. It still takes `memory_cycles`, and a race, a fault or `Unfinished` gives its
earlier cycle or place. If `memory_cycles` is 20, a loop that copies words takes 23 cycles a word
instead of 40. If it's 1, the setting changes nothing.

A thread still sees its own stores: if it has any on their way to the word, the `load` gets the
latest one's value. Other threads see a store only when it lands, even the next one on the same
unit. So two threads that each raise a flag and then load the other's can both find it down. Looking
with `fetch_add` prevents that, since it still waits.

## Races
A program can be right on one machine and wrong on another, if two of its threads use a word and the
answer depends on which comes first. That's a **race**. With `Machine { finds_races: true }`, a run
shows the races of the paths that it took, even where the answer came out right. If four threads
each do `load(:r4, :r1)` and `store(:r4, :r1, 1)`, to shift every word up by one, the report ends:

```text
3 races in the block that instruction 1 spawns, first on word 1 in launch 0:
  thread 1: load at instruction 0 in cycle 2
  thread 0: store at instruction 1 in cycle 3
```

**`no races` is only about the paths that this run took.** With `fetch_add` or `add_thread`, another
machine may race, or give another answer without any race. So try several numbers of units, and
compare the answers as well as the races. Take this broken lock, where r0 is 0 and r3 is 1:

```stet
thread.fetch_add(:r4, :r0, :r0)  // Looks at the lock, which is word 0.
thread.jump_if_not_equal(:r4, :r0, "e")
thread.fetch_add(:r4, :r3, :r0)  // Takes it, though another thread may have done so since.
thread.store(:r1, :r0, 1)
thread.label("e")
```

If two threads run it on one unit, the second finds the lock taken, and the report says `no races`.
On two units, both find it free, and their `store`s race.

A `load` reads a word. A `store` writes one, and so does an `add_thread`, with its item. A
`fetch_add` is a third kind of access. Two accesses to one word, by different threads of the same
launch, race however far apart in time they are, even on one unit, unless:
- Both are reads, or both are `fetch_add`s.
- Both are writes of the same value.
- An `add_thread` puts them in order. A thread's accesses up to and including an `add_thread` come
  before all those of the added thread, of the threads that it adds, and so on. The parent's later
  accesses don't.

**Nothing else puts threads in order, not even a flag or a counter that they share.** So a word
that's handed over that way has to be written and read by `fetch_add`, or it races. The master's
accesses never race. A program with no `fetch_add` or `add_thread`, and no races on one machine,
leaves the same memory on every machine where it succeeds.

Accesses are taken by the cycle in which their instruction begins, and then lowest unit first. A
word has at most one race in each launch: the first access that races with an earlier one, paired
with the latest of the earlier ones that it races with. A group has the races of one `spawn`
instruction, over all its launches, between the same two instructions of its block, in either order.
Groups are listed in the order in which their first races are found, and a run that has none prints
`no races`.

Without `finds_races`, the report prints nothing about races, and its `races` is none. Otherwise
that's a list of groups, which may be empty:

| Type | Fields |
|-|-|
| `RaceGroup` | `spawn_position`, `count`, and its `first` race |
| `Race` | `launch`, `word`, and the `earlier` and `later` access |
| `Access` | `thread` (its number), `kind` (`:load`, `:store`, `:fetch_add` or `:add_thread`), `position`, `cycle` |

Looking for races changes no figure, register or word of memory, and doesn't turn on a trace. A run
that fails gives no races.

## Failures
Every failure gives its place, in its message and in its fields. An instruction's `position` counts
from 0 in its own code, and labels don't count.

`Program.new` fails with a `BuildError`, whose `mistake` is a missing or repeated label, a `spawn`
in a thread or an `add_thread` in the master. Its `position` is that of the jump, the misplaced
instruction, or the one that the label marks the second time. Its `spawn_position` says which block
that's in, by the position of the block's `spawn` in the master, and is none for the master's code.
The message quotes a label as a JSON string, as in `"done\r"`, and `mistake` has it unchanged.

`run` fails with a `Fault` that names the thread, instruction and cycle, as for a division by zero,
an address outside memory, or going past `max_traced_threads` or `max_pending_stores`. Or it fails
with `Unfinished`, whose `limit` is `:max_cycles(n)` or `:max_work(n)`, and which says how things
stood when the run stopped. Its `thread` is the lowest-numbered one of the current launch that
hadn't ended, started or not, and is none for the master if there was no such thread. Its `position`
is that of the next instruction that this thread or master would have begun.

`max_cycles` stops a run after exactly that many cycles. An instruction counts toward `max_work` in
the cycle in which it begins. If the count reaches the limit before the program has ended, the run
stops at the end of that cycle, with the place and memory that `max_cycles` would give there. A
fault in that cycle wins, and so does `max_cycles` if both limits stop the run after the same cycle.

## What's proved
Stet's prover checks the rules below for every program and machine. It takes one instruction at a
time, so nothing is proved about what a whole program computes. It also assumes that your computer
has [memory enough](#speed-and-memory) for the run. Some rules rely on things that are
[only tested](#whats-only-tested), which the next section lists.

These hold in every run that succeeds:
- **Exactly once.** Each `spawn` that's executed makes a launch. Each of its numbers runs to its end
  exactly once, and no other number runs. The numbers are those that `spawn` asked for, and one more
  for each `add_thread` that was executed, which also writes its item to the queue.
- **The master waits.** When it resumes, every thread has ended and no store is still on its way.
  Nor is one when the program ends.
- **No leftover registers.** Throughout a thread's life, a register that none of its instructions
  has written holds what the master had at the `spawn`, or the thread's number.
- **No lost stores.** Each executed `store` lands in memory, in the order sent. Nothing else changes
  memory but a `fetch_add` or an `add_thread`.
- **No missed stores.** A `spawn`, `add_thread`, `fetch_add` or `load` begins only when the earlier
  stores of the thread or master that executes it have landed. A `fetch_add` or `load` then gets
  what memory holds. The one exception is the next rule.
- **Overlapping loads.** With `overlaps_loads`, a `load` doesn't wait for stores, and takes
  `memory_cycles`. If the thread or master that executes it has stores on their way to that word, it
  gets the latest one's value. Otherwise it gets what memory holds.
- **No needless idling.** No unit is idle while a number is waiting. A number waits from the cycle
  after its `spawn` or `add_thread`.
- **The report adds up.** Work counts each executed instruction once. The thread count, the longest
  thread and each unit's threads, work and busy time are those of the threads that ran, which are
  what a trace lists. A unit holds one thread at a time, from the cycle in which it claims the
  number until the thread's `end` is done. Its busy and idle cycles add up to the run's.
- **Within the limits.** It took no more than `max_cycles` cycles and `max_work` instructions.
- **The race finder is exact.** Given a launch's accesses, it counts a word once if two accesses to
  it race, and otherwise not at all. It names the first access that races with an earlier one, and
  the latest that it races with.

These hold even if the run fails, or the program is refused:
- **Faults are real.** A division by zero or a bad address in a `load`, `store` or `fetch_add` is
  never passed over. A `Fault` is only raised for a real mistake or at a limit, with its thread,
  instruction and cycle, and it reaches the caller unchanged.
- **No needless stop.** `Unfinished` only names a limit that was reached. Either the clock is at
  `max_cycles`, or `max_work` instructions have been executed and the master's `end` is still to
  come.
- **`Unfinished` has the true place.** No instruction begins after `max_cycles` cycles, and no
  running thread has one left that was due before the stop. The thread that it names hasn't ended,
  every lower one of its launch has, and the position is that thread's next instruction. During a
  launch, it only names the master if every thread has ended.
- **Refusals have the true place.** A `BuildError` names the master or one of its blocks, and that
  code has that mistake at that position, going by the positions that `Code` noted.
- **No runaway growth.** The trace and the stores on their way never go past their limits.
- **No crashes.** `Program.new` and `run` never panic, and `run` always ends, since the clock keeps
  moving and stops at `max_cycles`. The one exception is checked at run time: the report's totals
  would overflow after 2^63 instructions, which would take centuries.

`stet add` still counts one panic, one guard and four loops, because it doesn't use the proofs. The
panic is the overflow above, and the proofs rule out the others. Your own `stet prove` or release
checks the package's proofs against panics again, which takes about 30 seconds the first time.

## What's only tested
The proved rules rely on these things, which are only tested:
- Between two instructions, a thread doesn't skip one, lose track of its own stores, or wait before
  an overlapping `load`. "No missed stores" and "Overlapping loads" rely on that.
- The race finder is given each access as it really happened, and its races reach the report, in the
  right groups.
- `max_work` stops every thread at the end of just the right cycle.
- `Code` notes each label and jump at the right position.
- A run uses the very settings that you passed, such as `overlaps_loads` and the limits at which it
  fails.
- Nothing grows during a run but the trace, the stores on their way and what finding races takes.

The rest of the package's behavior is only tested too. That covers:
- which instruction each call of `Code` builds, what arithmetic and jumps do, and where labels lead
- which programs `Program.new` refuses, and which of several faults or mistakes is reported
- exactly how many cycles things take, and so `master_cycles`, and when `Unfinished` is due
- the order of units and of the trace, the default settings, and how a report or a failure prints
- that looking for races changes nothing else, and nor does `overlaps_loads` if `memory_cycles` is 1
- that a program with just loads and stores, and no races, leaves the same memory on other machines

Besides trying examples, the tests compare random programs with a plain model, which goes cycle by
cycle and finds races by comparing every pair of accesses. Those programs use all 32 registers,
hundreds of threads, and stores and loops that take over a thousand cycles. They run with and
without a trace or `overlaps_loads`, and they're also cut short by `max_cycles` or `max_work` at
every stage. Random code with mistakes is compared with a plain list of them. Scripts hold large
runs to limits on time and memory.

## Speed and memory
These times were measured on one processor core, with a program that was built by `stet build`.
With `stet run`, which doesn't optimize, it's several times slower.

A million five-instruction threads take about 30 ms, or about half as long again with
`overlaps_loads`. Threads that mostly use registers run at about 500 million instructions a second.
With `finds_races`, a chain of a million added threads takes under a second.

The simulator is made for a few units. Each cycle in which one has something to do visits all that
the launch has used, so thousands of idle ones slow it down. They slow it more if the block has an
`add_thread`, and the run comes within about 1,000 instructions a unit of `max_work`. New threads
could then use up the work at any time, and the true place of a stop comes before speed.

Reaching a default limit takes a few seconds if one thread is stuck, and about a minute if the units
never stop starting empty threads. If they all keep looking at a flag, it takes about 25 seconds on
4 to 1,024 units, and nearly two minutes on 1,048,576. Lower `max_work` for a quicker answer.

Each unit takes about 500 bytes, or a kilobyte or two with `overlaps_loads`. A trace and the stores
on their way take a few hundred megabytes at the default limits. While a launch runs, finding its
races takes about 170 bytes for each word that it has used, 80 more if the word races, and 24 for
each added thread.

## Working on the package
spawn.stet has the public names. In src/, master.stet runs a program, scheduler.stet runs a launch,
unit.stet runs a thread, and core.stet executes instructions. stopping.stet stops a run at
`max_cycles` or `max_work`. tests/ has a file for each subject, and tests/support/ has the model and
the helpers that the tests and scripts share. NOTES.md has the rules that a change has to keep.

- `stet prove --thorough` checks the proofs.
- `stet test --thorough --scripts` runs the tests, and the large runs in test/.
- `stet build bench/main.stet -o tmp/bench && tmp/bench` times the simulator.
- `stet build slow/deadlock.stet -o tmp/deadlock && tmp/deadlock` holds a deadlock at the default
  limits to a minute.

An importer doesn't get the saved proofs in proofs/found/, and has to find them again. So after you
change the code in src/, also add the package to a new project, as [above](#run-a-first-program).
