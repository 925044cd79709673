# spawn

A simulated processor for teaching parallel algorithms, in which one instruction launches thousands
of tiny numbered threads. A master core broadcasts its registers and a block of code, idle units
claim thread numbers from a counter, and running threads may add more. You build a program by calls,
run it, and get its total work, its longest thread and each unit's idle time.

Add it to a Stet project with `stet add PATH/TO/THIS/FOLDER school/spawn`.

```stet
import school/spawn { Code, Machine, Program }

fn main() {
  // Thread n squares word n of memory. Its number is in r1.
  var thread = Code.new()
  thread.load(:r2, :r1)
  thread.multiply(:r2, :r2, :r2)
  thread.store(:r2, :r1)

  var master = Code.new()
  master.set(:r3, 1000)
  master.spawn(number: :r1, count: :r3, block: thread)

  var memory = List.filled_by(1000, n => n)
  report = spawn.run(Program.new(master), edit memory, Machine { units: 3 })
  Console.print("{memory[..5]}\n{report}")
}
```
```text
[0, 1, 4, 9, 16]
time            1,339 cycles (3 in the master)
work            4,003 instructions (3 in the master)
threads         1,000 in 1 launch
longest thread  4 instructions (thread 0 of launch 0)

unit  threads  work  busy  idle
   0      334  1336  1336     3
   1      333  1332  1332     7
   2      333  1332  1332     7
```

The demo draws a timeline of the units, and searches a maze with added threads. Run it with
`stet build demo/main.stet -o tmp/demo && tmp/demo`.

## Instructions
Each is a method of `Code`. There are 32 registers, `:r0` to `:r31`, and the master's start at zero.
Registers and memory hold signed 64-bit words, and arithmetic wraps around. Only `value`, `constant`
and `offset` are plain numbers, and an offset can be left out.

| Call | What it does |
|-|-|
| `set(to, value)`, `move(to, from)`, `add_constant(to, from, constant)` | Sets a register |
| `add`, `subtract`, `multiply`, `divide`, `remainder`, `bit_and`, `bit_or`, `bit_xor`, `shift_left`, `shift_right`, each `(to, left, right)` | Arithmetic |
| `label(name)` | Names a place in this code. It isn't an instruction |
| `jump(name)`, and `jump_if_equal`, `jump_if_not_equal`, `jump_if_less`, `jump_if_at_least`, each `(left, right, name)` | Goes to a label |
| `load(to, address, offset)`, `store(from, address, offset)` | Reads or writes the word at address + offset |
| `fetch_add(to, amount, address, offset)` | Loads a word and adds to it, with nothing in between |
| `spawn(number, count, block)` | For the master. Runs threads 0 to count - 1, each with a copy of the master's registers and its own number in the register `number` |
| `add_thread(item, queue, offset)` | For threads. Adds a thread with the next unused number n, and first writes item at queue + offset + n for it to load |
| `end()` | Ends the thread or the program. All code gets one after its last instruction |

## Time
| `Machine` setting | Default | Meaning |
|-|-|-|
| `units` | 4 | The units that run threads |
| `memory_cycles` | 1 | How long `load`, `fetch_add` and `add_thread` take, and how long a store takes to land |
| `max_cycles` | 2^60 | A longer run fails. Set it if a program might loop forever |
| `keeps_trace` | false | Whether the report's `trace` lists each thread's unit, start, end and work |

Every other instruction takes one cycle. That includes `store`: the core goes on, and nobody sees the
word until it lands. `load`, `fetch_add`, `add_thread`, `spawn` and the master's `end` first wait for
the stores of the thread or master that executes them.

In each cycle, the stores that are due land, then idle units claim numbers, and then the units
execute. The lowest unit always goes first, so a run repeats exactly.

## Failures
`Program.new` fails with a `BuildError` for a missing or repeated label, a `spawn` in a thread or an
`add_thread` in the master. `run` fails with `OutOfCycles`, or with a `Fault` that names the thread,
instruction and cycle, as for a division by zero or an address outside memory.

## What's proved, and what's tested
Proved, for every launch that ends without a failure:
- Each thread number runs to its end exactly once, whether `spawn` asked for it or it was added to
  the counter later, and no other number runs.
- When the master resumes, every thread has ended and no store is still on its way.
- Starting a thread gives it exactly the master's broadcast registers and its own number, whatever
  its unit held before.

The rest is only tested, by examples and by comparing random programs with a plain cycle-by-cycle
model. That covers what each instruction does (including what `spawn` broadcasts, that `add_thread`
adds one number, and that a store writes its word), the timing, the report's figures, that a correct
program doesn't fail, and that a faulty one fails without a panic. The simulator's own indexes and
sums are checked at run time where they aren't proved.

bench/main.stet times it. On one core, a million five-instruction threads take about 30 ms, and
threads that mostly use registers run at about 500 million instructions a second.
