# Reviews

## 2027-01-09, at 1efaa7d
**No bug found.**

### What I tried
- 200,000 runs of random programs through an optimized build, against a new model written from the
  rules. They had 1 to 40 units, `memory_cycles` up to 2^60, `overlaps_loads` on and off, extreme
  words, counts near 2^63, empty memory, tight limits, and `max_cycles` at and around the last cycle.
  Every report, race, trace, register, word of memory and failure message agreed.
- Large runs: a million units, 4,000,000 traced, racing or chained threads, 4,000,000 pending stores,
  2,000,000 launches, and a block of 600,000 instructions. None took over 3 seconds, and memory was
  about what README.md says. A copying loop takes 40 cycles a word, or 23 with `overlaps_loads`.
- The README's example from another project, the demo, one `Program` run twice on a slice of a list,
  `Code` that's edited after its use, and `spawn`s nested a million deep, which are refused.

### Gaps for the owner to decide
README.md or NOTES.md names each of these, and I don't count them as bugs.
1. **An endless program takes minutes to stop on a wider machine.** With the default `max_cycles`,
   one thread on each unit that loads a flag forever fails after 17 seconds on 4 units, 80 on 16 and
   over 300 on 64. One such thread on 64 units takes 31. Nothing limits a run's work, only its cycles.
2. **`no races` doesn't mean the same answer everywhere, once there's a `fetch_add`.** Eight threads
   each count down from 8 less their number, take a slot by `fetch_add`, and store their number there.
   The slots hold 0 to 7 on one unit, and 7 to 0 on eight. Both reports say `no races`.
3. **Too many units end the importer.** `units: 1 << 40` stops the whole program with
   `stopped: Memory`, and not with a failure that it can catch.

### Smaller things
- A `spawn` of zero threads counts as a launch and takes a launch number, as README.md says. NOTES.md's
  "launches nothing" can be read the other way.
- A shift uses only the low six bits of its count, so 1 shifted left by 64 is 1. Only the comments on
  `Code`'s methods say so.

### What's called proved
Each of these slips, made in a copy, passes `stet prove` and fails the tests. README.md called the
rules that they break proved, so it's reworded to say which part is only tested.
- `Unit.take_turn` calls `forget_stores` at each pause, so an overlapping `load` misses its own store.
  If that also clears `stores_land_at`, a thread misses its own and its parent's stores either way.
- `Core.run_overlapping` makes a `load` wait for the core's stores.
- `Core.step` skips the instruction after an `add_thread`.
- `Tally.new` halves `max_traced_threads`, and applies it to every run.
- `spawn.run` passes on a machine with another `overlaps_loads`, `max_cycles` and `max_pending_stores`.
- `Processor.spawn` drops the finder's races, so every report says `no races`.

## 2027-01-09, at 994dd36
**No bug found.** The review above compared random programs with a model, so this one tried real
lessons, changes of shape, and the package as an importer meets it.

### What I tried
- 8,064 runs of seven algorithms with known answers: prefix sums, list ranking, a histogram, a maximum
  by equal writes, insertion sort of rows, and quicksort and graph search by `add_thread`. The inputs
  had many ties and extreme words. Each ran on 48 machines, with 1 to 300 units, `memory_cycles` up to
  1,500 and `overlaps_loads` both ways. Every answer was right, and every report said `no races`.
- Changing one thing and comparing times: addresses 1 to 4,096 apart, 400,000 labels, `spawn`s or race
  groups, a million launches of a long block or in a large memory, bursts of 31 to 100,000 stores, and
  a trace of threads that end out of order. Only many idle units slowed a run, as README.md says: a
  chain of 100,000 threads takes 0.3 seconds on 1,024 units, and 22 on 16,384.
- `stet add`, `run`, `test`, `release` and `prove deps` in another project. All pass.
- One `Program` shared by 64 tasks, a `Code` that spawns itself, a thread's number in the count's
  register, limits of 0 and 2^56, and labels that are empty, very long, or differ only by case, a
  space, a NUL or how an accent is encoded.

### Gaps for the owner to decide
These follow from the rules as they're written, and I don't count them as bugs.
1. **One run can miss a race that another machine has.** README.md says of a program that "one run
   shows its races", but it shows only those of the paths that this run took. Memory is [0, 0], and the
   master sets r2 to 2 and r3 to 1. It spawns r2 threads, numbered in r1, of `fetch_add(r4, r0, r0)`,
   `jump_if_not_equal(r4, r0, "e")`, `fetch_add(r4, r3, r0)`, `store(r1, r0, 1)`, the label "e". That's
   the classic broken lock, which looks and then takes. One unit reports `no races`. Two report that
   the `store`s race, since both threads got in.
2. **`add_thread` alone can make the answer depend on the machine, with `no races`.** This is the
   earlier review's second gap, without a `fetch_add`. Thread 0 executes two `set`s more than thread 1,
   and then each adds a thread whose item is 10 plus its own number. The queue holds 10, 11 on one
   unit, and 11, 10 on two.
3. **No setting limits the memory for finding races.** Two threads that each store their number in all
   of 10,000,000 words take 76 MB, and 2,350 MB with `finds_races`. That's what README.md says, but
   it's 30 times the simulated memory, and there's no fault for it as there is for a trace.

### Smaller things
- The master's share has no commas, though the total beside it does: `2,002 cycles (2002 in the master)`.
- A `BuildError` prints its label as it is, so one with a newline breaks the message in two.
- Another thread's earlier `store` to a queue's word can land after an `add_thread` has written its item
  there, and the added thread then loads the wrong item. `finds_races` reports that as a race.
