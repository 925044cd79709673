# Reviews

## 2027-01-09, at 1efaa7d
**No bug found.**

### What I tried
- 200,000 runs of random programs through an optimized build, against a new model written from the
  rules. They had 1 to 40 units, `memory_cycles` up to 2^60, `overlaps_loads` on and off, extreme
  words, counts near 2^63, empty memory, tight limits, and `max_cycles` at and around the last cycle.
  Every report, race, trace, register, word of memory and failure message agreed.
- Large runs: a million units, 4,000,000 traced, racing or chained threads, 4,000,000 pending stores,
  2,000,000 launches, and a block of 600,000 instructions. None took over 3 seconds, and memory was
  about what README.md says. A copying loop takes 40 cycles a word, or 23 with `overlaps_loads`.
- The README's example from another project, the demo, one `Program` run twice on a slice of a list,
  `Code` that's edited after its use, and `spawn`s nested a million deep, which are refused.

### Gaps for the owner to decide
README.md or NOTES.md names each of these, and I don't count them as bugs.
1. **An endless program takes minutes to stop on a wider machine.** With the default `max_cycles`,
   one thread on each unit that loads a flag forever fails after 17 seconds on 4 units, 80 on 16 and
   over 300 on 64. One such thread on 64 units takes 31. Nothing limits a run's work, only its cycles.
2. **`no races` doesn't mean the same answer everywhere, once there's a `fetch_add`.** Eight threads
   each count down from 8 less their number, take a slot by `fetch_add`, and store their number there.
   The slots hold 0 to 7 on one unit, and 7 to 0 on eight. Both reports say `no races`.
3. **Too many units end the importer.** `units: 1 << 40` stops the whole program with
   `stopped: Memory`, and not with a failure that it can catch.

### Smaller things
- A `spawn` of zero threads counts as a launch and takes a launch number, as README.md says. NOTES.md's
  "launches nothing" can be read the other way.
- A shift uses only the low six bits of its count, so 1 shifted left by 64 is 1. Only the comments on
  `Code`'s methods say so.

### What's called proved
Each of these slips, made in a copy, passes `stet prove` and fails the tests. README.md called the
rules that they break proved, so it's reworded to say which part is only tested.
- `Unit.take_turn` calls `forget_stores` at each pause, so an overlapping `load` misses its own store.
  If that also clears `stores_land_at`, a thread misses its own and its parent's stores either way.
- `Core.run_overlapping` makes a `load` wait for the core's stores.
- `Core.step` skips the instruction after an `add_thread`.
- `Tally.new` halves `max_traced_threads`, and applies it to every run.
- `spawn.run` passes on a machine with another `overlaps_loads`, `max_cycles` and `max_pending_stores`.
- `Processor.spawn` drops the finder's races, so every report says `no races`.
