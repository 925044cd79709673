# Notes

## Rules that must always hold
1. Every thread number in a launch runs exactly once, including those added along the way.
2. The master resumes only after all threads and their stores have finished.
3. A new thread never sees private registers left behind by the previous one. It starts with the
   master's registers and its own number.
4. A thread never misses a store that came before it: its own, the master's, or one that its parent
   made before adding it. Nor does the master miss its own.
5. No unit is idle while a thread number is waiting.
6. The report adds up: each instruction counts once as work, and each of a unit's cycles is either
   busy or idle.
7. A mistake in a simulated program is reported with its place, and never crashes the program that
   imported the package.
8. No race is missed or made up. A word counts for a launch exactly when two of its accesses race,
   and the two that are named really happened and really race.
9. A program with no `fetch_add` or `add_thread`, and no races on one machine, leaves the same memory
   on every machine where it succeeds.
10. Looking for races changes no figure, register or word of memory. The memory that it takes may
    grow with the words, the threads and the code, but not with the number of accesses.
11. With `overlaps_loads`, no store holds up a `load`. Where `memory_cycles` is 1, none would have,
    so the setting changes nothing that a run gives or prints.
12. `max_cycles` and `max_work` stop just the runs that need more, and the failure names its true
    place, whatever the other settings are. Any other run gives the same figures, races and memory
    whatever they are. They don't slow it either, except where README.md says that the true place
    comes first.

## Other rules that a user would notice
- Every count in a printed report has commas. A number that names a unit, thread, launch, word,
  instruction or cycle has none, and nor does any number in a failure's message.
- Claiming a number takes no time. A launch's first threads start in the cycle after the `spawn`,
  and an added thread can start in the cycle after its `add_thread` begins.
- `load`, `fetch_add` and `add_thread` use memory in their first cycle.
- With `overlaps_loads`, a `load` that gets its own thread's store races as any `load` does.
- If several units store to one word in the same cycle, the highest unit's value stays.
- A unit starts its next thread without waiting for the previous one's stores.
- A `spawn` with a count of zero runs no threads, but it's still a launch. The report counts it, and
  it takes a launch number.
- A negative count is a fault, and so is adding a thread when the launch already has 2^63 - 1.
- `max_traced_threads` counts the threads of every launch, as they're asked for. So the fault is at
  the `spawn` or `add_thread` that asks for too many, before any of those runs.
- Addresses wrap around as other sums do, before they're checked against memory's size.
- For the place in an `Unfinished`, a launch is current from the cycle after its `spawn`.
- An instruction that waits for earlier stores begins when that wait is over, and a race gives that
  cycle. A `load` that's waiting for memory has begun, so it counts toward `max_work`, and an
  `Unfinished` gives the instruction after it.
- The earliest fault ends the whole run, and the lowest unit's wins a tie. After a failure, memory
  has only the stores that had landed.
- Of several mistakes in a program's code, `Program.new` reports a `spawn` in a block, then an
  `add_thread` in the master, then the master's labels, and then each block's in turn. In one code, a
  repeated label comes before a missing one. Of two that are alike, it reports the first.
- In a refusal's message, the control characters that are escaped are JSON's, U+0000 to U+001F. So
  U+007F to U+009F print as they are.
- Whether two writes race depends only on the values that they write, and not on what the word held.
  A `fetch_add` of zero is still a `fetch_add`, and races with a `load`.
