# Notes

## Open questions about the spec
- Does "thousands of idle units may stay slow" excuse them from rule 15's "no slower"? It's taken to,
  in one case: a block with an `add_thread` has used thousands of units, most are idle again, and the
  run comes within about 1,000 instructions a unit of `max_work`. New threads could then use up the
  work at any time, so the rest go in short steps to keep rule 14's true place.

## Rules that must always hold
1. Every thread number in a launch runs exactly once, including those added along the way.
2. The master resumes only after all threads and their stores have finished.
3. A new thread never sees private registers left behind by the previous one. It starts with the
   master's registers and its own number.
4. A thread never misses a store that came before it: its own, the master's, or one that its parent
   made before adding it. Nor does the master miss its own. That holds with `overlaps_loads` too.
5. No unit is idle while a thread number is waiting.
6. The report adds up: each instruction counts once as work, and each of a unit's cycles is either
   busy or idle.
7. A mistake in a simulated program is reported with its place, and never crashes the program that
   imported the package.
8. No race is missed or made up. A word counts for a launch exactly when two of its accesses race,
   and the two that are named really happened and really race.
9. A program with no `fetch_add` or `add_thread`, and no races on one machine, leaves the same memory
   on every machine where it succeeds.
10. Looking for races changes no figure, register or word of memory. With `finds_races` off, a run
    gives and prints nothing about races, and is no slower for them.
11. The memory for finding races may grow with the words, the threads and the code, but not with the
    number of accesses.
12. With `overlaps_loads`, no store holds up a `load`. A store still lands `memory_cycles` after it
    begins, and no other instruction waits any differently.
13. With `memory_cycles` 1, `overlaps_loads` changes nothing that a run gives or prints.
14. No run succeeds with more work than `max_work`, and none is stopped by it that needs no more. The
    failure names its true place, whatever the other settings are.
15. A run that stays within `max_cycles` and `max_work` gives the same figures, races and memory
    whatever they are, and is no slower for them.

## Other rules that a user would notice
- A unit is idle while the master runs. The report gives the master's share of the cycles too, so
  that a reader can take it out.
- Every count in a printed report has commas. A number that names a unit, thread, launch, word,
  instruction or cycle has none, and nor does any number in a failure's message.
- The longest thread is the one with the most instructions, or the first to start if several tie.
- Claiming a number takes no time. A launch's first threads start in the cycle after the `spawn`,
  and an added thread can start in the cycle after its `add_thread` begins.
- `load`, `fetch_add` and `add_thread` use memory in their first cycle.
- With `overlaps_loads`, a `load` of a word to which its own thread has stores on their way gets the
  latest one's value, whatever others have written there meanwhile. It still takes `memory_cycles`,
  and races as any `load` does. Once that store has landed, a `load` gets what memory holds.
- If several units store to one word in the same cycle, the highest unit's value stays.
- A unit starts its next thread without waiting for the previous one's stores. The new thread
  doesn't see those until they land, even with `overlaps_loads`.
- A thread's `end` counts as an instruction, so even an empty block does some work.
- A count of zero launches nothing. A negative count is a fault, and so is adding a thread when the
  launch already has 2^63 - 1.
- `max_traced_threads` counts the threads of every launch, as they're asked for. So the fault is at
  the `spawn` or `add_thread` that asks for too many, before any of those runs. It applies with
  `finds_races` just as it does with a trace.
- Addresses wrap around as other sums do, before they're checked against memory's size.
- For the place in an `Unfinished`, a launch is current from the cycle after its `spawn`. A `load`
  that's waiting for memory has begun, so it counts toward `max_work`, and the place is the
  instruction after it. One that's waiting for earlier stores hasn't. With `overlaps_loads`, none
  waits so.
- The earliest fault ends the whole run, and the lowest unit's wins a tie. After a failure, memory
  has only the stores that had landed.
- Of several mistakes in a program's code, `Program.new` reports a `spawn` in a block, then an
  `add_thread` in the master, then the master's labels, and then each block's in turn. In one code, a
  repeated label comes before a missing one. Of two that are alike, it reports the first.
- In a refusal's message, the control characters that are escaped are JSON's, U+0000 to U+001F. So
  U+007F to U+009F print as they are.
- An access that waits for its thread's earlier stores begins when that wait is over, and a race
  gives that cycle.
- Whether two writes race depends only on the values that they write, and not on what the word held.
  A `fetch_add` of zero is still a `fetch_add`, and races with a `load`.
