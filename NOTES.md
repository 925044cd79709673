# Notes

## Open questions about the spec
- **How does an added thread learn what to work on?** The spec doesn't say. If its parent stored
  the item after adding it, the thread could start first and read nothing. So the instruction that
  adds a thread also writes one word to a queue in memory, at the new thread's number.
- **Is a unit idle while the master runs?** Here it is. The report gives the master's share of the
  cycles too, so that a reader can take it out.
- **What makes a thread the longest?** Here it's the most instructions, the measure that work has.

## Rules that must always hold
1. Every thread number in a launch runs exactly once, including those added along the way.
2. The master resumes only after all threads and their stores have finished.
3. A new thread never sees private registers left behind by the previous one. It starts with the
   master's registers and its own number.
4. A thread never misses a store that came before it: its own, the master's, or one that its parent
   made before adding it.
5. No unit is idle while a thread number is waiting.
6. The report adds up: each instruction counts once as work, and each of a unit's cycles is either
   busy or idle.
7. A mistake in a simulated program is reported with its place, and never crashes the program that
   imported the package.
