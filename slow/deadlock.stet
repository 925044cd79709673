// With the default limits, a barrier for more threads than units has to fail within a minute. That
// takes an optimized build: `stet build slow/deadlock.stet -o tmp/deadlock && tmp/deadlock`.
import spawn { Machine }
import /tests/support/lesson { deadlock, run_lessons }

fn main() -> u8 { run_lessons([deadlock(Machine {}.max_work, cpu: 60s)]) }
