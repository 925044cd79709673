// An endless program has to fail by itself on the default machine, and say where it was.
import /tests/support/lesson { Lesson, run_lessons }
import /tests/support/programs { one_stuck_thread }

fn main() -> u8 {
  message = "the program didn't end within max_cycles, which is 1000000000: "
    + "thread 637 of launch 0 was at instruction 1"
  endless = Lesson {
    name: "one stuck thread",
    master: one_stuck_thread(),
    words: 0,
    cpu: 60s,
    megabytes: 8,
    expected: :failure(message),
  }

  run_lessons([endless])
}
