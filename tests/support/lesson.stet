// Holds a large run to limits on time and memory, for the scripts in test/ and slow/.
import spawn { Code, Machine, Work }
import tasks
import ./outcome { Outcome, outcome }
import ./programs { barrier }

pub data Lesson {
  name: Text,
  master: Code,
  // The size of its memory, which starts as zeros.
  words: Size,
  machine: Machine = Machine {},
  // The processor time and the real memory that the run may take.
  cpu: Duration = 10s,
  megabytes: Size,
  expected: Expected,
}

pub type Expected =
  | failure(Text)
  | report_starts_with(Text)
  | report_ends_with(Text)
  // The run succeeds, and leaves this memory.
  | memory(List<Int>)

// A barrier for more threads than there are units. The gate runs it with less than the default
// work.
pub fn deadlock(max_work: Work, cpu: Duration) -> Lesson {
  message = "the program didn't end within max_work, which is {max_work}: "
    + "thread 0 of launch 0 was at instruction 2"
  Lesson {
    name: "deadlock",
    master: barrier(65),
    words: 1,
    machine: Machine { units: 64, max_work },
    cpu,
    megabytes: 8,
    expected: :failure(message),
  }
}

// Runs the lessons until one goes wrong, and returns the script's exit code.
pub fn run_lessons(lessons: [Lesson]) -> u8 {
  for lesson in lessons {
    start = Clock.monotonic()
    limits = tasks.Limits { cpu: :total(lesson.cpu), memory: lesson.megabytes << 20 }
    surprise = tasks.isolated(limits: limits, () => lesson.surprise())
    Console.print("{lesson.name}: {(Clock.monotonic() - start).ms()} ms")
    if surprise is some(printed) {
      Console.print(printed.first_bytes(1000))
      return 1
    }
  }

  0
}

// Runs it, and returns its report or failure if that isn't as expected.
fn Lesson.surprise(self) -> Text? {
  ran = outcome(@master, List.filled(@words, 0), @machine)
  if @expected.is_met_by(ran) { none } else { ran.text() }
}

fn Expected.is_met_by(self, ran: Outcome) -> Bool {
  match self {
    :failure(message) => ran.failure == message
    :report_starts_with(start) => ran.text().starts_with(start)
    :report_ends_with(end) => ran.text().ends_with(end)
    :memory(words) => ran.report is not none and ran.memory == words
  }
}
