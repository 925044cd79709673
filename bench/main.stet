// Times the simulator on a million threads of each of three kinds, and checks their answers.
import spawn { Code, Machine, Program, Register }
import /tests/support/programs { launching }

const size = 1_000_000
const constants: List<(Register, Int)> = [(:r11, size), (:r12, 1)]

// The word at answer_at should be answer when the program has run.
type Load { name: Text, master: Code, memory: List<Int>, answer_at: Int, answer: Int }

fn main() {
  for load in [vector_sum(), tree_search(), private_loops()] {
    program = Program.new(load.master)
    for (units, memory_cycles) in [(4, 1), (4, 20), (64, 1), (64, 20)] {
      var memory = copy load.memory
      start = Clock.monotonic()
      report = spawn.run(program, edit memory, Machine { units, memory_cycles })
      elapsed = Clock.monotonic() - start
      if memory[load.answer_at] != load.answer { panic("wrong answer") }

      setup = "{load.name}, {units} units, memory_cycles {memory_cycles}"
      Console.print("{setup}: {report.work} instructions in {report.cycles} cycles")
      Log.line(
        "  {elapsed.ms()} ms, {report.work / elapsed.micros()} million instructions a second"
      )
    }
  }
}

// Five-instruction threads, which mostly use memory.
fn vector_sum() -> Load {
  var thread = Code.new()
  thread.load(:r2, :r1)
  thread.load(:r3, :r1, size)
  thread.add(:r2, :r2, :r3)
  thread.store(:r2, :r1, 2 * size)
  memory = List.filled_by(3 * size, i => i)
  master = launching(size, thread, constants)
  Load { name: "vector sum", master, memory, answer_at: 3 * size - 1, answer: 3 * size - 2 }
}

// Every thread but the first is added by another. Vertex v leads to 2v + 1 and 2v + 2.
fn tree_search() -> Load {
  var thread = Code.new()
  thread.fetch_add(:r2, :r12, :r0, size)
  thread.load(:r2, :r1)
  thread.add(:r2, :r2, :r2)
  for _ in 0..2 {
    thread.add_constant(:r2, :r2, 1)
    thread.jump_if_at_least(:r2, :r11, "done")
    thread.add_thread(:r2, :r0)
  }

  thread.label("done")
  memory = List.filled(size + 1, 0)
  master = launching(1, thread, constants)
  Load { name: "tree search", master, memory, answer_at: size, answer: size }
}

// Threads of uneven length, which mostly use registers. Each counts the ones in its own number.
fn private_loops() -> Load {
  var thread = Code.new()
  thread.label("again")
  thread.bit_and(:r2, :r1, :r12)
  thread.add(:r3, :r3, :r2)
  thread.shift_right(:r1, :r1, :r12)
  thread.jump_if_not_equal(:r1, :r0, "again")
  thread.fetch_add(:r2, :r3, :r0)
  answer = List.filled_by(size, n => n.count_ones()).sum()
  master = launching(size, thread, constants)
  Load { name: "private loops", master, memory: [0], answer_at: 0, answer }
}
