// A lesson in two parts: work that's known at the start, and work that's found along the way.
import spawn { Code, Machine, Program, Register, Report }

fn main() {
  Console.print("Adding two vectors, with one five-instruction thread for each element\n")
  add_vectors()
  Console.print("\nSearching a maze, with a thread added for each cell that's found\n")
  search_maze()
}

// The demo's programs never write r0, so it stays zero.
const zero: Register = :r0
const number: Register = :r1
const count: Register = :r2

fn add_vectors() {
  // Memory holds the two vectors, and then their sum.
  size = 10
  var memory = List.filled_by(size, i => i) + List.filled(size, 100) + List.filled(size, 0)

  (a, b) = (Register.r3, Register.r4)
  var thread = Code.new()
  thread.load(a, number)
  thread.load(b, number, size)
  thread.add(a, a, b)
  thread.store(a, number, 2 * size)

  // The fifth instruction is the end that all code gets.

  var master = Code.new()
  master.set(count, size)
  master.spawn(number, count, thread)

  machine = Machine { memory_cycles: 4, keeps_trace: true }
  report = spawn.run(Program.new(master), edit memory, machine)
  Console.print("sum {memory[2 * size..]}\n\n{report}\n\n{timeline(report)}")
}

// The search starts at S. The border has to be wall, so that every open cell has four neighbors.
const maze = """
  ###############################
  #S    #           #     #     #
  # ### # ######### # ### #     #
  # #     #       #   #   #######
  # # ##### ##### ##### #       #
  #   #     #   #       #       #
  ##### ##### # #########       #
  #           #                 #
  ###############################
  """

fn search_maze() {
  // Memory has a word for each cell, which is zero until it's found. Walls count as found. After
  // those comes the queue, which has the cell that each thread explores.
  width = maze.find_or_end('\n') + 1
  queue = maze.size
  var memory = maze.bytes.map(cell => Int(cell != ' ')) + List.filled(maze.size, 0)
  memory[queue] = maze.find_or_end('S')

  (one, cell, neighbor, found_before) = (Register.r3, Register.r4, Register.r5, Register.r6)
  var thread = Code.new()
  thread.load(cell, number, queue)
  for step in [-width, -1, 1, width] {
    // If several threads find a cell at once, fetch_add gives zero to just one of them.
    thread.add_constant(neighbor, cell, step)
    thread.fetch_add(found_before, one, neighbor)
    thread.jump_if_not_equal(found_before, zero, "after {step}")
    thread.add_thread(neighbor, zero, queue)
    thread.label("after {step}")
  }

  var master = Code.new()
  master.set(one, 1)
  master.set(count, 1)
  master.spawn(number, count, thread)

  report = spawn.run(Program.new(master), edit memory, Machine { keeps_trace: true })
  var picture = copy maze.bytes
  for run in report.trace { picture[memory[queue + run.id.number]] = '0' + u8(run.unit) }
  Console.print(
    "The unit that explored each cell:\n{picture.utf8_lossy().replace("#", "█")}\n\n{report}"
  )
}

// Draws a row for each unit and a column for each cycle.
fn timeline(report: Report) -> Text {
  var rows = List.filled(report.units.size, List.filled(report.cycles, u8('.')))
  for run in report.trace {
    rows[run.unit][run.start..run.end].fill('0' + u8(run.id.number % 10))
  }

  var text = "The thread that each unit held, cycle by cycle:"
  for unit, row in rows { text.add("\nunit {unit}  {row.utf8_lossy()}") }
  text
}
