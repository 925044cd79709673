// One execution of a spawn instruction. src/scheduler.stet runs its threads.
import ./counter { Counter }
import ./finder { RaceFinder }
import ./instructions { Instruction, Register, Registers }

// Pass this whole to a function that runs at each turn. Passing `edit launch.counter` would copy
// the counter in and out, which adds a tenth to a short thread.
pub data Launch {
  // Counts the run's launches from 0.
  number: Int,
  broadcast: Broadcast,
  // Whether the block has an add_thread, which the launch's deadlines have to allow for.
  adds_threads: Bool,
  counter: Counter,
  // This is none unless the machine has finds_races.
  finder: RaceFinder?,
  // The instructions that the master has executed, which count toward max_work too.
  master_work: Int,
}

// What the master sends to every unit.
pub data Broadcast { block: [Instruction], registers: read Registers, number_register: Register }

// The registers that the thread with this number starts with.
pub spec fn Broadcast.registers_for(self, number: Int) -> [Int] {
  @registers.with_item_at(Int(@number_register), number)
}
