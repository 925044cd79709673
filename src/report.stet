// What a run measured.
import ./instructions { Register, Registers }

pub type Report {
  // The time from the master's first instruction to the end of its last.
  pub cycles: Int,
  // Every instruction that was executed, by the master or by a thread.
  pub work: Int,
  // The spawn instructions that were executed, and the threads that they ran in all.
  pub launches: Int,
  pub threads: Int,
  internal registers: Registers,
}

// What one of the master's registers held at the end.
pub fn Report.register(self, register: Register) -> Int { @registers[Int(register)] }
