// What a run measured.
import ./instructions { Register, Registers }

pub type Report {
  // Every instruction that was executed.
  pub work: Int,
  internal registers: Registers,
}

// What one of the master's registers held at the end.
pub fn Report.register(self, register: Register) -> Int { @registers[Int(register)] }
