// The ways in which a run can fail.

pub type Cause = division_by_zero | outside_memory(Int)

// An instruction that couldn't be executed. Its position counts from 0.
pub data Fault { cause: Cause, position: Int, cycle: Int }

Fault is Shown {
  fn text(self) -> Text {
    deed = match @cause {
      :division_by_zero => "divided by zero"
      :outside_memory(address) => "used address {address}, which is outside memory"
    }

    "the master {deed}, at instruction {@position} in cycle {@cycle}"
  }
}

// The program needed more cycles than its machine allows.
pub data OutOfCycles { max_cycles: Int }

OutOfCycles is Shown {
  fn text(self) -> Text {
    "the program didn't end within max_cycles, which is {@max_cycles}"
  }
}
