// What a run measured. Time is in cycles, and work is in instructions.
import unicode
import ./faults { ThreadId }
import ./instructions { Register, Registers }

// One thread's life. It held its unit from cycle start up to, but not including, cycle end.
pub data ThreadRun { id: ThreadId, unit: Int, start: Int, end: Int, work: Int }

// A unit is idle whenever it has no thread, which includes the master's cycles. It's busy while its
// thread waits for memory.
pub data UnitReport { threads: Int, work: Int, busy: Int, idle: Int }

pub type Report {
  // The time from the master's first instruction to the end of its last, and the part of that in
  // which no launch was running.
  pub cycles: Int,
  pub master_cycles: Int,
  // Every instruction that was executed, and the master's share of them.
  pub work: Int,
  pub master_work: Int,
  // The spawn instructions that were executed, and the threads that they ran in all.
  pub launches: Int,
  pub threads: Int,
  // The thread with the most work, or the first to start if several tie. It's none if none ran.
  pub longest_thread: ThreadRun?,
  pub units: List<UnitReport>,
  // Every thread, in the order that they started. It's empty unless the machine has keeps_trace.
  pub trace: List<ThreadRun>,
  internal registers: Registers,
}

// What one of the master's registers held at the end.
pub fn Report.register(self, register: Register) -> Int { @registers[Int(register)] }

Report is Shown {
  fn text(self) -> Text {
    longest = @longest_thread.map(run => "{run.work.with_noun("instruction")} ({run.id})")
    totals: List<List<Text>> = [
      ["time", "{@cycles.with_noun("cycle")} ({@master_cycles} in the master)"],
      ["work", "{@work.with_noun("instruction")} ({@master_work} in the master)"],
      ["threads", "{@threads.with_commas()} in {@launches.with_noun("launch", "launches")}"],
      ["longest thread", longest else "none"],
    ]

    var rows: List<List<Text>> = [["unit", "threads", "work", "busy", "idle"]]
    for index, unit in @units {
      rows.push([index, unit.threads, unit.work, unit.busy, unit.idle].map(n => "{n}"))
    }

    table_of_units = unicode.format_table(rows, [:right, :right, :right, :right, :right])
    "{unicode.format_table(totals, [])}\n{table_of_units.trim_end()}"
  }
}
