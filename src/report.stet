// What a run measured. Time is in cycles, and work is in instructions.
import unicode
import ./faults { ThreadId }
import ./instructions { Register, Registers }
import ./races { RaceGroup }

// One thread's life. It held its unit from cycle start up to, but not including, cycle end.
pub data ThreadRun { id: ThreadId, unit: Int, start: Int, end: Int, work: Int }

// A unit is idle whenever it has no thread, which includes the master's cycles. It's busy while its
// thread waits for memory.
pub data UnitReport { threads: Int, work: Int, busy: Int, idle: Int }

pub type Report {
  // The time from the master's first instruction to the end of its last, and the part of that in
  // which no launch was running.
  pub cycles: Int,
  pub master_cycles: Int,
  // Every instruction that was executed, and the master's share of them.
  pub work: Int,
  pub master_work: Int,
  // The spawn instructions that were executed, and the threads that they ran in all.
  pub launches: Int,
  pub threads: Int,
  // The thread with the most work, or the first to start if several tie. It's none if none ran.
  pub longest_thread: ThreadRun?,
  pub units: List<UnitReport>,
  // Every thread, in the order that they started. It's empty unless the machine has keeps_trace.
  pub trace: List<ThreadRun>,
  // The groups of races, in the order in which their first races were found. It's empty if the run
  // had no races, and none if the machine doesn't have finds_races.
  pub races: List<RaceGroup>?,
  internal registers: Registers,
}

// Whether a unit's figures are the totals of the runs that it had.
pub spec fn are_totals(threads: Int, work: Int, busy: Int, unit: Int, runs: [ThreadRun]) -> Bool {
  threads == runs.count(run => run.unit == unit)
    and work == runs.sum(run => if run.unit == unit { run.work } else { 0 })
    and busy == runs.sum(run => if run.unit == unit { run.end - run.start } else { 0 })
}

// Whether no run has more work than this one, or as much and an earlier id.
pub spec fn is_longest(longest: ThreadRun?, runs: [ThreadRun]) -> Bool {
  best = longest else return runs.is_empty()
  runs.has(best) and every run in runs {
    run.work < best.work or (run.work == best.work and best.id <= run.id)
  }
}

// Whether no unit ever held two of these threads at once.
pub spec fn never_overlap(runs: [ThreadRun]) -> Bool {
  every i, a in runs {
    every j, b in runs {
      i == j or a.unit != b.unit or a.end <= b.start or b.end <= a.start
    }
  }
}

// Whether the figures about threads are those of these runs.
pub spec fn Report.summarizes(self, runs: [ThreadRun]) -> Bool {
  @threads == runs.size
    and @work == @master_work + runs.sum(run => run.work)
    and is_longest(@longest_thread, runs)
    and never_overlap(runs)
    and every index, unit in @units { are_totals(unit.threads, unit.work, unit.busy, index, runs) }
}

// Whether the figures agree with each other, and no core did more than its time allowed.
pub spec fn Report.adds_up(self) -> Bool {
  @work == @master_work + @units.sum(unit => unit.work)
    and @threads == @units.sum(unit => unit.threads)
    and 0 <= @launches < @master_work <= @master_cycles <= @cycles
    and every unit in @units {
      unit.busy + unit.idle == @cycles and 0 <= unit.threads <= unit.work <= unit.busy < @cycles
    }
}

// What one of the master's registers held at the end.
pub fn Report.register(self, register: Register) -> Int { @registers[Int(register)] }

Report is Shown {
  fn text(self) -> Text {
    longest = @longest_thread.map(run => "{run.work.with_noun("instruction")} ({run.id})")
    totals: List<List<Text>> = [
      ["time", "{@cycles.with_noun("cycle")} ({@master_cycles.with_commas()} in the master)"],
      ["work", "{@work.with_noun("instruction")} ({@master_work.with_commas()} in the master)"],
      ["threads", "{@threads.with_commas()} in {@launches.with_noun("launch", "launches")}"],
      ["longest thread", longest else "none"],
    ]

    var rows: List<List<Text>> = [["unit", "threads", "work", "busy", "idle"]]
    for index, unit in @units {
      counts = [unit.threads, unit.work, unit.busy, unit.idle].map(count => count.with_commas())
      rows.push(["{index}"] + counts)
    }

    table_of_units = unicode.format_table(rows, [:right, :right, :right, :right, :right])
    figures = "{unicode.format_table(totals, [])}\n{table_of_units.trim_end()}"
    groups = @races else return figures
    findings = if groups.is_empty() {
      "no races"
    } else {
      groups.map(group => "{group}").join("\n")
    }

    "{figures}\n\n{findings}"
  }
}
