// The settings of the simulated processor.

// The clock's range. It leaves room to add a few delays to any time without overflow.
pub const clock_range = 1 << 60

pub type Cycles = Int where 1 <= it <= clock_range

pub type Work = Int where 1 <= it <= 1 << 60

// Every unit takes memory, even an idle one. The most take about half a gigabyte.
pub type UnitCount = Int where 1 <= it <= 1_048_576

pub data Machine {
  // The execution units that run threads. The master isn't one of them.
  units: UnitCount = 4,
  // How long a load takes, and how long a store takes to land. With 1, nothing ever waits.
  memory_cycles: Cycles = 1,
  // Whether a load begins without waiting for earlier stores to land. It still sees those of its
  // own thread.
  overlaps_loads: Bool = false,
  // A run that needs more cycles than this fails, so an endless program stops.
  max_cycles: Cycles = 1_000_000_000,
  // So does one that needs more instructions than this, which stops it sooner if many units are
  // busy.
  max_work: Work = 4_000_000_000,
  // Whether the report lists every thread, which takes memory for each.
  keeps_trace: Bool = false,
  // Whether the report lists the run's races. As with a trace, max_traced_threads then applies.
  finds_races: Bool = false,
  // These two keep a runaway program from using up its importer's memory. Going past either is a
  // fault. The defaults allow a few hundred megabytes.
  max_traced_threads: Size = 4_000_000,
  max_pending_stores: Size = 4_000_000,
}
