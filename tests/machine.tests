// A machine's default settings, and the values that each can take.
import spawn { Machine, UnitCount, Work }

test "the default machine is the one in README.md" {
  expect Machine {} == Machine {
    units: 4,
    memory_cycles: 1,
    overlaps_loads: false,
    max_cycles: 1_000_000_000,
    max_work: 4_000_000_000,
    keeps_trace: false,
    finds_races: false,
    max_traced_threads: 4_000_000,
    max_pending_stores: 4_000_000,
  }
}

fn allows_units(units: Int) -> Bool { UnitCount.of(units) is not none }

test allows_units {
  0         => false
  1         => true
  1_048_576 => true
  1_048_577 => false
  1 << 40   => false
}

fn allows_max_work(max_work: Int) -> Bool { Work.of(max_work) is not none }

test allows_max_work {
  0             => false
  1             => true
  1 << 60       => true
  (1 << 60) + 1 => false
}
