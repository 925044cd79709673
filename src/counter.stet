// The hardware counter that deals out a launch's thread numbers.

pub type Counter {
  // The numbers from next up to end are waiting for a unit.
  pub readonly next: Int,
  pub readonly end: Int,
}

pub fn Counter.new(count: Int) -> Counter { Counter { next: 0, end: count } }

// Hands out the lowest number that's waiting.
pub fn Counter.deal(edit self) -> Int? {
  if @next == @end { return none }
  @next += 1
  @next - 1
}
