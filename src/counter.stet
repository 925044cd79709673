// The hardware counter that deals out a launch's thread numbers.

pub type Counter {
  // The numbers from next up to ready are waiting for a unit. Those from ready up to end were added
  // in this cycle, and can be dealt in the next.
  pub readonly next: Int,
  pub readonly ready: Int,
  pub readonly end: Int,
  // The most threads that the launch may have, as Tally.room gave it.
  pub readonly room: Int,
}
  claim 0 <= @next <= @ready <= @end <= @room

pub fn Counter.new(count: Int, room: Int) -> Counter {
  require 0 <= count <= room

  Counter { next: 0, ready: count, end: count, room }
}

// Hands out the lowest number that's waiting.
pub fn Counter.deal(edit self) -> Int? {
  if @next >= @ready { return none }
  @next += 1
  @next - 1
}

// Adds a thread, and returns its number, or none if the counter can't go any higher.
pub fn Counter.add(edit self) -> Int? {
  claim result == if old @end < @room { some(old @end) } else { none }
  claim @end == old @end + Int(result is not none)

  if @end == @room { return none }
  @end += 1
  @end - 1
}

// Ends a cycle, and returns whether any threads were added in it.
pub fn Counter.release_added(edit self) -> Bool {
  any_added = @ready < @end
  @ready = @end
  any_added
}
