// What has been done to one word in one launch, as far as that can decide a race.
import ./family { Family }
import ./races { Access }

// An access, with what it takes to compare it with others.
pub data Visit {
  access: Access,
  // What it wrote, if it's a store or an add_thread.
  value: Int,
  // How many threads the launch had before it. An add_thread's own child isn't one of them.
  threads: Int,
}

// Two accesses can only race if their effects differ.
type Effect = reads | adds | writes(Int)

fn Visit.effect(self) -> Effect {
  match @access.kind {
    :load => :reads
    :fetch_add => :adds
    :store | :add_thread => :writes(@value)
  }
}

// Whether it comes before all that this thread does from now on. That's so for its own thread, for
// those that its thread has added since, and for their descendants.
fn Visit.precedes(self, thread: Int, family: Family) -> Bool {
  family.ancestor_among(@threads, thread) == @access.thread
}

// Three accesses stand for any number. A thread has only one parent, so the accesses that precede
// it are in order among themselves. So if the last access precedes a thread, the same earlier ones
// precede both.
pub type History {
  last: Visit,
  // The latest access whose effect isn't the last one's. Any others like that precede it.
  different: Visit? = none,
  // The latest access that doesn't precede the last one. It has the same effect, or they'd race.
  unordered: Access? = none,
  has_raced: Bool = false,
}

pub fn History.new(first: Visit) -> History { History { last: first } }

// Adds the word's next access. If it's the first to race, returns the latest that it races with.
pub fn History.add(edit self, visit: Visit, family: Family) -> Access? {
  if @has_raced { return none }

  thread = visit.access.thread
  if not @last.precedes(thread, family) { @unordered = @last.access }
  var rival: Access? = none
  if visit.effect() != @last.effect() {
    rival = @unordered
    @different = @last
  } else if @different is some(other) and not other.precedes(thread, family) {
    rival = other.access
  }

  @last = visit
  @has_raced = rival is not none
  rival
}
