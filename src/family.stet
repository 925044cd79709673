// Who added whom, among the threads of one launch.

must not panic

// Besides its parent, an added thread has a shortcut to the ancestor that's 2^(level + 1) - 1
// generations up. As in a skew binary number, two shortcuts of one level make one of the next. So
// a search up a chain of n threads takes about log n steps.
type Birth { parent: Int, shortcut: Int, level: Int }

pub type Family {
  // The threads that the spawn asked for. They have no parents, and take no memory here.
  pub readonly spawned: Size,
  // The threads that were added, in the order of their numbers.
  births: List<Birth> = [],
}
  claim every index, birth in @births {
    0 <= birth.shortcut <= birth.parent < @spawned + index and 0 <= birth.level <= index
  }
  // A shortcut leads to an ancestor.
  claim every birth in @births {
    climb(@spawned, @births, birth.shortcut + 1, birth.parent) == birth.shortcut
  }

// Goes from a thread to its parent, until it's at one of the first count threads or has no parent.
spec fn climb(spawned: Int, births: [Birth], count: Int, thread: Int) -> Int {
  decreases thread
  claim result <= thread

  birth = births.get(thread - spawned) else return thread
  if count <= thread and 0 <= birth.parent < thread {
    climb(spawned, births, count, birth.parent)
  } else {
    thread
  }
}

// What ancestor_among finds, by parents alone.
pub spec fn Family.by_parents(self, count: Int, thread: Int) -> Int {
  climb(@spawned, @births, count, thread)
}

pub spec fn Family.parent_of(self, thread: Int) -> Int? { @births.get(thread - @spawned)?.parent }

// Whether it has the threads of an earlier family, with the same ancestors.
pub spec fn Family.continues(self, earlier: Family) -> Bool {
  @spawned == earlier.spawned and @size() >= earlier.size() and every count: Int {
    every thread in 0..earlier.size() {
      @by_parents(count, thread) == earlier.by_parents(count, thread)
    }
  }
}

// A climb can stop on the way, and go on from there.
proof fn climb_in_stages(spawned: Int, births: [Birth], low: Int, high: Int, thread: Int) {
  require low <= high
  decreases thread
  claim climb(spawned, births, low, climb(spawned, births, high, thread))
    == climb(spawned, births, low, thread)

  if births.get(thread - spawned) is some(birth) and 0 <= birth.parent < thread {
    climb_in_stages(spawned, births, low, high, birth.parent)
  }
}

pub proof fn Family.in_stages(self, low: Int, high: Int, thread: Int) {
  require low <= high
  claim @by_parents(low, @by_parents(high, thread)) == @by_parents(low, thread)
}

pub fn Family.new(spawned: Size) -> Family { Family { spawned } }

// The threads so far, which is also the number that the next one gets.
pub fn Family.size(self) -> Int { @spawned + @births.size }

pub fn Family.add_child(edit self, parent: Int) {
  proved require 0 <= parent < @size()

  claim @size() == old @size() + 1 and @parent_of(old @size()) == parent
  claim @continues(old self)

  var birth = Birth { parent, shortcut: parent, level: 0 }
  if @births.get(parent - @spawned) is some(near)
      and @births.get(near.shortcut - @spawned) is some(far)
      and near.level == far.level {
    birth = Birth { parent, shortcut: far.shortcut, level: far.level + 1 }
    proof climb_in_stages(@spawned, @births, far.shortcut + 1, near.shortcut + 1, near.parent)
  }

  @births.push(birth)
}

// The thread itself if it's among the first count threads, or else its nearest ancestor that is.
pub fn Family.ancestor_among(self, count: Int, thread: Int) -> Int {
  proved require count >= @spawned and 0 <= thread < @size()

  claim result == @by_parents(count, thread)

  var ancestor = thread
  while ancestor >= count {
    decreases ancestor

    // No shortcut goes past the answer.
    invariant @by_parents(count, ancestor) == @by_parents(count, thread)

    birth = @births[ancestor - @spawned]
    prove if birth.shortcut >= count {
      @by_parents(count, birth.shortcut) == @by_parents(count, birth.parent)
    } by {
      @in_stages(count, birth.shortcut + 1, birth.parent)
    }

    ancestor = if birth.shortcut >= count { birth.shortcut } else { birth.parent }
  }

  ancestor
}
