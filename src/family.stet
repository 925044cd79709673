// Who added whom, among the threads of one launch.

// Besides its parent, an added thread has a shortcut to the ancestor that's 2^(level + 1) - 1
// generations up. As in a skew binary number, two shortcuts of one level make one of the next. So
// a search up a chain of n threads takes about log n steps.
type Birth { parent: Int, shortcut: Int, level: Int }

pub type Family {
  // The threads that the spawn asked for. They have no parents, and take no memory here.
  pub readonly spawned: Size,
  // The threads that were added, in the order of their numbers.
  births: List<Birth> = [],
}

pub fn Family.new(spawned: Size) -> Family { Family { spawned } }

// The threads so far, which is also the number that the next one gets.
pub fn Family.size(self) -> Int { @spawned + @births.size }

pub fn Family.add_child(edit self, parent: Int) {
  proved require 0 <= parent < @size()

  var birth = Birth { parent, shortcut: parent, level: 0 }
  if @births.get(parent - @spawned) is some(near)
      and @births.get(near.shortcut - @spawned) is some(far)
      and near.level == far.level {
    birth = Birth { parent, shortcut: far.shortcut, level: far.level + 1 }
  }

  @births.push(birth)
}

// The thread itself if it's among the first count threads, or else its nearest ancestor that is.
pub fn Family.ancestor_among(self, count: Int, thread: Int) -> Int {
  proved require count >= @spawned and 0 <= thread < @size()

  var ancestor = thread
  while ancestor >= count {
    birth = @births[ancestor - @spawned]
    ancestor = if birth.shortcut >= count { birth.shortcut } else { birth.parent }
  }

  ancestor
}
