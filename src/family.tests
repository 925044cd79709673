import random

test "a search by shortcuts ends where one by parents does" (seed: u32) {
  var rng = random.new(seed)
  spawned = 1 + rng.below(3)
  var family = Family.new(spawned), parents = Map<Int, Int>()
  for child in spawned..200 {
    // Recent parents make long chains, and so long shortcuts.
    parent = child - 1 - rng.below(min(child, 3))
    family.add_child(parent)
    parents[child] = parent
  }

  for thread in 0..family.size() {
    count = spawned + rng.below(200)
    var expected = thread
    while expected >= count { expected = parents[expected] }
    expect family.ancestor_among(count, thread) == expected
  }
}

// By parents alone, this would take 20 billion steps.
test "every thread of a long chain is soon traced to its start" {
  var family = Family.new(1)
  for parent in 0..200_000 {
    family.add_child(parent)
    expect family.ancestor_among(1, parent + 1) == 0
  }
}
