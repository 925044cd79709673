// Finds the races of one launch, as it's told of each access in turn.
import ./family { Family }
import ./history { History, Visit }
import ./races { Access, Race }

pub type RaceFinder {
  launch: Int,
  family: Family,
  // Only the words that have been used are here, so a small launch is cheap in a large memory.
  histories: Map<Int, History> = Map(),
  // The races, in the order that they were found.
  pub readonly races: List<Race> = [],
}

pub fn RaceFinder.new(launch: Int, spawned: Size) -> RaceFinder {
  RaceFinder { launch, family: Family.new(spawned) }
}

// Takes the launch's next access. The value is what a store or an add_thread writes.
pub fn RaceFinder.record(edit self, word: Int, access: Access, value: Int) {
  proved require 0 <= access.thread < @family.size()

  visit = Visit { access, value, threads: @family.size() }
  if edit @histories.get(word) is some(history) {
    if history.add(visit, @family) is some(earlier) {
      @races.push(Race { launch: @launch, word, earlier, later: access })
    }
  } else {
    @histories[word] = History.new(visit)
  }

  if access.kind is :add_thread { @family.add_child(access.thread) }
}
