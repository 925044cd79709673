// Finds the races of one launch, as it's told of each access in turn.

must not panic

import ./family { Family }
import ./history { History, Visit, do_race, has_race, latest_rival }
import ./races { Access, Race }

pub type RaceFinder {
  launch: Int,
  pub readonly family: Family,
  // Only the words that have been used are here, so a small launch is cheap in a large memory.
  histories: Map<Int, History> = Map(),
  // The races, in the order that they were found.
  pub readonly races: List<Race> = [],
}
  claim every _, history in @histories { history.is_true(@family) }
  // No race is missed: a word counts once if two of its accesses race, and otherwise not at all.
  claim every word: Int {
    @races.count(race => race.word == word) == Int(has_race(visits_to(word, @histories), @family))
  }
  // None is made up.
  claim every race in @races {
    race.launch == @launch and is_among(race, visits_to(race.word, @histories), @family)
  }

// Every access to this word that has been recorded, in order.
spec fn visits_to(word: Int, histories: Map<Int, History>) -> [Visit] {
  history = histories.get(word) else return []
  history.visits
}

// Whether its two accesses are among these, in that order, and race.
spec fn is_among(race: Race, visits: [Visit], family: Family) -> Bool {
  any later in 0..visits.size {
    any earlier in 0..later {
      visits[earlier].access == race.earlier
        and visits[later].access == race.later
        and do_race(visits[earlier], visits[later], family)
    }
  }
}

pub fn RaceFinder.new(launch: Int, spawned: Size) -> RaceFinder {
  claim result.family.size() == spawned

  RaceFinder { launch, family: Family.new(spawned) }
}

// Takes the launch's next access. The value is what a store or an add_thread writes.
pub fn RaceFinder.record(edit self, word: Int, access: Access, value: Int) {
  proved require 0 <= access.thread < @family.size()

  // The access is added to its own word's, and to no other's.
  claim every other: Int {
    visits_to(other, @histories)
      == if other == word {
        visits_to(word, old @histories) + [Visit { access, value, threads: old @family.size() }]
      } else {
        visits_to(other, old @histories)
      }
  }

  // An add_thread makes its thread the parent of the next number.
  claim @family.size() == old @family.size() + Int(access.kind is :add_thread)
  claim if access.kind is :add_thread { @family.parent_of(old @family.size()) == access.thread }

  @compare(word, Visit { access, value, threads: @family.size() })
  if access.kind is :add_thread { @add_child(access.thread) }
}

fn RaceFinder.compare(edit self, word: Int, visit: Visit) {
  proved require visit.belongs_to(@family) and visit.threads == @family.size()
  spec before = visits_to(word, old @histories)

  claim @family == old @family
  claim visits_to(word, @histories) == before + [visit]
  claim every other: Int {
    other == word or visits_to(other, @histories) == visits_to(other, old @histories)
  }

  // The word's first access that races is paired with the latest that it races with.
  claim if not has_race(before, @family) and latest_rival(before, visit, @family) is some(earlier) {
    @races == old @races + [Race { launch: @launch, word, earlier, later: visit.access }]
  } else {
    @races == old @races
  }

  if edit @histories.get(word) is some(history) {
    if history.add(visit, @family) is some(earlier) {
      @races.push(Race { launch: @launch, word, earlier, later: visit.access })
    }
  } else {
    @histories[word] = History.new(visit)
  }
}

fn RaceFinder.add_child(edit self, parent: Int) {
  proved require 0 <= parent < @family.size()

  claim @family.size() == old @family.size() + 1 and @family.parent_of(old @family.size()) == parent

  spec before = @family
  @family.add_child(parent)
  prove every _, history in @histories {
    history.is_true(@family) and every a in history.visits {
      every b in history.visits { do_race(a, b, @family) == do_race(a, b, before) }
    }
  } by {
    history.stays_true(before, @family)
  }
}
