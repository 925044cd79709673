// What has been done to one word in one launch, as far as that can decide a race.

must not panic

import ./family { Family }
import ./races { Access }

// An access, with what it takes to compare it with others.
pub data Visit {
  access: Access,
  // What it wrote, if it's a store or an add_thread.
  value: Int,
  // How many threads the launch had before it. An add_thread's own child isn't one of them.
  threads: Int,
}

// The rule for two accesses to one word, which the code below is proved to follow.
pub spec fn do_race(earlier: Visit, later: Visit, family: Family) -> Bool {
  not are_harmless(earlier, later) and not are_in_order(earlier, later, family)
}

spec fn are_harmless(a: Visit, b: Visit) -> Bool {
  if a.access.kind is :load | :fetch_add { return a.access.kind == b.access.kind }
  b.access.kind is :store | :add_thread and a.value == b.value
}

// Whether the later one's thread is the earlier one's, or descends from it by threads that were all
// added since.
spec fn are_in_order(earlier: Visit, later: Visit, family: Family) -> Bool {
  family.by_parents(earlier.threads, later.access.thread) == earlier.access.thread
}

pub spec fn has_race(visits: [Visit], family: Family) -> Bool {
  any later in 0..visits.size {
    any earlier in 0..later { do_race(visits[earlier], visits[later], family) }
  }
}

pub spec fn Visit.belongs_to(self, family: Family) -> Bool {
  0 <= @access.thread < @threads and family.spawned <= @threads <= family.size()
}

// Two accesses can only race if their effects differ.
type Effect = reads | adds | writes(Int)

fn Visit.effect(self) -> Effect {
  match @access.kind {
    :load => :reads
    :fetch_add => :adds
    :store | :add_thread => :writes(@value)
  }
}

// Whether it comes before all that this thread does from now on. That's so for its own thread, for
// those that its thread has added since, and for their descendants.
fn Visit.precedes(self, thread: Int, family: Family) -> Bool {
  proved require @belongs_to(family) and 0 <= thread < family.size()

  family.ancestor_among(@threads, thread) == @access.thread
}

// Three accesses stand for any number. A thread has only one parent, so the accesses that precede
// it are in order among themselves. So if the last access precedes a thread, the same earlier ones
// precede both.
pub type History {
  last: Visit,
  // The latest access whose effect isn't the last one's. Any others like that precede it.
  different: Visit? = none,
  // The latest access that doesn't precede the last one. It has the same effect, or they'd race.
  unordered: Access? = none,
  pub readonly has_raced: Bool = false,
  // Every access, and where those two are among them, or -1.
  pub readonly visits: ProofOnly<List<Visit>>,
  different_at: ProofOnly<Place> = proof_only(Place { index: -1 }),
  unordered_at: ProofOnly<Place> = proof_only(Place { index: -1 }),
}

spec data Place { index: Int }

// Whether its fields are what their comments say, with these threads.
pub spec fn History.is_true(self, family: Family) -> Bool {
  @has_raced == has_race(@visits, family)
    and (every visit in @visits { visit.belongs_to(family) })
    and (@has_raced or @has_latest(family))
}

spec fn History.has_latest(self, family: Family) -> Bool {
  @visits.last() == @last
    and (every later in 0..@visits.size {
      every earlier in 0..later { @visits[earlier].threads <= @visits[later].threads }
    })
    and -1 <= @different_at.index < @visits.size
    and -1 <= @unordered_at.index < @visits.size
    and @different == @visits.get(@different_at.index)
    and @unordered == @visits.get(@unordered_at.index)?.access
    and every at, visit in @visits {
      (at < @different_at.index or are_harmless(visit, @last) == (at > @different_at.index))
        and (at < @unordered_at.index
          or are_in_order(visit, @last, family) == (at > @unordered_at.index))
    }
}

// If b precedes c, any access that's older than b precedes both or neither.
proof fn precedes_both(visits: [Visit], b: Visit, c: Visit, family: Family) {
  claim every a in visits {
    if a.threads <= b.threads and are_in_order(b, c, family) {
      are_in_order(a, b, family) == are_in_order(a, c, family)
    }
  } by {
    family.in_stages(a.threads, b.threads, c.access.thread)
  }
}

// Adding a thread doesn't change which of the accesses so far race.
pub proof fn History.stays_true(self, before: Family, after: Family) {
  require @is_true(before) and after.continues(before)
  claim @is_true(after)
  claim every a in @visits {
    every b in @visits { do_race(a, b, after) == do_race(a, b, before) }
  }
}

pub fn History.new(first: Visit) -> History {
  claim result.visits == [first] and not result.has_raced
  claim every family: Family {
    if first.belongs_to(family) { result.is_true(family) }
  }

  History { last: first, visits: proof_only([first]) }
}

// Adds the word's next access. If it's the first to race, returns the latest that it races with.
pub fn History.add(edit self, visit: Visit, family: Family) -> Access? {
  proved require @is_true(family) and visit.belongs_to(family) and visit.threads == family.size()
  spec before = old @visits

  claim @is_true(family) and @visits == before + [visit]
  claim @has_raced == (old @has_raced or result is not none)
  claim result == if old @has_raced { none } else { latest_rival(before, visit, family) }

  @visits = proof_only(@visits + [visit])
  if @has_raced { return none }

  proof precedes_both(before, @last, visit, family)
  thread = visit.access.thread
  if not @last.precedes(thread, family) {
    @unordered = @last.access
    @unordered_at = proof_only(Place { index: before.size - 1 })
  }

  var rival: Access? = none
  spec var rival_at = -1
  if visit.effect() != @last.effect() {
    rival = @unordered
    spec rival_at = @unordered_at.index
    @different = @last
    @different_at = proof_only(Place { index: before.size - 1 })
  } else if @different is some(other) {
    proof precedes_both(before, other, @last, family)
    proof precedes_both(before, other, visit, family)
    if not other.precedes(thread, family) {
      rival = other.access
      spec rival_at = @different_at.index
    }
  }

  // The rival races with it, and nothing after the rival does.
  prove rival_at == -1 or do_race(before[rival_at], visit, family)
  prove every at in rival_at + 1..before.size { not do_race(before[at], visit, family) }
  @last = visit
  @has_raced = rival is not none
  rival
}

pub spec fn latest_rival(earlier: [Visit], later: Visit, family: Family) -> Access? {
  at = try earlier.find_last_where(visit => do_race(visit, later, family))
  earlier[at].access
}
