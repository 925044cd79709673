// Gives the finder accesses directly, in patterns that random programs seldom reach.
import random { Rng }
import ../src/finder { RaceFinder }
import ../src/races { Access, AccessKind, Race }
import ./support/plain_races { Event, plain_races }

fn found_races(spawned: Int, events: [Event]) -> List<Race> {
  var finder = RaceFinder.new(7, spawned)
  for event in events { finder.record(event.word, event.access, event.value) }
  finder.races
}

// Each step is a thread and what it does to word 0, except that an add_thread uses a word of its
// own. Returns the indexes of the two steps that are reported.
fn racing_steps(spawned: Int, steps: [(Int, AccessKind)]) -> List<(Int, Int)> {
  var events = List<Event>()
  for cycle, (thread, kind) in steps {
    word = if kind is :add_thread { 1 + cycle } else { 0 }
    events.push(Event { word, access: Access { thread, kind, position: 0, cycle } })
  }

  found_races(spawned, events).map(race => (race.earlier.cycle, race.later.cycle))
}

test "a store races with another thread's load, however many of its own came between" {
  expect racing_steps(3, [(2, :load), (1, :load), (0, :load), (0, :load), (0, :store)]) == [(1, 4)]
}

test "a store of the same value still races with a load that came before the first" {
  expect racing_steps(2, [(0, :load), (0, :store), (0, :store), (1, :store)]) == [(0, 3)]
}

test "a word has only its first race" {
  expect racing_steps(2, [(0, :load), (1, :store), (0, :load), (1, :fetch_add)]) == [(0, 1)]
}

test "a grandchild comes after what was done before its parent was added, and no more" {
  expect racing_steps(1, [(0, :store), (0, :add_thread), (1, :add_thread), (2, :load)]) == []
  expect racing_steps(1, [(0, :add_thread), (0, :store), (1, :add_thread), (2, :load)]) == [(1, 3)]
}

test "two children of one thread aren't in order" {
  expect racing_steps(1, [(0, :add_thread), (1, :store), (0, :add_thread), (2, :load)]) == [(1, 3)]
}

test "random accesses have the races that comparing every pair finds" (seed: u32) {
  var rng = random.new(seed)
  for _ in 0..30 {
    spawned = 1 + rng.below(2)
    events = random_events(edit rng, spawned)
    expect found_races(spawned, events) == plain_races(7, events)
  }
}

// Threads and kinds come in runs, and a child often takes over, so that a word goes a long way
// before it races.
fn random_events(edit rng: Rng, spawned: Int) -> List<Event> {
  var events = List<Event>(), threads = spawned, thread = 0, kind = AccessKind.load
  for cycle in 0..40 {
    if rng.below(8) == 0 { thread = rng.below(threads) }
    if kind is :add_thread or rng.below(3) == 0 { kind = AccessKind.all[rng.below(4)] }
    var event = Event {
      word: rng.below(3),
      access: Access { thread, kind, position: rng.below(9), cycle },
      value: Int(rng.below(6) == 0),
    }

    if kind is :add_thread {
      event.child = threads
      if rng.below(3) > 0 { thread = threads }
      threads += 1
    }

    events.push(event)
  }

  events
}
