// Finds a launch's races from the rules alone, by keeping every access and comparing every pair.
import spawn { Access, Race, RaceGroup }

// The value is what a store or an add_thread wrote, and the child is the thread that it added.
pub data Event { word: Int, access: Access, value: Int = 0, child: Int? = none }

// The events are in order of cycle, and then of unit.
pub fn plain_races(launch: Int, events: [Event]) -> List<Race> {
  var births = Map<Int, Access>(), races = List<Race>()
  for event in events {
    if event.child is some(child) { births[child] = event.access }
  }

  for at, later in events {
    if races.any(race => race.word == later.word) { continue }
    if events[..at].last_where(event => do_race(event, later, births)) is some(earlier) {
      races.push(Race { launch, word: later.word, earlier: earlier.access, later: later.access })
    }
  }

  races
}

// Counts a race in the group of its spawn and its two instructions, or starts that group.
pub fn add_to_groups(race: Race, spawn_position: Int, edit groups: List<RaceGroup>) {
  for edit group in groups {
    if group.spawn_position == spawn_position and positions(group.first) == positions(race) {
      group.count += 1
      return
    }
  }

  groups.push(RaceGroup { spawn_position, count: 1, first: race })
}

fn positions(race: Race) -> Set<Int> { Set.of([race.earlier.position, race.later.position]) }

fn do_race(a: Event, b: Event, births: Map<Int, Access>) -> Bool {
  if a.word != b.word or a.access.thread == b.access.thread { return false }
  is_harmless = match (a.access.kind, b.access.kind) {
    (:load, :load) | (:fetch_add, :fetch_add) => true
    (:store | :add_thread, :store | :add_thread) => a.value == b.value
    else => false
  }

  not is_harmless
    and not comes_before(a.access, b.access.thread, births)
    and not comes_before(b.access, a.access.thread, births)
}

// Whether the access was no later than the add_thread that led from its thread to this one.
fn comes_before(access: Access, thread: Int, births: Map<Int, Access>) -> Bool {
  var descendant = thread
  while births.get(descendant) is some(birth) {
    if birth.thread == access.thread { return access.cycle <= birth.cycle }
    descendant = birth.thread
  }

  false
}
