// The races that a run found, as its report gives them.
import ./instructions { Opcode }

pub type AccessKind = load | store | fetch_add | add_thread

pub table access_kind(opcode: Opcode) -> AccessKind? {
  :load       => :load
  :store      => :store
  :fetch_add  => :fetch_add
  :add_thread => :add_thread
  else        => none
}

// One use of a word. The thread is a number in its launch, the position counts from 0 in its block,
// and the cycle is the one in which the instruction began.
pub data Access { thread: Int, kind: AccessKind, position: Int, cycle: Int }

Access is Shown {
  fn text(self) -> Text {
    "thread {@thread}: {@kind.name} at instruction {@position} in cycle {@cycle}"
  }
}

// The first access to a word, in one launch, that races with an earlier one, and the latest of the
// earlier ones that it races with.
pub data Race { launch: Int, word: Int, earlier: Access, later: Access }

// The races of one spawn instruction, over all its launches, between the same two instructions of
// its block, in either order.
pub data RaceGroup { spawn_position: Int, count: Int, first: Race }

RaceGroup is Shown {
  fn text(self) -> Text {
    races = "{@count.with_noun("race")} in the block that instruction {@spawn_position} spawns"
    place = "word {@first.word} in launch {@first.launch}"
    "{races}, first on {place}:\n  {@first.earlier}\n  {@first.later}"
  }
}
