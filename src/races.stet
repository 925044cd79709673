// The races that a run found, as its report gives them.

pub type AccessKind = load | store | fetch_add | add_thread

// One use of a word. The thread is a number in its launch, the position counts from 0 in its block,
// and the cycle is the one in which the instruction began.
pub data Access { thread: Int, kind: AccessKind, position: Int, cycle: Int }

// The first access to a word, in one launch, that races with an earlier one, and the latest of the
// earlier ones that it races with.
pub data Race { launch: Int, word: Int, earlier: Access, later: Access }
