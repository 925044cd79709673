// The ways in which a run can fail.

pub type Cause =
  | division_by_zero
  | outside_memory(Int)
  | negative_count(Int)
  | counter_full
  // These hold the machine's max_traced_threads and max_pending_stores.
  | trace_full(Int)
  | bus_full(Int)

// Launches count from 0, and so do the threads of each. Threads start in the order of their ids.
pub data ThreadId { launch: Int, number: Int }

ThreadId is Ordered

ThreadId is Shown {
  fn text(self) -> Text { "thread {@number} of launch {@launch}" }
}

// An instruction that couldn't be executed. Its position counts from 0, in its thread's block, or
// in the master's code if thread is none.
pub data Fault { cause: Cause, thread: ThreadId?, position: Int, cycle: Int }

Fault is Shown {
  fn text(self) -> Text {
    deed = match @cause {
      :division_by_zero => "divided by zero"
      :outside_memory(address) => "used address {address}, which is outside memory"
      :negative_count(count) => "tried to spawn {count} threads"
      :counter_full => "added a thread when no numbers were left"
      :trace_full(limit) => "went past max_traced_threads, which is {limit}"
      :bus_full(limit) => "went past max_pending_stores, which is {limit}"
    }

    "{culprit(@thread)} {deed}, at instruction {@position} in cycle {@cycle}"
  }
}

// The setting that stopped a run, and its value.
pub type Limit = max_cycles(Int) | max_work(Int)

// The program needed more than its machine allows. When the run stopped, thread was the lowest of
// the current launch that hadn't ended, or none for the master if there was no such thread. The
// position is that of the next instruction that it would have begun.
pub data Unfinished { limit: Limit, thread: ThreadId?, position: Int }

Unfinished is Shown {
  fn text(self) -> Text {
    limit = match @limit {
      :max_cycles(cycles) => "max_cycles, which is {cycles}"
      :max_work(work) => "max_work, which is {work}"
    }

    place = "{culprit(@thread)} was at instruction {@position}"
    "the program didn't end within {limit}: {place}"
  }
}

fn culprit(thread: ThreadId?) -> Text { thread.map(id => "{id}") else "the master" }
