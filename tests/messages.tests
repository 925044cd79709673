import spawn { BuildError, Cause, Fault, Mistake, Unfinished }

fn describe_fault(cause: Cause) -> Text { "{Fault { cause, thread: none, position: 2, cycle: 7 }}" }

test describe_fault {
  :outside_memory(-3) => "the master used address -3, which is outside memory, at instruction 2 in cycle 7"
  :negative_count(-1) => "the master tried to spawn -1 threads, at instruction 2 in cycle 7"
  :counter_full       => "the master added a thread when no numbers were left, at instruction 2 in cycle 7"
  :trace_full(9)      => "the master went past max_traced_threads, which is 9, at instruction 2 in cycle 7"
  :bus_full(9)        => "the master went past max_pending_stores, which is 9, at instruction 2 in cycle 7"
}

fn describe_mistake(mistake: Mistake) -> Text {
  "{BuildError { mistake, spawn_position: none, position: 2 }}"
}

test describe_mistake {
  :unknown_label("a")   => `a jump goes to "a", and its code has no such label, at instruction 2 of the master`
  :repeated_label("a")  => `the label "a" is in the same code twice, at instruction 2 of the master`
  :spawn_in_thread      => "only the master can spawn, at instruction 2 of the master"
  :add_thread_in_master => "only a thread can add a thread, at instruction 2 of the master"
}

test "a label's control characters are escaped as in JSON, and others print as they are" {
  expect describe_mistake(:repeated_label("\t\u{0}\u{1b}\u{1f} /'<😀"))
    == `the label "\t\u0000\u001b\u001f /'<😀" is in the same code twice, at instruction 2 of the master`
}

test "a message names the limit and the place" {
  expect "{Unfinished { limit: :max_cycles(9), thread: none, position: 2 }}"
    == "the program didn't end within max_cycles, which is 9: the master was at instruction 2"
}
