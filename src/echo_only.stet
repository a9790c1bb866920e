// The proof that echo drops no key, doubles none, and never lets a password reach the paper. It
// goes by the keys that left the queue, and not by any task's moves. The program never runs this.
import ./kernel { Kernel, apparent, is_round }
import ./rounds { by_each_turn }

// Unless a task is printing, a tick adds just the keys that it read to the paper if echo is on, and
// nothing if it's off.
pub proof fn only_keys_that_are_read_are_echoed(before: Kernel, count: Size, after: Kernel) {
  require is_round(before, count, after)
  require every task in before.tasks {
    task.program.get(apparent(task.state).pc) != :call(:print_text)
  }

  claim has_only_echoed(before, count, after)

  by_each_turn(before, count, after, (turns, now) => has_only_echoed(before, turns, now))
}

// Whether that's so of the first `count` tasks' turns, while the rest have yet to take theirs.
spec fn has_only_echoed(before: Kernel, count: Size, after: Kernel) -> Bool {
  (first, end) = (before.keys.read_count, after.keys.read_count)
  after.keys.typed == before.keys.typed
    and first <= end
    and after.paper
      == before.paper + (if before.is_echo_on { after.keys.typed[first..end] } else { [] })
    and after.is_echo_on == before.is_echo_on
    and after.tasks.size == before.tasks.size
    and every id in count..before.tasks.size { after.tasks[id] == before.tasks[id] }
}
