// The induction over a round, which all of the proofs about a whole tick share. The program never
// runs this.
import ./kernel { Kernel, is_round, is_turn, spares_others }
import ./machine { TaskId }

// `holds(n, kernel)` is something to be proved of the kernel once the first n tasks have had their
// turns. If it's true before any turn, and each turn keeps it true, then it's true after them all.
pub proof fn by_each_turn(
  before: Kernel,
  count: Size,
  after: Kernel,
  holds: fn(Size, Kernel) -> Bool,
) {
  require is_round(before, count, after)
  require every start: Kernel {
    if is_round(before, 0, start) { holds(0, start) }
  }

  require every id in 0..count {
    every middle: Kernel, next: Kernel {
      if holds(id, middle) and is_only_turn(middle, id, next) { holds(id + 1, next) }
    }
  }

  claim holds(count, after)

  // `is_round` only says that some kernel came before the last turn, so this covers any that could.
  if count > 0 {
    last = count - 1
    prove every middle: Kernel {
      if is_round(before, last, middle) and is_only_turn(middle, last, after) {
        holds(count, after)
      }
    } by {
      by_each_turn(before, last, middle, holds)
    }
  }
}

// Whether this task has had a turn, and nothing has happened to any other.
pub spec fn is_only_turn(before: Kernel, id: TaskId, after: Kernel) -> Bool {
  is_turn(before, id, after) and spares_others(before, id, after)
}
