// The proof that calls never deadlock. The program never runs this.
import ./kernel { Kernel, Task, apparent, is_round, is_turn, spares_others }
import ./locks { Lock, lock_count }
import ./machine { TaskId }
import ./meaning { fits }

// If any running task has bytes to copy or print, then some task moves bytes in the next tick. A
// sleep or an empty call doesn't count, since it would get on even if all the rest were stuck.
pub proof fn some_transfer_gets_on(before: Kernel, after: Kernel, waiter: TaskId) {
  require is_round(before, before.tasks.size, after)
  require waiter < before.tasks.size, is_transferring(before.tasks[waiter])

  claim any id in 0..before.tasks.size { has_moved_bytes(before, id, after) }

  if every id in 0..before.tasks.size { not has_moved_bytes(before, id, after) } {
    a_still_round_stalls(before, before.tasks.size, after)

    // So the waiter is behind a lock that's held, though none can be.
    prove is_stuck(after, waiter)
    if after.tasks[waiter].state is :locking(_, some(awaited)) {
      stuck_tasks_hold_nothing(after, awaited)
    }
  }
}

// Whether a task is running, and is in or at a valid copy or print that has bytes left.
spec fn is_transferring(task: Task) -> Bool {
  registers = apparent(task.state)
  task.state is not :stopped(_)
    and task.program.get(registers.pc) is some(:call(service))
    and service is not :sleep
    and fits(service, registers)
    and registers.cnt > 0
}

spec fn has_moved_bytes(before: Kernel, id: TaskId, after: Kernel) -> Bool {
  id < before.tasks.size
    and id < after.tasks.size
    and is_transferring(before.tasks[id])
    and apparent(after.tasks[id].state).cnt < apparent(before.tasks[id].state).cnt
}

// Whether a task is waiting for a lock that's held.
spec fn is_stuck(kernel: Kernel, id: TaskId) -> Bool {
  id < kernel.tasks.size
    and kernel.tasks[id].state is :locking(_, some(awaited))
    and kernel.locks.owners[awaited] is not none
}

spec fn holds_nothing(kernel: Kernel, id: TaskId) -> Bool {
  every lock in 0..lock_count { kernel.locks.owners[lock] != id }
}

// Whether each of the first `count` tasks is stuck if it had bytes to move, and otherwise holds no
// lock, while the rest have yet to take their turns.
spec fn is_stalled(before: Kernel, count: Size, after: Kernel) -> Bool {
  after.tasks.size == before.tasks.size and every id, task in before.tasks {
    if id >= count {
      after.tasks[id] == task
    } else if is_transferring(task) {
      is_stuck(after, id)
    } else {
      holds_nothing(after, id)
    }
  }
}

// While nobody moves a byte, nobody lets go of a lock. So a task that had to wait is still stuck.
proof fn a_still_round_stalls(before: Kernel, count: Size, after: Kernel) {
  require count <= before.tasks.size, is_round(before, count, after)
  require every id in 0..count { not has_moved_bytes(before, id, after) }
  claim is_stalled(before, count, after)

  if count > 0 {
    last = count - 1
    prove every middle: Kernel {
      if is_round(before, last, middle)
          and is_turn(middle, last, after)
          and spares_others(middle, last, after) {
        is_stalled(before, count, after)
      }
    } by {
      a_still_round_stalls(before, last, middle)
      a_still_turn_frees_nothing(middle, last, after)
    }
  }
}

proof fn a_still_turn_frees_nothing(before: Kernel, id: TaskId, after: Kernel) {
  require is_turn(before, id, after), spares_others(before, id, after)
  require not has_moved_bytes(before, id, after)

  claim every lock in 0..lock_count {
    before.locks.owners[lock] is none or after.locks.owners[lock] == before.locks.owners[lock]
  }

  claim if is_transferring(before.tasks[id]) {
    is_stuck(after, id)
  } else {
    holds_nothing(after, id)
  }
}

// Each holder would be stuck behind a later lock, and the last lock has none after it.
proof fn stuck_tasks_hold_nothing(kernel: Kernel, lock: Lock) {
  require every id in 0..kernel.tasks.size { is_stuck(kernel, id) or holds_nothing(kernel, id) }
  claim kernel.locks.owners[lock] is none
  decreases lock_count - lock

  if kernel.locks.owners[lock] is some(id)
      and kernel.tasks[id].state is :locking(_, some(awaited)) {
    stuck_tasks_hold_nothing(kernel, awaited)
  }
}
