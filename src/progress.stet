// The proof that calls never deadlock. The program never runs this.
import ./kernel { Kernel, apparent, is_in_outdated_read, is_round, is_turn, spares_others }
import ./locks { Lock, keyboard, lock_count, teletype }
import ./machine { TaskId }
import ./meaning { fits, lacks_key }
import ./rounds { by_each_turn, is_only_turn }

// If any running task has bytes to copy or print, or a key to read, then some task moves bytes in
// the next tick. A sleep or an empty call doesn't count, since it would get on even if all the rest
// were stuck. The exception is a tick that a read spends letting go of its locks, because it has
// run out of keys or the echo switch has changed.
pub proof fn some_transfer_gets_on(before: Kernel, after: Kernel, waiter: TaskId) {
  require is_round(before, before.tasks.size, after)
  require waiter < before.tasks.size, is_transferring(before, waiter)

  claim has_spent_read(before)
    or has_outdated_read(before)
    or any id in 0..before.tasks.size { has_moved_bytes(before, id, after) }

  if not has_spent_read(before)
      and not has_outdated_read(before)
      and every id in 0..before.tasks.size { not has_moved_bytes(before, id, after) } {
    a_still_round_stalls(before, before.tasks.size, after)

    // So the waiter is behind a lock that's held, though none can be.
    prove is_stuck(after, waiter)
    if after.tasks[waiter].state is :locking(_, some(awaited)) {
      stuck_tasks_hold_nothing(after, awaited)
    }
  }
}

// The first reason never comes in two ticks in a row: a tick that starts with no key unread ends
// with the keyboard free.
pub proof fn a_spent_read_lets_go(before: Kernel, after: Kernel) {
  require is_round(before, before.tasks.size, after), before.keys.unread().is_empty()
  claim after.locks.owners[keyboard] is none and not has_spent_read(after)

  a_round_without_keys(before, before.tasks.size, after)
}

// The second comes at most once for each change of the switch, since no tick ends with such a read.
pub proof fn an_outdated_read_lets_go(before: Kernel, after: Kernel) {
  require is_round(before, before.tasks.size, after)
  claim not has_outdated_read(after)

  a_round_updates_reads(before, before.tasks.size, after)
}

spec fn has_outdated_read(kernel: Kernel) -> Bool {
  any id in 0..kernel.tasks.size { is_in_outdated_read(kernel, id) }
}

proof fn a_round_updates_reads(before: Kernel, count: Size, after: Kernel) {
  require is_round(before, count, after)
  claim is_up_to_date(count, after) and after.tasks.size == before.tasks.size

  by_each_turn(before, count, after, (turns, now) => {
    is_up_to_date(turns, now) and now.tasks.size == before.tasks.size
  })
}

spec fn is_up_to_date(count: Size, kernel: Kernel) -> Bool {
  every id in 0..count { not is_in_outdated_read(kernel, id) }
}

// Whether no key is left, and a read that holds a lock has yet to retreat.
spec fn has_spent_read(kernel: Kernel) -> Bool {
  kernel.keys.unread().is_empty()
    and (kernel.locks.owners[keyboard] is not none or reader_at_teletype(kernel) is not none)
}

// The task that holds the teletype, if that's for a read.
spec fn reader_at_teletype(kernel: Kernel) -> TaskId? {
  id = kernel.locks.owners[teletype] else return none
  if kernel.tasks[id].state is :locking(call, _) | :working(call) and call.service is :read_keys {
    id
  } else {
    none
  }
}

proof fn a_round_without_keys(before: Kernel, count: Size, after: Kernel) {
  require is_round(before, count, after), before.keys.unread().is_empty()
  claim has_let_go(count, after) and after.tasks.size == before.tasks.size

  by_each_turn(before, count, after, (turns, now) => {
    has_let_go(turns, now) and now.tasks.size == before.tasks.size
  })
}

// Whether no key is unread, and none of the first `count` tasks holds a lock for a read.
spec fn has_let_go(count: Size, kernel: Kernel) -> Bool {
  kernel.keys.unread().is_empty()
    and (if kernel.locks.owners[keyboard] is some(id) { id >= count })
    and if reader_at_teletype(kernel) is some(id) { id >= count }
}

// Whether a task is running, and is in or at a valid call that has bytes left, and a key if it's a
// read.
spec fn is_transferring(kernel: Kernel, id: Int) -> Bool {
  task = kernel.tasks.get(id) else return false
  registers = apparent(task.state)
  task.state is not :stopped(_)
    and task.program.get(registers.pc) is some(:call(service))
    and service is not :sleep
    and fits(service, registers)
    and registers.cnt > 0
    and not lacks_key(service, registers, kernel.keys.unread())
}

spec fn has_moved_bytes(before: Kernel, id: TaskId, after: Kernel) -> Bool {
  id < before.tasks.size
    and id < after.tasks.size
    and is_transferring(before, id)
    and apparent(after.tasks[id].state).cnt < apparent(before.tasks[id].state).cnt
}

// Whether a task is waiting for a lock that's held.
spec fn is_stuck(kernel: Kernel, id: TaskId) -> Bool {
  id < kernel.tasks.size
    and kernel.tasks[id].state is :locking(_, some(awaited))
    and kernel.locks.owners[awaited] is not none
}

spec fn holds_nothing(kernel: Kernel, id: TaskId) -> Bool {
  every lock in 0..lock_count { kernel.locks.owners[lock] != id }
}

// Whether each of the first `count` tasks is stuck if it had bytes to move, and otherwise holds no
// lock, while the rest have yet to take their turns.
spec fn is_stalled(before: Kernel, count: Size, after: Kernel) -> Bool {
  after.keys == before.keys
    and after.is_echo_on == before.is_echo_on
    and not has_spent_read(after)
    and after.tasks.size == before.tasks.size
    and every id, task in before.tasks {
      if id >= count {
        after.tasks[id] == task
      } else if is_transferring(before, id) {
        is_stuck(after, id)
      } else {
        holds_nothing(after, id)
      }
    }
}

// While nobody moves a byte, nobody lets go of a lock. So a task that had to wait is still stuck.
proof fn a_still_round_stalls(before: Kernel, count: Size, after: Kernel) {
  require count <= before.tasks.size, is_round(before, count, after), not has_spent_read(before)
  require not has_outdated_read(before)
  require every id in 0..count { not has_moved_bytes(before, id, after) }
  claim is_stalled(before, count, after)

  prove every id in 0..count {
    every middle: Kernel, next: Kernel {
      if is_stalled(before, id, middle)
          and is_only_turn(middle, id, next)
          and not has_moved_bytes(before, id, next) {
        is_stalled(before, id + 1, next)
      }
    }
  } by {
    a_still_turn_frees_nothing(middle, id, next)
  }

  by_each_turn(before, count, after, (turns, now) => {
    (any id in 0..turns { has_moved_bytes(before, id, now) }) or is_stalled(before, turns, now)
  })
}

proof fn a_still_turn_frees_nothing(before: Kernel, id: TaskId, after: Kernel) {
  require is_turn(before, id, after), spares_others(before, id, after)
  require not has_moved_bytes(before, id, after), not has_spent_read(before)
  require not is_in_outdated_read(before, id)
  claim after.keys == before.keys and after.is_echo_on == before.is_echo_on
  claim not has_spent_read(after)

  claim every lock in 0..lock_count {
    before.locks.owners[lock] is none or after.locks.owners[lock] == before.locks.owners[lock]
  }

  claim if is_transferring(before, id) { is_stuck(after, id) } else { holds_nothing(after, id) }
}

// Each holder would be stuck behind a later lock, and the last lock has none after it.
proof fn stuck_tasks_hold_nothing(kernel: Kernel, lock: Lock) {
  require every id in 0..kernel.tasks.size { is_stuck(kernel, id) or holds_nothing(kernel, id) }
  claim kernel.locks.owners[lock] is none
  decreases lock_count - lock

  if kernel.locks.owners[lock] is some(id)
      and kernel.tasks[id].state is :locking(_, some(awaited)) {
    stuck_tasks_hold_nothing(kernel, awaited)
  }
}
