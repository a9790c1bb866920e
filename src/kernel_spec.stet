// What a turn, a tick and the operator's changes do to the kernel, for the claims to refer to. None
// of this runs. It's a part of the kernel's module only so that it can build a Kernel.
part of kernel

// The registers that a task would show if it were stopped now.
pub spec fn apparent(state: State) -> Registers {
  match state {
    :stopped(registers) | :ready(registers) | :awaiting_keys(registers) => registers
    :locking(call, _) | :working(call) => call.retreat()
  }
}

// The oldest unread key. If there's none, no turn depends on what this is.
pub spec fn next_key(kernel: Kernel) -> u8 { kernel.keys.unread().first() else 0 }

// What one task's turn does, in terms of its apparent registers, the keys, the echo switch and the
// others' locks alone. A stop leaves those registers as they were, so it can't change what a call
// goes on to do, and an edit to them has to be obeyed.
pub spec fn is_turn(before: Kernel, id: TaskId, after: Kernel) -> Bool {
  if id >= before.tasks.size or id >= after.tasks.size { return false }

  // A read has caught up with the echo switch by the end of its turn.
  if is_in_outdated_read(after, id) { return false }

  (was, is_now) = (before.tasks[id].state, after.tasks[id].state)
  (program, start) = (before.tasks[id].program, apparent(was))
  if was is :stopped(_) { return is_now == was and has_same_data(before, after) }

  match program.get(start.pc) {
    some(:set(_)) | some(:count_down(_)) | some(:measure) => {
      is_now == :ready(stepped(program, start, next_key(before))) and has_same_data(before, after)
    }
    some(:call(service)) if fits(service, start) => is_turn_in_call(before, id, service, after)
    some(:call(_)) | some(:halt) | none => {
      is_now == :stopped(start) and has_same_data(before, after)
    }
  }
}

spec fn is_turn_in_call(before: Kernel, id: TaskId, service: Service, after: Kernel) -> Bool {
  require id < before.tasks.size, id < after.tasks.size

  is_now = after.tasks[id].state
  (start, now) = (apparent(before.tasks[id].state), apparent(is_now))

  // A read with no key to take leaves its task between instructions, whoever holds the locks.
  keys = before.keys.unread()
  if lacks_key(service, start, keys) {
    return is_now == :awaiting_keys(start) and has_same_data(before, after)
  }

  // Otherwise a call waits if another task holds a lock that it needs, and only then.
  if any lock in 0..lock_count { is_in_the_way(before, id, service, start, lock) } {
    return is_now is :locking(_, some(awaited))
      and is_in_the_way(before, id, service, start, awaited)
      and now == start
      and has_same_data(before, after)
  }

  units = burst(service, start)
  shows_remainder(service, start, units, now)
    and after.memory[..] == memory_after(service, start, units, before.memory, keys)
    and after.paper
      == before.paper
        + printed(service, start, units, before.memory)
        + echoed(service, before.is_echo_on, units, keys)
    and after.is_echo_on == before.is_echo_on
    and after.keys.typed == before.keys.typed
    and after.keys.read_count == before.keys.read_count + keys_taken(service, units)
    and if now.cnt == 0 or ends_line(service, next_key(before)) {
      is_now is :ready(_) and now.pc == start.pc + 1
    } else {
      is_now is :working(_) and now.pc == start.pc
    }
}

// Whether a task is in a read that it made with the echo switch the other way.
pub spec fn is_in_outdated_read(kernel: Kernel, id: Int) -> Bool {
  kernel.tasks.get(id) is some(task)
    and task.state is :locking(call, _) | :working(call)
    and call.is_echoing != echoes(call.service, kernel.is_echo_on)
}

pub spec fn is_in_the_way(
  kernel: Kernel,
  id: TaskId,
  service: Service,
  start: Registers,
  lock: Lock,
) -> Bool {
  needs(service, start, kernel.is_echo_on, lock)
    and kernel.locks.owners[lock] is some(owner)
    and owner != id
}

// Whether the first `count` tasks have had one turn each, in order, and nothing else has happened.
pub spec fn is_round(before: Kernel, count: Size, after: Kernel) -> Bool {
  if count == 0 {
    return after.tasks == before.tasks and has_same_data(before, after)
  }

  id = count - 1
  any middle: Kernel {
    is_round(before, id, middle) and is_turn(middle, id, after) and spares_others(middle, id, after)
  }
}

pub spec fn has_same_data(before: Kernel, after: Kernel) -> Bool {
  after.memory == before.memory
    and after.paper == before.paper
    and after.keys == before.keys
    and after.is_echo_on == before.is_echo_on
}

// Whether every program, and every other task's state, is as it was.
pub spec fn spares_others(before: Kernel, id: TaskId, after: Kernel) -> Bool {
  after.tasks.size == before.tasks.size and every other, task in before.tasks {
    after.tasks[other].program == task.program
      and (other == id or after.tasks[other].state == task.state)
  }
}

pub spec fn changes_only_task(before: Kernel, id: TaskId, after: Kernel) -> Bool {
  has_same_data(before, after) and spares_others(before, id, after) and after.clock == before.clock
}

// Whether these keys have joined the end of the unread ones, and nothing else has happened.
pub spec fn only_adds_keys(before: Kernel, keys: [u8], after: Kernel) -> Bool {
  after.keys.unread() == before.keys.unread() + keys
    and after == Kernel { ..before, keys: after.keys }
}

pub spec fn only_sets_echo(before: Kernel, is_on: Bool, after: Kernel) -> Bool {
  after == Kernel { ..before, is_echo_on: is_on }
}

spec fn should_hold(state: State, lock: Lock) -> Bool {
  match state {
    :stopped(_) | :ready(_) | :awaiting_keys(_) | :locking(_, none) => false
    :locking(call, some(awaited)) => lock < awaited and is_needed(call, lock)
    :working(call) => is_needed(call, lock)
  }
}
