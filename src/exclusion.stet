// The proof that the locks keep calls apart. The program never runs this.
import ./calls { Call }
import ./kernel { Kernel, apparent, has_same_data, is_turn }
import ./locks { Lock }
import ./machine { Registers, Service, TaskId }
import ./meaning { has_destination, has_source }

// Two calls never work on the same bank, or both on the teletype or the keyboard.
pub proof fn working_calls_share_nothing(
  kernel: Kernel,
  a: TaskId,
  b: TaskId,
  here: Size,
  there: Size,
) {
  require a < kernel.tasks.size, b < kernel.tasks.size, a != b

  claim if kernel.tasks[a].state is :working(first) and kernel.tasks[b].state is :working(second) {
    not clash(work_of(first), here, work_of(second), there)
  }
}

// A short call traps, works and returns in one turn, so the lemma above never sees it working. This
// covers those too: no call gets on in a bank that another is working in, or at its device.
pub proof fn a_turn_keeps_clear_of_working_calls(
  before: Kernel,
  id: TaskId,
  after: Kernel,
  other: TaskId,
  here: Size,
  there: Size,
) {
  require is_turn(before, id, after), other < before.tasks.size, other != id

  spec start = apparent(before.tasks[id].state)
  claim if before.tasks[other].state is :working(call)
      and before.tasks[id].program.get(start.pc) is some(:call(service))
      and clash(
        Work { service, start, is_echo_on: before.is_echo_on },
        here,
        work_of(call),
        there,
      ) {
    has_same_data(before, after) and apparent(after.tasks[id].state) == start
  }
}

// A call, with the registers and the echo switch that it's made with.
spec data Work { service: Service, start: Registers, is_echo_on: Bool }

spec fn work_of(call: Call) -> Work {
  Work { service: call.service, start: call.caller, is_echo_on: call.is_echoing }
}

// Whether two calls both use the teletype or the keyboard, or one touches `here` and the other
// `there`, in the same bank.
spec fn clash(first: Work, here: Size, second: Work, there: Size) -> Bool {
  (uses_teletype(first) and uses_teletype(second))
    or (uses_keyboard(first) and uses_keyboard(second))
    or (touches(first, here) and touches(second, there) and here / 4096 == there / 4096)
}

spec fn uses_teletype(work: Work) -> Bool {
  (work.service is :print_text and work.start.cnt > 0) or (uses_keyboard(work) and work.is_echo_on)
}

spec fn uses_keyboard(work: Work) -> Bool { work.service is :read_keys and work.start.cnt > 0 }

spec fn touches(work: Work, address: Int) -> Bool {
  (has_source(work.service) and 0 <= address - work.start.src < work.start.cnt)
    or (has_destination(work.service) and 0 <= address - work.start.dst < work.start.cnt)
}

// A task that holds a lock is working, or is waiting for a higher one. So waits can't form a ring.
pub proof fn waits_only_go_upward(kernel: Kernel, lock: Lock) {
  claim if kernel.locks.owners[lock] is some(id) {
    state = kernel.tasks[id].state
    state is :working(_) or (state is :locking(_, some(awaited)) and awaited > lock)
  }
}
