// The kernel, which gives each task one turn in every tick of the clock.
import ./calls { Call }
import ./key_queue { KeyQueue }
import ./locks { Lock, LockSet, Locks, is_needed, lock_count }
import ./machine { Changes, Memory, Program, Registers, Service, TaskId }
import ./meaning {
  burst, echoed, echoes, ends_line, fits, has_destination, has_source, keys_taken, lacks_key,
  memory_after, needs, shows_remainder, stepped, typed,
}

pub type State =
  | stopped(Registers)
  | ready(Registers)          // between instructions
  | awaiting_keys(Registers)  // between instructions too, with pc at a read
  | locking(Call, Lock?)      // with the lock that it found busy, if it has tried yet
  | working(Call)

pub data Task { program: Program, state: State }

// What the kernel has to tell the transcript.
pub data Event { task: TaskId, kind: EventKind }

pub type EventKind =
  | entered(Service, Registers)
  | blocked(Lock, owner: TaskId)
  | locked(LockSet)
  | returned(Exit)
  | ran_out_of_keys(Exit)
  | outdated(Exit)
  | faulted(Service, Registers)
  | halted(Registers)

// How a call ended. What a print typed is the last `call.done` bytes before `paper_end`, and what a
// read got is the last that were typed before `keys_end`.
pub data Exit { call: Call, released: LockSet, paper_end: Size, keys_end: Size }

pub type Kernel {
  pub readonly tasks: List<Task>,
  pub readonly locks: Locks,
  pub readonly memory: Memory,
  pub readonly keys: KeyQueue,
  pub readonly paper: List<u8> = [],  // all that the teletype has typed
  pub readonly is_echo_on: Bool = false,
  pub readonly clock: Size = 0,
}
  // A stopped task never holds a lock.
  claim every owner in @locks.owners {
    if owner is some(id) { id < @tasks.size and @tasks[id].state is not :stopped(_) }
  }

  // Nor does one that's waiting for keys.
  claim every owner in @locks.owners {
    if owner is some(id) and id < @tasks.size { @tasks[id].state is not :awaiting_keys(_) }
  }

  // Each task has just the locks that its state calls for.
  claim every id, task in @tasks {
    every lock in 0..lock_count { (@locks.owners[lock] == id) == should_hold(task.state, lock) }
  }

  // A retreat leads back to the instruction that made the call.
  claim every task in @tasks {
    if task.state is :locking(call, _) | :working(call) {
      task.program.get(call.caller.pc - 1) == :call(call.service)
    }
  }

  // Only a task that's at a valid read, with room for a key, waits for keys.
  claim every task in @tasks {
    if task.state is :awaiting_keys(registers) {
      task.program.get(registers.pc) == :call(:read_keys)
        and fits(:read_keys, registers)
        and registers.cnt > 0
    }
  }

  // A call does nothing until it has its locks, and only waits for one that it needs.
  claim every task in @tasks {
    if task.state is :locking(call, awaited) {
      call.done == 0 and if awaited is some(lock) { is_needed(call, lock) }
    }
  }

  // A call returns in the turn that moves its last unit.
  claim every task in @tasks {
    if task.state is :working(call) { call.done == 0 or not call.is_finished() }
  }

// The registers that a task would show if it were stopped now.
pub spec fn apparent(state: State) -> Registers {
  match state {
    :stopped(registers) | :ready(registers) | :awaiting_keys(registers) => registers
    :locking(call, _) | :working(call) => call.retreat()
  }
}

// The oldest unread key. If there's none, no turn depends on what this is.
pub spec fn next_key(kernel: Kernel) -> u8 { kernel.keys.unread().first() else 0 }

// What one task's turn does, in terms of its apparent registers, the keys, the echo switch and the
// others' locks alone. A stop leaves those registers as they were, so it can't change what a call
// goes on to do, and an edit to them has to be obeyed.
pub spec fn is_turn(before: Kernel, id: TaskId, after: Kernel) -> Bool {
  if id >= before.tasks.size or id >= after.tasks.size { return false }

  // A read has caught up with the echo switch by the end of its turn.
  if is_in_outdated_read(after, id) { return false }

  (was, is_now) = (before.tasks[id].state, after.tasks[id].state)
  (program, start) = (before.tasks[id].program, apparent(was))
  if was is :stopped(_) { return is_now == was and has_same_data(before, after) }

  match program.get(start.pc) {
    some(:set(_)) | some(:count_down(_)) | some(:measure) => {
      is_now == :ready(stepped(program, start, next_key(before))) and has_same_data(before, after)
    }
    some(:call(service)) if fits(service, start) => is_turn_in_call(before, id, service, after)
    some(:call(_)) | some(:halt) | none => {
      is_now == :stopped(start) and has_same_data(before, after)
    }
  }
}

spec fn is_turn_in_call(before: Kernel, id: TaskId, service: Service, after: Kernel) -> Bool {
  require id < before.tasks.size, id < after.tasks.size

  is_now = after.tasks[id].state
  (start, now) = (apparent(before.tasks[id].state), apparent(is_now))

  // A read with no key to take leaves its task between instructions, whoever holds the locks.
  keys = before.keys.unread()
  if lacks_key(service, start, keys) {
    return is_now == :awaiting_keys(start) and has_same_data(before, after)
  }

  // Otherwise a call waits if another task holds a lock that it needs, and only then.
  if any lock in 0..lock_count { is_in_the_way(before, id, service, start, lock) } {
    return is_now is :locking(_, some(awaited))
      and is_in_the_way(before, id, service, start, awaited)
      and now == start
      and has_same_data(before, after)
  }

  units = burst(service, start)
  shows_remainder(service, start, units, now)
    and after.memory[..] == memory_after(service, start, units, before.memory, keys)
    and after.paper
      == before.paper
        + typed(service, start, units, before.memory)
        + echoed(service, before.is_echo_on, units, keys)
    and after.is_echo_on == before.is_echo_on
    and after.keys.typed == before.keys.typed
    and after.keys.read_count == before.keys.read_count + keys_taken(service, units)
    and if now.cnt == 0 or ends_line(service, next_key(before)) {
      is_now is :ready(_) and now.pc == start.pc + 1
    } else {
      is_now is :working(_) and now.pc == start.pc
    }
}

// Whether a task is in a read that it made with the echo switch the other way.
pub spec fn is_in_outdated_read(kernel: Kernel, id: Int) -> Bool {
  kernel.tasks.get(id) is some(task)
    and task.state is :locking(call, _) | :working(call)
    and call.is_echoing != echoes(call.service, kernel.is_echo_on)
}

pub spec fn is_in_the_way(
  kernel: Kernel,
  id: TaskId,
  service: Service,
  start: Registers,
  lock: Lock,
) -> Bool {
  needs(service, start, kernel.is_echo_on, lock)
    and kernel.locks.owners[lock] is some(owner)
    and owner != id
}

// Whether the first `count` tasks have had one turn each, in order, and nothing else has happened.
pub spec fn is_round(before: Kernel, count: Size, after: Kernel) -> Bool {
  if count == 0 {
    return after.tasks == before.tasks and has_same_data(before, after)
  }

  id = count - 1
  any middle: Kernel {
    is_round(before, id, middle) and is_turn(middle, id, after) and spares_others(middle, id, after)
  }
}

pub spec fn has_same_data(before: Kernel, after: Kernel) -> Bool {
  after.memory == before.memory
    and after.paper == before.paper
    and after.keys == before.keys
    and after.is_echo_on == before.is_echo_on
}

// Whether every program, and every other task's state, is as it was.
pub spec fn spares_others(before: Kernel, id: TaskId, after: Kernel) -> Bool {
  after.tasks.size == before.tasks.size and every other, task in before.tasks {
    after.tasks[other].program == task.program
      and (other == id or after.tasks[other].state == task.state)
  }
}

pub spec fn changes_only_task(before: Kernel, id: TaskId, after: Kernel) -> Bool {
  has_same_data(before, after) and spares_others(before, id, after) and after.clock == before.clock
}

// Whether these keys have joined the end of the unread ones, and nothing else has happened.
pub spec fn only_adds_keys(before: Kernel, keys: [u8], after: Kernel) -> Bool {
  after.keys.unread() == before.keys.unread() + keys
    and after == Kernel { ..before, keys: after.keys }
}

pub spec fn only_sets_echo(before: Kernel, is_on: Bool, after: Kernel) -> Bool {
  after == Kernel { ..before, is_echo_on: is_on }
}

spec fn should_hold(state: State, lock: Lock) -> Bool {
  match state {
    :stopped(_) | :ready(_) | :awaiting_keys(_) | :locking(_, none) => false
    :locking(call, some(awaited)) => lock < awaited and is_needed(call, lock)
    :working(call) => is_needed(call, lock)
  }
}

pub fn Kernel.new(programs: [Program], memory: Memory) -> Kernel {
  claim result.memory == memory and result.paper.is_empty() and result.clock == 0
  claim result.keys.unread().is_empty() and not result.is_echo_on
  claim result.tasks.size == programs.size and every id, task in result.tasks {
    task.program == programs[id] and task.state == :ready(Registers {})
  }

  tasks = programs.map(program => Task { program, state: :ready(Registers {}) })
  Kernel { tasks, locks: Locks.new(), memory, keys: KeyQueue.new() }
}

pub fn Kernel.type_keys(edit self, keys: [u8]) {
  claim only_adds_keys(old self, keys, self)

  @keys.add(keys)
}

// A read that's under way sees the change in its next turn, before it takes another key.
pub fn Kernel.set_echo(edit self, is_on: Bool) {
  claim only_sets_echo(old self, is_on, self)

  @is_echo_on = is_on
}

// Whether nothing can happen until the operator does something.
pub fn Kernel.is_idle(self) -> Bool {
  @tasks.all(task => {
    task.state is :stopped(_) or (task.state is :awaiting_keys(_) and not @keys.has_unread())
  })
}

pub fn Kernel.tick(edit self, edit events: List<Event>) {
  claim is_round(old self, @tasks.size, self) and @clock == old @clock + 1

  // Time does nothing to a stopped task.
  claim @tasks.size == old @tasks.size
  claim every id, task in old @tasks {
    @tasks[id].program == task.program
      and (task.state is not :stopped(_) or @tasks[id].state == task.state)
  }

  claim if @tasks.size == 1 { is_turn(old self, 0, self) }

  @clock += 1
  for id in 0..@tasks.size {
    invariant is_round(old self, id, self)

    @give_turn(id, edit events)
  }
}

// A call can trap, lock and work in a single turn. So if its locks are free, restarting it costs no
// time, and it makes progress even if it's stopped after every tick.
fn Kernel.give_turn(edit self, id: TaskId, edit events: List<Event>) {
  require id < @tasks.size
  claim is_turn(old self, id, self) and spares_others(old self, id, self)
  claim never panics

  @execute(id, edit events)
  @take_locks(id, edit events)
  @work(id, edit events)
}

fn Kernel.execute(edit self, id: TaskId, edit events: List<Event>) {
  require id < @tasks.size

  registers = match @tasks[id].state {
    :ready(current) => current
    :awaiting_keys(current) if @keys.has_unread() => current
    :locking(call, _) | :working(call)
        if call.is_outdated(@is_echo_on) and not call.is_out_of_keys(@keys) => {
      @retreat_to_restart(id, edit events)
    }
    else => return
  }

  @tasks[id].state = match @tasks[id].program.get(registers.pc) {
    some(:set(changes)) => :ready(Registers { ..registers, pc: registers.pc + 1 }.changed(changes))
    some(:count_down(target)) => :ready(counted_down(registers, target))
    some(:measure) => :ready(measured(registers))
    some(:call(service)) => trap(id, service, registers, @is_echo_on, edit events)
    some(:halt) | none => {
      events.push(Event { task: id, kind: :halted(registers) })
      :stopped(registers)
    }
  }
}

// A read needs other locks once the echo switch has changed. It can't just add the teletype's,
// which comes first, since a print may hold that and be waiting for one of the read's banks. So it
// lets go of them all, and this returns the registers for making the call afresh.
fn Kernel.retreat_to_restart(edit self, id: TaskId, edit events: List<Event>) -> Registers {
  require id < @tasks.size
  proved require @tasks[id].state is :locking(_, _) | :working(_)

  (:locking(call, _) | :working(call)) = @tasks[id].state else panic("the task is in a read")
  exit = exit_of(call, @locks.held_by(id), @paper, @keys)
  registers = exit.call.retreat()
  @locks.release(id)
  @tasks[id].state = :ready(registers)
  events.push(Event { task: id, kind: :outdated(exit) })
  registers
}

fn counted_down(registers: Registers, target: u16) -> Registers {
  require registers.pc < u16.max_value()

  if registers.acc > 1 {
    Registers { ..registers, pc: target, acc: registers.acc - 1 }
  } else {
    Registers { ..registers, pc: registers.pc + 1, acc: 0 }
  }
}

fn measured(registers: Registers) -> Registers {
  require registers.pc < u16.max_value()

  cnt = if registers.dst > registers.src { registers.dst - registers.src } else { 0 }
  Registers { ..registers, pc: registers.pc + 1, cnt }
}

// A fault is just another clean stop: the operator can mend the registers and resume the call.
fn trap(
  id: TaskId,
  service: Service,
  registers: Registers,
  is_echo_on: Bool,
  edit events: List<Event>,
) -> State {
  require registers.pc < u16.max_value()

  call = calls.enter(service, registers, is_echo_on) else {
    events.push(Event { task: id, kind: :faulted(service, registers) })
    return :stopped(registers)
  }

  events.push(Event { task: id, kind: :entered(service, registers) })
  :locking(call, none)
}

// A read never waits for a person inside the kernel. If there's no key, it retreats by itself.
fn Kernel.wait_for_keys(edit self, id: TaskId, edit events: List<Event>) {
  require id < @tasks.size
  proved require @tasks[id].state is :locking(spent, _) | :working(spent)
    and spent.is_out_of_keys(@keys)

  (:locking(call, _) | :working(call)) = @tasks[id].state else panic("the task is in a read")
  exit = exit_of(call, @locks.held_by(id), @paper, @keys)
  @locks.release(id)
  @tasks[id].state = :awaiting_keys(exit.call.retreat())
  events.push(Event { task: id, kind: :ran_out_of_keys(exit) })
}

fn exit_of(call: Call, released: LockSet, paper: [u8], keys: KeyQueue) -> Exit {
  Exit { call, released, paper_end: paper.size, keys_end: keys.read_count }
}

fn Kernel.take_locks(edit self, id: TaskId, edit events: List<Event>) {
  require id < @tasks.size

  :locking(call, awaited) = @tasks[id].state else return
  if call.is_out_of_keys(@keys) { return @wait_for_keys(id, edit events) }
  if awaited is some(lock) and @locks.owners[lock] is not none { return }

  if @locks.acquire(id, call) is some(busy) {
    owner = @locks.owners[busy] else panic("a busy lock has an owner")
    events.push(Event { task: id, kind: :blocked(busy, owner) })
    @tasks[id].state = :locking(call, busy)
  } else {
    events.push(Event { task: id, kind: :locked(@locks.held_by(id)) })
    @tasks[id].state = :working(call)
  }
}

fn Kernel.work(edit self, id: TaskId, edit events: List<Event>) {
  require id < @tasks.size

  if edit @tasks[id].state is :working(call) {
    if call.is_out_of_keys(@keys) { return @wait_for_keys(id, edit events) }
    call.work(edit @memory, edit @paper, edit @keys)
    if not call.is_finished() { return }

    exit = exit_of(call, @locks.held_by(id), @paper, @keys)
    @locks.release(id)
    @tasks[id].state = :ready(exit.call.leave())
    events.push(Event { task: id, kind: :returned(exit) })
  }
}

// Stops a task at once. If it was in a call, the call retreats, and this returns how it ended.
pub fn Kernel.stop(edit self, id: TaskId) -> Exit? {
  require id < @tasks.size
  claim @tasks[id].state == :stopped(apparent((old @tasks)[id].state))
  claim changes_only_task(old self, id, self)
  claim never panics

  // The transcript is told of every retreat, and of just the locks that it freed.
  claim match (old @tasks)[id].state {
    :stopped(_) | :ready(_) | :awaiting_keys(_) => result is none
    :locking(call, _) | :working(call) => result is some(exit)
      and exit.call == call
      and exit.paper_end == @paper.size
      and exit.keys_end == @keys.read_count
      and every lock in 0..lock_count { exit.released[lock] == ((old @locks).owners[lock] == id) }
  }

  match @tasks[id].state {
    :stopped(registers) | :ready(registers) | :awaiting_keys(registers) => {
      @tasks[id].state = :stopped(registers)
      none
    }
    :locking(call, _) | :working(call) => {
      exit = exit_of(call, @locks.held_by(id), @paper, @keys)
      @locks.release(id)
      @tasks[id].state = :stopped(exit.call.retreat())
      exit
    }
  }
}

// Only a stopped task has registers to show.
pub fn Kernel.registers(self, id: TaskId) -> Registers? {
  require id < @tasks.size
  claim (result is not none) == (@tasks[id].state is :stopped(_))
  claim if result is some(shown) { shown == apparent(@tasks[id].state) }

  if @tasks[id].state is :stopped(registers) { registers } else { none }
}

pub fn Kernel.alter(edit self, id: TaskId, changes: Changes) {
  require id < @tasks.size, @tasks[id].state is :stopped(_)
  claim @tasks[id].state == :stopped(apparent((old @tasks)[id].state).changed(changes))
  claim changes_only_task(old self, id, self)
  claim never panics

  if edit @tasks[id].state is :stopped(registers) { registers = registers.changed(changes) }
}

// There's no call to pick up again. The task just runs the instruction at pc.
pub fn Kernel.resume(edit self, id: TaskId) {
  require id < @tasks.size
  claim @tasks[id].state is not :stopped(_)
  claim apparent(@tasks[id].state) == apparent((old @tasks)[id].state)
  claim changes_only_task(old self, id, self)
  claim never panics

  // It takes no lock for a stopped task, and makes no running call retreat.
  claim if (old @tasks)[id].state is :stopped(registers) {
    @tasks[id].state == :ready(registers)
  } else {
    self == old self
  }

  if @tasks[id].state is :stopped(registers) { @tasks[id].state = :ready(registers) }
}

// Two calls never work on the same bank, or both on the teletype or the keyboard.
pub proof fn working_calls_share_nothing(
  kernel: Kernel,
  a: TaskId,
  b: TaskId,
  here: Size,
  there: Size,
) {
  require a < kernel.tasks.size, b < kernel.tasks.size, a != b

  claim if kernel.tasks[a].state is :working(first) and kernel.tasks[b].state is :working(second) {
    not clash(work_of(first), here, work_of(second), there)
  }
}

// A short call traps, works and returns in one turn, so the lemma above never sees it working. This
// covers those too: no call gets on in a bank that another is working in, or at its device.
pub proof fn a_turn_keeps_clear_of_working_calls(
  before: Kernel,
  id: TaskId,
  after: Kernel,
  other: TaskId,
  here: Size,
  there: Size,
) {
  require is_turn(before, id, after), other < before.tasks.size, other != id

  spec start = apparent(before.tasks[id].state)
  claim if before.tasks[other].state is :working(call)
      and before.tasks[id].program.get(start.pc) is some(:call(service))
      and clash(
        Work { service, start, is_echo_on: before.is_echo_on },
        here,
        work_of(call),
        there,
      ) {
    has_same_data(before, after) and apparent(after.tasks[id].state) == start
  }
}

// A call, with the registers and the echo switch that it's made with.
spec data Work { service: Service, start: Registers, is_echo_on: Bool }

spec fn work_of(call: Call) -> Work {
  Work { service: call.service, start: call.caller, is_echo_on: call.is_echoing }
}

// Whether two calls both type or both read, or one touches `here` and the other `there`, in the
// same bank.
spec fn clash(first: Work, here: Size, second: Work, there: Size) -> Bool {
  (types(first) and types(second))
    or (reads(first) and reads(second))
    or (touches(first, here) and touches(second, there) and here / 4096 == there / 4096)
}

spec fn types(work: Work) -> Bool {
  (work.service is :print_text and work.start.cnt > 0) or (reads(work) and work.is_echo_on)
}

spec fn reads(work: Work) -> Bool { work.service is :read_keys and work.start.cnt > 0 }

spec fn touches(work: Work, address: Int) -> Bool {
  (has_source(work.service) and 0 <= address - work.start.src < work.start.cnt)
    or (has_destination(work.service) and 0 <= address - work.start.dst < work.start.cnt)
}

// A task that holds a lock is working, or is waiting for a higher one. So waits can't form a ring.
pub proof fn waits_only_go_upward(kernel: Kernel, lock: Lock) {
  claim if kernel.locks.owners[lock] is some(id) {
    state = kernel.tasks[id].state
    state is :working(_) or (state is :locking(_, some(awaited)) and awaited > lock)
  }
}
