// The kernel, which gives each task one turn in every tick of the clock. The words that its claims
// use, such as `is_turn`, are defined in src/kernel_spec.
part kernel_spec

import ./calls { Call }
import ./key_queue { KeyQueue }
import ./locks { Lock, LockSet, Locks, is_needed, lock_count }
import ./machine { Changes, Memory, Program, Registers, Service, TaskId }
import ./meaning {
  burst, echoed, echoes, ends_line, fits, keys_taken, lacks_key, memory_after, needs, printed,
  shows_remainder, stepped,
}

pub type State =
  | stopped(Registers)
  | ready(Registers)          // between instructions
  | awaiting_keys(Registers)  // between instructions too, with pc at a read
  | locking(Call, Lock?)      // with the lock that it found busy, if it has tried yet
  | working(Call)

pub data Task { program: Program, state: State }

// What the kernel has to tell the transcript.
pub data Event { task: TaskId, kind: EventKind }

pub type EventKind =
  | entered(Service, Registers)
  | blocked(Lock, owner: TaskId)
  | locked(LockSet)
  | returned(Exit)
  | ran_out_of_keys(Exit)
  | outdated(Exit)
  | faulted(Service, Registers)
  | halted(Registers)

// How a call ended. What it printed is the last `call.done` bytes before `paper_end`, and what a
// read got is the last that were typed before `keys_end`.
pub data Exit { call: Call, released: LockSet, paper_end: Size, keys_end: Size }

// Why a task leaves a call. It returns if the call is finished, and otherwise it retreats.
type Reason = finished | stopped | out_of_keys | echo_switched

pub type Kernel {
  pub readonly tasks: List<Task>,
  pub readonly locks: Locks,
  pub readonly memory: Memory,
  pub readonly keys: KeyQueue,
  pub readonly paper: List<u8> = [],  // all that has been printed or echoed
  pub readonly is_echo_on: Bool = false,
  pub readonly clock: Size = 0,
}
  // A stopped task never holds a lock.
  claim every owner in @locks.owners {
    if owner is some(id) { id < @tasks.size and @tasks[id].state is not :stopped(_) }
  }

  // Nor does one that's waiting for keys.
  claim every owner in @locks.owners {
    if owner is some(id) and id < @tasks.size { @tasks[id].state is not :awaiting_keys(_) }
  }

  // Each task has just the locks that its state calls for.
  claim every id, task in @tasks {
    every lock in 0..lock_count { (@locks.owners[lock] == id) == should_hold(task.state, lock) }
  }

  // A retreat leads back to the instruction that made the call.
  claim every task in @tasks {
    if task.state is :locking(call, _) | :working(call) {
      task.program.get(call.caller.pc - 1) == :call(call.service)
    }
  }

  // Only a task that's at a valid read, with room for a key, waits for keys.
  claim every task in @tasks {
    if task.state is :awaiting_keys(registers) {
      task.program.get(registers.pc) == :call(:read_keys)
        and fits(:read_keys, registers)
        and registers.cnt > 0
    }
  }

  // A call does nothing until it has its locks, and only waits for one that it needs.
  claim every task in @tasks {
    if task.state is :locking(call, awaited) {
      call.done == 0 and if awaited is some(lock) { is_needed(call, lock) }
    }
  }

  // A call returns in the turn that moves its last unit.
  claim every task in @tasks {
    if task.state is :working(call) { call.done == 0 or not call.is_finished() }
  }

pub fn Kernel.new(programs: [Program], memory: Memory) -> Kernel {
  claim result.memory == memory and result.paper.is_empty() and result.clock == 0
  claim result.keys.unread().is_empty() and not result.is_echo_on
  claim result.tasks.size == programs.size and every id, task in result.tasks {
    task.program == programs[id] and task.state == :ready(Registers {})
  }

  tasks = programs.map(program => Task { program, state: :ready(Registers {}) })
  Kernel { tasks, locks: Locks.new(), memory, keys: KeyQueue.new() }
}

pub fn Kernel.type_keys(edit self, keys: [u8]) {
  claim only_adds_keys(old self, keys, self)

  @keys.add(keys)
}

// A read that's under way sees the change in its next turn, before it takes another key.
pub fn Kernel.set_echo(edit self, is_on: Bool) {
  claim only_sets_echo(old self, is_on, self)

  @is_echo_on = is_on
}

// Whether nothing can happen until the operator does something.
pub fn Kernel.is_idle(self) -> Bool {
  @tasks.all(task => {
    task.state is :stopped(_) or (task.state is :awaiting_keys(_) and not @keys.has_unread())
  })
}

pub fn Kernel.tick(edit self, edit events: List<Event>) {
  claim is_round(old self, @tasks.size, self) and @clock == old @clock + 1

  // Time does nothing to a stopped task.
  claim @tasks.size == old @tasks.size
  claim every id, task in old @tasks {
    @tasks[id].program == task.program
      and (task.state is not :stopped(_) or @tasks[id].state == task.state)
  }

  @clock += 1
  for id in 0..@tasks.size {
    invariant is_round(old self, id, self)

    @give_turn(id, edit events)
  }
}

// A call can trap, lock and work in a single turn. So if its locks are free, restarting it costs no
// time, and it makes progress even if it's stopped after every tick. Without `inline`, a turn
// that's spent waiting for a lock takes about a tenth longer.
inline fn Kernel.give_turn(edit self, id: TaskId, edit events: List<Event>) {
  require id < @tasks.size
  claim is_turn(old self, id, self) and spares_others(old self, id, self)
  claim never panics

  match @tasks[id].state {
    :stopped(_) => return
    :awaiting_keys(_) if not @keys.has_unread() => return
    :ready(_) | :awaiting_keys(_) => @execute(id, edit events)
    :locking(call, _) | :working(call) => if @needs_restart(call) { @restart_read(id, edit events) }
  }

  spec middle = self
  @take_locks(id, edit events)
  @work(id, edit events)

  // A call goes on the same way however it got here, so the prover needn't follow each way in.
  prove if middle.tasks[id].state is :locking(_, _) | :working(_) { is_turn(middle, id, self) }
}

// This is the only way out of a call. The locks, the registers and the state all change in one
// step, so nobody can see a task that's partly out. It can't take the whole Kernel, whose claims
// don't hold between a call's last unit and its return.
fn Task.leave_call(
  edit self,
  id: TaskId,
  reason: Reason,
  edit locks: Locks,
  paper: [u8],
  keys: KeyQueue,
) -> Exit {
  proved require @state is :locking(_, _) | :working(_)

  (:locking(call, _) | :working(call)) = @state else panic("the task is in a call")
  exit = Exit {
    call,
    released: locks.held_by(id),
    paper_end: paper.size,
    keys_end: keys.read_count,
  }

  locks.release(id)
  @state = match reason {
    :finished => :ready(exit.call.leave())
    :stopped => :stopped(exit.call.retreat())
    :out_of_keys => :awaiting_keys(exit.call.retreat())
    :echo_switched => :ready(exit.call.retreat())
  }

  exit
}

// A read needs other locks once the echo switch has changed, unless it's about to wait for keys.
fn Kernel.needs_restart(self, call: Call) -> Bool {
  call.is_outdated(@is_echo_on) and not call.is_out_of_keys(@keys)
}

// The read can't just add the teletype's lock, which comes first, since a print may hold that and
// be waiting for one of the read's banks. So it lets go of them all, and makes its call afresh.
fn Kernel.restart_read(edit self, id: TaskId, edit events: List<Event>) {
  require id < @tasks.size
  proved require @tasks[id].state is :locking(call, _) | :working(call) and @needs_restart(call)

  exit = @tasks[id].leave_call(id, :echo_switched, edit @locks, @paper, @keys)
  events.push(Event { task: id, kind: :outdated(exit) })
  @tasks[id].state = trap(id, :read_keys, exit.call.retreat(), @is_echo_on, edit events)
}

fn Kernel.execute(edit self, id: TaskId, edit events: List<Event>) {
  require id < @tasks.size

  (:ready(registers) | :awaiting_keys(registers)) = @tasks[id].state else return
  @tasks[id].state = match @tasks[id].program.get(registers.pc) {
    some(:set(changes)) => :ready(Registers { ..registers, pc: registers.pc + 1 }.changed(changes))
    some(:count_down(target)) => :ready(counted_down(registers, target))
    some(:measure) => :ready(measured(registers))
    some(:call(service)) => trap(id, service, registers, @is_echo_on, edit events)
    some(:halt) | none => {
      events.push(Event { task: id, kind: :halted(registers) })
      :stopped(registers)
    }
  }
}

fn counted_down(registers: Registers, target: u16) -> Registers {
  require registers.pc < u16.max_value()

  if registers.acc > 1 {
    Registers { ..registers, pc: target, acc: registers.acc - 1 }
  } else {
    Registers { ..registers, pc: registers.pc + 1, acc: 0 }
  }
}

fn measured(registers: Registers) -> Registers {
  require registers.pc < u16.max_value()

  cnt = if registers.dst > registers.src { registers.dst - registers.src } else { 0 }
  Registers { ..registers, pc: registers.pc + 1, cnt }
}

// A fault is just another clean stop: the operator can mend the registers and resume the call.
fn trap(
  id: TaskId,
  service: Service,
  registers: Registers,
  is_echo_on: Bool,
  edit events: List<Event>,
) -> State {
  require registers.pc < u16.max_value()

  call = calls.enter(service, registers, is_echo_on) else {
    events.push(Event { task: id, kind: :faulted(service, registers) })
    return :stopped(registers)
  }

  events.push(Event { task: id, kind: :entered(service, registers) })
  :locking(call, none)
}

// A read never waits for a person inside the kernel. If there's no key, it retreats by itself.
fn Kernel.wait_for_keys(edit self, id: TaskId, edit events: List<Event>) {
  require id < @tasks.size
  proved require @tasks[id].state is :locking(spent, _) | :working(spent)
    and spent.is_out_of_keys(@keys)

  exit = @tasks[id].leave_call(id, :out_of_keys, edit @locks, @paper, @keys)
  events.push(Event { task: id, kind: :ran_out_of_keys(exit) })
}

fn Kernel.take_locks(edit self, id: TaskId, edit events: List<Event>) {
  require id < @tasks.size

  :locking(call, awaited) = @tasks[id].state else return
  if call.is_out_of_keys(@keys) { return @wait_for_keys(id, edit events) }
  if awaited is some(lock) and @locks.owners[lock] is not none { return }

  if @locks.acquire(id, call) is some(busy) {
    owner = @locks.owners[busy] else panic("a busy lock has an owner")
    events.push(Event { task: id, kind: :blocked(busy, owner) })
    @tasks[id].state = :locking(call, busy)
  } else {
    events.push(Event { task: id, kind: :locked(@locks.held_by(id)) })
    @tasks[id].state = :working(call)
  }
}

fn Kernel.work(edit self, id: TaskId, edit events: List<Event>) {
  require id < @tasks.size

  if edit @tasks[id].state is :working(call) {
    if call.is_out_of_keys(@keys) { return @wait_for_keys(id, edit events) }
    call.work(edit @memory, edit @paper, edit @keys)
    if not call.is_finished() { return }

    exit = @tasks[id].leave_call(id, :finished, edit @locks, @paper, @keys)
    events.push(Event { task: id, kind: :returned(exit) })
  }
}

// Stops a task at once. If it was in a call, the call retreats, and this returns how it ended.
pub fn Kernel.stop(edit self, id: TaskId) -> Exit? {
  require id < @tasks.size
  claim @tasks[id].state == :stopped(apparent((old @tasks)[id].state))
  claim changes_only_task(old self, id, self)
  claim never panics

  // The transcript is told of every retreat, and of just the locks that it freed.
  claim match (old @tasks)[id].state {
    :stopped(_) | :ready(_) | :awaiting_keys(_) => result is none
    :locking(call, _) | :working(call) => result is some(exit)
      and exit.call == call
      and exit.paper_end == @paper.size
      and exit.keys_end == @keys.read_count
      and every lock in 0..lock_count { exit.released[lock] == ((old @locks).owners[lock] == id) }
  }

  match @tasks[id].state {
    :stopped(registers) | :ready(registers) | :awaiting_keys(registers) => {
      @tasks[id].state = :stopped(registers)
      none
    }
    :locking(_, _) | :working(_) => @tasks[id].leave_call(id, :stopped, edit @locks, @paper, @keys)
  }
}

// Only a stopped task has registers to show.
pub fn Kernel.registers(self, id: TaskId) -> Registers? {
  require id < @tasks.size
  claim (result is not none) == (@tasks[id].state is :stopped(_))
  claim if result is some(shown) { shown == apparent(@tasks[id].state) }

  if @tasks[id].state is :stopped(registers) { registers } else { none }
}

pub fn Kernel.alter(edit self, id: TaskId, changes: Changes) {
  require id < @tasks.size, @tasks[id].state is :stopped(_)
  claim @tasks[id].state == :stopped(apparent((old @tasks)[id].state).changed(changes))
  claim changes_only_task(old self, id, self)
  claim never panics

  if edit @tasks[id].state is :stopped(registers) { registers = registers.changed(changes) }
}

// There's no call to pick up again. The task just runs the instruction at pc.
pub fn Kernel.resume(edit self, id: TaskId) {
  require id < @tasks.size
  claim @tasks[id].state is not :stopped(_)
  claim apparent(@tasks[id].state) == apparent((old @tasks)[id].state)
  claim changes_only_task(old self, id, self)
  claim never panics

  // It takes no lock for a stopped task, and makes no running call retreat.
  claim if (old @tasks)[id].state is :stopped(registers) {
    @tasks[id].state == :ready(registers)
  } else {
    self == old self
  }

  if @tasks[id].state is :stopped(registers) { @tasks[id].state = :ready(registers) }
}
