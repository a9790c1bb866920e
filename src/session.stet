// Carries out the operator's commands on a kernel, and writes the transcript.
import ./assembler { Setup }
import ./commands { Command }
import ./kernel {
  Event, Kernel, apparent, changes_only_task, is_round, only_adds_keys, only_sets_echo,
}
import ./machine { Changes, Registers, TaskId }
import ./transcript { Transcript, register_text }

pub type Session { kernel: Kernel, transcript: Transcript, print_size: Size = batch_print_size }

// A run may never end, so after this many bytes or turns it prints what it has, and looks at the
// break key. Looking after every tick would make it many times slower.
pub const batch_print_size = 1 << 16
pub const terminal_print_size = 1 << 10  // A terminal may be slow, and Ctrl-C waits for it.
const print_interval = 1 << 14

// How the operator breaks into a run.
pub port BreakKey {
  // Says whether it has been pressed since the last look, and if so whether that showed as ^C.
  look() within forever -> untouched | pressed(is_shown: Bool)
}

type NoBreakKey {}

NoBreakKey is BreakKey {
  fn look(self) -> BreakKey.look { :untouched }
}

default BreakKey = NoBreakKey {}

spec fn is_interrupted() -> Bool { BreakKey.look returned :pressed(_) }

// What a command does to the kernel.
spec fn is_obeyed(before: Kernel, command: Command, may_end_early: Bool, after: Kernel) -> Bool {
  match command {
    :run(limit) => {
      ticks = after.clock - before.clock
      is_run(before, ticks, after)
        and (ticks == limit or is_at_rest(after) or may_end_early)
        and if limit is some(most) and most >= 0 { ticks <= most }
    }
    :stop(id) => is_handled(before, id, Changes {}, after) and is_stopped(after, id)
    :resume(id) => {
      is_handled(before, id, Changes {}, after)
        and not is_stopped(after, id)
        and (is_stopped(before, id) or after == before)
    }
    :show(id) => is_visited(before, id, Changes {}, after)
    :set(id, changes) => is_visited(before, id, changes, after)
    :type_keys(keys) => only_adds_keys(before, keys, after)
    :set_echo(is_on) => only_sets_echo(before, is_on, after)
    :dump(_) | :keys | :locks | :paper => after == before
  }
}

// Whether just that many ticks have passed, and the machine wasn't at rest before any of them.
spec fn is_run(before: Kernel, ticks: Int, after: Kernel) -> Bool {
  if ticks <= 0 { return after == before }

  any middle: Kernel {
    is_run(before, ticks - 1, middle)
      and not is_at_rest(middle)
      and is_round(middle, middle.tasks.size, after)
  }
}

// Whether one task's registers have just these changes, and all but that task is as it was.
spec fn is_handled(before: Kernel, id: TaskId, changes: Changes, after: Kernel) -> Bool {
  id < before.tasks.size
    and changes_only_task(before, id, after)
    and apparent(after.tasks[id].state) == apparent(before.tasks[id].state).changed(changes)
}

// Whether it's also running just if it was before, and is in no call and no wait for keys.
spec fn is_visited(before: Kernel, id: TaskId, changes: Changes, after: Kernel) -> Bool {
  is_handled(before, id, changes, after)
    and is_stopped(after, id) == is_stopped(before, id)
    and after.tasks[id].state is :stopped(_) | :ready(_)
}

spec fn is_stopped(kernel: Kernel, id: TaskId) -> Bool {
  id < kernel.tasks.size and kernel.tasks[id].state is :stopped(_)
}

// Whether no task is running, or no key is unread and every running task is waiting for keys.
spec fn is_at_rest(kernel: Kernel) -> Bool {
  (every task in kernel.tasks { task.state is :stopped(_) })
    or (kernel.keys.unread().is_empty()
      and every task in kernel.tasks { task.state is :stopped(_) | :awaiting_keys(_) })
}

pub fn Session.new(setup: Setup, print_size: Size = batch_print_size) -> Session {
  claim result.kernel.memory == setup.memory
  claim result.kernel.tasks.size == setup.tasks.size
    and every id, task in result.kernel.tasks { task.program == setup.tasks[id].program }

  Session {
    kernel: Kernel.new(setup.tasks.map(task => task.program), setup.memory),
    transcript: Transcript.new(setup.tasks.map(task => task.name)),
    print_size,
  }
}

// Puts a command in the transcript, as if it had been entered at the prompt.
pub fn Session.quote_command(edit self, words: Str) { @transcript.pending.add("* {words}\n") }

pub fn Session.obey<E>(edit self, command: Command, print: fn(Str) fails E) {
  claim if succeeds { is_obeyed(old @kernel, command, is_interrupted(), @kernel) }

  match command {
    :run(ticks) => @run(ticks, print)
    :stop(id) => {
      @stop(id)
      @describe(id, "is stopped at")
    }
    :resume(id) => @resume(id)
    :show(id) => @visit(id, none)
    :set(id, changes) => @visit(id, changes)
    :type_keys(keys) => @kernel.type_keys(keys)
    :set_echo(is_on) => @kernel.set_echo(is_on)
    :dump(block) => {
      @transcript.show_memory(block.address, @kernel.memory[block.address..][..block.size])
    }
    :keys => @transcript.show_keys(@kernel)
    :locks => @transcript.show_locks(@kernel)
    :paper => @transcript.show_paper(@kernel)
  }

  @print_pending(print)
}

fn Session.print_pending<E>(edit self, print: fn(Str) fails E) {
  if not @transcript.pending.is_empty() { print(@transcript.pending) }
  @transcript.pending.clear()
}

fn Session.run<E>(edit self, ticks: Int?, print: fn(Str) fails E) {
  claim if succeeds {
    is_obeyed(old @kernel, :run(ticks), is_interrupted(), @kernel)
  }

  // No tick starts once the break key has been found pressed.
  claim before Kernel.tick(_, _) { not is_interrupted() }

  var events = List<Event>(), elapsed = 0, turns = 0
  while not @kernel.is_idle() {
    // Nothing but ticks has touched the kernel.
    invariant is_run(old @kernel, elapsed, @kernel)
    invariant if ticks is some(most) and most >= 0 { elapsed <= most }

    if elapsed == ticks { return }
    @kernel.tick(edit events)
    elapsed += 1
    for event in events { @transcript.report(@kernel, event) }
    events.clear()

    turns += @kernel.tasks.size
    if @transcript.pending.size >= @print_size or turns >= print_interval {
      turns = 0
      @print_pending(print)
      if BreakKey.look() is :pressed(is_shown) {
        if is_shown { @transcript.pending.add("\n") }
        return @transcript.announce(@kernel, "run is interrupted")
      }
    }
  }

  if @kernel.tasks.all(task => task.state is :stopped(_)) {
    @transcript.announce(@kernel, "no task is running")
  } else {
    @transcript.announce(@kernel, "every running task is waiting for keys")
  }
}

fn Session.stop(edit self, id: TaskId) {
  if @kernel.stop(id) is some(exit) {
    @transcript.report_retreat(@kernel, id, exit, @registers(id))
  }
}

fn Session.resume(edit self, id: TaskId) {
  if @kernel.registers(id) is some(registers) {
    @kernel.resume(id)
    @transcript.say(@kernel, id, "resumes at pc={registers.pc}")
  } else {
    @transcript.say(@kernel, id, "is already running")
  }
}

// Shows a task's registers, after any changes. A running task is stopped for just that long.
fn Session.visit(edit self, id: TaskId, changes: Changes?) {
  was_running = @kernel.registers(id) is none
  @stop(id)
  if changes is some(new_values) { @kernel.alter(id, new_values) }
  @describe(id, if changes is none { "has" } else { "now has" })
  if was_running { @resume(id) }
}

fn Session.describe(edit self, id: TaskId, verb: Str) {
  @transcript.say(@kernel, id, "{verb} {register_text(@registers(id))}")
}

fn Session.registers(self, id: TaskId) -> Registers {
  @kernel.registers(id) else panic("the task has just been stopped")
}
