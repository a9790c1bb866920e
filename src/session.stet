// Carries out the operator's commands on a kernel, and writes the transcript.
import ./assembler { Setup }
import ./commands { Command }
import ./kernel { Event, Kernel }
import ./machine { Changes, Registers, TaskId }
import ./transcript { Transcript, register_text }

pub type Session { kernel: Kernel, transcript: Transcript }

// A run may never end, so it prints what it has whenever either of these is reached.
const print_size = 1 << 16
const print_interval = 1 << 12

pub fn Session.new(setup: Setup) -> Session {
  Session {
    kernel: Kernel.new(setup.tasks.map(task => task.program), setup.memory),
    transcript: Transcript.new(setup.tasks.map(task => task.name)),
  }
}

pub fn Session.echo(edit self, words: Str) { @transcript.pending.add("* {words}\n") }

pub fn Session.obey<E>(edit self, command: Command, print: fn(Str) fails E) {
  match command {
    :run(ticks) => @run(ticks, print)
    :stop(id) => {
      @stop(id)
      @describe(id, "is stopped at")
    }
    :resume(id) => @resume(id)
    :show(id) => @visit(id, none)
    :set(id, changes) => @visit(id, changes)
    :dump(block) => {
      @transcript.show_memory(block.address, @kernel.memory[block.address..][..block.size])
    }
    :locks => @transcript.show_locks(@kernel)
    :paper => @transcript.show_paper(@kernel)
  }

  @flush(print)
}

fn Session.flush<E>(edit self, print: fn(Str) fails E) {
  if not @transcript.pending.is_empty() { print(@transcript.pending) }
  @transcript.pending.clear()
}

fn Session.run<E>(edit self, ticks: Int?, print: fn(Str) fails E) {
  var events = List<Event>(), elapsed = 0
  while not @kernel.is_idle() {
    if elapsed == ticks { return }
    @kernel.tick(edit events)
    elapsed += 1
    for event in events { @transcript.report(@kernel, event) }
    events.clear()
    if @transcript.pending.size >= print_size or elapsed % print_interval == 0 { @flush(print) }
  }

  @transcript.announce(@kernel, "no task is running")
}

fn Session.stop(edit self, id: TaskId) {
  if @kernel.stop(id) is some(exit) {
    @transcript.report_retreat(@kernel, id, exit, @registers(id))
  }
}

fn Session.resume(edit self, id: TaskId) {
  if @kernel.registers(id) is some(registers) {
    @kernel.resume(id)
    @transcript.say(@kernel, id, "resumes at pc={registers.pc}")
  } else {
    @transcript.say(@kernel, id, "is already running")
  }
}

// Shows a task's registers, after any changes. A running task is stopped for just that long.
fn Session.visit(edit self, id: TaskId, changes: Changes?) {
  was_running = @kernel.registers(id) is none
  @stop(id)
  if changes is some(new_values) { @kernel.alter(id, new_values) }
  @describe(id, if changes is none { "has" } else { "now has" })
  if was_running { @resume(id) }
}

fn Session.describe(edit self, id: TaskId, verb: Str) {
  @transcript.say(@kernel, id, "{verb} {register_text(@registers(id))}")
}

fn Session.registers(self, id: TaskId) -> Registers {
  @kernel.registers(id) else panic("the task has just been stopped")
}
