// Compares the kernel with the plain machine.
import ./commands { Command }
import ./drawn { Piece, Step, commands_of, longest_run, patterned_memory, program_of }
import ./kernel { Event, Kernel }
import ./machine { Program, TaskId }
import ./plain { PlainMachine, PlainTask }

type Pair { real: Kernel, plain: PlainMachine }

fn Pair.new(programs: [Program]) -> Pair {
  memory = patterned_memory()
  tasks = programs.map(program => PlainTask { program })
  Pair { real: Kernel.new(programs, memory), plain: PlainMachine { tasks, memory } }
}

fn Pair.run(edit self, ticks: Int) {
  var events = List<Event>()
  for _ in 0..ticks {
    @real.tick(edit events)
    @plain.tick()
    @expect_agreement()
  }
}

fn Pair.stop(edit self, id: TaskId) {
  _ = @real.stop(id)
  @plain.stop(id)
  @expect_agreement()
}

fn Pair.resume(edit self, id: TaskId) {
  @real.resume(id)
  @plain.tasks[id].is_stopped = false
}

fn Pair.set_echo(edit self, is_on: Bool) {
  @real.set_echo(is_on)
  @plain.is_echo_on = is_on
  @expect_agreement()
}

// Unlike the real commands, `show` and `set` resume even a task that was stopped. That keeps more
// calls going.
fn Pair.obey(edit self, command: Command) {
  match command {
    :run(ticks) => @run(ticks else longest_run)
    :stop(id) => @stop(id)
    :resume(id) => @resume(id)
    :show(id) => {
      @stop(id)
      @resume(id)
    }
    :set(id, changes) => {
      @stop(id)
      @real.alter(id, changes)
      @plain.alter(id, changes)
      @resume(id)
    }
    :type_keys(keys) => {
      @real.type_keys(keys)
      @plain.keys.extend(keys)
    }
    :set_echo(is_on) => @set_echo(is_on)
    :dump(_) | :keys | :locks | :paper => {}
  }

  expect @real.memory == @plain.memory
}

fn Pair.expect_agreement(self) {
  expect @real.paper == @plain.paper and @real.keys.unread() == @plain.keys
  for id, task in @plain.tasks {
    expect @real.registers(id) == if task.is_stopped { task.registers } else { none }
    expect (@real.tasks[id].state is :awaiting_keys(_)) == task.waits_for_keys
    for lock, owner in @real.locks.owners { expect (owner == id) == task.held.has(lock) }
  }
}

test "three tasks and an operator agree with the plain machine" (
  pieces: [List<Piece>; 3],
  is_echo_on: Bool,
  steps: List<Step>,
) {
  var pair = Pair.new(pieces.map(each_task => program_of(each_task)))
  pair.set_echo(is_echo_on)
  for command in steps.flat_map(commands_of) { pair.obey(command) }
  pair.run(60)
  for id in 0..3 { pair.stop(id) }
  expect pair.real.memory == pair.plain.memory
}
