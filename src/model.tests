// Compares the kernel with the plain machine.
import ./drawn { Count, Piece, Place, Press, Small, Who, keys_of, patterned_memory, program_of }
import ./kernel { Event, Kernel }
import ./machine { Changes, Program }
import ./plain { PlainMachine, PlainTask }

type Step =
  | run(Small)
  | stop(Who)
  | resume(Who)
  | type_keys(List<Press>)
  | set_echo(Bool)
  | pester(Who, ticks: Small)
  | alter(Who, pc: Small?, src: Place?, dst: Place?, cnt: Count?)

type Pair { real: Kernel, plain: PlainMachine }

fn Pair.new(programs: [Program]) -> Pair {
  memory = patterned_memory()
  tasks = programs.map(program => PlainTask { program })
  Pair { real: Kernel.new(programs, memory), plain: PlainMachine { tasks, memory } }
}

fn Pair.run(edit self, ticks: Int) {
  var events = List<Event>()
  for _ in 0..ticks {
    @real.tick(edit events)
    @plain.tick()
    @expect_agreement()
  }
}

fn Pair.stop(edit self, id: Who) {
  _ = @real.stop(id)
  @plain.stop(id)
  @expect_agreement()
}

fn Pair.resume(edit self, id: Who) {
  @real.resume(id)
  @plain.tasks[id].is_stopped = false
}

fn Pair.set_echo(edit self, is_on: Bool) {
  @real.set_echo(is_on)
  @plain.is_echo_on = is_on
  @expect_agreement()
}

fn Pair.expect_agreement(self) {
  expect @real.paper == @plain.paper and @real.keys.unread() == @plain.keys
  for id, task in @plain.tasks {
    expect @real.registers(id) == if task.is_stopped { task.registers } else { none }
    expect (@real.tasks[id].state is :awaiting_keys(_)) == task.waits_for_keys
    for lock, owner in @real.locks.owners { expect (owner == id) == task.held.has(lock) }
  }
}

test "three tasks and an operator agree with the plain machine" (
  pieces: [List<Piece>; 3],
  is_echo_on: Bool,
  steps: List<Step>,
) {
  var pair = Pair.new(pieces.map(each_task => program_of(each_task)))
  pair.set_echo(is_echo_on)
  for step in steps {
    match step {
      :run(ticks) => pair.run(ticks)
      :stop(id) => pair.stop(id)
      :resume(id) => pair.resume(id)
      :type_keys(presses) => {
        pair.real.type_keys(keys_of(presses))
        pair.plain.keys.extend(keys_of(presses))
      }
      :set_echo(is_on) => pair.set_echo(is_on)
      :pester(id, ticks) => for _ in 0..ticks {
        pair.run(1)
        pair.stop(id)
        pair.resume(id)
      }
      :alter(id, pc, src, dst, cnt) => {
        changes = Changes { pc, src: src?.address, dst: dst?.address, cnt }
        pair.stop(id)
        pair.real.alter(id, changes)
        pair.plain.alter(id, changes)
        pair.resume(id)
      }
    }

    expect pair.real.memory == pair.plain.memory
  }

  pair.run(60)
  for id in 0..3 { pair.stop(id) }
  expect pair.real.memory == pair.plain.memory
}
