// The work of calls, a byte at a time, so that a claim can say which bytes were moved and how
// often. None of this runs.
import ./machine { Program, Registers, Service, TaskId }
import ./meaning { burst, fits, memory_after, shows_remainder, stepped, typed }

// One byte that a task copies or types, or one tick that it sleeps.
pub spec data Move { task: Int, service: Service, src: Int, dst: Int }

pub spec data Media { memory: [u8], paper: [u8] }

// Memory and paper after each of these moves has been made once, in order.
pub spec fn replayed(first: Media, moves: [Move]) -> Media {
  claim result.memory.size == first.memory.size

  move = moves.last() else return first
  before = replayed(first, moves[..moves.size - 1])
  byte = before.memory.get(move.src) else return before
  match move.service {
    :copy_block if 0 <= move.dst < before.memory.size => {
      Media { ..before, memory: before.memory.with_item_at(move.dst, byte) }
    }
    :print_text => Media { ..before, paper: before.paper + [byte] }
    :copy_block | :read_keys | :sleep => before
  }
}

// The first `count` moves of a call that's made with these registers: one for each byte, lowest
// first.
pub spec fn first_moves(task: TaskId, service: Service, start: Registers, count: Int) -> [Move] {
  claim result.size == max(count, 0)
  claim every move in result { move.task == task }

  if count <= 0 { return [] }
  offset = count - 1
  src = start.src + (if service is :sleep { 0 } else { offset })
  dst = start.dst + (if service is :copy_block { offset } else { 0 })
  first_moves(task, service, start, offset) + [Move { task, service, src, dst }]
}

// The moves of a turn that isn't spent waiting.
pub spec fn moves_in_step(task: TaskId, program: Program, start: Registers) -> [Move] {
  if program.get(start.pc) is some(:call(service)) and fits(service, start) {
    first_moves(task, service, start, burst(service, start))
  } else {
    []
  }
}

// A task's registers after some turns on a machine with no operator and no other task.
pub spec fn registers_alone(program: Program, start: Registers, turns: Int) -> Registers {
  if turns <= 0 { start } else { stepped(program, registers_alone(program, start, turns - 1)) }
}

// All that it moves in those turns.
pub spec fn moves_alone(task: TaskId, program: Program, start: Registers, turns: Int) -> [Move] {
  if turns <= 0 { return [] }
  moves_alone(task, program, start, turns - 1)
    + moves_in_step(task, program, registers_alone(program, start, turns - 1))
}

// The units that a call does in some turns.
pub spec fn units_in(service: Service, start: Registers, turns: Int) -> Int {
  min(Int(start.cnt), if service is :copy_block { 8 * turns } else { turns })
}

// From its first turn to its last, an undisturbed call moves each byte once, in order, and its
// registers show the rest. It returns with the last byte, and no sooner.
pub proof fn a_call_moves_each_byte_once(
  task: TaskId,
  program: Program,
  service: Service,
  start: Registers,
  turns: Size,
) {
  require program.get(start.pc) == :call(service), fits(service, start)
  require turns <= 1 or units_in(service, start, turns - 1) < start.cnt

  spec done = units_in(service, start, turns)
  spec now = registers_alone(program, start, turns)
  claim moves_alone(task, program, start, turns) == first_moves(task, service, start, done)
  claim shows_remainder(service, start, done, now)
  claim now.pc == start.pc + (if turns > 0 and done == start.cnt { 1 } else { 0 })

  if turns > 0 {
    a_call_moves_each_byte_once(task, program, service, start, turns - 1)
    so_far = units_in(service, start, turns - 1)
    moves_join(
      task,
      service,
      start,
      so_far,
      registers_alone(program, start, turns - 1),
      done - so_far,
    )
  }
}

// A task's later turns go on from where its earlier ones left off. So the lemma above covers each
// of its calls, and not just the first.
pub proof fn turns_join(
  task: TaskId,
  program: Program,
  start: Registers,
  earlier: Size,
  later: Size,
) {
  spec middle = registers_alone(program, start, earlier)
  claim registers_alone(program, start, earlier + later) == registers_alone(program, middle, later)
  claim moves_alone(task, program, start, earlier + later)
    == moves_alone(task, program, start, earlier) + moves_alone(task, program, middle, later)

  if later > 0 { turns_join(task, program, start, earlier, later - 1) }
}

// The moves that are done, and then those of a call for the remainder, are those of one call.
proof fn moves_join(
  task: TaskId,
  service: Service,
  start: Registers,
  done: Int,
  rest: Registers,
  more: Int,
) {
  require done >= 0, more >= 0, shows_remainder(service, start, done, rest)

  claim first_moves(task, service, start, done) + first_moves(task, service, rest, more)
    == first_moves(task, service, start, done + more)
}

// A call's moves do to memory and paper just what src/meaning says that the call does.
pub proof fn moves_mean_the_call(
  first: Media,
  task: TaskId,
  service: Service,
  start: Registers,
  count: Int,
) {
  require first.memory.size == 32768, fits(service, start), 0 <= count <= start.cnt

  spec after = replayed(first, first_moves(task, service, start, count))
  claim after.memory == memory_after(service, start, count, first.memory)
  claim after.paper == first.paper + typed(service, start, count, first.memory)

  if count > 0 { moves_mean_the_call(first, task, service, start, count - 1) }
}

pub proof fn replays_join(first: Media, earlier: [Move], later: [Move]) {
  claim replayed(replayed(first, earlier), later) == replayed(first, earlier + later)

  if later.size > 0 { replays_join(first, earlier, later[..later.size - 1]) }
}
