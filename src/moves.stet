// The work of calls, a byte at a time, so that a claim can say which bytes were moved and how
// often. None of this runs.
import ./machine { Program, Registers, Service, TaskId }
import ./meaning {
  burst, echoed, ends_line, fits, has_destination, has_source, keys_taken, memory_after, printed,
  shows_remainder, stepped,
}

// One byte that a task copies or prints, one key that it reads, or one tick that it sleeps.
pub spec data Move { task: Int, service: Service, src: Int, dst: Int, key: u8? }

// The keys that these moves read, in order.
pub spec fn keys_in(moves: [Move]) -> [u8] { moves.filter_map(move => move.key) }

pub spec data Media { memory: [u8], paper: [u8], is_echo_on: Bool }

// Memory and paper after each of these moves has been made once, in order. A key that's read goes
// on the paper too, just if echo is on.
pub spec fn replayed(first: Media, moves: [Move]) -> Media {
  claim result.memory.size == first.memory.size and result.is_echo_on == first.is_echo_on

  move = moves.last() else return first
  before = replayed(first, moves[..moves.size - 1])
  source = move.key else before.memory.get(move.src)
  byte = source else return before
  match move.service {
    :copy_block | :read_keys if 0 <= move.dst < before.memory.size => {
      is_echoed = move.service is :read_keys and before.is_echo_on
      Media {
        ..before,
        memory: before.memory.with_item_at(move.dst, byte),
        paper: if is_echoed { before.paper + [byte] } else { before.paper },
      }
    }
    :print_text => Media { ..before, paper: before.paper + [byte] }
    :copy_block | :read_keys | :sleep => before
  }
}

// The first `count` moves of a call that's made with these registers: one for each byte, lowest
// first. A read takes these keys.
pub spec fn first_moves(
  task: TaskId,
  service: Service,
  start: Registers,
  count: Int,
  keys: [u8],
) -> [Move] {
  claim result.size == max(count, 0)
  claim every move in result { move.task == task }

  if count <= 0 { return [] }
  offset = count - 1
  src = start.src + (if has_source(service) { offset } else { 0 })
  dst = start.dst + (if has_destination(service) { offset } else { 0 })
  key = if service is :read_keys { keys.get(offset) } else { none }
  first_moves(task, service, start, offset, keys) + [Move { task, service, src, dst, key }]
}

// The moves of a turn that isn't spent waiting.
pub spec fn moves_in_step(task: TaskId, program: Program, start: Registers, key: u8) -> [Move] {
  if program.get(start.pc) is some(:call(service)) and fits(service, start) {
    first_moves(task, service, start, burst(service, start), [key])
  } else {
    []
  }
}

// A task's registers after some turns on a machine with no operator and no other task. Each turn is
// given as the key that it finds, which matters only in a read.
pub spec fn registers_alone(program: Program, start: Registers, turns: [u8]) -> Registers {
  key = turns.last() else return start
  stepped(program, registers_alone(program, start, turns[..turns.size - 1]), key)
}

// All that it moves in those turns.
pub spec fn moves_alone(task: TaskId, program: Program, start: Registers, turns: [u8]) -> [Move] {
  key = turns.last() else return []
  earlier = turns[..turns.size - 1]
  moves_alone(task, program, start, earlier)
    + moves_in_step(task, program, registers_alone(program, start, earlier), key)
}

// The units that a call does in some turns.
pub spec fn units_in(service: Service, start: Registers, turns: Int) -> Int {
  min(Int(start.cnt), if service is :copy_block { 8 * turns } else { turns })
}

// From its first turn to its last, an undisturbed call moves each byte once, in order, and its
// registers show the rest. It returns with the last byte or a read's newline, and no sooner.
pub proof fn a_call_moves_each_byte_once(
  task: TaskId,
  program: Program,
  service: Service,
  start: Registers,
  turns: [u8],
) {
  require program.get(start.pc) == :call(service), fits(service, start)
  require turns.size <= 1 or units_in(service, start, turns.size - 1) < start.cnt
  require every at in 0..turns.size - 1 { not ends_line(service, turns[at]) }

  spec done = units_in(service, start, turns.size)
  spec now = registers_alone(program, start, turns)
  spec has_returned = turns.last() is some(key) and (done == start.cnt or ends_line(service, key))
  claim moves_alone(task, program, start, turns) == first_moves(task, service, start, done, turns)
  claim shows_remainder(service, start, done, now)
  claim now.pc == start.pc + (if has_returned { 1 } else { 0 })

  if turns.last() is some(last) {
    earlier = turns[..turns.size - 1]
    a_call_moves_each_byte_once(task, program, service, start, earlier)
    so_far = units_in(service, start, earlier.size)
    rest = registers_alone(program, start, earlier)
    later_keys_are_unused(task, service, start, so_far, earlier, turns)
    moves_join(task, service, start, so_far, rest, done - so_far, turns, [last])
  }
}

// A task's later turns go on from where its earlier ones left off. So the lemma above covers each
// of its calls, and not just the first.
pub proof fn turns_join(
  task: TaskId,
  program: Program,
  start: Registers,
  earlier: [u8],
  later: [u8],
) {
  spec middle = registers_alone(program, start, earlier)
  claim registers_alone(program, start, earlier + later) == registers_alone(program, middle, later)
  claim moves_alone(task, program, start, earlier + later)
    == moves_alone(task, program, start, earlier) + moves_alone(task, program, middle, later)

  if later.size > 0 {
    turns_join(task, program, start, earlier, later[..later.size - 1])
  }
}

proof fn later_keys_are_unused(
  task: TaskId,
  service: Service,
  start: Registers,
  count: Int,
  keys: [u8],
  other_keys: [u8],
) {
  require every at in 0..keys_taken(service, count) { keys.get(at) == other_keys.get(at) }

  claim first_moves(task, service, start, count, keys)
    == first_moves(task, service, start, count, other_keys)

  if count > 0 {
    later_keys_are_unused(task, service, start, count - 1, keys, other_keys)
  }
}

// The moves that are done, and then those of a call for the remainder, are those of one call.
proof fn moves_join(
  task: TaskId,
  service: Service,
  start: Registers,
  done: Int,
  rest: Registers,
  more: Int,
  keys: [u8],
  keys_left: [u8],
) {
  require done >= 0, more >= 0, shows_remainder(service, start, done, rest)
  require every at in 0..keys_taken(service, more) { keys_left.get(at) == keys.get(done + at) }

  claim first_moves(task, service, start, done, keys)
      + first_moves(task, service, rest, more, keys_left)
    == first_moves(task, service, start, done + more, keys)

  if more > 0 {
    moves_join(task, service, start, done, rest, more - 1, keys, keys_left)
  }
}

// A call's moves do to memory, paper and keys just what src/meaning says that the call does.
pub proof fn moves_mean_the_call(
  first: Media,
  task: TaskId,
  service: Service,
  start: Registers,
  count: Int,
  keys: [u8],
) {
  require first.memory.size == 32768, fits(service, start), 0 <= count <= start.cnt
  require keys_taken(service, count) <= keys.size

  spec moves = first_moves(task, service, start, count, keys)
  spec after = replayed(first, moves)
  claim after.memory == memory_after(service, start, count, first.memory, keys)
  claim after.paper
    == first.paper
      + printed(service, start, count, first.memory)
      + echoed(service, first.is_echo_on, count, keys)
  claim keys_in(moves) == keys[..keys_taken(service, count)]

  if count > 0 {
    moves_mean_the_call(first, task, service, start, count - 1, keys)
  }
}

pub proof fn replays_join(first: Media, earlier: [Move], later: [Move]) {
  claim replayed(replayed(first, earlier), later) == replayed(first, earlier + later)

  if later.size > 0 { replays_join(first, earlier, later[..later.size - 1]) }
}
