// The proof that each byte is moved exactly once among any number of tasks, whatever the operator
// does. The program never runs this. It drives the real kernel, and keeps a history beside it.
import ./kernel { Event, Kernel, apparent, is_round, is_turn, next_key }
import ./machine { Changes, TaskId }
import ./meaning { burst, fits, stepped }
import ./moves {
  Media, Move, keys_in, moves_alone, moves_in_step, moves_mean_the_call, registers_alone, replayed,
  replays_join,
}
import ./rounds { by_each_turn, is_only_turn }

pub type Action =
  | tick
  | stop(TaskId)
  | resume(TaskId)
  | alter(TaskId, Changes)
  | type_keys(List<u8>)
  | set_echo(Bool)

// Every task's moves in the order that they were made, the same moves tick by tick, and the turns
// that each task has got on in, each as the key that it found.
pub spec data History { moves: [Move], ticks: [[Move]], turns: [[u8]] }

// Starts from any state of the kernel. So to follow a task whose registers were altered, start just
// after that.
pub fn run_with_operator(edit kernel: Kernel, actions: [Action]) -> ProofOnly<History> {
  // The history's moves, made once each, are all that has happened to memory and paper. So a key is
  // echoed once if the operator had left echo on for the tick that read it, and otherwise never.
  claim media(kernel) == performed(media(old kernel), actions, result.ticks)
  claim result.moves == joined(result.ticks) and result.ticks.size == ticks_in(actions)
  claim every move in result.moves { 0 <= move.task < kernel.tasks.size }

  // Every key is stored by just one of them, in the order typed, or is still unread.
  claim keys_in(result.moves) + kernel.keys.unread()
    == (old kernel).keys.unread() + typed_by(actions)

  // Each task's share of them, and its registers, are just those of the same task left alone for as
  // many turns, with the same keys, wherever the echo switch stands. In src/moves, that's proved to
  // be each byte of each call once.
  claim every id in 0..kernel.tasks.size {
    is_altered(actions, id) or is_as_if_alone(old kernel, id, result, kernel)
  }

  var events = List<Event>()
  spec var history = History { moves: [], ticks: [], turns: kernel.tasks.map(_ => []) }
  for at, action in actions {
    invariant keys_in(history.moves) + kernel.keys.unread()
      == (old kernel).keys.unread() + typed_by(actions[..at])
    invariant media(kernel) == performed(media(old kernel), actions[..at], history.ticks)
    invariant history.moves == joined(history.ticks)
      and history.ticks.size == ticks_in(actions[..at])

    // Each action keeps every unaltered task in step with its lone self.
    invariant every id in 0..kernel.tasks.size {
      is_altered(actions, id) or is_as_if_alone(old kernel, id, history, kernel)
    }

    match action {
      :tick => {
        spec before = kernel
        kernel.tick(edit events)
        spec count = kernel.tasks.size
        proof a_round_is_its_moves(before, count, kernel, kernel)
        prove every id in 0..count {
          if is_as_if_alone(old kernel, id, history, before) {
            is_as_if_alone(old kernel, id, with_round(history, before, kernel), kernel)
          }
        } by {
          a_round_is_as_if_alone(old kernel, id, history, before, kernel)
        }

        spec history = with_round(history, before, kernel)
      }
      :stop(id) => if id < kernel.tasks.size { _ = kernel.stop(id) }
      :resume(id) => if id < kernel.tasks.size { kernel.resume(id) }
      :alter(id, changes) => if id < kernel.tasks.size and kernel.registers(id) is not none {
        kernel.alter(id, changes)
      }
      :type_keys(keys) => kernel.type_keys(keys)
      :set_echo(is_on) => kernel.set_echo(is_on)
    }
  }

  proof_only(history)
}

spec fn media(kernel: Kernel) -> Media {
  Media { memory: kernel.memory, paper: kernel.paper, is_echo_on: kernel.is_echo_on }
}

// Memory, paper and the echo switch after these actions, if their ticks made these moves.
spec fn performed(first: Media, actions: [Action], ticks: [[Move]]) -> Media {
  action = actions.last() else return first
  earlier = actions[..actions.size - 1]
  match action {
    :tick if ticks.last() is some(moves) => {
      replayed(performed(first, earlier, ticks[..ticks.size - 1]), moves)
    }
    :set_echo(is_echo_on) => Media { ..performed(first, earlier, ticks), is_echo_on }
    else => performed(first, earlier, ticks)
  }
}

spec fn joined(ticks: [[Move]]) -> [Move] { ticks.flat_map(moves => moves) }

spec fn ticks_in(actions: [Action]) -> Int { actions.count(action => action is :tick) }

pub spec fn typed_by(actions: [Action]) -> [u8] {
  last = actions.last() else return []
  earlier = typed_by(actions[..actions.size - 1])
  if last is :type_keys(keys) { earlier + keys } else { earlier }
}

spec fn is_altered(actions: [Action], id: TaskId) -> Bool {
  any action in actions { action is :alter(target, _) and target == id }
}

spec fn is_as_if_alone(first: Kernel, id: TaskId, history: History, now: Kernel) -> Bool {
  if id >= first.tasks.size or id >= now.tasks.size or id >= history.turns.size { return false }
  (program, start) = (first.tasks[id].program, apparent(first.tasks[id].state))
  turns = history.turns[id]
  now.tasks[id].program == program
    and apparent(now.tasks[id].state) == registers_alone(program, start, turns)
    and share(history.moves, id) == moves_alone(id, program, start, turns)
}

spec fn share(moves: [Move], id: TaskId) -> [Move] { moves.filter(move => move.task == id) }

// Whether a task was running, and didn't spend its turn waiting for a lock or for keys.
spec fn got_on(before: Kernel, id: Int, after: Kernel) -> Bool {
  0 <= id < before.tasks.size
    and id < after.tasks.size
    and before.tasks[id].state is not :stopped(_)
    and after.tasks[id].state is not :locking(_, _) | :awaiting_keys(_)
}

spec fn moves_in_turn(before: Kernel, id: TaskId, key: u8, after: Kernel) -> [Move] {
  claim every move in result { move.task == id }

  if not got_on(before, id, after) { return [] }
  moves_in_step(id, before.tasks[id].program, apparent(before.tasks[id].state), key)
}

spec fn moves_in_round(before: Kernel, count: Size, after: Kernel) -> [Move] {
  claim every move in result { 0 <= move.task < count }

  if count == 0 { return [] }
  earlier = moves_in_round(before, count - 1, after)
  earlier + moves_in_turn(before, count - 1, key_after(before, earlier), after)
}

spec fn key_after(before: Kernel, moves: [Move]) -> u8 {
  before.keys.unread().get(keys_in(moves).size) else 0
}

// The key that a task's turn in a tick finds, once the tasks before it have read theirs.
spec fn key_found(before: Kernel, id: Int, after: Kernel) -> u8 {
  key_after(before, moves_in_round(before, Size.of(id) else 0, after))
}

spec fn with_round(history: History, before: Kernel, after: Kernel) -> History {
  History {
    moves: history.moves + moves_in_round(before, before.tasks.size, after),
    ticks: history.ticks + [moves_in_round(before, before.tasks.size, after)],
    turns: range_list(0, history.turns.size).map(id => {
      earlier = history.turns.get(id) else []
      if got_on(before, id, after) { earlier + [key_found(before, id, after)] } else { earlier }
    }),
  }
}

proof fn a_turn_is_its_moves(before: Kernel, id: TaskId, after: Kernel) {
  require is_turn(before, id, after)

  spec program = before.tasks[id].program
  spec start = apparent(before.tasks[id].state)
  spec key = next_key(before)
  spec moves = moves_in_turn(before, id, key, after)
  claim media(after) == replayed(media(before), moves)
  claim keys_in(moves) + after.keys.unread() == before.keys.unread()
  claim apparent(after.tasks[id].state)
    == if got_on(before, id, after) { stepped(program, start, key) } else { start }

  if program.get(start.pc) is some(:call(service)) and fits(service, start) {
    moves_mean_the_call(media(before), id, service, start, burst(service, start), [key])
  }
}

// Whether the first `count` tasks have each taken one step or stood still, and made those steps'
// moves, while the rest have yet to take their turns. `end` is the kernel at the end of the tick.
spec fn has_stepped(before: Kernel, count: Size, after: Kernel, end: Kernel) -> Bool {
  media(after) == replayed(media(before), moves_in_round(before, count, end))
    and keys_in(moves_in_round(before, count, end)) + after.keys.unread() == before.keys.unread()
    and after.tasks.size == before.tasks.size
    and every id, task in before.tasks {
      start = apparent(task.state)
      after.tasks[id].program == task.program
        and if id >= count {
          after.tasks[id].state == task.state
        } else {
          apparent(after.tasks[id].state)
            == if got_on(before, id, end) {
              stepped(task.program, start, key_found(before, id, end))
            } else {
              start
            }
        }
    }
}

// Whether the first `count` tasks are already as they will be at the end of the tick.
spec fn is_settled(count: Size, now: Kernel, end: Kernel) -> Bool {
  count <= now.tasks.size
    and count <= end.tasks.size
    and every id in 0..count { now.tasks[id].state == end.tasks[id].state }
}

proof fn a_round_is_its_moves(before: Kernel, count: Size, after: Kernel, end: Kernel) {
  require is_round(before, count, after), is_settled(count, after, end)
  claim has_stepped(before, count, after, end)

  prove every id in 0..count {
    every middle: Kernel, next: Kernel {
      if has_stepped(before, id, middle, end)
          and is_only_turn(middle, id, next)
          and next.tasks[id].state == end.tasks[id].state {
        has_stepped(before, id + 1, next, end)
      }
    }
  } by {
    a_turn_is_its_moves(middle, id, next)
    replays_join(
      media(before),
      moves_in_round(before, id, end),
      moves_in_turn(before, id, next_key(middle), end),
    )
  }

  by_each_turn(before, count, after, (turns, now) => {
    not is_settled(turns, now, end) or has_stepped(before, turns, now, end)
  })
}

proof fn a_share_of_a_round(before: Kernel, count: Size, after: Kernel, id: TaskId) {
  claim share(moves_in_round(before, count, after), id)
    == if id < count {
      moves_in_turn(before, id, key_found(before, id, after), after)
    } else {
      []
    }

  if count > 0 { a_share_of_a_round(before, count - 1, after, id) }
}

proof fn a_round_is_as_if_alone(
  first: Kernel,
  id: TaskId,
  history: History,
  before: Kernel,
  after: Kernel,
) {
  require is_as_if_alone(first, id, history, before)
  require has_stepped(before, before.tasks.size, after, after)
  claim is_as_if_alone(first, id, with_round(history, before, after), after)

  a_share_of_a_round(before, before.tasks.size, after, id)
}
