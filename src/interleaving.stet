// The proof that each byte is moved exactly once among any number of tasks, whatever the operator
// does. The program never runs this. It drives the real kernel, and keeps a history beside it.
import ./kernel { Event, Kernel, apparent, is_round, is_turn, spares_others }
import ./machine { Changes, TaskId }
import ./meaning { burst, fits, stepped }
import ./moves {
  Media, Move, moves_alone, moves_in_step, moves_mean_the_call, registers_alone, replayed,
  replays_join,
}

pub type Action = tick | stop(TaskId) | resume(TaskId) | alter(TaskId, Changes)

// Every task's moves in the order that they were made, and how many turns each task has got on in.
pub spec data History { moves: [Move], turns: [Int] }

// Starts from any state of the kernel. So to follow a task whose registers were altered, start just
// after that.
pub fn run_with_operator(edit kernel: Kernel, actions: [Action]) -> ProofOnly<History> {
  // The history's moves, made once each, are all that has happened to memory and paper.
  claim media(kernel) == replayed(media(old kernel), result.moves)
  claim every move in result.moves { 0 <= move.task < kernel.tasks.size }

  // Each task's share of them, and its registers, are just those of the same task left alone for as
  // many turns. In src/moves, that's proved to be each byte of each call once.
  claim every id in 0..kernel.tasks.size {
    is_altered(actions, id) or is_as_if_alone(old kernel, id, result, kernel)
  }

  var events = List<Event>()
  spec var history = History { moves: [], turns: kernel.tasks.map(_ => 0) }
  for action in actions {
    invariant media(kernel) == replayed(media(old kernel), history.moves)
    invariant every id in 0..kernel.tasks.size {
      is_altered(actions, id) or is_as_if_alone(old kernel, id, history, kernel)
    }

    match action {
      :tick => {
        spec before = kernel
        kernel.tick(edit events)
        spec count = kernel.tasks.size
        proof a_round_is_its_moves(before, count, kernel, kernel)
        proof replays_join(media(old kernel), history.moves, moves_in_round(before, count, kernel))
        prove every id in 0..count {
          if is_as_if_alone(old kernel, id, history, before) {
            is_as_if_alone(old kernel, id, with_round(history, before, kernel), kernel)
          }
        } by {
          a_round_is_as_if_alone(old kernel, id, history, before, kernel)
        }

        spec history = with_round(history, before, kernel)
      }
      :stop(id) => if id < kernel.tasks.size { _ = kernel.stop(id) }
      :resume(id) => if id < kernel.tasks.size { kernel.resume(id) }
      :alter(id, changes) => if id < kernel.tasks.size and kernel.registers(id) is not none {
        kernel.alter(id, changes)
      }
    }
  }

  proof_only(history)
}

spec fn media(kernel: Kernel) -> Media { Media { memory: kernel.memory, paper: kernel.paper } }

spec fn is_altered(actions: [Action], id: TaskId) -> Bool {
  any action in actions { action is :alter(target, _) and target == id }
}

spec fn is_as_if_alone(first: Kernel, id: TaskId, history: History, now: Kernel) -> Bool {
  if id >= first.tasks.size or id >= now.tasks.size or id >= history.turns.size { return false }
  (program, start) = (first.tasks[id].program, apparent(first.tasks[id].state))
  turns = history.turns[id]
  turns >= 0
    and now.tasks[id].program == program
    and apparent(now.tasks[id].state) == registers_alone(program, start, turns)
    and share(history.moves, id) == moves_alone(id, program, start, turns)
}

spec fn share(moves: [Move], id: TaskId) -> [Move] { moves.filter(move => move.task == id) }

// Whether a task was running, and didn't spend its turn waiting.
spec fn got_on(before: Kernel, id: Int, after: Kernel) -> Bool {
  0 <= id < before.tasks.size
    and id < after.tasks.size
    and before.tasks[id].state is not :stopped(_)
    and after.tasks[id].state is not :locking(_, _)
}

spec fn moves_in_turn(before: Kernel, id: TaskId, after: Kernel) -> [Move] {
  claim every move in result { move.task == id }

  if not got_on(before, id, after) { return [] }
  moves_in_step(id, before.tasks[id].program, apparent(before.tasks[id].state))
}

spec fn moves_in_round(before: Kernel, count: Size, after: Kernel) -> [Move] {
  claim every move in result { 0 <= move.task < count }

  if count == 0 { return [] }
  moves_in_round(before, count - 1, after) + moves_in_turn(before, count - 1, after)
}

spec fn with_round(history: History, before: Kernel, after: Kernel) -> History {
  History {
    moves: history.moves + moves_in_round(before, before.tasks.size, after),
    turns: range_list(0, history.turns.size).map(id => {
      (history.turns.get(id) else 0) + (if got_on(before, id, after) { 1 } else { 0 })
    }),
  }
}

proof fn a_turn_is_its_moves(before: Kernel, id: TaskId, after: Kernel) {
  require is_turn(before, id, after)

  spec program = before.tasks[id].program
  spec start = apparent(before.tasks[id].state)
  claim media(after) == replayed(media(before), moves_in_turn(before, id, after))
  claim apparent(after.tasks[id].state)
    == if got_on(before, id, after) { stepped(program, start) } else { start }

  if program.get(start.pc) is some(:call(service)) and fits(service, start) {
    moves_mean_the_call(media(before), id, service, start, burst(service, start))
  }
}

// Whether the first `count` tasks have each taken one step or stood still, and made those steps'
// moves, while the rest have yet to take their turns. `end` is the kernel at the end of the tick.
spec fn has_stepped(before: Kernel, count: Size, after: Kernel, end: Kernel) -> Bool {
  media(after) == replayed(media(before), moves_in_round(before, count, end))
    and after.tasks.size == before.tasks.size
    and every id, task in before.tasks {
      start = apparent(task.state)
      after.tasks[id].program == task.program
        and if id >= count {
          after.tasks[id].state == task.state
        } else {
          apparent(after.tasks[id].state)
            == if got_on(before, id, end) { stepped(task.program, start) } else { start }
        }
    }
}

proof fn a_round_is_its_moves(before: Kernel, count: Size, after: Kernel, end: Kernel) {
  require count <= after.tasks.size, count <= end.tasks.size, is_round(before, count, after)
  require every id in 0..count { after.tasks[id].state == end.tasks[id].state }
  claim has_stepped(before, count, after, end)

  if count > 0 {
    last = count - 1
    prove every middle: Kernel {
      if is_round(before, last, middle)
          and is_turn(middle, last, after)
          and spares_others(middle, last, after) {
        has_stepped(before, count, after, end)
      }
    } by {
      a_round_is_its_moves(before, last, middle, end)
      a_turn_is_its_moves(middle, last, after)
      replays_join(
        media(before),
        moves_in_round(before, last, end),
        moves_in_turn(before, last, end),
      )
    }
  }
}

proof fn a_share_of_a_round(before: Kernel, count: Size, after: Kernel, id: TaskId) {
  claim share(moves_in_round(before, count, after), id)
    == if id < count { moves_in_turn(before, id, after) } else { [] }

  if count > 0 { a_share_of_a_round(before, count - 1, after, id) }
}

proof fn a_round_is_as_if_alone(
  first: Kernel,
  id: TaskId,
  history: History,
  before: Kernel,
  after: Kernel,
) {
  require is_as_if_alone(first, id, history, before)
  require has_stepped(before, before.tasks.size, after, after)
  claim is_as_if_alone(first, id, with_round(history, before, after), after)

  a_share_of_a_round(before, before.tasks.size, after, id)
}
