// The proof that a line lands the same, however it's typed, however its reader is stopped and
// wherever the echo switch stands. The program never runs this. It drives the real kernel so that
// the prover can follow a whole read.
import ./exactly_once { Action, typed_by }
import ./kernel { Event, Kernel, apparent }
import ./machine { Registers }
import ./meaning { fits, shows_remainder }

// Takes a lone reader through the operator's actions, and then lets it run, until its read returns.
// The keys that are unread or will be typed start with `line`.
pub fn read_line(edit kernel: Kernel, start: Registers, line: [u8], actions: [Action]) {
  proved require kernel.tasks.size == 1 and kernel.tasks[0].state == :ready(start)
  proved require kernel.tasks[0].program.get(start.pc) == :call(:read_keys)
  proved require fits(:read_keys, start) and is_whole_line(line, start.cnt)
  proved require begins_with(kernel.keys.unread() + typed_by(actions), line)
  proved require every action in actions { action is not :alter(_, _) }

  // The actions don't come into it.
  claim has_read(old kernel, start, line, line.size, kernel)
  claim kernel.tasks[0].state is :ready(registers) and registers.pc == start.pc + 1

  var events = List<Event>()
  for at, action in actions {
    invariant is_under_way(old kernel, start, line, kernel)
    invariant kernel.keys.typed == (old kernel).keys.typed + typed_by(actions[..at])

    proof typing_only_adds(actions, at)
    match action {
      :tick => {
        kernel.tick(edit events)
        if kernel.tasks[0].state is :ready(_) { return }
      }
      :stop(_) => _ = kernel.stop(0)
      :resume(_) => kernel.resume(0)
      :type_keys(keys) => kernel.type_keys(keys)
      :set_echo(is_on) => kernel.set_echo(is_on)
      :alter(_, _) => {}
    }
  }

  kernel.resume(0)
  for ticks in 0..line.size {
    invariant is_under_way(old kernel, start, line, kernel)
    invariant kernel.keys.typed == (old kernel).keys.typed + typed_by(actions)
    invariant kernel.tasks[0].state is not :stopped(_) and keys_read(old kernel, kernel) >= ticks

    kernel.tick(edit events)
    if kernel.tasks[0].state is :ready(_) { return }
  }
}

// Whether these keys end with their only newline, or else fill the room.
spec fn is_whole_line(line: [u8], room: Int) -> Bool {
  0 < line.size <= room
    and (line[line.size - 1] == 10 or line.size == room)
    and every at in 0..line.size - 1 { line[at] != 10 }
}

spec fn begins_with(keys: [u8], start: [u8]) -> Bool {
  start.size <= keys.size and keys[..start.size] == start
}

spec fn keys_read(first: Kernel, now: Kernel) -> Int { now.keys.read_count - first.keys.read_count }

// Whether just the line's first `done` keys have been read, and memory and registers show just
// that.
spec fn has_read(first: Kernel, start: Registers, line: [u8], done: Int, now: Kernel) -> Bool {
  now.tasks.size == 1
    and 0 <= done <= line.size
    and start.dst + done <= 32768
    and keys_read(first, now) == done
    and now.memory[..]
      == first.memory[..start.dst] + line[..done] + first.memory[start.dst + done..]
    and shows_remainder(:read_keys, start, done, apparent(now.tasks[0].state))
}

spec fn is_under_way(first: Kernel, start: Registers, line: [u8], now: Kernel) -> Bool {
  has_read(first, start, line, keys_read(first, now), now)
    and keys_read(first, now) < line.size
    and now.tasks[0].program.get(start.pc) == :call(:read_keys)
    and apparent(now.tasks[0].state).pc == start.pc
}

proof fn typing_only_adds(actions: [Action], count: Size) {
  require count <= actions.size
  claim begins_with(typed_by(actions), typed_by(actions[..count]))

  if count < actions.size { typing_only_adds(actions[..actions.size - 1], count) }
}
