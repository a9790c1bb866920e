// The proof that stops cost a lone task's copy, print or sleep nothing, not even time. The program
// never runs this. It drives the real kernel so that the prover can follow a call from start to
// end.
import ./kernel { Event, Kernel, apparent }
import ./machine { Registers, Service }
import ./meaning { copied, fits, memory_after, printed, shows_remainder }
import ./moves { units_in }

// Runs a lone task's copy, print or sleep for as many ticks as `stops` has items, or until it
// returns. Before each tick, the task is stopped and resumed as many times as that item says.
pub fn run_with_stops(edit kernel: Kernel, service: Service, start: Registers, stops: [Size]) {
  proved require kernel.tasks.size == 1 and kernel.tasks[0].state == :ready(start)
  proved require kernel.tasks[0].program.get(start.pc) == :call(service) and fits(service, start)
  proved require service is not :read_keys

  // How many stops there were doesn't come into it.
  spec done = units_in(service, start, stops.size)
  claim kernel.memory[..] == memory_after(service, start, done, old kernel.memory, [])
  claim kernel.paper == old kernel.paper + printed(service, start, done, old kernel.memory)
  claim kernel.tasks.size == 1
    and shows_remainder(service, start, done, apparent(kernel.tasks[0].state))

  var events = List<Event>()
  for ticks, count in stops {
    // Memory, paper and registers always stand where an undisturbed call would have them.
    invariant is_under_way(old kernel, service, start, units_in(service, start, ticks), kernel)

    for _ in 0..count {
      invariant is_under_way(old kernel, service, start, units_in(service, start, ticks), kernel)

      _ = kernel.stop(0)
      kernel.resume(0)
    }

    spec so_far = units_in(service, start, ticks)
    spec more = units_in(service, start, ticks + 1) - so_far
    proof copies_join(old kernel.memory, start.src, start.dst, so_far, more)
    kernel.tick(edit events)
    if kernel.tasks[0].state is :ready(_) { return }
  }
}

spec fn is_under_way(
  first: Kernel,
  service: Service,
  start: Registers,
  done: Int,
  now: Kernel,
) -> Bool {
  now.tasks.size == 1
    and first.tasks.size == 1
    and now.tasks[0].program == first.tasks[0].program
    and now.tasks[0].state is not :stopped(_)
    and apparent(now.tasks[0].state).pc == start.pc
    and shows_remainder(service, start, done, apparent(now.tasks[0].state))
    and now.memory[..] == memory_after(service, start, done, first.memory, [])
    and now.paper == first.paper + printed(service, start, done, first.memory)
}

// Copying one part and then the next is the same as copying both at once.
proof fn copies_join(memory: [u8], from: Int, to: Int, first: Int, second: Int) {
  require first >= 0, second >= 0

  claim copied(copied(memory, from, to, first), from + first, to + first, second)
    == copied(memory, from, to, first + second)
}
