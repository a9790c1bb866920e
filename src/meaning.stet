// What the instructions and system calls mean, for the claims to refer to. None of this runs, and
// it knows nothing of who holds a lock, or of retreats.
import ./machine { Program, Registers, Service }

// The registers after a turn that isn't spent waiting. A halt or a fault leaves them as they were.
// `key` is the oldest unread key, which only a read looks at.
pub spec fn stepped(program: Program, start: Registers, key: u8) -> Registers {
  match program.get(start.pc) {
    some(:set(changes)) => Registers {
      pc: changes.pc else (start.pc + 1),
      src: changes.src else start.src,
      dst: changes.dst else start.dst,
      cnt: changes.cnt else start.cnt,
      acc: changes.acc else start.acc,
    }
    some(:count_down(target)) => {
      left = max(start.acc - 1, 0)
      Registers { ..start, pc: if left > 0 { target } else { start.pc + 1 }, acc: left }
    }
    some(:measure) => Registers { ..start, pc: start.pc + 1, cnt: max(start.dst - start.src, 0) }
    some(:call(service)) if fits(service, start) => {
      units = u16(burst(service, start))
      Registers {
        ..start,
        pc: if units == start.cnt or ends_line(service, key) { start.pc + 1 } else { start.pc },
        src: if has_source(service) { start.src + units } else { start.src },
        dst: if has_destination(service) { start.dst + units } else { start.dst },
        cnt: start.cnt - units,
      }
    }
    some(:call(_)) | some(:halt) | none => start
  }
}

pub spec fn has_source(service: Service) -> Bool { service is :copy_block | :print_text }

pub spec fn has_destination(service: Service) -> Bool { service is :copy_block | :read_keys }

pub spec fn ends_line(service: Service, key: u8) -> Bool { service is :read_keys and key == 10 }

// Memory after `count` bytes have each been copied once, lowest first.
pub spec fn copied(memory: [u8], from: Int, to: Int, count: Int) -> [u8] {
  claim result.size == memory.size

  if count <= 0 { return memory }
  before = copied(memory, from, to, count - 1)
  (source, target) = (from + count - 1, to + count - 1)
  if not (0 <= source < memory.size and 0 <= target < memory.size) { return before }
  before[..target] + [before[source]] + before[target + 1..]
}

// Memory after the first `done` units of a call that's made with these registers, while these
// keys are unread.
pub spec fn memory_after(
  service: Service,
  start: Registers,
  done: Int,
  memory: [u8],
  keys: [u8],
) -> [u8] {
  end = start.dst + done
  match service {
    :copy_block => copied(memory, start.src, start.dst, done)
    :read_keys if 0 <= done <= keys.size and end <= memory.size => {
      memory[..start.dst] + keys[..done] + memory[end..]
    }
    else => memory
  }
}

// How many keys those units take.
pub spec fn keys_taken(service: Service, done: Int) -> Int {
  if service is :read_keys { done } else { 0 }
}

// What those units print.
pub spec fn printed(service: Service, start: Registers, done: Int, memory: [u8]) -> [u8] {
  end = start.src + done
  if service is :print_text and start.src <= end <= memory.size {
    memory[start.src..end]
  } else {
    []
  }
}

// Whether a call puts the keys that it takes on the paper.
pub spec fn echoes(service: Service, is_echo_on: Bool) -> Bool {
  service is :read_keys and is_echo_on
}

// What a call's first `done` units echo, while these keys are unread.
pub spec fn echoed(service: Service, is_echo_on: Bool, done: Int, keys: [u8]) -> [u8] {
  if echoes(service, is_echo_on) and 0 <= done <= keys.size { keys[..done] } else { [] }
}

// Whether `now` has the arguments for just what's left after those units. It says nothing of pc.
pub spec fn shows_remainder(service: Service, start: Registers, done: Int, now: Registers) -> Bool {
  now.cnt == start.cnt - done
    and now.src == start.src + (if has_source(service) { done } else { 0 })
    and now.dst == start.dst + (if has_destination(service) { done } else { 0 })
    and now.acc == start.acc
}

// Whether a call's blocks are inside the machine's 32 KiB.
pub spec fn fits(service: Service, start: Registers) -> Bool {
  (not has_source(service) or start.src + start.cnt <= 32768)
    and (not has_destination(service) or start.dst + start.cnt <= 32768)
}

// Whether a call needs a lock: 0 for the teletype, 1 for the keyboard, or n + 2 for the nth 4 KiB
// of memory.
pub spec fn needs(service: Service, start: Registers, is_echo_on: Bool, lock: Int) -> Bool {
  if start.cnt == 0 or service is :sleep { return false }
  if lock == 0 { return service is :print_text or echoes(service, is_echo_on) }
  if lock == 1 { return service is :read_keys }

  (has_source(service) and spans(start.src, start.cnt, lock - 2))
    or (has_destination(service) and spans(start.dst, start.cnt, lock - 2))
}

// Whether a call needs a key, and there's none.
pub spec fn lacks_key(service: Service, start: Registers, keys: [u8]) -> Bool {
  service is :read_keys and start.cnt > 0 and keys.size == 0
}

spec fn spans(address: Int, count: Int, bank: Int) -> Bool {
  address / 4096 <= bank <= (address + count - 1) / 4096
}

// The units that a call does in one tick.
pub spec fn burst(service: Service, start: Registers) -> Int {
  min(Int(start.cnt), if service is :copy_block { 8 } else { 1 })
}

// If its blocks don't overlap, a copy puts each source byte in its place, and changes nothing else.
pub proof fn a_copy_is_faithful(memory: [u8], from: Size, to: Size, count: Size, address: Size) {
  require from + count <= memory.size, to + count <= memory.size, address < memory.size
  require from + count <= to or to + count <= from

  claim copied(memory, from, to, count)[address]
    == if to <= address < to + count { memory[from + address - to] } else { memory[address] }

  if count > 0 {
    a_copy_is_faithful(memory, from, to, count - 1, address)
    a_copy_is_faithful(memory, from, to, count - 1, from + count - 1)
  }
}
