// A system call in progress, and the two ways out of it: returning and retreating.
//
// A call leaves its caller's registers alone while it works, and only counts what it has done. On
// the way out, all of the new registers are worked out from that one count, so they can't disagree.
import ./key_queue { KeyQueue }
import ./machine { Memory, Registers, Service, memory_size }
import ./meaning {
  burst, copied, echoed, echoes, ends_line, fits, keys_taken, memory_after, shows_remainder,
  printed,
}

pub type Call {
  pub readonly service: Service,
  pub readonly caller: Registers,  // as the trap left them, with pc already past the call
  pub readonly is_echoing: Bool,   // whether it's a read that puts its keys on the paper
  pub readonly done: u16 = 0,
  pub readonly has_newline: Bool = false,  // whether a read has stored one
}
  claim @caller.pc >= 1 and @done <= @caller.cnt
  claim is_in_memory(@service, @caller)
  claim if @has_newline { @service is :read_keys and @done > 0 }
  claim if @is_echoing { @service is :read_keys }

fn is_in_memory(service: Service, registers: Registers) -> Bool {
  room = memory_size - Int(registers.cnt)
  (not service.uses_src or registers.src <= room)
    and (not service.uses_dst or registers.dst <= room)
}

// Traps into the kernel from the instruction at pc. Returns none if a block runs off the end of
// memory.
pub fn enter(service: Service, registers: Registers, is_echo_on: Bool = false) -> Call? {
  require registers.pc < u16.max_value()
  claim (result is not none) == fits(service, registers)
  claim if result is some(call) { call.service == service and call.retreat() == registers }
  claim if result is some(call) { call.is_echoing == echoes(service, is_echo_on) }

  if not is_in_memory(service, registers) { return none }
  caller = Registers { ..registers, pc: registers.pc + 1 }
  Call { service, caller, is_echoing: service is :read_keys and is_echo_on }
}

pub fn Call.is_finished(self) -> Bool { @done == @caller.cnt or @has_newline }

pub fn Call.is_out_of_keys(self, keys: KeyQueue) -> Bool {
  @service is :read_keys and not @is_finished() and not keys.has_unread()
}

// Whether it's a read that was made with the echo switch the other way.
pub fn Call.is_outdated(self, is_echo_on: Bool) -> Bool {
  @service is :read_keys and @is_echoing != is_echo_on
}

// Does one tick's work.
pub fn Call.work(edit self, edit memory: Memory, edit paper: List<u8>, edit keys: KeyQueue) {
  proved require not @has_newline and not @is_out_of_keys(keys)

  // It does what a new call would, if that were made with the registers that a retreat shows.
  spec start = (old self).retreat()
  spec units = burst(old @service, start)
  claim @service == old @service and @caller == old @caller and @done == old @done + units
  claim @is_echoing == old @is_echoing
  claim memory[..] == memory_after(@service, start, units, old memory, (old keys).unread())
  claim paper
    == old paper
      + printed(@service, start, units, old memory)
      + echoed(@service, @is_echoing, units, (old keys).unread())
  claim keys.typed == (old keys).typed
    and keys.read_count == (old keys).read_count + keys_taken(@service, units)
  claim @has_newline == (units > 0 and ends_line(@service, (old keys).unread().first() else 0))

  amount = min(@caller.cnt - @done, @service.rate)
  (from, to) = (Int(@caller.src) + @done, Int(@caller.dst) + @done)
  match @service {
    :copy_block => copy_upward(edit memory, from, to, amount)
    :print_text => paper.extend(memory[from..from + amount])
    :read_keys => if amount > 0 {
      memory[to] = keys.read_key()
      if @is_echoing { paper.push(memory[to]) }
      @has_newline = memory[to] == '\n'
    }
    :sleep => {}
  }

  @done += amount
}

// This isn't a memmove. Going a byte at a time makes the result the same wherever a copy is split,
// even if its blocks overlap.
fn copy_upward(edit memory: Memory, from: Size, to: Size, count: Size) {
  require from + count <= memory_size, to + count <= memory_size
  claim memory[..] == copied(old memory, from, to, count)

  for i in 0..count { memory[to + i] = memory[from + i] }
}

// Returns the registers for going on after the call.
pub fn Call.leave(self) -> Registers {
  claim shows_remainder(@service, @caller, @done, result) and result.pc == @caller.pc

  Registers {
    ..@caller,
    src: if @service.uses_src { @caller.src + @done } else { @caller.src },
    dst: if @service.uses_dst { @caller.dst + @done } else { @caller.dst },
    cnt: @caller.cnt - @done,
  }
}

// Returns the registers of a task that's about to make this call, for just the work that's left.
pub fn Call.retreat(self) -> Registers {
  claim shows_remainder(@service, @caller, @done, result) and result.pc == @caller.pc - 1

  Registers { ..@leave(), pc: @caller.pc - 1 }
}
