// The kernel's locks: one for the teletype, one for the keyboard, and one for each bank of memory.
import ./calls { Call }
import ./machine { TaskId, memory_size }
import ./meaning { needs }

pub const bank_size = 0x1000
pub const lock_count = first_bank + memory_size / bank_size

// Calls take locks in rising order, so they can't deadlock. The devices are first so that a call
// which queues for one doesn't tie up any memory.
pub type Lock = Int where 0 <= it < lock_count
pub const teletype: Lock = 0
pub const keyboard: Lock = 1
pub const first_bank = 2

pub type LockSet = [Bool; lock_count]

pub type Locks { pub readonly owners: [TaskId?; lock_count] }

pub fn Locks.new() -> Locks { Locks { owners: [none; lock_count] } }

// A call needs the lock of everything that it will touch between its trap and its return.
pub fn is_needed(call: Call, lock: Lock) -> Bool {
  claim result == needs(call.service, call.caller, call.is_echoing, lock)

  Call { service, caller, .. } = call
  if caller.cnt == 0 { return false }
  if lock == teletype { return service is :print_text or call.is_echoing }
  if lock == keyboard { return service is :read_keys }

  (service.uses_src and touches_bank(caller.src, caller.cnt, lock - first_bank))
    or (service.uses_dst and touches_bank(caller.dst, caller.cnt, lock - first_bank))
}

fn touches_bank(address: u16, count: u16, bank: Int) -> Bool {
  require 0 <= bank < memory_size / bank_size

  start = bank * bank_size
  address < start + bank_size and start < Int(address) + count
}

// Takes the locks that a call needs, as far as the first one that another task holds. Returns that
// one, or none if the call now has them all.
pub fn Locks.acquire(edit self, task: TaskId, call: Call) -> Lock? {
  claim if result is some(busy) {
    is_needed(call, busy) and @owners[busy] is some(owner) and owner != task
  }

  claim every lock in 0..lock_count {
    if is_needed(call, lock) and lock < (result else lock_count) {
      @owners[lock] == task and ((old @owners)[lock] is none or (old @owners)[lock] == task)
    } else {
      @owners[lock] == (old @owners)[lock]
    }
  }

  for lock in 0..lock_count {
    if not is_needed(call, lock) { continue }
    if @owners[lock] is some(owner) and owner != task { return lock }
    @owners[lock] = task
  }

  none
}

pub fn Locks.release(edit self, task: TaskId) {
  claim every lock in 0..lock_count {
    @owners[lock] == if (old @owners)[lock] == task { none } else { (old @owners)[lock] }
  }

  for lock in 0..lock_count {
    if @owners[lock] == task { @owners[lock] = none }
  }
}

pub fn Locks.held_by(self, task: TaskId) -> LockSet {
  var held = [false; lock_count]
  for lock in 0..lock_count { held[lock] = @owners[lock] == task }
  held
}
