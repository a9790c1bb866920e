// A plain machine that has nothing to retreat from: it changes a task's registers after every byte,
// and leaves pc at a call until the call is over. It calls none of the program's code.
import ./machine { Changes, Memory, Program, Registers, Service }

pub data PlainTask {
  program: Program,
  registers: Registers = Registers {},
  is_stopped: Bool = false,
  wanted: List<Int> = [],  // the locks that its call has yet to take
  held: List<Int> = [],
}

pub data PlainMachine { tasks: List<PlainTask>, memory: Memory, paper: List<u8> = [] }

pub fn apply(edit registers: Registers, changes: Changes) {
  if changes.pc is some(value) { registers.pc = value }
  if changes.src is some(value) { registers.src = value }
  if changes.dst is some(value) { registers.dst = value }
  if changes.cnt is some(value) { registers.cnt = value }
  if changes.acc is some(value) { registers.acc = value }
}

// Returns the sorted locks of every byte that a call will touch, or none if one isn't in memory.
fn locks_for(service: Service, registers: Registers) -> List<Int>? {
  starts: List<u16> = match service {
    :copy_block => [registers.src, registers.dst]
    :print_text => [registers.src]
    :sleep => []
  }

  var wanted = List<Int>()
  for start in starts {
    end = Int(start) + registers.cnt
    if end > 32768 { return none }
    for address in Int(start)..end {
      wanted.push_unique(1 + address / 4096)
      if service is :print_text { wanted.push_unique(0) }
    }
  }

  wanted.sorted()
}

pub fn PlainMachine.turn(edit self, id: Int) {
  edit task = @tasks[id]
  if task.is_stopped { return }
  match task.program.get(task.registers.pc) {
    some(:halt) | none => task.is_stopped = true
    some(:set(changes)) => {
      task.registers.pc += 1
      apply(edit task.registers, changes)
    }
    some(:count_down(target)) => {
      if task.registers.acc > 0 { task.registers.acc -= 1 }
      task.registers.pc = if task.registers.acc > 0 { target } else { task.registers.pc + 1 }
    }
    some(:call(service)) => @turn_in_call(id, service)
  }
}

fn PlainMachine.turn_in_call(edit self, id: Int, service: Service) {
  taken = @tasks.flat_map(task => task.held)
  edit task = @tasks[id]
  if task.held.is_empty() {
    task.wanted = locks_for(service, task.registers) else {
      task.is_stopped = true
      return
    }
  }

  while not task.wanted.is_empty() {
    if taken.has(task.wanted[0]) { return }
    task.held.push(task.wanted.remove(0))
  }

  edit registers = task.registers
  for _ in 0..if service is :copy_block { 8 } else { 1 } {
    if registers.cnt == 0 { break }
    if service is :copy_block {
      @memory[registers.dst] = @memory[registers.src]
      registers.dst += 1
    }

    if service is :print_text { @paper.push(@memory[registers.src]) }
    if service is not :sleep { registers.src += 1 }
    registers.cnt -= 1
  }

  if registers.cnt == 0 {
    registers.pc += 1
    task.held.clear()
  }
}
