// Compares the kernel with a plain machine that has nothing to retreat from: it changes a task's
// registers after every byte, and leaves pc at a call until the call is over. The model calls none
// of the kernel's code.
import ./kernel { Event, Kernel }
import ./machine { Changes, Instruction, Memory, Program, Registers, Service }

type PlainTask {
  program: Program,
  registers: Registers = Registers {},
  is_stopped: Bool = false,
  wanted: List<Int> = [],  // the locks that its call has yet to take
  held: List<Int> = [],
}

type PlainMachine { tasks: List<PlainTask>, memory: Memory, paper: List<u8> = [] }

fn apply(edit registers: Registers, changes: Changes) {
  if changes.pc is some(value) { registers.pc = value }
  if changes.src is some(value) { registers.src = value }
  if changes.dst is some(value) { registers.dst = value }
  if changes.cnt is some(value) { registers.cnt = value }
  if changes.acc is some(value) { registers.acc = value }
}

// Returns the sorted locks of every byte that a call will touch, or none if one isn't in memory.
fn locks_for(service: Service, registers: Registers) -> List<Int>? {
  starts: List<u16> = match service {
    :copy_block => [registers.src, registers.dst]
    :print_text => [registers.src]
    :sleep => []
  }

  var wanted = List<Int>()
  for start in starts {
    end = Int(start) + registers.cnt
    if end > 32768 { return none }
    for address in Int(start)..end {
      wanted.push_unique(1 + address / 4096)
      if service is :print_text { wanted.push_unique(0) }
    }
  }

  wanted.sorted()
}

fn PlainMachine.turn(edit self, id: Int) {
  edit task = @tasks[id]
  if task.is_stopped { return }
  match task.program.get(task.registers.pc) {
    some(:halt) | none => task.is_stopped = true
    some(:set(changes)) => {
      task.registers.pc += 1
      apply(edit task.registers, changes)
    }
    some(:count_down(target)) => {
      if task.registers.acc > 0 { task.registers.acc -= 1 }
      task.registers.pc = if task.registers.acc > 0 { target } else { task.registers.pc + 1 }
    }
    some(:call(service)) => @turn_in_call(id, service)
  }
}

fn PlainMachine.turn_in_call(edit self, id: Int, service: Service) {
  taken = @tasks.flat_map(task => task.held)
  edit task = @tasks[id]
  if task.held.is_empty() {
    task.wanted = locks_for(service, task.registers) else {
      task.is_stopped = true
      return
    }
  }

  while not task.wanted.is_empty() {
    if taken.has(task.wanted[0]) { return }
    task.held.push(task.wanted.remove(0))
  }

  edit registers = task.registers
  for _ in 0..if service is :copy_block { 8 } else { 1 } {
    if registers.cnt == 0 { break }
    if service is :copy_block {
      @memory[registers.dst] = @memory[registers.src]
      registers.dst += 1
    }

    if service is :print_text { @paper.push(@memory[registers.src]) }
    if service is not :sleep { registers.src += 1 }
    registers.cnt -= 1
  }

  if registers.cnt == 0 {
    registers.pc += 1
    task.held.clear()
  }
}

// These few addresses make blocks overlap, share banks, cross banks and run off the end of memory.
table Place | address: u16 {
  bottom    | 0
  just_up   | 3
  bank_edge | 0x0ff4
  next_bank | 0x1002
  far       | 0x4ffd
  top       | 0x7fe8
}

type Count = u16 where it <= 40
type Small = u16 where it <= 5
type Who = Int where 0 <= it < 3

type Piece = call(Service, Place, Place, Count) | load_acc(Small) | count_down(Small) | halt

type Step =
  | run(Small)
  | stop(Who)
  | resume(Who)
  | pester(Who, ticks: Small)
  | alter(Who, pc: Small?, src: Place?, dst: Place?, cnt: Count?)

fn instructions(piece: Piece) -> List<Instruction> {
  match piece {
    :call(service, src, dst, cnt) => {
      [:set(Changes { src: src.address, dst: dst.address, cnt }), :call(service)]
    }
    :load_acc(acc) => [:set(Changes { acc })]
    :count_down(target) => [:count_down(target)]
    :halt => [:halt]
  }
}

type Pair { real: Kernel, plain: PlainMachine }

fn Pair.new(programs: [Program]) -> Pair {
  var memory: Memory = [0; 32768]
  for address in 0..memory.size { memory[address] = u8(address % 251) }
  tasks = programs.map(program => PlainTask { program })
  Pair { real: Kernel.new(programs, memory), plain: PlainMachine { tasks, memory } }
}

fn Pair.run(edit self, ticks: Int) {
  var events = List<Event>()
  for _ in 0..ticks {
    @real.tick(edit events)
    for id in 0..@plain.tasks.size { @plain.turn(id) }
    @expect_agreement()
  }
}

fn Pair.stop(edit self, id: Who) {
  _ = @real.stop(id)
  @plain.tasks[id].is_stopped = true
  @plain.tasks[id].held.clear()
  @expect_agreement()
}

fn Pair.resume(edit self, id: Who) {
  @real.resume(id)
  @plain.tasks[id].is_stopped = false
}

fn Pair.expect_agreement(self) {
  expect @real.paper == @plain.paper
  for id, task in @plain.tasks {
    expect @real.registers(id) == if task.is_stopped { task.registers } else { none }
    for lock, owner in @real.locks.owners { expect (owner == id) == task.held.has(lock) }
  }
}

test "three tasks and an operator agree with the plain machine" (
  pieces: [List<Piece>; 3],
  steps: List<Step>,
) {
  var pair = Pair.new(pieces.map(each_task => Program(each_task.flat_map(instructions))))
  for step in steps {
    match step {
      :run(ticks) => pair.run(ticks)
      :stop(id) => pair.stop(id)
      :resume(id) => pair.resume(id)
      :pester(id, ticks) => for _ in 0..ticks {
        pair.run(1)
        pair.stop(id)
        pair.resume(id)
      }
      :alter(id, pc, src, dst, cnt) => {
        changes = Changes { pc, src: src?.address, dst: dst?.address, cnt }
        pair.stop(id)
        pair.real.alter(id, changes)
        apply(edit pair.plain.tasks[id].registers, changes)
        pair.resume(id)
      }
    }

    expect pair.real.memory == pair.plain.memory
  }

  pair.run(60)
  for id in 0..3 { pair.stop(id) }
  expect pair.real.memory == pair.plain.memory
}
