// A plain machine that has nothing to retreat from: it changes a task's registers after every byte,
// and leaves pc at a call until the call is over. It writes a transcript of its own, from the bytes
// that it counted as it moved them. It calls none of the program's code.
import ./machine { Changes, Memory, Program, Registers, Service }

pub data PlainTask {
  program: Program,
  registers: Registers = Registers {},
  is_stopped: Bool = false,
  waits_for_keys: Bool = false,
  call: PlainCall? = none,
  held: List<Int> = [],
}

pub data PlainCall {
  service: Service,
  start: Registers,
  wanted: List<Int>,  // the locks that it has yet to take
  awaited: Int? = none,
  moved: Int = 0,
  printed: List<u8> = [],
  got: List<u8> = [],
}

pub data PlainMachine {
  tasks: List<PlainTask>,
  memory: Memory,
  paper: List<u8> = [],
  keys: List<u8> = [],  // the unread ones
  is_echo_on: Bool = false,
  clock: Int = 0,
  transcript: Text = "",
}

pub const names: List<Text> = ["al", "beatrix", "cy"]

fn apply(edit registers: Registers, changes: Changes) {
  if changes.pc is some(value) { registers.pc = value }
  if changes.src is some(value) { registers.src = value }
  if changes.dst is some(value) { registers.dst = value }
  if changes.cnt is some(value) { registers.cnt = value }
  if changes.acc is some(value) { registers.acc = value }
}

// Returns the sorted locks of every byte that a call will touch, or none if one isn't in memory.
fn locks_for(service: Service, registers: Registers, is_echo_on: Bool) -> List<Int>? {
  starts: List<u16> = match service {
    :copy_block => [registers.src, registers.dst]
    :print_text => [registers.src]
    :read_keys => [registers.dst]
    :sleep => []
  }

  var wanted = List<Int>()
  for start in starts {
    end = Int(start) + registers.cnt
    if end > 32768 { return none }
    for address in Int(start)..end {
      wanted.push_unique(2 + address / 4096)
      if service is :print_text { wanted.push_unique(0) }
      if service is :read_keys { wanted.push_unique(1) }
      if service is :read_keys and is_echo_on { wanted.push_unique(0) }
    }
  }

  wanted.sorted()
}

pub fn PlainMachine.tick(edit self) {
  @clock += 1
  for id in 0..@tasks.size { @turn(id) }
}

fn PlainMachine.turn(edit self, id: Int) {
  edit task = @tasks[id]
  if task.is_stopped or (task.waits_for_keys and @keys.is_empty()) { return }
  task.waits_for_keys = false
  match task.program.get(task.registers.pc) {
    some(:halt) | none => {
      task.is_stopped = true
      @say(id, "halts at pc={@tasks[id].registers.pc}")
    }
    some(:set(changes)) => {
      task.registers.pc += 1
      apply(edit task.registers, changes)
    }
    some(:count_down(target)) => {
      if task.registers.acc > 0 { task.registers.acc -= 1 }
      task.registers.pc = if task.registers.acc > 0 { target } else { task.registers.pc + 1 }
    }
    some(:measure) => {
      task.registers.pc += 1
      task.registers.cnt = u16(max(Int(task.registers.dst) - task.registers.src, 0))
    }
    some(:call(service)) => @turn_in_call(id, service)
  }
}

fn PlainMachine.turn_in_call(edit self, id: Int, service: Service) {
  // A read with a key to take starts again if it's wrong about needing the teletype.
  if service is :read_keys
      and not @keys.is_empty()
      and @tasks[id].call is some(earlier)
      and (@tasks[id].held + earlier.wanted).has(0) != @is_echo_on {
    @report_retreat(id, earlier)
    @tasks[id].call = none
  }

  var call = @tasks[id].call.take() else @begin_call(id, service) else return
  if service is :read_keys and @tasks[id].registers.cnt > 0 and @keys.is_empty() {
    @report_retreat(id, call)
    @tasks[id].waits_for_keys = true
    return @describe(id, "waits for keys at")
  }

  if @take_locks(id, edit call) {
    @move_bytes(id, edit call)
    if @tasks[id].registers.cnt == 0 or call.got.has(10) {
      @tasks[id].registers.pc += 1
      @say(id, "returns from {mnemonic(service)}")
      return @end_call(id, call)
    }
  }

  @tasks[id].call = call
}

fn PlainMachine.begin_call(edit self, id: Int, service: Service) -> PlainCall? {
  start = @tasks[id].registers
  words = match service {
    :copy_block => "copy src={hex(start.src)} dst={hex(start.dst)} cnt={start.cnt}"
    :print_text => "print src={hex(start.src)} cnt={start.cnt}"
    :read_keys => "read dst={hex(start.dst)} cnt={start.cnt}"
    :sleep => "sleep cnt={start.cnt}"
  }

  wanted = locks_for(service, start, @is_echo_on) else {
    @tasks[id].is_stopped = true
    @say(id, "FAULTS at pc={start.pc}: {words} runs off the end of memory")
    return none
  }

  @say(id, "calls {words}")
  PlainCall { service, start, wanted }
}

// Returns whether the call has them all.
fn PlainMachine.take_locks(edit self, id: Int, edit call: PlainCall) -> Bool {
  while call.wanted.first() is some(lock) {
    if @tasks.find_where(task => task.held.has(lock)) is some(owner) {
      if call.awaited != lock {
        @say(id, "waits for {lock_names([lock])}, which {names[owner]} holds")
      }

      call.awaited = lock
      return false
    }

    call.awaited = none
    @tasks[id].held.push(call.wanted.remove(0))
    if call.wanted.is_empty() { @say(id, "locks {lock_names(@tasks[id].held)}") }
  }

  true
}

fn PlainMachine.move_bytes(edit self, id: Int, edit call: PlainCall) {
  edit registers = @tasks[id].registers
  for _ in 0..if call.service is :copy_block { 8 } else { 1 } {
    if registers.cnt == 0 { break }
    if call.service is :copy_block {
      @memory[registers.dst] = @memory[registers.src]
      registers.dst += 1
    }

    if call.service is :print_text {
      @paper.push(@memory[registers.src])
      call.printed.push(@memory[registers.src])
    }

    if call.service is :read_keys {
      key = @keys.remove(0)
      @memory[registers.dst] = key
      if @is_echo_on { @paper.push(key) }
      call.got.push(key)
      registers.dst += 1
    }

    if call.service is :copy_block | :print_text { registers.src += 1 }
    registers.cnt -= 1
    call.moved += 1
  }
}

fn PlainMachine.end_call(edit self, id: Int, call: PlainCall) {
  if not call.printed.is_empty() { @add_detail("typed \"{spelled(call.printed)}\"") }
  if not call.got.is_empty() { @add_detail("got \"{spelled(call.got)}\"") }
  if not @tasks[id].held.is_empty() { @add_detail("unlocks {lock_names(@tasks[id].held)}") }
  @tasks[id].held.clear()
}

pub fn PlainMachine.stop(edit self, id: Int) {
  @tasks[id].is_stopped = true
  @tasks[id].waits_for_keys = false
  if @tasks[id].call.take() is some(call) { @report_retreat(id, call) }
}

fn PlainMachine.report_retreat(edit self, id: Int, call: PlainCall) {
  (start, now) = (call.start, @tasks[id].registers)
  unit = (if call.service is :sleep { "tick" } else { "byte" })
    + if start.cnt == 1 { "" } else { "s" }
  @say(id, "RETREATS from {mnemonic(call.service)} after {call.moved} of {start.cnt} {unit}")
  @end_call(id, call)

  var moves = "pc {now.pc + 1} -> {now.pc}"
  if call.moved > 0 {
    if call.service is :copy_block | :print_text {
      moves.add(", src {hex(start.src)} -> {hex(now.src)}")
    }

    if call.service is :copy_block | :read_keys {
      moves.add(", dst {hex(start.dst)} -> {hex(now.dst)}")
    }

    moves.add(", cnt {start.cnt} -> {now.cnt}")
  }

  @add_detail(moves)
}

pub fn PlainMachine.alter(edit self, id: Int, changes: Changes) {
  apply(edit @tasks[id].registers, changes)
}

pub fn PlainMachine.describe(edit self, id: Int, verb: Str) {
  now = @tasks[id].registers
  @say(id, "{verb} pc={now.pc} src={hex(now.src)} dst={hex(now.dst)} cnt={now.cnt} acc={now.acc}")
}

pub fn PlainMachine.say(edit self, id: Int, message: Str) {
  @announce("{names[id].pad_end(7)}  {message}")
}

pub fn PlainMachine.announce(edit self, message: Str) {
  @transcript.add("{"{@clock}".pad_start(6)}  {message}\n")
}

fn PlainMachine.add_detail(edit self, message: Str) {
  @transcript.add("{" ".repeat(19)}{message}\n")
}

table mnemonic(service: Service) -> Str {
  :copy_block => "copy"
  :print_text => "print"
  :read_keys  => "read"
  :sleep      => "sleep"
}

pub fn hex(address: Int) -> Text { "0x" + address.hex(4) }

pub fn lock_names(locks: [Int]) -> Text {
  locks
    .map(lock => match lock {
      0 => Text("tty")
      1 => "keyboard"
      else => "bank {lock - 2}"
    })
    .join(", ")
}

pub fn spelled(bytes: [u8]) -> Text {
  bytes
    .map(byte => match byte {
      10 => Text(`\n`)
      34 => `\"`
      92 => `\\`
      32..=126 => "{Char(byte)}"
      else => `\x` + Int(byte).hex(2)
    })
    .join("")
}
