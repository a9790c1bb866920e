// Words what happens on the machine. Each line has the tick, whom it's about, and what they did.
import ./kernel { Event, Exit, Kernel }
import ./locks { Lock, LockSet, first_bank, keyboard, teletype }
import ./machine { Registers, Service, TaskId }

pub type Transcript {
  names: List<Text>,
  name_width: Size,
  pub pending: Text = "",  // the lines that haven't been printed yet
}

const tick_width = 6
const margin: Text = " ".repeat(tick_width + 2)

pub fn Transcript.new(take names: List<Text>) -> Transcript {
  name_width = names.map(name => name.size).max() else 0
  Transcript { names, name_width }
}

pub fn Transcript.say(edit self, kernel: Kernel, task: TaskId, message: Str) {
  tick = "{kernel.clock}".pad_start(tick_width)
  @pending.add("{tick}  {@names[task].pad_end(@name_width)}  {message}\n")
}

// Adds a line that's about no one task.
pub fn Transcript.announce(edit self, kernel: Kernel, message: Str) {
  @pending.add("{"{kernel.clock}".pad_start(tick_width)}  {message}\n")
}

fn Transcript.add_detail(edit self, message: Str) {
  @pending.add("{margin}{" ".repeat(@name_width)}    {message}\n")
}

pub fn Transcript.report(edit self, kernel: Kernel, event: Event) {
  task = event.task
  match event.kind {
    :entered(service, registers) => {
      @say(kernel, task, "calls {service.mnemonic} {arguments(service, registers)}")
    }
    :blocked(lock, owner) => {
      @say(kernel, task, "waits for {lock_name(lock)}, which {@names[owner]} holds")
    }
    :locked(held) => if held.has(true) { @say(kernel, task, "locks {lock_names(held)}") }
    :returned(exit) => {
      @say(kernel, task, "returns from {exit.call.service.mnemonic}")
      @add_exit(kernel, exit)
    }
    :ran_out_of_keys(exit) => {
      registers = exit.call.retreat()
      @report_retreat(kernel, task, exit, registers)
      @say(kernel, task, "waits for keys at {register_text(registers)}")
    }
    :outdated(exit) => @report_retreat(kernel, task, exit, exit.call.retreat())
    :faulted(service, registers) => {
      call = "{service.mnemonic} {arguments(service, registers)}"
      @say(kernel, task, "FAULTS at pc={registers.pc}: {call} runs off the end of memory")
    }
    :halted(registers) => @say(kernel, task, "halts at pc={registers.pc}")
  }
}

// `stopped` is the record that the kernel has kept of the task.
pub fn Transcript.report_retreat(
  edit self,
  kernel: Kernel,
  task: TaskId,
  exit: Exit,
  stopped: Registers,
) {
  service = exit.call.service
  caller = exit.call.caller
  plural = if caller.cnt == 1 { "" } else { "s" }
  progress = "{exit.call.done} of {caller.cnt} {service.unit}{plural}"
  @say(kernel, task, "RETREATS from {service.mnemonic} after {progress}")
  @add_exit(kernel, exit)

  var moves = "pc {caller.pc} -> {stopped.pc}"
  if caller.src != stopped.src { moves.add(", src {hex(caller.src)} -> {hex(stopped.src)}") }
  if caller.dst != stopped.dst { moves.add(", dst {hex(caller.dst)} -> {hex(stopped.dst)}") }
  if caller.cnt != stopped.cnt { moves.add(", cnt {caller.cnt} -> {stopped.cnt}") }
  @add_detail(moves)
}

// The line that says `typed` is about the teletype's output, and not about keys.
fn Transcript.add_exit(edit self, kernel: Kernel, exit: Exit) {
  if exit.call.service is :print_text and exit.call.done > 0 {
    @add_detail(
      "typed \"{escaped(kernel.paper[exit.paper_end - exit.call.done..exit.paper_end])}\""
    )
  }

  if exit.call.service is :read_keys and exit.call.done > 0 {
    got = kernel.keys.typed[exit.keys_end - exit.call.done..exit.keys_end]
    @add_detail("got \"{escaped(got)}\"")
  }

  if exit.released.has(true) { @add_detail("unlocks {lock_names(exit.released)}") }
}

pub fn Transcript.show_locks(edit self, kernel: Kernel) {
  if kernel.locks.owners.all(owner => owner is none) { @announce(kernel, "every lock is free") }
  for task in 0..@names.size {
    held = kernel.locks.held_by(task)
    if held.has(true) { @say(kernel, task, "holds {lock_names(held)}") }
    if kernel.tasks[task].state is :locking(_, some(lock)) {
      @say(kernel, task, "is waiting for {lock_name(lock)}")
    }

    if kernel.tasks[task].state is :awaiting_keys(_) { @say(kernel, task, "is waiting for keys") }
  }
}

pub fn Transcript.show_keys(edit self, kernel: Kernel) {
  @announce(kernel, "unread keys \"{escaped(kernel.keys.unread())}\"")
}

pub fn Transcript.show_paper(edit self, kernel: Kernel) {
  if kernel.paper.is_empty() { return @announce(kernel, "the paper is blank") }
  for line in (kernel.paper.strip_suffix("\n") else kernel.paper).split('\n') {
    @pending.add("{margin}| {escaped(line)}\n")
  }
}

const dump_width = 16

pub fn Transcript.show_memory(edit self, address: Size, bytes: [u8]) {
  for at in 0..bytes.size by dump_width {
    row = bytes[at..].first_items(dump_width)
    codes = row.map(byte => Int(byte).hex(2)).join(" ").pad_end(dump_width * 3)
    @pending.add("{margin}{hex(address + at)}  {codes} ")
    for byte in row {
      @pending.push(if byte is ' '..='~' { byte } else { '.' })
    }

    @pending.add("\n")
  }
}

pub fn register_text(registers: Registers) -> Text {
  Registers { pc, src, dst, cnt, acc } = registers
  "pc={pc} src={hex(src)} dst={hex(dst)} cnt={cnt} acc={acc}"
}

fn arguments(service: Service, registers: Registers) -> Text {
  var text = ""
  if service.uses_src { text.add("src={hex(registers.src)} ") }
  if service.uses_dst { text.add("dst={hex(registers.dst)} ") }
  text.add("cnt={registers.cnt}")
  text
}

fn hex(address: Int) -> Text { "0x{address.hex(4)}" }

fn lock_name(lock: Lock) -> Text {
  if lock == teletype { return "tty" }
  if lock == keyboard { return "keyboard" }
  "bank {lock - first_bank}"
}

fn lock_names(set: LockSet) -> Text {
  var text = ""
  for lock, is_member in set {
    if not is_member { continue }
    if not text.is_empty() { text.add(", ") }
    text.add(lock_name(lock))
  }

  text
}

// Spells bytes as a script's string does, so that a task can't send the terminal control codes.
pub fn escaped(bytes: [u8]) -> Text {
  var text = ""
  for byte in bytes {
    match byte {
      '\n' => text.add(`\n`)
      '"' | '\\' => text.add("\\{Char(byte)}")
      ' '..='~' => text.push(byte)
      else => text.add("\\x{Int(byte).hex(2)}")
    }
  }

  text
}
