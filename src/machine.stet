// The machine as a task sees it: its memory, its registers and its instructions.

pub const memory_size = 0x8000

pub type Memory = [u8; memory_size]

// A task's place in the order of turns.
pub type TaskId = Size

// This is all that the kernel keeps of a stopped task.
pub data Registers {
  pc: u16 = 0,   // the number of the next instruction
  src: u16 = 0,  // the address that a call reads next
  dst: u16 = 0,  // the address that a call writes next
  cnt: u16 = 0,  // the bytes or ticks that a call has left
  acc: u16 = 0,  // the counter of `loop`, which no call touches
}

// The system calls. Each works through `cnt` units, at `rate` of them in a tick, though a read ends
// early at a newline.
pub table Service | mnemonic: Str | uses_src: Bool | uses_dst: Bool | rate: u16 | unit: Str {
  copy_block      | "copy"        | true           | true           | 8         | "byte"
  print_text      | "print"       | true           | false          | 1         | "byte"
  read_keys       | "read"        | false          | true           | 1         | "byte"
  sleep           | "sleep"       | false          | false          | 1         | "tick"
}

// New values for some of the registers.
pub data Changes {
  pc: u16? = none,
  src: u16? = none,
  dst: u16? = none,
  cnt: u16? = none,
  acc: u16? = none,
}

pub fn Registers.changed(self, changes: Changes) -> Registers {
  claim is_new_or_kept(result.pc, changes.pc, @pc) and is_new_or_kept(result.acc, changes.acc, @acc)
  claim is_new_or_kept(result.src, changes.src, @src)
  claim is_new_or_kept(result.dst, changes.dst, @dst)
  claim is_new_or_kept(result.cnt, changes.cnt, @cnt)

  Registers {
    pc: changes.pc else @pc,
    src: changes.src else @src,
    dst: changes.dst else @dst,
    cnt: changes.cnt else @cnt,
    acc: changes.acc else @acc,
  }
}

spec fn is_new_or_kept(value: u16, change: u16?, before: u16) -> Bool {
  change == value or (change is none and value == before)
}

pub type Instruction =
  | set(Changes)     // a jump is a change to pc
  | count_down(u16)  // takes 1 from acc, and jumps here unless that leaves none
  | measure          // sets cnt to how far dst is above src
  | call(Service)
  | halt

// pc has to be able to point just past the last instruction.
pub const max_program_size = 0xffff

pub type Program = List<Instruction> where it.size <= max_program_size
