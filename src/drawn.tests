// What the tests' memory, programs and commands are made of.
import ./commands { Command }
import ./machine { Changes, Instruction, Memory, Program, Service }

// The pattern repeats every 251 bytes, which is the largest prime that a byte can hold. So it never
// lines up with a copy's 8 bytes, a bank or two of the places below, and a byte that's taken from
// the wrong address shows.
pub fn patterned_memory() -> Memory {
  var memory: Memory = [0; 32768]
  for address in 0..memory.size { memory[address] = u8(address % 251) }
  memory
}

pub fn one_call(service: Service, src: u16, dst: u16, cnt: u16) -> Program {
  [:set(Changes { src, dst, cnt }), :call(service)]
}

// These few addresses make blocks overlap, share banks, cross banks and run off the end of memory.
pub table Place | address: u16 {
  bottom        | 0
  just_up       | 3
  bank_edge     | 0x0ff4
  next_bank     | 0x1002
  far           | 0x4ffd
  top           | 0x7fe8
}

pub type Count = u16 where it <= 40
pub type Small = u16 where it <= 5
pub type Who = Int where 0 <= it < 3

// Any byte may be typed, but these are enough to make lines, and to tell keys apart.
pub table Press | byte: u8 {
  a             | 'a'
  b             | 'b'
  quote         | '"'
  cr            | '\r'
  high          | 0xff
  newline       | '\n'
}

pub fn keys_of(presses: [Press]) -> List<u8> { presses.map(press => press.byte) }

pub type Piece =
  | call(Service, Place, Place, Count)
  | load_acc(Small)
  | count_down(Small)
  | measure
  | halt

pub fn program_of(pieces: [Piece]) -> Program { Program(pieces.flat_map(instructions)) }

// The same, with a jump back to the top at the end.
pub fn looping_program_of(pieces: [Piece]) -> Program {
  Program(program_of(pieces) + [:set(Changes { pc: 0 })])
}

fn instructions(piece: Piece) -> List<Instruction> {
  match piece {
    :call(service, src, dst, cnt) => one_call(service, src.address, dst.address, cnt)
    :load_acc(acc) => [:set(Changes { acc })]
    :count_down(target) => [:count_down(target)]
    :measure => [:measure]
    :halt => [:halt]
  }
}

// What a drawn operator does. Commands that only look, such as `locks`, aren't drawn, since a test
// can look after every step.
pub type Intervention =
  | run_to_end
  | stop(Who)
  | resume(Who)
  | show(Who)
  | pester(Who, ticks: Small)  // shows it after each of these ticks
  | set(Who, pc: Small?, src: Place?, dst: Place?, cnt: Count?, acc: Small?)
  | type_keys(List<Press>)
  | set_echo(Bool)

// Time passes before each intervention, or few would find a task in a call.
pub data Step { ticks: Small, intervention: Intervention }

// A drawn task may never end, so a test that can't tell stops a run to the end after this long.
pub const longest_run = 20

pub fn commands_of(step: Step) -> List<Command> {
  var commands: List<Command> = [:run(step.ticks)]
  match step.intervention {
    :run_to_end => commands.push(:run(none))
    :stop(id) => commands.push(:stop(id))
    :resume(id) => commands.push(:resume(id))
    :show(id) => commands.push(:show(id))
    :pester(id, ticks) => for _ in 0..ticks { commands.extend([:run(1), :show(id)]) }
    :set(id, pc, src, dst, cnt, acc) => {
      var changes = Changes { pc, src: src?.address, dst: dst?.address, cnt, acc }
      if changes == Changes {} { changes.acc = 0 }  // The command has to name a register.
      commands.push(:set(id, changes))
    }
    :type_keys(presses) => commands.push(:type_keys(keys_of(presses)))
    :set_echo(is_on) => commands.push(:set_echo(is_on))
  }

  commands
}
