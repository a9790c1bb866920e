// The pieces that generated programs and commands are made of.
import ./machine { Changes, Instruction, Service }

// These few addresses make blocks overlap, share banks, cross banks and run off the end of memory.
pub table Place | address: u16 {
  bottom        | 0
  just_up       | 3
  bank_edge     | 0x0ff4
  next_bank     | 0x1002
  far           | 0x4ffd
  top           | 0x7fe8
}

pub type Count = u16 where it <= 40
pub type Small = u16 where it <= 5
pub type Who = Int where 0 <= it < 3

// Any byte may be typed, but these are enough to make lines, and to tell keys apart.
pub table Press | byte: u8 {
  a             | 'a'
  b             | 'b'
  quote         | '"'
  cr            | '\r'
  high          | 0xff
  newline       | '\n'
}

pub fn keys_of(presses: [Press]) -> List<u8> { presses.map(press => press.byte) }

pub type Piece =
  | call(Service, Place, Place, Count)
  | load_acc(Small)
  | count_down(Small)
  | measure
  | halt

pub fn instructions(piece: Piece) -> List<Instruction> {
  match piece {
    :call(service, src, dst, cnt) => {
      [:set(Changes { src: src.address, dst: dst.address, cnt }), :call(service)]
    }
    :load_acc(acc) => [:set(Changes { acc })]
    :count_down(target) => [:count_down(target)]
    :measure => [:measure]
    :halt => [:halt]
  }
}
