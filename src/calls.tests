fn memory_with(text: Str) -> Memory {
  var memory: Memory = [0; memory_size]
  memory[..text.size].copy_from(text.bytes)
  memory
}

fn entered(service: Service, registers: Registers) -> Call {
  enter(service, registers) else panic("the test's blocks are in memory")
}

test "a retreat backs up pc, and moves only the registers that the call uses" {
  var memory = memory_with("abcdefghijklmnopqrst"), paper = List<u8>()
  var keys = KeyQueue.new()
  start = Registers { pc: 4, src: 2, dst: 100, cnt: 18, acc: 7 }
  for (service, expected) in [
    (Service.copy_block, Registers { ..start, src: 10, dst: 108, cnt: 10 }),
    (Service.print_text, Registers { ..start, src: 3, cnt: 17 }),
    (Service.sleep, Registers { ..start, cnt: 17 }),
  ] {
    var call = entered(service, start)
    expect call.caller.pc == 5 and call.retreat() == start
    call.work(edit memory, edit paper, edit keys)
    expect call.retreat() == expected
  }

  expect memory[100..109] == "cdefghij\0".bytes and paper == "c".bytes
}

test "a read takes a key at a time, and ends with its last byte or a newline" {
  (cnt, line) = each((u16(0), ""), (2, "XY"), (3, "XY\n"), (9, "XY\n"))
  var memory = memory_with(""), paper = List<u8>(), keys = KeyQueue.new()
  keys.add("XY\nZ")
  start = Registers { pc: 4, src: 0xffff, dst: 100, cnt, acc: 7 }
  var call = entered(:read_keys, start)
  for _ in 0..line.size {
    expect not call.is_finished()
    call.work(edit memory, edit paper, edit keys)
  }

  size = u16(line.size)
  expect call.is_finished()
  expect call.leave() == Registers { ..start, pc: 5, dst: 100 + size, cnt: cnt - size }
  expect memory == memory_with("\0".repeat(100) + line) and paper.is_empty()
  expect keys.unread() == "XY\nZ".bytes[size..]
}

test "a block may end at the top of memory, but not past it" {
  expect enter(:copy_block, Registers { src: 0x7ff0, dst: 0x7ff0, cnt: 16 }) is not none
  expect enter(:copy_block, Registers { src: 0x7ff1, cnt: 16 }) is none
  expect enter(:copy_block, Registers { dst: 0x7ff1, cnt: 16 }) is none
  expect enter(:print_text, Registers { src: 0xffff, cnt: 0xffff }) is none
  expect enter(:print_text, Registers { dst: 0xffff, cnt: 16 }) is not none
  expect enter(:read_keys, Registers { src: 0xffff, dst: 0x7ff0, cnt: 16 }) is not none
  expect enter(:read_keys, Registers { dst: 0x7ff1, cnt: 16 }) is none
  expect enter(:sleep, Registers { src: 0xffff, dst: 0xffff, cnt: 0xffff }) is not none
}

test "a sleep's addresses may be anything" {
  var memory = memory_with(""), paper = List<u8>()
  var keys = KeyQueue.new()
  var call = entered(:sleep, Registers { src: 0xffff, dst: 0xffff, cnt: 2 })
  for _ in 0..2 { call.work(edit memory, edit paper, edit keys) }
  expect call.is_finished() and call.leave() == Registers { pc: 1, src: 0xffff, dst: 0xffff }
}

// The addresses are bytes, so the blocks often overlap.
test "a copy gives the same memory wherever it retreats" (
  src: u8,
  dst: u8,
  cnt: u8,
  retreats: List<Bool>,
) {
  var memory = memory_with("The quick brown fox jumps over a dog.".repeat(14)), paper = List<u8>()
  var keys = KeyQueue.new()
  var expected = copy memory
  for i in 0..Int(cnt) { expected[i + dst] = expected[i + src] }

  var call = entered(:copy_block, Registers { src, dst, cnt })
  for is_stopped in retreats {
    if is_stopped { call = entered(:copy_block, call.retreat()) }
    call.work(edit memory, edit paper, edit keys)
  }

  while not call.is_finished() { call.work(edit memory, edit paper, edit keys) }
  expect memory == expected and paper.is_empty()
  expect call.leave() == Registers { pc: 1, src: u16(src) + cnt, dst: u16(dst) + cnt }
}
