import ./drawn { one_call }
import ./machine { Memory, memory_size }
import ./syntax

test "a retreat shows what was typed, what was unlocked and each register that moved" {
  var memory: Memory = [0; memory_size], events = List<Event>()
  memory[..3].copy_from("a\nb".bytes)
  programs = [one_call(:print_text, 0, 0x1000, 3), one_call(:copy_block, 0, 0x1000, 2)]
  var kernel = Kernel.new(programs, memory)
  var transcript = Transcript.new(["ann", "b"])
  for _ in 0..3 {
    kernel.tick(edit events)
    for event in events { transcript.report(kernel, event) }
    events.clear()
  }

  for id in [1, 0] {
    (some(exit), some(stopped)) =
      (kernel.stop(id), kernel.registers(id)) else panic("it's in a call")
    transcript.report_retreat(kernel, id, exit, stopped)
  }

  expect transcript.pending == """
         2  ann  calls print src=0x0000 cnt=3
         2  ann  locks tty, bank 0
         2  b    calls copy src=0x0000 dst=0x1000 cnt=2
         2  b    waits for bank 0, which ann holds
         3  b    RETREATS from copy after 0 of 2 bytes
                   pc 2 -> 1
         3  ann  RETREATS from print after 2 of 3 bytes
                   typed "a\\n"
                   unlocks tty, bank 0
                   pc 2 -> 1, src 0x0000 -> 0x0002, cnt 3 -> 1

    """
}

test "any bytes are safe to show, and read back as a script's string" (bytes: List<u8>) {
  text = escaped(bytes)
  expect text.bytes.all(byte => byte is ' '..='~')
  expect syntax.split_line("\"{text}\"").quoted == bytes
}
