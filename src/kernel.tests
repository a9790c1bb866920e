import ./machine { Changes, Instruction, memory_size }

const alphabet = "abcdefghijklmnopqrstuvwxyz"

// Memory starts with the alphabet.
fn boot(programs: [Program]) -> Kernel {
  var memory: Memory = [0; memory_size]
  memory[..alphabet.size].copy_from(alphabet.bytes)
  Kernel.new(programs, memory)
}

fn one_call(service: Service, src: u16, dst: u16, cnt: u16) -> Program {
  [:set(Changes { src, dst, cnt }), :call(service)]
}

fn Kernel.run_for(edit self, ticks: Int) {
  var events = List<Event>()
  for _ in 0..ticks { @tick(edit events) }
}

fn Kernel.run_to_end(edit self) {
  while not @is_idle() { @run_for(1) }
}

test "a task loops, and halts at the end of its program" {
  var kernel =
    boot([[:set(Changes { acc: 3 }), :set(Changes { cnt: 2 }), :call(:print_text), :count_down(1)]])
  kernel.run_to_end()
  expect kernel.paper == "abcdef".bytes and kernel.clock == 1 + 3 * 4 + 1
  expect kernel.tasks[0].state == :stopped(Registers { pc: 4, src: 6 })
}

test "a loop that starts with acc at 0 falls through" {
  var kernel = boot([[:count_down(0), :halt, :set(Changes { acc: 9 })]])
  kernel.run_to_end()
  expect kernel.tasks[0].state == :stopped(Registers { pc: 1 })
}

test "prints take turns at the teletype" {
  var kernel = boot([one_call(:print_text, 0, 0, 5), one_call(:print_text, 23, 0, 3)])
  kernel.run_for(3)
  expect kernel.tasks[1].state is :locking(_, some(0))
  kernel.run_to_end()
  expect kernel.paper == "abcdexyz".bytes
}

test "copies in opposite directions don't deadlock" {
  var kernel = boot([one_call(:copy_block, 0, 0x1000, 26), one_call(:copy_block, 0x1000, 100, 26)])
  kernel.run_to_end()
  expect kernel.memory[100..126] == alphabet.bytes
}

test "a call that runs off the end of memory stops its task before it moves anything" {
  var kernel = boot([one_call(:copy_block, 0, 0x7fff, 2)])
  kernel.run_to_end()
  expect kernel.tasks[0].state == :stopped(Registers { pc: 1, dst: 0x7fff, cnt: 2 })
  expect kernel.memory[0x7fff] == 0
}
