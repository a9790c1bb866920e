import ./drawn { Count, Press, keys_of, one_call }
import ./machine { memory_size }

const alphabet = "abcdefghijklmnopqrstuvwxyz"

// Memory starts with the alphabet.
fn boot(programs: [Program]) -> Kernel {
  var memory: Memory = [0; memory_size]
  memory[..alphabet.size].copy_from(alphabet.bytes)
  Kernel.new(programs, memory)
}

fn Kernel.run_for(edit self, ticks: Int) {
  var events = List<Event>()
  for _ in 0..ticks { @tick(edit events) }
}

fn Kernel.run_to_end(edit self) {
  while not @is_idle() { @run_for(1) }
}

test "a task loops, and halts at the end of its program" {
  var kernel =
    boot([[:set(Changes { acc: 3 }), :set(Changes { cnt: 2 }), :call(:print_text), :count_down(1)]])
  kernel.run_to_end()
  expect kernel.paper == "abcdef".bytes and kernel.clock == 1 + 3 * 4 + 1
  expect kernel.tasks[0].state == :stopped(Registers { pc: 4, src: 6 })
}

test "a loop that starts with acc at 0 falls through" {
  var kernel = boot([[:count_down(0), :halt, :set(Changes { acc: 9 })]])
  kernel.run_to_end()
  expect kernel.tasks[0].state == :stopped(Registers { pc: 1 })
}

test "measure takes one turn to set cnt to how far dst is above src" {
  (src, dst, cnt) = each((u16(3), u16(10), u16(7)), (5, 5, 0), (6, 5, 0), (0, 0xffff, 0xffff))
  var kernel = boot([[:set(Changes { src, dst, cnt: 9, acc: 4 }), :measure]])
  kernel.run_for(2)
  expect kernel.tasks[0].state == :ready(Registers { pc: 2, src, dst, cnt, acc: 4 })
}

test "prints take turns at the teletype" {
  var kernel = boot([one_call(:print_text, 0, 0, 5), one_call(:print_text, 23, 0, 3)])
  kernel.run_for(3)
  expect kernel.tasks[1].state is :locking(_, some(0))
  kernel.run_to_end()
  expect kernel.paper == "abcdexyz".bytes
}

test "copies in opposite directions don't deadlock" {
  var kernel = boot([one_call(:copy_block, 0, 0x1000, 26), one_call(:copy_block, 0x1000, 100, 26)])
  kernel.run_to_end()
  expect kernel.memory[100..126] == alphabet.bytes
}

test "a call that runs off the end of memory stops its task before it moves anything" {
  var kernel = boot([one_call(:copy_block, 0, 0x7fff, 2)])
  kernel.run_to_end()
  expect kernel.tasks[0].state == :stopped(Registers { pc: 1, dst: 0x7fff, cnt: 2 })
  expect kernel.memory[0x7fff] == 0
}

test "stopping a print gives the teletype to the next task, and resuming prints the rest" {
  var kernel = boot([one_call(:print_text, 0, 0, 5), one_call(:print_text, 23, 0, 3)])
  kernel.run_for(3)
  expect kernel.registers(0) is none
  expect kernel.stop(0) is some(exit) and exit.released[..3] == [true, false, true]
  expect kernel.registers(0) == Registers { pc: 1, src: 2, cnt: 3 }

  kernel.run_to_end()
  kernel.resume(0)
  kernel.run_to_end()
  expect kernel.paper == "abxyzcde".bytes
}

test "a task that's stopped while it waits for a lock gives up those that it has" {
  var kernel = boot([one_call(:copy_block, 0, 100, 26), one_call(:print_text, 0, 0, 3)])
  kernel.run_for(2)
  expect kernel.locks.owners[..3] == [1, none, 0]
  expect kernel.stop(1) is some(exit) and exit.call.done == 0
  expect kernel.locks.owners[..3] == [none, none, 0]
  expect kernel.registers(1) == Registers { pc: 1, cnt: 3 }
}

test "a resumed call obeys altered registers" {
  var kernel = boot([one_call(:copy_block, 0, 100, 26)])
  kernel.run_for(2)
  _ = kernel.stop(0)
  kernel.alter(0, Changes { src: 23, dst: 0x5000, cnt: 2 })
  kernel.resume(0)
  kernel.run_to_end()
  expect kernel.memory[100..110] == "abcdefgh\0\0".bytes
  expect kernel.memory[0x5000..0x5003] == "xy\0".bytes
}

test "a stop after every tick costs a lone task nothing" {
  programs = [one_call(each(Service.all), 1, 3, each(u16(0), 1, 8, 9, 25))]
  var calm = boot(programs)
  calm.type_keys(alphabet)
  var pestered = copy calm
  calm.run_to_end()
  while not pestered.is_idle() {
    _ = pestered.stop(0)
    pestered.resume(0)
    pestered.run_for(1)
  }

  expect pestered == calm
}

test "a sleep doesn't go on while its task is stopped" {
  var kernel = boot([one_call(:sleep, 0, 0, 10)])
  kernel.run_for(5)
  _ = kernel.stop(0)
  kernel.run_for(100)
  expect kernel.registers(0) == Registers { pc: 1, cnt: 6 }
}

test "a read that runs out of keys lets go of its locks, and goes on when there are more" {
  var kernel = boot([one_call(:read_keys, 0, 100, 9)])
  kernel.type_keys("AB")
  kernel.run_for(each(4, 50))
  expect kernel.tasks[0].state == :awaiting_keys(Registers { pc: 1, dst: 102, cnt: 7 })
  expect kernel.locks.owners.all(owner => owner is none)

  kernel.type_keys("C\nD")
  kernel.run_for(2)
  expect kernel.tasks[0].state == :ready(Registers { pc: 2, dst: 104, cnt: 5 })
  expect kernel.memory[100..105] == "ABC\n\0".bytes and kernel.keys.unread() == "D".bytes
}

test "a read echoes each key in the turn that stores it, if echo is on then" {
  var kernel = boot([one_call(:read_keys, 0, 100, 9)])
  is_on = each(true, false)
  kernel.set_echo(not is_on)
  kernel.type_keys("A\0\nB")
  kernel.set_echo(is_on)
  for stored in 0..=3 {
    kernel.run_for(1)
    expect kernel.keys.read_count == stored
    expect kernel.paper == "A\0\n".bytes[..if is_on { stored } else { 0 }]
  }
}

test "turning echo on doesn't deadlock a read with a print that's waiting for its bank" {
  var kernel = boot([one_call(:read_keys, 0, 100, 9), one_call(:print_text, 0, 0, 3)])
  kernel.type_keys("WXYZ\n")
  kernel.run_for(3)
  expect kernel.locks.owners[..3] == [1, 0, 0]

  kernel.set_echo(true)
  kernel.run_for(1)
  expect kernel.locks.owners[..3] == [1, none, 1]
  kernel.run_for(9)
  expect kernel.is_idle() and kernel.paper == "abcYZ\n".bytes
  expect kernel.memory[100..106] == "WXYZ\n\0".bytes
}

test "a read that's queuing for the teletype goes on without it when echo is turned off" {
  var kernel = boot([one_call(:print_text, 0, 0, 26), one_call(:read_keys, 0, 0x1000, 9)])
  kernel.set_echo(true)
  kernel.type_keys("PW\n")
  kernel.run_for(3)
  expect kernel.tasks[1].state is :locking(_, some(0))

  kernel.set_echo(false)
  kernel.run_for(3)
  expect kernel.memory[0x1000..0x1003] == "PW\n".bytes and kernel.paper == "abcde".bytes
}

type Pause = Int where 0 <= it <= 3

// Each key is typed by itself. Then some ticks pass, and the reader may be stopped.
test "a line lands the same, however it's typed and its reader is stopped" (
  typing: List<(Press, Pause, Bool)>,
  cnt: Count,
) {
  var calm = boot([one_call(:read_keys, 7, 0x0ffe, cnt)])
  var pestered = copy calm
  calm.type_keys(typing.map(((press, _, _)) => press.byte))
  calm.run_to_end()
  for (press, ticks, is_stopped) in typing {
    pestered.type_keys([press.byte])
    pestered.run_for(ticks)
    if is_stopped {
      _ = pestered.stop(0)
      pestered.resume(0)
    }
  }

  pestered.run_to_end()
  expect pestered.tasks == calm.tasks and pestered.memory == calm.memory
  expect pestered.keys.unread() == calm.keys.unread()
}

// Before each tick, the switch is set, some keys are typed, and the reader may be stopped.
test "echo puts just the keys that are read while it's on on the paper, and changes nothing else" (
  steps: List<(Bool, List<Press>, Bool)>,
  cnt: Count,
) {
  var quiet = boot([one_call(:read_keys, 7, 0x0ffe, cnt) + [:set(Changes { pc: 0 })]])
  var switched = copy quiet, echoed = List<u8>()
  for (is_on, presses, is_stopped) in steps {
    switched.set_echo(is_on)
    quiet.type_keys(keys_of(presses))
    switched.type_keys(keys_of(presses))
    if is_stopped {
      _ = switched.stop(0)
      switched.resume(0)
    }

    first = quiet.keys.read_count
    quiet.run_for(1)
    switched.run_for(1)
    if is_on {
      echoed.extend(quiet.keys.typed[first..quiet.keys.read_count])
    }

    expect switched.paper == echoed and quiet.paper.is_empty()
    expect switched.memory == quiet.memory and switched.keys == quiet.keys
  }

  _ = quiet.stop(0)
  _ = switched.stop(0)
  expect switched.tasks == quiet.tasks
}
