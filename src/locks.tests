import ./calls
import ./machine { Registers, Service }

fn call_of(service: Service, src: u16, dst: u16, cnt: u16) -> Call {
  calls.enter(service, Registers { src, dst, cnt }) else panic("the test's blocks are in memory")
}

fn Locks.numbers(self, task: TaskId) -> List<Int> {
  var numbers = List<Int>()
  for lock, is_held in @held_by(task) {
    if is_held { numbers.push(lock) }
  }

  numbers
}

fn taken_for(call: Call) -> List<Int> {
  var locks = Locks.new()
  _ = locks.acquire(0, call)
  locks.numbers(0)
}

test "a call locks just what it touches" {
  expect taken_for(call_of(:copy_block, 0x0ff0, 0x7ff0, 16)) == [2, 9]
  expect taken_for(call_of(:copy_block, 0x0ff1, 0x3000, 16)) == [2, 3, 5]
  expect taken_for(call_of(:print_text, 0x2000, 0x5000, 1)) == [teletype, 4]
  expect taken_for(call_of(:print_text, 0x2001, 0, 0)).is_empty()
  expect taken_for(call_of(:read_keys, 0x5000, 0x0fff, 2)) == [keyboard, 2, 3]
  expect taken_for(call_of(:read_keys, 0, 0, 0)).is_empty()
  expect taken_for(call_of(:sleep, 0, 0, 9)).is_empty()
}

test "echo adds the teletype to the locks of a read that has room for a key, and of no other call" {
  (service, cnt) = (each(Service.all), each(u16(0), 2))
  echoing = calls.enter(service, Registers { cnt }, is_echo_on: true) else panic("it's in memory")
  added: List<Int> = if service is :read_keys and cnt > 0 { [teletype] } else { [] }
  expect taken_for(echoing) == added + taken_for(call_of(service, 0, 0, cnt))
}

test "a call keeps the locks below a busy one, and takes the rest when it's released" {
  var locks = Locks.new()
  wide = call_of(:copy_block, 0x1000, 0x2fff, 2)
  expect locks.acquire(0, call_of(:print_text, 0x2000, 0, 1)) is none
  expect locks.acquire(1, wide) == 4 and locks.numbers(1) == [3]

  locks.release(0)
  expect locks.numbers(0).is_empty() and locks.numbers(1) == [3]
  expect locks.acquire(1, wide) is none and locks.numbers(1) == [3, 4, 5]
}
