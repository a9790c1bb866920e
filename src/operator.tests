// Runs drawn scripts as the program does, from their text, and compares each command's whole reply
// with the plain machine's.
import ./commands { Command }
import ./drawn {
  Count, Piece, Place, Press, Small, Step, Who, commands_of, looping_program_of, patterned_memory,
  program_of,
}
import ./machine { Changes, Instruction, Program, Service, TaskId }
import ./plain { PlainMachine, PlainTask, hex, lock_names, names, spelled }
import ./script
import ./session { Session }

// The script so far, and the reply that each of its commands should get.
type Rehearsal { plain: PlainMachine, source: Text = "", replies: List<Text> = [] }

// The bytes that drawn calls can reach from each place, unless they carry on from an earlier call.
fn window(place: Place) -> (Int, Int) { (place.address, min(48, 32768 - place.address)) }

fn Rehearsal.new(programs: [Program]) -> Rehearsal {
  tasks = programs.map(program => PlainTask { program })
  var plain = PlainMachine { tasks, memory: [0; 32768] }, source = ""
  pattern = patterned_memory()
  for place in Place.all {
    (start, size) = window(place)
    plain.memory[start..start + size].copy_from(pattern[start..start + size])
    source.add("text {place.name} {start} \"{spelled(plain.memory[start..start + size])}\"\n")
  }

  for id, program in programs {
    source.add("task {names[id]}\n")
    for instruction in program { source.add("  {instruction_text(instruction)}\n") }
    source.add("end\n")
  }

  Rehearsal { plain, source }
}

fn instruction_text(instruction: Instruction) -> Text {
  match instruction {
    :set(changes) if changes.pc is some(target) => "jump {target}"
    :set(changes) => "set{changes_text(changes)}"
    :count_down(target) => "loop {target}"
    :measure => "measure"
    :call(:copy_block) => "copy"
    :call(:print_text) => "print"
    :call(:read_keys) => "read"
    :call(:sleep) => "sleep"
    :halt => "halt"
  }
}

fn changes_text(changes: Changes) -> Text {
  Changes { pc, src, dst, cnt, acc } = changes
  var text = ""
  for (name, value) in [("pc", pc), ("src", src), ("dst", dst), ("cnt", cnt), ("acc", acc)] {
    if value is some(number) { text.add(" {name}={number}") }
  }

  text
}

// Adds a command, whose reply is all that the plain machine has said since the last one.
fn Rehearsal.add(edit self, command: Str) {
  @source.add("{command}\n")
  @replies.push(replace(edit @plain.transcript, ""))
}

fn Rehearsal.follow(edit self, command: Command) {
  match command {
    :run(some(ticks)) => {
      run(edit @plain, ticks)
      @add("run {ticks}")
    }
    :run(none) => {
      var trial = copy @plain
      run(edit trial, 200)
      if not is_idle(trial) { return }  // It may never end.
      @plain = trial
      @add("run")
    }
    :stop(id) => {
      @plain.stop(id)
      @plain.describe(id, "is stopped at")
      @add("stop {names[id]}")
    }
    :resume(id) => {
      resume(edit @plain, id)
      @add("resume {names[id]}")
    }
    :show(id) => {
      visit(edit @plain, id, Changes {}, "has")
      @add("show {names[id]}")
    }
    :set(id, changes) => {
      visit(edit @plain, id, changes, "now has")
      @add("set {names[id]}{changes_text(changes)}")
    }
    :type_keys(keys) => {
      @plain.keys.extend(keys)
      @add("type \"{spelled(keys)}\"")
    }
    :set_echo(is_on) => {
      @plain.is_echo_on = is_on
      @add(if is_on { "echo on" } else { "echo off" })
    }
    :dump(_) => panic("a dump names its place, so `expect_the_same_replies` adds it")
    :keys => {
      @plain.announce("unread keys \"{spelled(@plain.keys)}\"")
      @add("keys")
    }
    :locks => {
      show_locks(edit @plain)
      @add("locks")
    }
    :paper => {
      show_paper(edit @plain)
      @add("paper")
    }
  }
}

// Says why a run ends here, if it does.
fn reason_to_end(plain: PlainMachine) -> Str? {
  running = plain.tasks.count(task => not task.is_stopped)
  if running == 0 { return "no task is running" }
  if plain.keys.is_empty() and plain.tasks.count(task => task.waits_for_keys) == running {
    return "every running task is waiting for keys"
  }

  none
}

fn is_idle(plain: PlainMachine) -> Bool { reason_to_end(plain) is not none }

fn run(edit plain: PlainMachine, ticks: Int) {
  for _ in 0..ticks {
    if not is_idle(plain) { plain.tick() }
  }

  if reason_to_end(plain) is some(reason) { plain.announce(Text(reason)) }
}

fn resume(edit plain: PlainMachine, id: TaskId) {
  if not plain.tasks[id].is_stopped { return plain.say(id, "is already running") }
  plain.tasks[id].is_stopped = false
  plain.say(id, "resumes at pc={plain.tasks[id].registers.pc}")
}

fn visit(edit plain: PlainMachine, id: TaskId, changes: Changes, verb: Str) {
  was_stopped = plain.tasks[id].is_stopped
  plain.stop(id)
  plain.alter(id, changes)
  plain.describe(id, verb)
  if not was_stopped { resume(edit plain, id) }
}

fn show_locks(edit plain: PlainMachine) {
  if plain.tasks.all(task => task.held.is_empty()) { plain.announce("every lock is free") }
  for id, task in copy plain.tasks {
    if not task.held.is_empty() { plain.say(id, "holds {lock_names(task.held)}") }
    if task.call is some(call) and call.awaited is some(lock) {
      plain.say(id, "is waiting for {lock_names([lock])}")
    }

    if task.waits_for_keys { plain.say(id, "is waiting for keys") }
  }
}

fn show_paper(edit plain: PlainMachine) {
  if plain.paper.is_empty() { plain.announce("the paper is blank") }
  var line = List<u8>()
  for at, byte in plain.paper {
    if byte != '\n' { line.push(byte) }
    if byte == '\n' or at == plain.paper.size - 1 {
      plain.transcript.add("        | {spelled(line)}\n")
      line.clear()
    }
  }
}

fn dump(edit plain: PlainMachine, start: Int, size: Int) {
  for row in start..start + size by 16 {
    var codes = "", letters = ""
    for byte in plain.memory[row..min(row + 16, start + size)] {
      codes.add("{Int(byte).hex(2)} ")
      letters.push_char(if 32 <= byte <= 126 { Char(byte) } else { '.' })
    }

    plain.transcript.add("        {hex(row)}  {codes.pad_end(48)} {letters}\n")
  }
}

// Looks at the locks, the keys and the paper after every step. Ends by stopping every task, and
// showing the memory that the calls were aimed at.
fn expect_the_same_replies(programs: [Program], steps: [Step]) {
  var rehearsal = Rehearsal.new(programs)
  ending = [0, 1, 2].map(id => Step { ticks: 3, intervention: :stop(Who(id)) })
  for step in steps + ending {
    for command in commands_of(step) + [:locks, :keys, :paper] { rehearsal.follow(command) }
  }

  for place in Place.all {
    (start, size) = window(place)
    dump(edit rehearsal.plain, start, size)
    rehearsal.add("dump {place.name} {size}")
  }

  rehearsal.perform()
}

fn Rehearsal.perform(self) {
  parsed = script.parse(@source)
  expect parsed.orders.size == @replies.size
  var session = Session.new(parsed.setup)
  for at, order in parsed.orders {
    var reply = ""
    session.obey(order.command, text => reply.add(text))
    expect reply == @replies[at]
  }
}

test "a drawn script gets the plain machine's transcript" (
  pieces: [List<Piece>; 3],
  steps: List<Step>,
) {
  expect_the_same_replies(pieces.map(each_task => program_of(each_task)), steps)
}

// Few of the scripts above have readers that meet. In these, every task ends with a read and starts
// again, and keys are typed before every step.
test "drawn readers get the plain machine's transcript" (
  pieces: [(Piece, Place, Count); 3],
  steps: List<(List<Press>, Step)>,
) {
  programs = pieces.map(((first, dst, cnt)) => {
    looping_program_of([first, :call(:read_keys, :bottom, dst, cnt), :measure])
  })

  expect_the_same_replies(programs, steps.flat_map(((presses, step)) => [
    Step { ticks: 1, intervention: :type_keys(presses) },
    step,
  ]))
}

// Few of those change the switch under a read. In these, it's set before every step, while readers
// share the teletype and the banks with prints.
test "drawn readers and printers get the plain machine's transcript as echo is switched" (
  calls: [(Place, Count, Place, Small); 3],
  steps: List<(List<Press>, Bool, Step)>,
) {
  programs = calls.map(((dst, room, src, size)) => {
    pieces = [Piece.call(:print_text, src, :bottom, size), :call(:read_keys, :bottom, dst, room)]
    looping_program_of(pieces)
  })

  expect_the_same_replies(programs, steps.flat_map(((presses, is_on, step)) => [
    Step { ticks: 0, intervention: :type_keys(presses) },
    Step { ticks: 2, intervention: :set_echo(is_on) },
    step,
  ]))
}

type Ticks = Int where 0 <= it <= 12_000

// The other drawn numbers are small. These have up to five digits, and so do the clock and the
// counts of what was done.
test "large numbers are written as the plain machine writes them" (
  service: Service,
  cnt: u16,
  acc: u16,
  ticks: Ticks,
) {
  program = Program([:set(Changes { cnt, acc }), :call(service)])
  var rehearsal = Rehearsal.new([program, program, program])
  rehearsal.follow(:type_keys(List.filled(if service is :read_keys { ticks } else { 0 }, u8('a'))))
  for command in [Command.show(0), :stop(1), :locks] {
    rehearsal.follow(:run(ticks))
    rehearsal.follow(command)
  }

  rehearsal.perform()
}

// Drawn runs are short. This one is printed in pieces, both for its size and for its ticks.
test "a long run loses and repeats nothing" {
  busy = [
    Piece.call(:copy_block, :bank_edge, :next_bank, 30),
    :call(:print_text, :next_bank, :bottom, 3),
    :call(:sleep, :bottom, :bottom, each(Count(0), 40)),
  ]
  program = looping_program_of(busy)
  var rehearsal = Rehearsal.new([program, program, program])
  rehearsal.follow(:run(9000))
  rehearsal.follow(:paper)
  expect rehearsal.replies[0].size > 2 * 65536
  rehearsal.perform()
}
