import ./drawn {
  Count, Piece, Press, Step, commands_of, keys_of, longest_run, looping_program_of,
  patterned_memory, program_of,
}
import ./machine { Memory }
import ./plain { lock_names, names }
import ./script
import ./syntax

const tasks = """
  text hi 0x1000 "HELLO\\n\\x1bTHERE, WORLD"
  task ann
    set src=hi cnt=#hi
    print
  end
  task bob
    set src=hi dst=0x7fff cnt=2
    copy
  end

  """

// Returns what the last of these commands prints.
fn last_reply(commands: Str, setup: Str = tasks) -> Text {
  parsed = script.parse(setup + commands)
  var session = Session.new(parsed.setup), reply = ""
  for order in parsed.orders {
    reply.clear()
    session.obey(order.command, text => reply.add(text))
  }

  reply
}

test "showing a running task makes it retreat, and lets it go on" {
  expect last_reply("run 3\nshow ann") == """
         3  ann  RETREATS from print after 2 of 19 bytes
                   typed "HE"
                   unlocks tty, bank 1
                   pc 2 -> 1, src 0x1000 -> 0x1002, cnt 19 -> 17
         3  ann  has pc=1 src=0x1002 dst=0x0000 cnt=17 acc=0
         3  ann  resumes at pc=1

    """
}

test "a copy's retreat shows both addresses moving, and frees every bank" {
  copying = "stop ann\nset bob pc=1 src=hi dst=0x2ffc cnt=#hi\nrun 2\n"
  expect last_reply(copying + "stop bob") == """
         2  bob  RETREATS from copy after 16 of 19 bytes
                   unlocks bank 1, bank 2, bank 3
                   pc 2 -> 1, src 0x1000 -> 0x1010, dst 0x2ffc -> 0x300c, cnt 19 -> 3
         2  bob  is stopped at pc=1 src=0x1010 dst=0x300c cnt=3 acc=0

    """
  expect last_reply(copying + "stop bob\ndump 0x3008 6")
    == "        0x3008  {"2c 20 57 4f 00 00".pad_end(48)} , WO..\n"
}

test "a sleep's retreat counts ticks, and moves no address" {
  expect last_reply("run 5\nstop cal", "task cal\nset src=7 dst=9 cnt=10\nsleep\nend\n") == """
         5  cal  RETREATS from sleep after 4 of 10 ticks
                   pc 2 -> 1, cnt 10 -> 6
         5  cal  is stopped at pc=1 src=0x0007 dst=0x0009 cnt=6 acc=0

    """
}

test "a stopped task stays stopped when it's shown, altered or stopped again" {
  stopped = "run 3\nstop ann\n"
  expect last_reply(stopped + "set ann acc=5\nshow ann\nstop ann")
    == "     3  ann  is stopped at pc=1 src=0x1002 dst=0x0000 cnt=17 acc=5\n"
  expect last_reply(stopped + "show ann\nset ann cnt=1\nrun 9") == "     3  no task is running\n"
  expect last_reply("resume ann") == "     0  ann  is already running\n"
}

test "a running call obeys new registers" {
  expect last_reply("run 3\nset ann src=hi+14 cnt=3\nrun\npaper") == "        | HEWOR\n"
  expect last_reply("run 3\nset ann pc=2\nrun\npaper") == "        | HE\n"
  expect last_reply("run 3\nset ann pc=65535\nrun 1").starts_with("     4  ann  halts at pc=65535")
}

test "a fault can be mended" {
  expect last_reply("stop ann\nrun").starts_with(
    "     2  bob  FAULTS at pc=1: copy src=0x1000 dst=0x7fff cnt=2 runs off the end of memory\n"
  )
  expect last_reply("run\nset bob dst=0x7ffe\nresume bob\nrun\ndump 0x7ffd 3")
    == "        0x7ffd  {"00 48 45".pad_end(48)} .HE\n"
}

test "locks shows who holds and who waits, and disturbs nobody" {
  expect last_reply("run 3\nset bob dst=0\nresume bob\nrun 1\nlocks\nlocks") == """
         4  ann  holds tty, bank 1
         4  bob  holds bank 0
         4  bob  is waiting for bank 1

    """
  expect last_reply("run 3\nstop ann\nlocks") == "     3  every lock is free\n"
}

test "showing a copy lets a waiting task change the bytes that it has yet to read" {
  rivals = """
    text before 0x1000 "AAAAAAAAAAAAAAAA"
    text after 0x2000 "BBBBBBBBBBBBBBBB"
    task writer
      sleep
      set src=after dst=before cnt=16
      copy
    end
    task saver
      set src=before dst=0x3000 cnt=16
      copy
    end
    run 2

    """
  ending = "run\ndump 0x3000 16"
  expect last_reply(ending, rivals).ends_with(" AAAAAAAAAAAAAAAA\n")
  expect last_reply("show saver\n" + ending, rivals).ends_with(" AAAAAAAABBBBBBBB\n")
}

// ann and bob loop out of step, so the teletype and bank 1 are never both free in cal's turn.
test "a call that's shown after every tick can wait until it's left alone" {
  busy = """
    task ann
      again: set src=0 cnt=10
      print
      jump again
    end
    task bob
      set cnt=5
      sleep
      again: set src=0x1000 dst=0x1100 cnt=80
      copy
      jump again
    end
    task cal
      set cnt=9
      sleep
      set src=0x1000 cnt=5
      print
    end

    """
  watched = "run 1\nshow cal\n".repeat(240)
  expect last_reply(watched + "stop cal", busy)
    == "   240  cal  is stopped at pc=3 src=0x1000 dst=0x0000 cnt=5 acc=0\n"
  expect last_reply(watched + "run 30\nstop cal", busy)
    == "   270  cal  is stopped at pc=4 src=0x1005 dst=0x0000 cnt=0 acc=0\n"
}

test "the paper and a dump show control codes safely" {
  expect last_reply("run 0\npaper") == "     0  the paper is blank\n"
  expect last_reply("run\npaper") == "        | HELLO\n        | \\x1bTHERE, WORLD\n"
  expect last_reply("dump hi #hi") == """
            0x1000  48 45 4c 4c 4f 0a 1b 54 48 45 52 45 2c 20 57 4f  HELLO..THERE, WO
            0x1010  52 4c 44                                         RLD

    """
}

test "typed keys queue up, and take no tick and no paper" {
  typing = "type \"AB\"\ntype \"\"\ntype \"\\x1b\\n\"\n"
  expect last_reply("keys") == "     0  unread keys \"\"\n"
  expect last_reply(typing) == ""
  expect last_reply(typing + "keys\nkeys") == "     0  unread keys \"AB\\x1b\\n\"\n"
  expect last_reply(typing + "paper") == "     0  the paper is blank\n"
}

const lone_reader = "task ann\nset dst=0x1000 cnt=9\nread\nend\n"

test "a run ends when every running task is waiting for keys, and the clock stands still" {
  ending = "     2  every running task is waiting for keys\n"
  expect last_reply(each("run", "run 2", "run 9"), lone_reader).ends_with(ending)
  expect last_reply("run\n" + each("run", "run 0", "type \"\"\nrun 9"), lone_reader) == ending
  expect last_reply("run\ntype \"A\"\nrun 0", lone_reader) == ""
  expect last_reply("run\nstop ann\nrun", lone_reader) == "     2  no task is running\n"
}

test "a read reports the keys that it got, though they're overwritten in the same tick" {
  rivals = lone_reader + "task bob\nset dst=0x1000 cnt=8\ncopy\nend\n"
  reading = "type \"AB" + each("", "\\n") + "\"\nrun"
  expect last_reply(reading, rivals).contains(" got \"AB")
  expect last_reply(reading + "\ndump 0x1000 2", rivals).ends_with(" ..\n")
}

test "a read that's under way restarts in its next turn when the switch has changed" {
  reading = "type \"ABCDE\"\nrun 3\necho on\n"
  expect last_reply(reading, lone_reader) == ""
  expect last_reply(reading + "run 1", lone_reader) == """
         4  ann  RETREATS from read after 2 of 9 bytes
                   got "AB"
                   unlocks keyboard, bank 1
                   pc 2 -> 1, dst 0x1000 -> 0x1002, cnt 9 -> 7
         4  ann  calls read dst=0x1002 cnt=7
         4  ann  locks tty, keyboard, bank 1

    """
  expect last_reply(reading + "run 2\necho off\nrun\npaper", lone_reader) == "        | CD\n"
}

test "a read just goes on if the switch stands as it did" {
  (first, other) = each(("echo on\n", "echo off\n"), ("echo off\n", "echo on\n"))
  reading = first + "type \"ABCDE\"\nrun 3\n"
  expect last_reply(reading + each("", other) + first + "run 1", lone_reader) == ""
}

test "echo doesn't end a wait for keys, or add a retreat to a read that has run out of them" {
  expect last_reply("run\necho on\necho off\nrun", lone_reader)
    == "     2  every running task is waiting for keys\n"
  expect last_reply("type \"AB\"\nrun 3\necho on\nrun", lone_reader)
    == last_reply("type \"AB\"\nrun 3\nrun", lone_reader)
}

test "the words for typing, reading and echo may be names" {
  word = each("type", "keys", "read", "measure", "keyboard", "echo", "on", "off")
  named = "text {word} 0 \"HI\"\ntask {word}\njump {word}\nhalt\n"
    + "{word}: set src={word} cnt=#{word}\nprint\nend\n"
  expect last_reply("run\nset {word} pc={word}\nresume {word}\nrun\npaper", named)
    == "        | HIHI\n"
}

// A break key that's pressed after it has been looked at this many times.
type LateKey { looks_left: Size }

LateKey is BreakKey {
  fn look(edit self) -> BreakKey.look {
    if @looks_left == 0 { return :pressed(is_shown: false) }
    @looks_left -= 1
    :untouched
  }
}

fn Session.reply_to(edit self, command: Command) -> Text {
  var reply = ""
  @obey(command, text => reply.add(text))
  reply
}

test "an interrupted run leaves all as a run of the ticks that passed would" (
  pieces: [List<Piece>; 3],
  looks: Count,
  has_count: Bool,
  presses: List<Press>,
) {
  // Each task goes back to its top, so only a halt, a fault or a lack of keys ends the run.
  programs = pieces.map(each_task => looping_program_of(each_task))
  memory = patterned_memory()
  var counted = Session { kernel: Kernel.new(programs, memory), transcript: Transcript.new(names) }
  counted.kernel.type_keys(keys_of(presses))

  // This one looks at the key after every tick.
  var interrupted = Session { ..counted, print_size: 0 }
  reply = with BreakKey = LateKey { looks_left: looks } {
    interrupted.reply_to(:run(if has_count { 1000 } else { none }))
  }

  ticks = Int(looks) + 1
  var expected = counted.reply_to(:run(ticks))
  if counted.kernel.clock == ticks {
    clock = "{ticks}".pad_start(6)
    expected = expected
        .trim_suffix("{clock}  no task is running\n")
        .trim_suffix("{clock}  every running task is waiting for keys\n")
      + "{clock}  run is interrupted\n"
  }

  expect reply == expected and interrupted.kernel == counted.kernel
}

test "a run that prints nothing soon looks at the break key, however many tasks it has" {
  count = each(1, 300, 20_000)
  var source = ""
  for id in 0..count { source.add("task t{id}\njump 0\nend\n") }
  var session = Session.new(script.parse(source).setup)
  reply = with BreakKey = LateKey { looks_left: 0 } { session.reply_to(:run(none)) }
  expect reply.trim() == "{session.kernel.clock}  run is interrupted"
  expect session.kernel.clock * count <= 20_000
}

// Someone who sees only the transcript, and redoes by hand whatever it says was moved.
type Auditor {
  memory: Memory,
  paper: List<u8> = [],
  got: List<u8> = [],                      // every key that a read has reported
  calls: Map<Text, ReportedCall> = Map(),  // each task's latest
  leaving: ReportedCall? = none,           // the call that the next details are about
  unlocked: Text = "",
}

data ReportedCall {
  service: Text,
  src: Int,
  dst: Int,
  cnt: Int,
  moved: Int = 0,
  has_tty: Bool = false,
}

fn argument(words: [Str], prefix: Str) -> Int {
  word = words.first_where(word => word.starts_with(prefix)) else return 0
  syntax.parse_number(word.trim_prefix(prefix))
}

fn Auditor.follow(edit self, line: Str) {
  words = line.words().list()
  match words[..] {
    [_, name, "calls", service, ..] => @calls[name] = ReportedCall {
      service,
      src: argument(words, "src="),
      dst: argument(words, "dst="),
      cnt: argument(words, "cnt="),
    }
    [_, name, "locks", "tty,", ..] => @calls[name].has_tty = true
    [_, name, "returns", "from", "read"] => @redo(name, "read", 0)  // Only `got` has its count.
    [_, name, "returns", "from", service] => @redo(name, service, @calls[name].cnt)
    [_, name, "RETREATS", "from", service, "after", done, "of", total, _] => {
      expect syntax.parse_number(total) == @calls[name].cnt
      @redo(name, service, syntax.parse_number(done))
    }
    else => {}
  }
}

fn Auditor.follow_detail(edit self, detail: Str) {
  call = @leaving else panic("a detail follows a return or a retreat")
  if detail.starts_with("typed ") {
    printed = syntax.split_line(detail).quoted else panic("what's printed is quoted")
    expect printed == @memory[call.src..call.src + call.moved]
    @paper.extend(printed)
  } else if detail.starts_with("got ") {
    got = syntax.split_line(detail).quoted else panic("what's got is quoted")
    has_returned = call.moved == 0
    expect if has_returned {
      got.size == call.cnt or got.ends_with("\n")
    } else {
      got.size == call.moved
    }

    expect got.size <= call.cnt and not got[..got.size - 1].has('\n')
    @memory[call.dst..call.dst + got.size].copy_from(got)
    @got.extend(got)
    if call.has_tty { @paper.extend(got) }
  } else if detail.strip_prefix("unlocks ") is some(locks) {
    @unlocked = locks
  } else {
    moves = detail.split(',').map(move => move.words().list())
    expect distance(moves, "pc") == -1 and distance(moves, "cnt") == -call.moved
    expect distance(moves, "src") == if call.service is "sleep" | "read" { 0 } else { call.moved }
    expect distance(moves, "dst") == if call.service is "copy" | "read" { call.moved } else { 0 }
  }
}

// How far a register went, in words such as `cnt 13 -> 9`.
fn distance(moves: [List<Str>], register: Str) -> Int {
  words = moves.first_where(words => words[0] == register) else return 0
  syntax.parse_number(words[3]) - syntax.parse_number(words[1])
}

// A call has its banks to itself, so doing all of its work as it leaves gives the same memory.
fn Auditor.redo(edit self, name: Str, service: Str, moved: Int) {
  call = @calls.swap_remove(name) else panic("a task leaves only a call that it made")
  expect service == call.service
  if service == "copy" {
    for offset in 0..moved { @memory[call.dst + offset] = @memory[call.src + offset] }
  }

  @leaving = ReportedCall { ..call, moved }
}

fn Session.obey_with_auditor(edit self, command: Command, edit auditor: Auditor) {
  owners = copy @kernel.locks.owners
  var reply = ""
  @obey(command, text => reply.add(text))
  auditor.unlocked.clear()
  for line in reply.lines() {
    if line[..6].is_blank() { auditor.follow_detail(line.trim()) } else { auditor.follow(line) }
  }

  if command is not :run(_) {
    var freed = List<Int>()
    for lock, owner in owners {
      if owner != @kernel.locks.owners[lock] { freed.push(lock) }
    }

    expect auditor.unlocked == lock_names(freed)
  }

  for id, task in @kernel.tasks {
    expect auditor.calls.has(names[id]) == (task.state is :locking(_, _) | :working(_))
  }

  if auditor.calls.is_empty() {
    expect auditor.memory == @kernel.memory and auditor.paper == @kernel.paper
  }
}

test "the transcript's retreats tell what was really moved and unlocked" (
  pieces: [List<Piece>; 3],
  steps: List<(List<Press>, Step)>,
) {
  memory = patterned_memory()
  programs = pieces.map(each_task => program_of(each_task))
  var session = Session { kernel: Kernel.new(programs, memory), transcript: Transcript.new(names) }
  var auditor = Auditor { memory }, all_keys = List<u8>()
  for (presses, step) in steps {
    for command in [Command.type_keys(keys_of(presses))] + commands_of(step) {
      if command is :type_keys(keys) { all_keys.extend(keys) }
      bounded: Command = if command is :run(none) { :run(longest_run) } else { command }
      session.obey_with_auditor(bounded, edit auditor)
    }
  }

  for id in 0..3 { session.obey_with_auditor(:stop(id), edit auditor) }
  expect auditor.calls.is_empty()
  expect auditor.got + session.kernel.keys.unread() == all_keys
}
