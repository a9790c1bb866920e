// These tests run the real main on a simulated machine.
import tasks
import server/scenarios {
  CommandResult, HostProcess, becomes_true, run_command, start_command, write_file,
}

const hello: Str = embed "../demos/hello.ops"
const tour: Str = embed "../demos/tour.ops"
const fault: Str = embed "../demos/fault.ops"
const greeter: Str = embed "../demos/greeter.ops"

// Runs `scene` on a machine where the file `in` holds the script.
pub fn with_script(source: [u8], scene: fn()) {
  scenarios.run(main, autostart: false, files: [("in", source)], scene)
}

pub fn expect_transcript(source: Str, transcript: Str) {
  with_script(source, () => {
    expect run_command("in") == CommandResult { stdout: transcript }
  })
}

// `source` is bytes, since it needn't be UTF-8.
pub fn expect_mistake(source: [u8], message: Str) {
  with_script(source, () => {
    expect run_command("in") == CommandResult { exit_code: 1, stderr: "cleanstop: {message}\n" }
  })
}

// Pipes `input` to the console. Each of `mistakes` is a message, and any makes the exit code 1.
pub fn expect_console(source: Str, input: Str, transcript: Str, mistakes: [Str] = []) {
  with_script(source, () => {
    expect run_command("in --console", input: input) == CommandResult {
      exit_code: if mistakes.is_empty() { 0 } else { 1 },
      stdout: transcript,
      stderr: mistakes.map(message => "cleanstop: {message}\n").join(""),
    }
  })
}

pub const ticking_clock = """
  text m 0x1000 "TICK\\n"
  task clock
  top: set src=m cnt=#m
    print
    jump top
  end

  """

test "the first demo" with scenarios {
  expect_transcript(hello, """
    * run 5
         2  alice  calls print src=0x1000 cnt=13
         2  alice  locks tty, bank 1
    * stop alice
         5  alice  RETREATS from print after 4 of 13 bytes
                     typed "HELL"
                     unlocks tty, bank 1
                     pc 2 -> 1, src 0x1000 -> 0x1004, cnt 13 -> 9
         5  alice  is stopped at pc=1 src=0x1004 dst=0x0000 cnt=9 acc=0
    * resume alice
         5  alice  resumes at pc=1
    * run
         6  alice  calls print src=0x1004 cnt=9
         6  alice  locks tty, bank 1
        14  alice  returns from print
                     typed "O, WORLD\\n"
                     unlocks tty, bank 1
        15  alice  halts at pc=2
        15  no task is running
    * paper
            | HELLO, WORLD

    """)
}

test "the other demos end as their comments say" with scenarios {
  (source, retreats, paper) = each(
    (tour, 3, "THE TAPE GOES ROUND, [LUNCH IS AT NOON]THE LAMPS GO OUT"),
    (fault, 1, ("*-".repeat(15) + "*").repeat(2)),
  )
  with_script(source, () => {
    result = run_command("in")
    expect result.exit_code == 0 and result.stdout.count("RETREATS") == retreats
    expect result.stdout.ends_with("* paper\n        | {paper}\n")
  })
}

test "the greeter greets one visitor after another at the console" with scenarios {
  with_script(greeter, () => {
    input = "type \"GRA\"\nrun\ntype \"CE\\nADA\\n\"\nrun\npaper\n"
    result = run_command("in --console", input: input)
    ending = """
      every running task is waiting for keys
      * paper
              | WHAT IS YOUR NAME?
              | GRACE
              | HELLO, GRACE
              | WHAT IS YOUR NAME?
              | ADA
              | HELLO, ADA
              | WHAT IS YOUR NAME?

      """
    expect result.exit_code == 0 and result.stdout.ends_with(ending)
  })
}

test "a retreat's large counts have no commas" with scenarios {
  source = "task nap\n  set cnt=9000\n  sleep\nend\n"
    + "task mover\n  set src=0 dst=0x4000 cnt=16384\n  copy\nend\n"
    + "run 2000\nstop nap\nrun 10\nstop mover\nresume nap\nrun\n"
  banks = "bank 0, bank 1, bank 2, bank 3, bank 4, bank 5, bank 6, bank 7"
  expect_transcript(source, """
    * run 2000
         2  nap    calls sleep cnt=9000
         2  mover  calls copy src=0x0000 dst=0x4000 cnt=16384
         2  mover  locks {banks}
    * stop nap
      2000  nap    RETREATS from sleep after 1999 of 9000 ticks
                     pc 2 -> 1, cnt 9000 -> 7001
      2000  nap    is stopped at pc=1 src=0x0000 dst=0x0000 cnt=7001 acc=0
    * run 10
    * stop mover
      2010  mover  RETREATS from copy after 16072 of 16384 bytes
                     unlocks {banks}
                     pc 2 -> 1, src 0x0000 -> 0x3ec8, dst 0x4000 -> 0x7ec8, cnt 16384 -> 312
      2010  mover  is stopped at pc=1 src=0x3ec8 dst=0x7ec8 cnt=312 acc=0
    * resume nap
      2010  nap    resumes at pc=1
    * run
      2011  nap    calls sleep cnt=7001
      9011  nap    returns from sleep
      9012  nap    halts at pc=2
      9012  no task is running

    """)
}

test "nothing runs if the script has a mistake" with scenarios {
  expect_mistake("run\nstop \u{1b}bob", `line 2: there's no task named '\x1bbob'`)
}

test "a script that can't be read, or a wrong command line, gives the exit code 2" with scenarios {
  with_script("", () => {
    expect run_command("x")
      == CommandResult { exit_code: 2, stderr: "cleanstop: \"x\": no such file or folder\n" }
    expect run_command("").exit_code == 2
    expect run_command("--help").stdout.contains("usage")
  })
}

test "the console goes on from the script, and past a mistake" with scenarios {
  source = "task a\nset cnt=9\nsleep\nend\nrun 1"
  shown = "* run 1\n* stop a\n     1  a  is stopped at pc=1 src=0x0000 dst=0x0000 cnt=9 acc=0\n"
  expect_console(source, "\n; hm\nstop a", shown)
  expect_console(source, "stop b\nstop a\n", shown, mistakes: ["there's no task named 'b'"])
}

test "without --console, input is ignored" with scenarios {
  with_script("task a\nset cnt=9\nsleep\nend\nrun 1", () => {
    expect run_command("in", input: "stop a") == CommandResult { stdout: "* run 1\n" }
  })
}

test "at a terminal, the console prompts and doesn't repeat the command" with scenarios {
  with_script("task a\nset cnt=9\nsleep\nend", () => {
    process = start_command("in --console", has_terminal: true)
    expect becomes_true(1s, () => process.terminal_output() == "* ")
    process.type_text("locks\n")
    expect becomes_true(1s, () => process.terminal_output().ends_with("free\r\n* "))

    // The simulated terminal doesn't show keys, so this is just what the program wrote.
    expect process.terminal_output() == "*      0  every lock is free\r\n* "
    process.close_input()  // A real terminal does this for Ctrl-D.
    expect process.wait_for_exit(1s) == 0
  })
}

// Waits until all that the terminal shows ends with this text.
fn expect_shown(process: HostProcess, ending: Str) {
  expect becomes_true(1s, () => process.terminal_output().replace("\r\n", "\n").ends_with(ending))
}

test "Ctrl-C ends a typed run, and the prompt comes back" with scenarios {
  source = each(ticking_clock, "task quiet\njump 0\nend")
  with_script(source, () => {
    process = start_command("in --console", has_terminal: true)
    expect_shown(process, "* ")
    process.type_text(each("run\n", "run 1000000000\n"))
    _ = tasks.sleep(5ms)
    process.signal(:int)
    expect_shown(process, "  run is interrupted\n* ")
    expect not process.terminal_output().contains("RETREATS")
    process.close_input()
    expect process.wait_for_exit(1s) == 0
  })
}

test "Ctrl-C ends a run in the script, and only that run" with scenarios {
  with_script("task a\nsleep\njump 0\nend\nrun\nrun 500\nlocks", () => {
    process = start_command("in --console", has_terminal: true)
    expect_shown(process, " sleep\n")
    process.signal(:int)
    process.signal(:int)
    expect_shown(process, "  every lock is free\n* ")
    output = process.terminal_output()
    shown = output.lines().filter(line => not line.contains("sleep")).map(line => line.trim())
    clock = syntax.parse_number(shown[2].cut(' ').0)
    expect shown == [
      "* run",
      "",  // A real terminal has shown ^C here.
      "{clock}  run is interrupted",
      "* run 500",
      "* locks",
      "{clock + 500}  every lock is free",
      "*",
    ]
  })
}

test "Ctrl-C at the prompt drops the half-typed line, and cuts no later run short" with scenarios {
  with_script("task a\njump 0\nend", () => {
    process = start_command("in --console", has_terminal: true)
    expect_shown(process, "* ")
    process.type_text("stop")
    for presses in 1..=3 {
      _ = tasks.sleep(5ms)
      process.signal(:int)
      expect_shown(process, "* \n".repeat(presses) + "* ")
    }

    process.type_text("run 100000\nlocks\n")
    expect_shown(process, "* \n* * 100000  every lock is free\n* ")
    process.close_input()
    expect process.wait_for_exit(1s) == 0
  })
}

test "Ctrl-C ends the program unless the console is at a terminal" with scenarios {
  with_script("task a\nsleep\njump 0\nend\nrun", () => {
    process = match each(0..4) {
      0 => start_command("in", has_terminal: true)
      1 => start_command("in --console")
      2 => start_command("in --console", piped_input: "".bytes, has_terminal: true)
      else => start_command("in --console", has_piped_output: true, has_terminal: true)
    }

    expect becomes_true(1s, () => process.stdout().contains("calls sleep"))
    process.signal(:int)
    expect process.wait_for_exit(1s) == 130
  })
}

test "a reader that goes away ends an endless run with 141" with scenarios {
  with_script("task a\nsleep\njump 0\nend\nrun", () => {
    process = start_command("in")
    process.close_output()
    expect process.wait_for_exit(1m) == 141
  })
}

// Changes one byte of a script, or cuts it short there.
test "a damaged script is refused or runs, and never panics" (position: u8, new_byte: u8?) {
  var bytes = copy hello.bytes
  index = Int(position) % bytes.size
  if new_byte is some(byte) { bytes[index] = byte } else { bytes.truncate(index) }
  parsed = script.parse(each(copy bytes, bytes.utf8_lossy().into_bytes())) catch _ { return }
  var session = Session.new(parsed.setup)
  for order in parsed.orders {
    session.obey(order.command, _ => {})
  }
}

test "the console goes on from a script of many short commands" with scenarios {
  source = ticking_clock + "run 1\nshow clock\n".repeat(4)
  input = "locks\nrun 3\npaper\n"
  expect_console(source, input, """
    * run 1
    * show clock
         1  clock  has pc=1 src=0x1000 dst=0x0000 cnt=5 acc=0
         1  clock  resumes at pc=1
    * run 1
         2  clock  calls print src=0x1000 cnt=5
         2  clock  locks tty, bank 1
    * show clock
         2  clock  RETREATS from print after 1 of 5 bytes
                     typed "T"
                     unlocks tty, bank 1
                     pc 2 -> 1, src 0x1000 -> 0x1001, cnt 5 -> 4
         2  clock  has pc=1 src=0x1001 dst=0x0000 cnt=4 acc=0
         2  clock  resumes at pc=1
    * run 1
         3  clock  calls print src=0x1001 cnt=4
         3  clock  locks tty, bank 1
    * show clock
         3  clock  RETREATS from print after 1 of 4 bytes
                     typed "I"
                     unlocks tty, bank 1
                     pc 2 -> 1, src 0x1001 -> 0x1002, cnt 4 -> 3
         3  clock  has pc=1 src=0x1002 dst=0x0000 cnt=3 acc=0
         3  clock  resumes at pc=1
    * run 1
         4  clock  calls print src=0x1002 cnt=3
         4  clock  locks tty, bank 1
    * show clock
         4  clock  RETREATS from print after 1 of 3 bytes
                     typed "C"
                     unlocks tty, bank 1
                     pc 2 -> 1, src 0x1002 -> 0x1003, cnt 3 -> 2
         4  clock  has pc=1 src=0x1003 dst=0x0000 cnt=2 acc=0
         4  clock  resumes at pc=1
    * locks
         4  every lock is free
    * run 3
         5  clock  calls print src=0x1003 cnt=2
         5  clock  locks tty, bank 1
         6  clock  returns from print
                     typed "K\\n"
                     unlocks tty, bank 1
    * paper
            | TICK

    """)
}
