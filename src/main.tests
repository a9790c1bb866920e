// These tests run the real main on a simulated machine.
import server/scenarios { CommandResult, becomes_true, run_command, start_command }

const hello: Str = embed "../demos/hello.ops"
const tour: Str = embed "../demos/tour.ops"
const fault: Str = embed "../demos/fault.ops"

fn with_script(source: Str, scene: fn()) {
  scenarios.run(main, autostart: false, files: [("in", source)], scene)
}

test "the first demo" with scenarios {
  with_script(hello, () => {
    expect run_command("in") == CommandResult {
      stdout: """
        * run 5
             2  alice  calls print src=0x1000 cnt=13
             2  alice  locks tty, bank 1
        * stop alice
             5  alice  RETREATS from print after 4 of 13 bytes
                         typed "HELL"
                         unlocks tty, bank 1
                         pc 2 -> 1, src 0x1000 -> 0x1004, cnt 13 -> 9
             5  alice  is stopped at pc=1 src=0x1004 dst=0x0000 cnt=9 acc=0
        * resume alice
             5  alice  resumes at pc=1
        * run
             6  alice  calls print src=0x1004 cnt=9
             6  alice  locks tty, bank 1
            14  alice  returns from print
                         typed "O, WORLD\\n"
                         unlocks tty, bank 1
            15  alice  halts at pc=2
            15  no task is running
        * paper
                | HELLO, WORLD

        """,
    }
  })
}

test "the other demos end as their comments say" with scenarios {
  (source, retreats, paper) = each(
    (tour, 3, "THE TAPE GOES ROUND, [LUNCH IS AT NOON]THE LAMPS GO OUT"),
    (fault, 1, ("*-".repeat(15) + "*").repeat(2)),
  )
  with_script(source, () => {
    result = run_command("in")
    expect result.exit_code == 0 and result.stdout.count("RETREATS") == retreats
    expect result.stdout.ends_with("* paper\n        | {paper}\n")
  })
}

test "nothing runs if the script has a mistake or can't be read" with scenarios {
  with_script("run\nstop \u{1b}bob", () => {
    expect run_command("in") == CommandResult {
      exit_code: 1,
      stderr: "cleanstop: line 2: there's no task named '\\x1bbob'\n",
    }

    expect run_command("x")
      == CommandResult { exit_code: 2, stderr: "cleanstop: \"x\": no such file or folder\n" }
    expect run_command("").exit_code == 2
    expect run_command("--help").stdout.contains("usage")
  })
}

test "the console goes on from the script, and past a mistake" with scenarios {
  with_script("task a\nset cnt=9\nsleep\nend\nrun 1", () => {
    shown = "* run 1\n* stop a\n     1  a  is stopped at pc=1 src=0x0000 dst=0x0000 cnt=9 acc=0\n"
    expect run_command("in --console", input: "\n; hm\nstop a") == CommandResult { stdout: shown }
    expect run_command("in --console", input: "stop b\nstop a\n") == CommandResult {
      exit_code: 1,
      stdout: shown,
      stderr: "cleanstop: there's no task named 'b'\n",
    }

    expect run_command("in", input: "stop a") == CommandResult { stdout: "* run 1\n" }
  })
}

test "at a terminal, the console prompts and doesn't repeat the command" with scenarios {
  with_script("task a\nset cnt=9\nsleep\nend", () => {
    process = start_command("in --console", has_terminal: true)
    expect becomes_true(1s, () => process.terminal_output() == "* ")
    process.type_text("locks\n")
    expect becomes_true(1s, () => process.terminal_output().ends_with("free\r\n* "))

    // The simulated terminal doesn't echo keys, so this is just what the program wrote.
    expect process.terminal_output() == "*      0  every lock is free\r\n* "
    process.close_input()  // A real terminal does this for Ctrl-D.
    expect process.wait_for_exit(1s) == 0
  })
}

test "a reader that goes away ends an endless run with 141" with scenarios {
  with_script("task a\nsleep\njump 0\nend\nrun", () => {
    process = start_command("in")
    process.close_output()
    expect process.wait_for_exit(1m) == 141
  })
}

// Changes one byte of a script, or cuts it short there.
test "a damaged script is refused or runs, and never panics" (position: u8, new_byte: u8?) {
  var bytes = copy hello.bytes
  index = Int(position) % bytes.size
  if new_byte is some(byte) { bytes[index] = byte } else { bytes.truncate(index) }
  parsed = script.parse(bytes.utf8_lossy()) catch _ { return }
  var session = Session.new(parsed.setup)
  for order in parsed.orders {
    session.obey(order.command, _ => {})
  }
}
