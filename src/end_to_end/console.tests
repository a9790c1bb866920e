// Commands that come from standard input, once the script has ended.
import server/scenarios { CommandResult, becomes_true, run_command, start_command }
import ../main { expect_console, ticking_clock, with_script }

test "the console goes on from the script, and past a mistake" with scenarios {
  source = "task a\nset cnt=9\nsleep\nend\nrun 1"
  shown = "* run 1\n* stop a\n     1  a  is stopped at pc=1 src=0x0000 dst=0x0000 cnt=9 acc=0\n"
  expect_console(source, "\n; hm\nstop a", shown)
  expect_console(source, "stop b\nstop a\n", shown, mistakes: ["there's no task named 'b'"])
}

test "the console goes on from a script of many short commands" with scenarios {
  source = ticking_clock + "run 1\nshow clock\n".repeat(4)
  input = "locks\nrun 3\npaper\n"
  expect_console(source, input, """
    * run 1
    * show clock
         1  clock  has pc=1 src=0x1000 dst=0x0000 cnt=5 acc=0
         1  clock  resumes at pc=1
    * run 1
         2  clock  calls print src=0x1000 cnt=5
         2  clock  locks tty, bank 1
    * show clock
         2  clock  RETREATS from print after 1 of 5 bytes
                     typed "T"
                     unlocks tty, bank 1
                     pc 2 -> 1, src 0x1000 -> 0x1001, cnt 5 -> 4
         2  clock  has pc=1 src=0x1001 dst=0x0000 cnt=4 acc=0
         2  clock  resumes at pc=1
    * run 1
         3  clock  calls print src=0x1001 cnt=4
         3  clock  locks tty, bank 1
    * show clock
         3  clock  RETREATS from print after 1 of 4 bytes
                     typed "I"
                     unlocks tty, bank 1
                     pc 2 -> 1, src 0x1001 -> 0x1002, cnt 4 -> 3
         3  clock  has pc=1 src=0x1002 dst=0x0000 cnt=3 acc=0
         3  clock  resumes at pc=1
    * run 1
         4  clock  calls print src=0x1002 cnt=3
         4  clock  locks tty, bank 1
    * show clock
         4  clock  RETREATS from print after 1 of 3 bytes
                     typed "C"
                     unlocks tty, bank 1
                     pc 2 -> 1, src 0x1002 -> 0x1003, cnt 3 -> 2
         4  clock  has pc=1 src=0x1003 dst=0x0000 cnt=2 acc=0
         4  clock  resumes at pc=1
    * locks
         4  every lock is free
    * run 3
         5  clock  calls print src=0x1003 cnt=2
         5  clock  locks tty, bank 1
         6  clock  returns from print
                     typed "K\\n"
                     unlocks tty, bank 1
    * paper
            | TICK

    """)
}

test "without --console, input is ignored" with scenarios {
  with_script("task a\nset cnt=9\nsleep\nend\nrun 1", () => {
    expect run_command("in", input: "stop a") == CommandResult { stdout: "* run 1\n" }
  })
}

test "at a terminal, the console prompts and doesn't repeat the command" with scenarios {
  with_script("task a\nset cnt=9\nsleep\nend", () => {
    process = start_command("in --console", has_terminal: true)
    expect becomes_true(1s, () => process.terminal_output() == "* ")
    process.type_text("locks\n")
    expect becomes_true(1s, () => process.terminal_output().ends_with("free\r\n* "))

    // The simulated terminal doesn't show keys, so this is just what the program wrote.
    expect process.terminal_output() == "*      0  every lock is free\r\n* "
    process.close_input()  // A real terminal does this for Ctrl-D.
    expect process.wait_for_exit(1s) == 0
  })
}

test "the console reports each mistake, and obeys the commands around them" with scenarios {
  source = "\u{feff}task a\n  halt\nend\n"
  input = "\u{feff}show a\nset a cnt=1 cnt=2\ndump 0x7fff 2\nrun\n"
  transcript = """
    * show a
         0  a  has pc=0 src=0x0000 dst=0x0000 cnt=0 acc=0
         0  a  resumes at pc=0
    * run
         1  a  halts at pc=0
         1  no task is running

    """
  mistakes = ["cnt is set twice", "the dump runs off the end of memory"]
  expect_console(source, input, transcript, mistakes)
}
