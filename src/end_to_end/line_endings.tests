// LF, CR LF and a lone CR each end a line, in a script and at the console.
import tasks
import server/scenarios { becomes_true, run_command, start_command, write_file }
import ../drawn { Small }
import ../main { expect_console, expect_mistake, expect_transcript, ticking_clock, with_script }

test "a script from an old editor, whose lines end in CR, runs" with scenarios {
  source = "; from an old editor\rtext m 0x1000 \"HI\\x0d\\n\"\rtask a ; the typist\r"
    + "  set src=m cnt=#m\r  print\rend\rrun 2\rstop a\rresume a\rrun\rpaper\r"
  expect_transcript(source, """
    * run 2
         2  a  calls print src=0x1000 cnt=4
         2  a  locks tty, bank 1
    * stop a
         2  a  RETREATS from print after 1 of 4 bytes
                 typed "H"
                 unlocks tty, bank 1
                 pc 2 -> 1, src 0x1000 -> 0x1001, cnt 4 -> 3
         2  a  is stopped at pc=1 src=0x1001 dst=0x0000 cnt=3 acc=0
    * resume a
         2  a  resumes at pc=1
    * run
         3  a  calls print src=0x1001 cnt=3
         3  a  locks tty, bank 1
         5  a  returns from print
                 typed "I\\x0d\\n"
                 unlocks tty, bank 1
         6  a  halts at pc=2
         6  no task is running
    * paper
            | HI\\x0d

    """)
}

test "a CR ends a line in a mistake's line number, and inside a string" with scenarios {
  (source, message) = each(
    (
      "; one\r; two\r\n\r; four\ntask a\r\r\n  halt\rend\nstop nobody\r",
      "line 9: there's no task named 'nobody'",
    ),
    ("text m 0x1000 \"A\rB\"\ndump m 3\n", "line 1: the string has no closing quote"),
    ("; José\rtask a\r\nend\n; Zoë\r\rstop b\n", "line 6: there's no task named 'b'"),
  )
  expect_mistake(source, message)
}

test "commands that are piped to the console may end in CR" with scenarios {
  input = "; typed earlier\rrun 3\rlocks ; who has it?\r\nstop clock\npaper\r"
  expect_console(ticking_clock, input, """
    * run 3
         2  clock  calls print src=0x1000 cnt=5
         2  clock  locks tty, bank 1
    * locks
         3  clock  holds tty, bank 1
    * stop clock
         3  clock  RETREATS from print after 2 of 5 bytes
                     typed "TI"
                     unlocks tty, bank 1
                     pc 2 -> 1, src 0x1000 -> 0x1002, cnt 5 -> 3
         3  clock  is stopped at pc=1 src=0x1002 dst=0x0000 cnt=3 acc=0
    * paper
            | TI

    """)
}

pub table Ending | text: Str {
  lf             | "\n"
  cr_lf          | "\r\n"
  cr             | "\r"
}

pub table Sample | text: Str {
  blank          | ""
  comment        | "; a \"note"
  run            | "run 2"
  show           | "\tshow clock ; why? "
  paper          | "paper"
  task           | "task other\nhalt\nend"
  string         | `text other 0 "A\x0d"`
  cut_string     | "text cut 0 \"A\nB\""
  mistake        | "stop nobody"
}

// Replaces each LF with the next of the endings, which are used in turn.
pub fn with_endings(source: Str, endings: [Ending; 5]) -> Text {
  var text = ""
  for at, line in source.lines() {
    text.add(line)

    // A CR and then a blank line's LF would be one ending.
    ending = endings[at % endings.size]
    text.add(if ending is :lf and text.ends_with("\r") { "\r\n" } else { ending.text })
  }

  text
}

test "a script gets the same transcript or mistake, however its lines end" (
  samples: List<Sample>,
  endings: [Ending; 5],
) with scenarios {
  source = ticking_clock + samples.flat_map(sample => [sample.text, "\n"]).join("")
  with_script(source, () => {
    write_file("mixed", with_endings(source, endings))
    expect run_command("mixed") == run_command("in")
  })
}

test "the console answers each line at once, however it ends and is split between reads" (
  samples: List<Sample>,
  endings: [Ending; 5],
  piece_size: Small,
) with scenarios {
  input = samples.flat_map(sample => [sample.text, "\n"]).join("")
  with_script(ticking_clock, () => {
    expected = run_command("in --console", input: input)
    process = start_command("in --console")
    for piece in with_endings(input, endings).bytes.chunks(1 + piece_size) {
      process.type_bytes(piece)
      _ = tasks.sleep(1ms)
    }

    // The input is still open, so the console can't have waited to see what follows a CR.
    expect becomes_true(1s, () => process.stdout() == expected.stdout)
    process.close_input()
    expect process.wait_for_exit(1s) == expected.exit_code
    expect process.stdout() == expected.stdout and process.stderr() == expected.stderr
  })
}
