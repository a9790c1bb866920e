// Scripts and console input are UTF-8, and may start with a byte-order mark.
import codec
import server/scenarios { CommandResult, run_command }
import ../main { expect_mistake, expect_transcript, with_script }
import ./line_endings { Ending, Sample, with_endings }

test "a script may have any UTF-8, and an escape gives any byte" with scenarios {
  source = """
    ; José wrote this
    text m 0x1000 "José \\"\\xe9\\"\\n"
    task a
      set src=m cnt=#m
      print
    end
    run
    paper
    dump m #m

    """
  expect_transcript(source, """
    * run
         2  a  calls print src=0x1000 cnt=10
         2  a  locks tty, bank 1
        11  a  returns from print
                 typed "Jos\\xc3\\xa9 \\"\\xe9\\"\\n"
                 unlocks tty, bank 1
        12  a  halts at pc=2
        12  no task is running
    * paper
            | Jos\\xc3\\xa9 \\"\\xe9\\"
    * dump m #m
            0x1000  4a 6f 73 c3 a9 20 22 e9 22 0a                    Jos.. ".".

    """)
}

test "a script that isn't UTF-8 has a mistake on the line with the byte" with scenarios {
  source = concat(["task a\nend\n; Jos", [u8(0xe9)], "\nrun\n"])
  expect_mistake(source, "line 3: the line isn't UTF-8")
}

table NotUtf8  | hex: Str {
  latin_1      | "e9"
  stray_tail   | "80"
  cut_short    | "e282"
  overlong     | "c0af"
  surrogate    | "eda080"
  past_unicode | "f4908080"
}

// Each @ stands for the bad bytes. The samples have other mistakes, both before and after them.
test "the first line that isn't UTF-8 is named, wherever it is and however lines end" (
  before: List<Sample>,
  after: List<Sample>,
  bad: NotUtf8,
  endings: [Ending; 5],
) with scenarios {
  set_time_limit(120s)
  start = "; José\n" + before.flat_map(sample => [sample.text, "\n"]).join("")
  rest = after.flat_map(sample => ["\n", sample.text]).join("") + each("", "\n@\n")
  source = with_endings(start + each("@", "; é@é", `type "@"`) + rest, endings)
  bytes = codec.from_hex(bad.hex) else panic("the table is in hex")
  expect_mistake(
    source.trim_end().bytes.replace("@", bytes),
    "line {start.count("\n") + 1}: the line isn't UTF-8",
  )
}

test "a byte-order mark may start the input, and its last line needs no ending" with scenarios {
  with_script("\u{feff}locks\npaper", () => {
    shown = "* locks\n     0  every lock is free\n* paper\n     0  the paper is blank\n"
    expect run_command("in --console", input: "\u{feff}locks\npaper")
      == CommandResult { stdout: shown + shown }
    expect run_command("in --console", input: "\n\u{feff}locks").exit_code == 1
  })
}
