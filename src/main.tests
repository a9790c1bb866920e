// Runs the real main on a simulated machine. This has the helpers for that, and the tests of exit
// codes. The other such tests are in src/end_to_end, in a file for each subject.
import server/scenarios { CommandResult, run_command, start_command }

// Runs `scene` on a machine where the file `in` holds the script.
pub fn with_script(source: [u8], scene: fn()) {
  scenarios.run(main, autostart: false, files: [("in", source)], scene)
}

pub fn expect_transcript(source: Str, transcript: Str) {
  with_script(source, () => {
    expect run_command("in") == CommandResult { stdout: transcript }
  })
}

// `source` is bytes, since it needn't be UTF-8.
pub fn expect_mistake(source: [u8], message: Str) {
  with_script(source, () => {
    expect run_command("in") == CommandResult { exit_code: 1, stderr: "cleanstop: {message}\n" }
  })
}

// Pipes `input` to the console. Each of `mistakes` is a message, and any makes the exit code 1.
pub fn expect_console(source: Str, input: Str, transcript: Str, mistakes: [Str] = []) {
  with_script(source, () => {
    expect run_command("in --console", input: input) == CommandResult {
      exit_code: if mistakes.is_empty() { 0 } else { 1 },
      stdout: transcript,
      stderr: mistakes.map(message => "cleanstop: {message}\n").join(""),
    }
  })
}

pub const ticking_clock = """
  text m 0x1000 "TICK\\n"
  task clock
  top: set src=m cnt=#m
    print
    jump top
  end

  """

test "nothing runs if the script has a mistake" with scenarios {
  expect_mistake("run\nstop \u{1b}bob", `line 2: there's no task named '\x1bbob'`)
}

test "a script that can't be read, or a wrong command line, gives the exit code 2" with scenarios {
  with_script("", () => {
    expect run_command("x")
      == CommandResult { exit_code: 2, stderr: "cleanstop: \"x\": no such file or folder\n" }
    expect run_command("").exit_code == 2
    expect run_command("--help").stdout.contains("usage")
  })
}

test "a closed pipe ends an endless run with 141" with scenarios {
  with_script("task a\nsleep\njump 0\nend\nrun", () => {
    process = start_command("in")
    process.close_output()
    expect process.wait_for_exit(1m) == 141
  })
}
