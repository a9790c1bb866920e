// Ctrl-C on a simulated terminal. The scripts in test/ press it on a real one.
import tasks
import server/scenarios { HostProcess, becomes_true, start_command }
import ../main { ticking_clock, with_script }
import ../syntax

// Waits until all that the terminal shows ends with this text.
fn expect_shown(process: HostProcess, ending: Str) {
  expect becomes_true(1s, () => process.terminal_output().replace("\r\n", "\n").ends_with(ending))
}

test "Ctrl-C ends a typed run, and the prompt comes back" with scenarios {
  source = each(ticking_clock, "task quiet\njump 0\nend")
  with_script(source, () => {
    process = start_command("in --console", has_terminal: true)
    expect_shown(process, "* ")
    process.type_text(each("run\n", "run 1000000000\n"))
    _ = tasks.sleep(5ms)
    process.signal(:int)
    expect_shown(process, "  run is interrupted\n* ")
    expect not process.terminal_output().contains("RETREATS")
    process.close_input()
    expect process.wait_for_exit(1s) == 0
  })
}

test "Ctrl-C ends a run in the script, and only that run" with scenarios {
  with_script("task a\nsleep\njump 0\nend\nrun\nrun 500\nlocks", () => {
    process = start_command("in --console", has_terminal: true)
    expect_shown(process, " sleep\n")
    process.signal(:int)
    process.signal(:int)
    expect_shown(process, "  every lock is free\n* ")
    output = process.terminal_output()
    shown = output.lines().filter(line => not line.contains("sleep")).map(line => line.trim())
    clock = syntax.parse_number(shown[2].cut(' ').0)
    expect shown == [
      "* run",
      "",  // A real terminal has shown ^C here.
      "{clock}  run is interrupted",
      "* run 500",
      "* locks",
      "{clock + 500}  every lock is free",
      "*",
    ]
  })
}

test "Ctrl-C at the prompt drops the half-typed line, and cuts no later run short" with scenarios {
  with_script("task a\njump 0\nend", () => {
    process = start_command("in --console", has_terminal: true)
    expect_shown(process, "* ")
    process.type_text("stop")
    for presses in 1..=3 {
      _ = tasks.sleep(5ms)
      process.signal(:int)
      expect_shown(process, "* \n".repeat(presses) + "* ")
    }

    process.type_text("run 100000\nlocks\n")
    expect_shown(process, "* \n* * 100000  every lock is free\n* ")
    process.close_input()
    expect process.wait_for_exit(1s) == 0
  })
}

test "Ctrl-C ends the program unless the console is at a terminal" with scenarios {
  with_script("task a\nsleep\njump 0\nend\nrun", () => {
    process = match each(0..4) {
      0 => start_command("in", has_terminal: true)
      1 => start_command("in --console")
      2 => start_command("in --console", piped_input: "".bytes, has_terminal: true)
      else => start_command("in --console", has_piped_output: true, has_terminal: true)
    }

    expect becomes_true(1s, () => process.stdout().contains("calls sleep"))
    process.signal(:int)
    expect process.wait_for_exit(1s) == 130
  })
}
