// cleanstop SCRIPT [--console]
//
// Runs a script's tasks and operator's commands, and prints a transcript.
import cli
import io
import system
import ./assembler { BadLine, Setup }
import ./desk { Desk, OutputLost, PlainDesk }
import ./lines { LineReader }
import ./script { Order, Script }
import ./session { Session }
import ./syntax { Mistake }
import ./terminal

// Runs scripted tasks on a time-sharing kernel whose system calls retreat when they're stopped.
data Options {
  script: cli.File,  // the texts, the tasks and the operator's commands
  console: Bool,     // then take more commands from standard input
}

Options is cli.Cli { script as "SCRIPT" }

const exit_mistake = 1
const exit_unreadable = 2
const exit_output_lost = 3
const exit_pipe_closed = 141

fn run(options: Options) -> u8 {
  parsed = script.parse(io.read(options.script.path()))
  if options.console and terminal.is_available() {
    terminal.with_desk(desk => run_session(parsed, options, desk))
  } else {
    run_session(parsed, options, PlainDesk {})
  }
}

fn run_session(parsed: Script, options: Options, desk: any Desk) -> u8 {
  var session = Session.new(parsed.setup, desk.print_size())
  for order in parsed.orders {
    session.quote_command(order.words)
    desk.obey(edit session, order.command)
  }

  if options.console { run_console(edit session, parsed.setup, desk) } else { 0 }
}

// A mistake doesn't end the session, but the exit code tells of it.
fn run_console(edit session: Session, setup: Setup, desk: any Desk) -> u8 {
  var input = LineReader.new(io.stdin()), exit_code: u8 = 0
  loop {
    bytes = desk.read_line(edit input) else return exit_code
    order = read_order(bytes, setup) catch Mistake(mistake) {
      exit_code = report(exit_mistake, mistake.message)
      continue
    }

    some(Order { words, command }) = order else continue
    if not desk.shows_input() { session.quote_command(words) }
    desk.obey(edit session, command)
  }
}

// Returns none for a line that's blank or only a comment.
fn read_order(bytes: [u8], setup: Setup) -> Order? {
  line = syntax.split_line(bytes.utf8() else syntax.refuse(syntax.not_utf8))
  if line.is_blank() { none } else { script.parse_order(line, setup) }
}

// Prints the message on standard error, with any control characters escaped, and returns the code.
fn report(exit_code: u8, message: Str) -> u8 {
  io.report(exit_code, "cleanstop: {system.unquoted_line(message)}")
}

fn main() -> u8 {
  options = cli.read<Options>("cleanstop") catch e { return cli.report(e) }
  run(options) catch failure {
    match failure {
      BadLine(bad) => report(exit_mistake, "line {bad.number}: {bad.message}")
      io.Error(cause) => report(exit_unreadable, "{cause}")
      OutputLost(lost) if lost.cause.reason is :closed => exit_pipe_closed
      OutputLost(lost) => report(exit_output_lost, "the transcript is incomplete: {lost.cause}")
    }
  }
}
