// cleanstop SCRIPT [--console]
//
// Runs a script's tasks and operator's commands, and prints a transcript.
import cli
import io
import system
import ./assembler { BadLine, Setup }
import ./commands { Command }
import ./keyboard { Keyboard, with_keyboard }
import ./lines { LineReader }
import ./modes { Keeper, Modes }
import ./script { Order, Script }
import ./session { BreakKey, Session, batch_print_size, terminal_print_size }
import ./syntax { Mistake }

// Runs scripted tasks on a time-sharing kernel whose system calls retreat when they're stopped.
data Options {
  script: cli.File,  // the texts, the tasks and the operator's commands
  console: Bool,     // then take more commands from standard input
}

Options is cli.Cli { script as "SCRIPT" }

const exit_mistake = 1
const exit_unreadable = 2
const exit_output_lost = 3
const exit_pipe_closed = 141

type OutputLost { cause: io.Error }

fn print(text: Str) {
  io.write_stdout(text) catch cause { fail OutputLost { cause } }
}

fn run(options: Options) -> u8 {
  parsed = script.parse(io.read(options.script.path()))
  if options.console and Terminal.is_terminal(:input) and Terminal.is_terminal(:output) {
    with Modes = Keeper.open() {
      with_keyboard(keyboard => run_session(parsed, options, keyboard))
    }
  } else {
    run_session(parsed, options, none)
  }
}

fn run_session(parsed: Script, options: Options, keyboard: Keyboard?) -> u8 {
  print_size = if keyboard is none { batch_print_size } else { terminal_print_size }
  var session = Session.new(parsed.setup, print_size)
  for order in parsed.orders {
    session.quote_command(order.words)
    obey(edit session, order.command, keyboard)
  }

  if options.console { run_console(edit session, parsed.setup, keyboard) } else { 0 }
}

// A mistake doesn't end the session, but the exit code tells of it.
fn run_console(edit session: Session, setup: Setup, keyboard: Keyboard?) -> u8 {
  var input = LineReader.new(io.stdin()), exit_code: u8 = 0
  loop {
    line = if keyboard is some(keys) { prompt(keys, edit input) } else { input.read_line() }
    bytes = line else return exit_code
    order = read_order(bytes, setup) catch Mistake(mistake) {
      exit_code = report(exit_mistake, mistake.message)
      continue
    }

    some(Order { words, command }) = order else continue
    if keyboard is none { session.quote_command(words) }
    obey(edit session, command, keyboard)
  }
}

// Returns none once the operator leaves.
fn prompt(keyboard: Keyboard, edit input: LineReader) -> List<u8>? {
  loop {
    typed = keyboard.read_line(edit input, () => print("* "))
    if typed is :line(bytes) { return bytes }
    print("\n")
    if typed is :end_of_input { return none }
  }
}

fn obey(edit session: Session, command: Command, keyboard: Keyboard?) {
  keys = keyboard else return session.obey(command, text => print(text))
  keys.forget_presses()  // They were meant for an earlier command.
  with BreakKey = keys { session.obey(command, text => print(text)) }
}

// Returns none for a line that's blank or only a comment.
fn read_order(bytes: [u8], setup: Setup) -> Order? {
  line = syntax.split_line(bytes.utf8() else syntax.refuse(syntax.not_utf8))
  if line.is_blank() { none } else { script.parse_order(line, setup) }
}

// Prints the message on standard error, with any control characters escaped, and returns the code.
fn report(exit_code: u8, message: Str) -> u8 {
  io.report(exit_code, "cleanstop: {system.unquoted_line(message)}")
}

fn main() -> u8 {
  options = cli.read<Options>("cleanstop") catch e { return cli.report(e) }
  run(options) catch failure {
    match failure {
      BadLine(bad) => report(exit_mistake, "line {bad.number}: {bad.message}")
      io.Error(cause) => report(exit_unreadable, "{cause}")
      OutputLost(lost) if lost.cause.reason is :closed => exit_pipe_closed
      OutputLost(lost) => report(exit_output_lost, "the transcript is incomplete: {lost.cause}")
    }
  }
}
