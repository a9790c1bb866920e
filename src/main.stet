// cleanstop SCRIPT
//
// Runs a script's tasks and operator's commands, and prints a transcript.
import cli
import io
import system
import ./assembler { BadLine }
import ./script { Script }
import ./session { Session }

// Runs scripted tasks on a time-sharing kernel whose system calls retreat when they're stopped.
data Options {
  script: cli.File,  // the texts, the tasks and the operator's commands
}

Options is cli.Cli { script as "SCRIPT" }

const exit_mistake = 1
const exit_unreadable = 2
const exit_output_lost = 3
const exit_pipe_closed = 141

type OutputLost { cause: io.Error }

fn print(text: Str) {
  io.write_stdout(text) catch cause { fail OutputLost { cause } }
}

fn run(options: Options) -> u8 {
  Script { setup, orders } = script.parse(io.read_text(options.script.path()))
  var session = Session.new(setup)
  for order in orders {
    session.echo(order.words)
    session.obey(order.command, text => print(text))
  }

  0
}

// Prints the message on standard error, with any control characters escaped, and returns the code.
fn report(exit_code: u8, message: Str) -> u8 {
  io.report(exit_code, "cleanstop: {system.unquoted_line(message)}")
}

fn main() -> u8 {
  options = cli.read<Options>("cleanstop") catch e { return cli.report(e) }
  run(options) catch failure {
    match failure {
      BadLine(bad) => report(exit_mistake, "line {bad.number}: {bad.message}")
      io.Error(cause) => report(exit_unreadable, "{cause}")
      OutputLost(lost) if lost.cause.reason is :closed => exit_pipe_closed
      OutputLost(lost) => report(exit_output_lost, "the transcript is incomplete: {lost.cause}")
    }
  }
}
