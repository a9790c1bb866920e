// Where the operator gives commands and sees the transcript. That's either plain standard input and
// output, or a terminal (src/terminal).
import io
import ./commands { Command }
import ./lines { LineReader }
import ./session { Session, batch_print_size }

pub trait Desk {
  // How many bytes of transcript a run gathers before it prints them.
  print_size(self) -> Size

  // Whether the operator has already seen each line that the console reads.
  shows_input(self) -> Bool

  // Returns none once the operator leaves.
  read_line(self, edit input: LineReader) -> List<u8>? fails io.Error | OutputLost

  obey(self, edit session: Session, command: Command) fails OutputLost
}

// This has no prompt, and Ctrl-C ends the program.
pub data PlainDesk {}

pub PlainDesk is Desk {
  fn print_size(self) -> Size { batch_print_size }

  fn shows_input(self) -> Bool { false }

  fn read_line(self, edit input: LineReader) -> List<u8>? { input.read_line() }

  fn obey(self, edit session: Session, command: Command) {
    session.obey(command, text => print(text))
  }
}

pub data OutputLost { cause: io.Error }

pub fn print(text: Str) {
  io.write_stdout(text) catch cause { fail OutputLost { cause } }
}
