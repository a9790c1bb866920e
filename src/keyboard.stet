// The operator's keyboard, where Ctrl-C breaks into a run or drops a half-typed line.
import io
import sockets { SignalQueue }
import tasks
import ./lines { LineReader }
import ./session { BreakKey }

pub type Keyboard { interrupts: read SignalQueue }

// While `work` runs, Ctrl-C doesn't end the program.
pub fn with_keyboard<E>(work: fn(Keyboard) -> u8 fails E) -> u8 {
  sockets.receive_signals([:int], interrupts => work(Keyboard { interrupts }))
}

pub Keyboard is BreakKey {
  fn look(self) -> BreakKey.look {
    if @interrupts.next(wait: 0s) is none { :untouched } else { :pressed }
  }
}

// Several presses wait in the queue as one.
pub fn Keyboard.forget_presses(self) { _ = @interrupts.next(wait: 0s) }

pub type Typed = line(List<u8>) | dropped | end_of_input

pub fn Keyboard.read_line(self, edit input: LineReader) -> Typed {
  line = tasks.cancel_when(
    () => input.read_line(),
    () => { _ = @interrupts.next() },
  ) catch io.Error { reason: :canceled, .. } {
    return :dropped
  }

  if line is some(bytes) { :line(bytes) } else { :end_of_input }
}
