// The operator's keyboard, where Ctrl-C breaks into a run or drops a half-typed line.
import exec { TerminalModes }
import io
import net
import sockets { SignalQueue }
import tasks
import ./lines { LineReader }
import ./session { BreakKey }

pub type Keyboard {
  interrupts: read SignalQueue,
  terminal: net.ConnId?,  // Ctrl-C still works if this couldn't be opened.
}

// While `work` runs, Ctrl-C doesn't end the program.
pub fn with_keyboard<E>(work: fn(Keyboard) -> u8 fails E) -> u8 {
  terminal = if Exec.standard_stream(:input) is :ok(opened) { opened } else { none }
  sockets.receive_signals([:int], interrupts => work(Keyboard { interrupts, terminal }))
}

fn Keyboard.modes(self) -> TerminalModes? {
  if Exec.modes(try @terminal) is :ok(modes) { modes } else { none }
}

pub Keyboard is BreakKey {
  fn look(self) -> BreakKey.look {
    if @interrupts.next(wait: 0s) is none { return :untouched }
    :pressed(is_echoed: @modes() is some(modes) and modes.has(:echo))
  }
}

// Several presses wait in the queue as one.
pub fn Keyboard.forget_presses(self) { _ = @interrupts.next(wait: 0s) }

// Puts the terminal's modes back when it's dropped.
pub unique type KeptOutput { terminal: net.ConnId, usual: TerminalModes }
  cleanup Exec.set_modes(terminal, usual)

// At Ctrl-C, a terminal throws away what it has yet to show, which would tear a hole in the
// transcript. This stops it, but also keeps a half-typed line, so it mustn't last into the prompt.
pub fn Keyboard.keep_output(self) -> KeptOutput? {
  (terminal, usual) = (try @terminal, try @modes())
  var modes = copy usual
  modes.set([:noflsh], true)
  if Exec.set_modes(terminal, modes) is :done { KeptOutput { terminal, usual } } else { none }
}

pub type Typed = line(List<u8>) | dropped | end_of_input

pub fn Keyboard.read_line(self, edit input: LineReader) -> Typed {
  line = tasks.cancel_when(
    () => input.read_line(),
    () => { _ = @interrupts.next() },
  ) catch io.Error { reason: :canceled, .. } {
    return :dropped
  }

  if line is some(bytes) { :line(bytes) } else { :end_of_input }
}
