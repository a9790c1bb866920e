// The operator's keyboard, where Ctrl-C breaks into a run or drops a half-typed line.
import exec
import io
import net
import sockets { SignalQueue }
import tasks
import ./lines { LineReader }
import ./modes
import ./session { BreakKey }

pub type Keyboard {
  signals: read SignalQueue,
  terminal: net.ConnId?,  // Ctrl-C still works if this couldn't be opened.
}

// While `work` runs, Ctrl-C doesn't end the program.
pub fn with_keyboard<E>(work: fn(Keyboard) -> u8 fails E) -> u8 {
  terminal = if Exec.standard_stream(:input) is :ok(opened) { opened } else { none }
  sockets.receive_signals([:int, :cont], signals => work(Keyboard { signals, terminal }))
}

pub Keyboard is BreakKey {
  fn look(self) -> BreakKey.look {
    if not @take_presses() { return :untouched }
    found = if @terminal is some(terminal) { modes.current(terminal) } else { none }
    :pressed(is_echoed: found is some(usual) and usual.has(:echo))
  }
}

pub fn Keyboard.forget_presses(self) { _ = @take_presses() }

// Empties the queue, and returns whether Ctrl-C was in it.
fn Keyboard.take_presses(self) -> Bool {
  var was_pressed = false
  while @signals.next(wait: 0s) is some(signal) {
    if signal is :int { was_pressed = true }
  }

  was_pressed
}

pub unique type KeptOutput { terminal: net.ConnId, has_set_noflsh: Bool }
  cleanup stop_keeping(terminal, has_set_noflsh)

// At Ctrl-C, a terminal throws away what it has yet to show, which would tear a hole in the
// transcript. This stops it, but also keeps a half-typed line, so it mustn't last into the prompt.
pub fn Keyboard.keep_output(self) -> KeptOutput? {
  terminal = try @terminal
  modes.wait_for_foreground(terminal)
  KeptOutput { terminal, has_set_noflsh: modes.set_noflsh(terminal, true) }
}

fn stop_keeping(terminal: net.ConnId, has_set_noflsh: Bool) {
  modes.wait_for_foreground(terminal)
  if has_set_noflsh { _ = modes.set_noflsh(terminal, false) }
}

pub type Typed = line(List<u8>) | dropped | end_of_input

pub fn Keyboard.read_line(self, edit input: LineReader) -> Typed {
  line = tasks.cancel_when(
    () => input.read_line(),
    () => @wait_for_press(),
  ) catch io.Error { reason: :canceled, .. } {
    return :dropped
  }

  if line is some(bytes) { :line(bytes) } else { :end_of_input }
}

// After `bg` this stops the job at once. Otherwise the shell's next key would, even one of `fg`.
fn Keyboard.wait_for_press(self) {
  while @signals.next() is some(:cont) {
    if @terminal is some(terminal) { modes.wait_for_foreground(terminal) }
  }
}
