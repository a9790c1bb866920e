// The operator's keyboard, where Ctrl-C breaks into a run or drops a half-typed line.
import io
import sockets { SignalQueue }
import tasks
import ./lines { LineReader }
import ./modes { Modes, without_flush }
import ./session { BreakKey }

pub type Keyboard { signals: read SignalQueue }

// While `work` runs, Ctrl-C doesn't end the program, and throws nothing away except at the prompt.
pub fn with_keyboard<E>(work: fn(Keyboard) -> u8 fails E) -> u8 {
  sockets.receive_signals([:int, :cont], signals => without_flush(() => work(Keyboard { signals })))
}

pub Keyboard is BreakKey {
  fn look(self) -> BreakKey.look {
    if @take_presses() { :pressed(is_echoed: Modes.is_echoing()) } else { :untouched }
  }
}

pub fn Keyboard.forget_presses(self) { _ = @take_presses() }

// Empties the queue, and returns whether Ctrl-C was in it.
fn Keyboard.take_presses(self) -> Bool {
  _ = tasks.yield_now()  // A busy session has to give the watch on the modes a turn.
  var was_pressed = false
  while @signals.next(wait: 0s) is some(signal) {
    if signal is :int { was_pressed = true }
  }

  was_pressed
}

pub type Typed = line(List<u8>) | dropped | end_of_input

pub fn Keyboard.read_line<E>(self, edit input: LineReader, prompt: fn() fails E) -> Typed {
  // A line that was typed ahead follows straight on, as a script's next command does.
  is_typed_ahead = Modes.has_input()
  if not is_typed_ahead { Modes.allow_flush() }
  @forget_presses()  // They were meant for the last command.
  prompt()
  typed = tasks.cancel_when(() => next_typed(edit input), () => @wait_for_press(is_typed_ahead))
  Modes.forbid_flush()
  typed
}

fn next_typed(edit input: LineReader) -> Typed {
  line = input.read_line() catch io.Error { reason: :canceled, .. } { return :dropped }
  if line is some(bytes) { :line(bytes) } else { :end_of_input }
}

fn Keyboard.wait_for_press(self, is_typed_ahead: Bool) {
  if is_typed_ahead {
    // A whole line is read at once, which cancels this. Half of one leaves the console waiting.
    if tasks.sleep(10ms) is not :woke { return }
    Modes.allow_flush()
  }

  // After `bg`, stop at once. Otherwise the shell's next key would stop the job, even one of `fg`.
  loop {
    Modes.wait_for_foreground()
    if @signals.next() is not some(:cont) { return }
  }
}
