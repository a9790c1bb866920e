// The console at a terminal, where Ctrl-C breaks into a run or drops a half-typed line.
//
// At Ctrl-C, a terminal flushes: it throws away what it has yet to show, and what was typed ahead.
// The mode noflsh stops that. It also keeps a half-typed line, so it mustn't last into the prompt.
// - noflsh is on from the start of the script until the operator leaves, except while the console
//   waits at the prompt. It stays on for a line that was typed ahead, since that needs no wait.
// - Presses are forgotten before each command and each prompt, so that one which was meant for an
//   earlier command can't end a run or drop a line.
import io
import sockets { SignalQueue }
import tasks
import ./commands { Command }
import ./desk { Desk, print }
import ./lines { LineReader }
import ./session { BreakKey, Session, terminal_print_size }
import ./terminal_device { Device }

pub type TerminalDesk { device: Device, signals: read SignalQueue }

pub fn is_available() -> Bool {
  Terminal.is_terminal(:input) and Terminal.is_terminal(:output)
}

// While `work` runs, Ctrl-C doesn't end the program.
pub fn with_desk<E>(work: fn(TerminalDesk) -> u8 fails E) -> u8 {
  device = Device.open()
  Noflsh.attach(device)
  sockets.receive_signals([:int, :cont], signals => {
    Noflsh.turn_on()
    _until_the_end = NoflshOffAtEnd {}
    tasks.cancel_when(() => work(TerminalDesk { device, signals }), keep_noflsh_on)
  })
}

pub TerminalDesk is Desk {
  fn print_size(self) -> Size { terminal_print_size }

  fn shows_input(self) -> Bool { true }

  fn read_line(self, edit input: LineReader) -> List<u8>? {
    loop {
      response = @prompt(edit input)
      if response is :line(bytes) { return bytes }
      print("\n")
      if response is :end_of_input { return none }
    }
  }

  fn obey(self, edit session: Session, command: Command) {
    @forget_presses()
    with BreakKey = self { session.obey(command, text => print(text)) }
  }
}

TerminalDesk is BreakKey {
  fn look(self) -> BreakKey.look {
    if @take_presses() { :pressed(is_shown: @device.shows_presses()) } else { :untouched }
  }
}

fn TerminalDesk.forget_presses(self) { _ = @take_presses() }

// Empties the queue, and returns whether Ctrl-C was in it.
fn TerminalDesk.take_presses(self) -> Bool {
  _ = tasks.yield_now()  // A busy session has to give `keep_noflsh_on` a turn.
  var was_pressed = false
  while @signals.next(wait: 0s) is some(signal) {
    if signal is :int { was_pressed = true }
  }

  was_pressed
}

// What the operator does at one prompt.
type Response = line(List<u8>) | dropped_line | end_of_input

fn TerminalDesk.prompt(self, edit input: LineReader) -> Response {
  is_typed_ahead = @device.has_input()
  if not is_typed_ahead { Noflsh.turn_off() }
  @forget_presses()
  print("* ")
  response =
    tasks.cancel_when(() => read_response(edit input), () => @wait_for_press(is_typed_ahead))
  Noflsh.turn_on()
  response
}

fn read_response(edit input: LineReader) -> Response {
  line = input.read_line() catch io.Error { reason: :canceled, .. } { return :dropped_line }
  if line is some(bytes) { :line(bytes) } else { :end_of_input }
}

// A whole line that was typed ahead is read at once, so any short wait is enough to tell it from
// half of one. The wait mustn't be long enough for a person to notice the prompt and press Ctrl-C,
// since noflsh would then keep what they meant to drop.
const whole_line_wait = 10ms

// This runs beside the read of a line, and whichever ends first cancels the other.
fn TerminalDesk.wait_for_press(self, is_typed_ahead: Bool) {
  if is_typed_ahead {
    if tasks.sleep(whole_line_wait) is not :woke { return }
    Noflsh.turn_off()  // It was only half of a line, so the console is waiting after all.
  }

  // After `bg`, stop at once. Otherwise the shell's next key would stop the job, even one of `fg`.
  loop {
    @device.wait_for_foreground()
    if @signals.next() is not some(:cont) { return }
  }
}

// The session and `keep_noflsh_on` are separate tasks, which share the switch through this.
shared port Noflsh = NoflshSwitch { attach, turn_on, turn_off, should_be_on, restore }

type NoflshSwitch {
  device: Device,
  is_wanted: Bool = false,
  is_ours: Bool = false,  // If the operator set it, it's left on.
}

default Noflsh = NoflshSwitch { device: Device { connection: none } }

unique type NoflshOffAtEnd {} cleanup Noflsh.turn_off()

const noflsh_turned_on = tasks.Notify.new()

fn NoflshSwitch.attach(edit self, device: Device) { @device = device }

fn NoflshSwitch.turn_on(edit self) {
  @device.wait_for_foreground()
  @is_wanted = true
  @restore()
  noflsh_turned_on.wake_all()
}

fn NoflshSwitch.turn_off(edit self) {
  @device.wait_for_foreground()
  @is_wanted = false
  if @is_ours { _ = @device.set_noflsh(false) }
  @is_ours = false
}

fn NoflshSwitch.should_be_on(self) -> Bool { @is_wanted }

// Sets noflsh on the terminal, if it should be on and isn't.
fn NoflshSwitch.restore(edit self) {
  if @is_wanted and @device.set_noflsh(true) { @is_ours = true }
}

// This is much less than a person takes to go from one key to another.
const restore_interval = 5ms

// A shell may take noflsh off when the job stops. No signal says that it's time to put it back,
// since bash sends none for `fg` if the job is already running. This can look only while the
// session waits or yields.
fn keep_noflsh_on() {
  while noflsh_turned_on.wait_until(() => Noflsh.should_be_on())
      and tasks.sleep(restore_interval) is :woke {
    Noflsh.restore()
  }
}
