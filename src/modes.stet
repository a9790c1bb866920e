// At Ctrl-C, a terminal flushes: it throws away what it has yet to show, and what was typed ahead.
// The mode noflsh stops that. It also keeps a half-typed line, so it mustn't last into the prompt.
//
// The modes belong to whichever job is in the foreground. The shell and the operator may change
// them while this program isn't, so it never saves them to put back later.
import exec { TerminalModes }
import net
import tasks
import unix { Process }

pub shared port Modes = Keeper {
  forbid_flush,
  allow_flush,
  forbids_flush,
  renew,
  has_input,
  is_echoing,
  wait_for_foreground,
}

pub type Keeper {
  terminal: net.ConnId?,  // Ctrl-C still works if this couldn't be opened.
  is_flush_forbidden: Bool = false,
  has_set_noflsh: Bool = false,  // If the operator set it, it's left on.
}

default Modes = Keeper { terminal: none }

pub fn Keeper.open() -> Keeper {
  Keeper { terminal: if Exec.standard_stream(:input) is :ok(opened) { opened } else { none } }
}

unique type FlushBan {} cleanup Modes.allow_flush()

// Forbids a flush until `work` ends or fails, except where `work` allows one.
pub fn without_flush<E>(work: fn() -> u8 fails E) -> u8 {
  Modes.forbid_flush()
  _ban = FlushBan {}
  tasks.cancel_when(work, watch)
}

const flush_forbidden = tasks.Notify.new()
const watch_interval = 5ms  // This is much less than a person takes to go from one key to another.

// A shell may take noflsh off when the job stops. No signal says that it's time to put it back,
// since bash sends none for `fg` if the job is already running. This can look only while the
// session waits or yields.
fn watch() {
  while flush_forbidden.wait_until(() => Modes.forbids_flush())
      and tasks.sleep(watch_interval) is :woke {
    Modes.renew()
  }
}

pub fn Keeper.forbid_flush(edit self) {
  @wait_for_foreground()
  @is_flush_forbidden = true
  @renew()
  flush_forbidden.wake_all()
}

pub fn Keeper.forbids_flush(self) -> Bool { @is_flush_forbidden }

pub fn Keeper.renew(edit self) {
  if @is_flush_forbidden and @set_noflsh(true) { @has_set_noflsh = true }
}

pub fn Keeper.allow_flush(edit self) {
  @wait_for_foreground()
  @is_flush_forbidden = false
  if @has_set_noflsh { _ = @set_noflsh(false) }
  @has_set_noflsh = false
}

// In the background, any input is meant for another job.
pub fn Keeper.has_input(self) -> Bool {
  @terminal is some(terminal)
    and not is_in_background(terminal)
    and Net.peek(terminal) is :has_input
}

pub fn Keeper.is_echoing(self) -> Bool { @current() is some(modes) and modes.has(:echo) }

pub fn Keeper.wait_for_foreground(self) {
  // This changes nothing, but the system stops a background job that tries it, until `fg`.
  if @terminal is some(terminal) and is_in_background(terminal) {
    _ = Exec.control_line(terminal, :finish_sending)
  }
}

// Returns whether that changed the modes.
fn Keeper.set_noflsh(self, is_on: Bool) -> Bool {
  terminal = @terminal else return false
  var modes = @current() else return false
  if modes.has(:noflsh) == is_on { return false }
  modes.set([:noflsh], is_on)
  Exec.set_modes(terminal, modes) is :done
}

// Returns none in the background, where the modes may be those of the shell's line editor.
fn Keeper.current(self) -> TerminalModes? {
  terminal = try @terminal
  if is_in_background(terminal) { return none }
  :ok(modes) = Exec.modes(terminal) else return none
  if is_in_background(terminal) { none } else { modes }  // The job can be moved at any moment.
}

fn is_in_background(terminal: net.ConnId) -> Bool {
  Exec.foreground(terminal) is :ok(group) and group != Process.identity().process_group
}
