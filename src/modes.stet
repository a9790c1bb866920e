// The terminal's modes, which belong to whichever job is in the foreground. The shell and the
// operator may change them while this program isn't, so it never saves them to put back later.
import exec { TerminalModes }
import net
import unix { Process }

// Returns none in the background, where they may be those of the shell's line editor.
pub fn current(terminal: net.ConnId) -> TerminalModes? {
  if is_in_background(terminal) { return none }
  :ok(modes) = Exec.modes(terminal) else return none
  if is_in_background(terminal) { none } else { modes }  // The job can be moved at any moment.
}

// Returns whether that changed them.
pub fn set_noflsh(terminal: net.ConnId, is_on: Bool) -> Bool {
  var modes = current(terminal) else return false
  if modes.has(:noflsh) == is_on { return false }
  modes.set([:noflsh], is_on)
  Exec.set_modes(terminal, modes) is :done
}

pub fn wait_for_foreground(terminal: net.ConnId) {
  // This changes nothing, but the system stops a background job that tries it, until `fg`.
  if is_in_background(terminal) { _ = Exec.control_line(terminal, :finish_sending) }
}

fn is_in_background(terminal: net.ConnId) -> Bool {
  Exec.foreground(terminal) is :ok(group) and group != Process.identity().process_group
}
