// Asks the system about the operator's terminal, and changes its noflsh mode. src/terminal decides
// when.
//
// The modes belong to whichever job is in the foreground. The shell and the operator may change
// them while this program isn't, so it never saves them to put back later.
import exec { TerminalModes }
import net
import unix { Process }

// Ctrl-C still works if there's no connection.
pub data Device { connection: net.ConnId? }

pub fn Device.open() -> Device {
  Device { connection: if Exec.standard_stream(:input) is :ok(opened) { opened } else { none } }
}

// In the background, any input is meant for another job.
pub fn Device.has_input(self) -> Bool {
  @connection is some(connection)
    and not is_in_background(connection)
    and Net.peek(connection) is :has_input
}

// Whether a press of Ctrl-C appears on the screen, as ^C.
pub fn Device.shows_presses(self) -> Bool { @modes() is some(modes) and modes.has(:echo) }

pub fn Device.wait_for_foreground(self) {
  // This changes nothing, but the system stops a background job that tries it, until `fg`.
  if @connection is some(connection) and is_in_background(connection) {
    _ = Exec.control_line(connection, :finish_sending)
  }
}

// Returns whether that changed the modes.
pub fn Device.set_noflsh(self, is_on: Bool) -> Bool {
  connection = @connection else return false
  var modes = @modes() else return false
  if modes.has(:noflsh) == is_on { return false }
  modes.set([:noflsh], is_on)
  Exec.set_modes(connection, modes) is :done
}

// Returns none in the background, where the modes may be those of the shell's line editor.
fn Device.modes(self) -> TerminalModes? {
  connection = try @connection
  if is_in_background(connection) { return none }
  :ok(modes) = Exec.modes(connection) else return none
  if is_in_background(connection) { none } else { modes }  // The job can be moved at any moment.
}

fn is_in_background(connection: net.ConnId) -> Bool {
  Exec.foreground(connection) is :ok(group) and group != Process.identity().process_group
}
