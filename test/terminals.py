# Real terminals, for the scripts that try the built program, $PROGRAM, on one.
import os
import pty
import re
import select
import signal
import subprocess
import termios
import time

PROGRAM = os.environ["PROGRAM"]
CTRL_C, CTRL_D = "\x03", "\x04"


class Terminal:
    def __init__(self, *command):
        self.pid, self.terminal = pty.fork()
        if self.pid == 0:
            os.execvp(command[0], command)

    def __enter__(self):
        return self

    def __exit__(self, failure, *_):
        if failure:
            os.kill(self.pid, signal.SIGKILL)
        else:
            self.type(CTRL_D)
        assert os.waitpid(self.pid, 0)[1] == 0 or failure
        os.close(self.terminal)

    def modes(self):
        return termios.tcgetattr(self.terminal)

    def type(self, keys):
        os.write(self.terminal, keys.encode())

    def read(self, wait=0.1):
        if not select.select([self.terminal], [], [], wait)[0]:
            return ""
        return os.read(self.terminal, 65536).decode().replace("\r", "")

    def read_until(self, ending):
        shown, deadline = "", time.monotonic() + 10
        while not re.search(ending, shown):
            assert time.monotonic() < deadline, f"expected {ending!r} after {shown[-500:]!r}"
            shown += self.read()
        return shown

    # Returns all that's shown before the console's next prompt.
    def reply(self, keys=""):
        self.type(keys)
        return self.read_until(r"(^|\n)\* \Z")[:-2]


# The program has this terminal to itself.
class Console(Terminal):
    def __init__(self, script):
        super().__init__(PROGRAM, save("typed.ops", script), "--console")


def save(name, script):
    with open(name, "w") as file:
        file.write(script)
    return name


def transcript(script):
    return subprocess.check_output([PROGRAM, save("piped.ops", script)], text=True)
