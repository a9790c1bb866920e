# Helpers for the scripts that try the built program, $PROGRAM, on a real terminal.
import os
import pty
import re
import select
import signal
import subprocess
import termios
import time

PROGRAM = os.environ["PROGRAM"]
CTRL_C, CTRL_D, CTRL_S, CTRL_Z, BACKSPACE = "\x03", "\x04", "\x13", "\x1a", "\x7f"

TICK = """text m 0x1000 "TICK\\n"
task a
  set src=m cnt=#m
  print
  jump 0
end
"""


class Terminal:
    goodbye = CTRL_D

    def __init__(self, *command):
        self.pid, self.terminal = pty.fork()
        if self.pid == 0:
            for ignored_by_some_runners in [signal.SIGTSTP, signal.SIGTTIN, signal.SIGTTOU]:
                signal.signal(ignored_by_some_runners, signal.SIG_DFL)
            os.execvp(command[0], command)

    def __enter__(self):
        return self

    def __exit__(self, failure, *_):
        if failure:
            os.kill(self.pid, signal.SIGKILL)
        else:
            self.type(self.goodbye)
        signal.alarm(10)
        assert os.waitpid(self.pid, 0)[1] == 0 or failure
        signal.alarm(0)
        os.close(self.terminal)

    def modes(self):
        return termios.tcgetattr(self.terminal)

    # Gives the program time to get to work on a command, even on a busy machine.
    def wait_for_noflsh(self):
        deadline = time.monotonic() + 2
        time.sleep(0.05)  # noflsh may be on already, so the loop alone might not wait at all.
        while not self.modes()[3] & termios.NOFLSH and time.monotonic() < deadline:
            time.sleep(0.01)  # Nothing says when the modes change, so this polls.

    def type(self, keys):
        os.write(self.terminal, keys.encode())

    def read(self, wait=0.1):
        if not select.select([self.terminal], [], [], wait)[0]:
            return ""
        return os.read(self.terminal, 65536).decode().replace("\r", "")

    def read_while(self, wants_more):
        shown, deadline = "", time.monotonic() + 10
        while wants_more(shown):
            assert time.monotonic() < deadline, f"expected more after {shown[-500:]!r}"
            shown += self.read()
        return shown

    def read_until(self, ending):
        return self.read_while(lambda shown: not re.search(ending, shown))

    def read_at_least(self, size):
        return self.read_while(lambda shown: len(shown) < size)

    # Returns all that's shown before the console's next prompt.
    def reply(self, keys=""):
        self.type(keys)
        return self.read_until(r"(^|\n)\* \Z")[:-2]


# The program has this terminal to itself.
class Console(Terminal):
    def __init__(self, script, stty="echo"):
        command = f'stty {stty}; exec "$PROGRAM" {save("typed.ops", script)} --console'
        super().__init__("sh", "-c", command)


# The program is a job of this shell. Bash has modes of its own while it reads a line, and puts its
# usual ones back when a job stops. Dash does neither.
class Shell(Terminal):
    goodbye = "exit\n"  # A Ctrl-D is lost if it comes before bash has set its own modes.

    def __init__(self, name):
        options = ["--norc", "+o", "history"] if name == "bash" else []
        path = os.environ["PATH"]
        settings = [f"PATH={path}", f"PROGRAM={PROGRAM}", "PS1=$ ", "TERM=dumb"]
        super().__init__("env", "-i", *settings, name, *options, "-i")
        self.job, self.shown = None, ""
        self.read_until(r"\$ \Z")

    def __exit__(self, failure, *_):
        if failure and os.path.exists(f"/proc/{self.job}"):
            os.kill(self.job, signal.SIGKILL)
        super().__exit__(failure)

    def read(self, wait=0.1):
        text = super().read(wait)
        self.shown += text
        return text

    def wait_until(self, is_ready):
        deadline = time.monotonic() + 10
        while not is_ready():
            assert time.monotonic() < deadline, f"still waiting after {self.shown[-500:]!r}"
            time.sleep(0.002)  # This keeps the terminal slower than the program.
            self.read(0)

    def has_terminal(self):
        return os.tcgetpgrp(self.terminal) == self.pid

    def is_job_stopped(self):
        with open(f"/proc/{self.job}/stat") as file:
            return file.read().rpartition(") ")[2].startswith("T")

    # Returns once the shell has obeyed the command.
    def obey(self, command):
        self.type(f"{command}; : > obeyed\n")
        self.wait_until(lambda: os.path.exists("obeyed"))
        os.remove("obeyed")

    def output_of(self, command):
        self.obey(f"{command} > output")
        with open("output") as file:
            return file.read()

    def start(self, script, in_background=False):
        command = f'"$PROGRAM" {save("typed.ops", script)} --console'
        if in_background:
            self.job = int(self.output_of(f"{command} & echo $!"))
            self.wait_for_stop()
        else:
            self.type(f"{command}\n")
            self.wait_until(lambda: not self.has_terminal())
            self.job = os.tcgetpgrp(self.terminal)

    # Bash doesn't wake a job for fg unless it has heard that the job stopped.
    def wait_for_stop(self):
        self.wait_until(lambda: self.is_job_stopped() and self.has_terminal())
        while "Stopped" not in self.output_of("jobs"):
            assert self.is_job_stopped()

    # Enters a command at the console, and returns once the program has taken it.
    def begin(self, command):
        self.shown = ""
        self.type(f"{command}\n")
        with open(os.open(f"/proc/{self.job}/fd/0", os.O_RDONLY | os.O_NOCTTY)) as keys:
            self.wait_until(lambda: "\n" in self.shown and not select.select([keys], [], [], 0)[0])
        time.sleep(0.05)  # It has read the line, but may not have started on it yet.

    def suspend(self):
        self.type(CTRL_Z)
        self.wait_for_stop()

    def fg(self):
        self.type("fg\n")
        self.wait_until(lambda: not self.has_terminal() and not self.is_job_stopped())

    def leave(self):
        self.type(CTRL_D)
        self.wait_until(self.has_terminal)
        assert self.output_of("echo $?") == "0\n"

    # Returns the modes that the shell now gives a program in the foreground.
    def usual_modes(self):
        self.type("cat\n")
        self.wait_until(lambda: not self.has_terminal())
        modes = self.modes()
        self.type(CTRL_D)
        self.wait_until(self.has_terminal)
        return modes


def save(name, script):
    with open(name, "w") as file:
        file.write(script)
    return name


def transcript(script):
    return subprocess.check_output([PROGRAM, save("piped.ops", script)], text=True)


# Runs each of a script's functions whose name starts with test_, in order, until one fails.
def run_tests(names):
    for name, test in names.items():
        if name.startswith("test_"):
            print(name, flush=True)
            test()
