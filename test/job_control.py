#!/usr/bin/env python3
# Moves the built program between foreground and background, from a real shell. It starts in an
# empty folder.
import os
import random
import re
import shutil
import sys
import termios
import time

from pty_helpers import BACKSPACE, CTRL_C, TICK, Shell, run_tests, save, transcript

if not (shutil.which("bash") and shutil.which("dash") and os.path.exists("/proc/self/stat")):
    save(os.environ["SKIP_FILE"], "it needs bash, dash and /proc")
    sys.exit()

SILENT = "task a\njump 0\nend\n"
HELLO = """text greeting 0x1000 "HELLO, WORLD\\n"
task alice
  set src=greeting cnt=#greeting
  print
end
run 5
stop alice
resume alice
run
paper
"""


# Started with & and brought back with fg, it's the usual console.
def test_fg_after_a_background_start_gives_the_usual_console():
    with Shell("bash") as shell:
        shell.start(HELLO, in_background=True)
        shell.fg()
        shell.wait_until(lambda: shell.shown.endswith(transcript(HELLO) + "* "))
        shown = shell.reply(f"keyz{BACKSPACE}s\n")
        assert shown == 'keyz\b \bs\n    15  unread keys ""\n', shown
        shell.leave()


def change_erase_key(shell, usual, draw):
    letter = draw.choice("BEH")
    shell.obey(f"stty erase '^{letter}'")
    usual[6][termios.VERASE] = bytes([ord(letter) - ord("@")])


# Whatever the program is doing when it's moved, and whatever the operator sets meanwhile, each
# prompt has the modes that the shell gives any program, and so does whatever comes after.
def test_every_prompt_has_the_usual_modes():
    for seed in range(24):
        print("modes, seed", seed)
        draw = random.Random(seed)
        with Shell(["bash", "dash"][seed % 2]) as shell:
            mode = draw.choice(["-noflsh", "-noflsh", "noflsh", "-echoctl", "tostop"])
            shell.obey(f"stty {mode}")
            usual = shell.usual_modes()
            shell.start(SILENT + "keys\n", in_background=draw.random() < 0.5)
            if shell.has_terminal():
                change_erase_key(shell, usual, draw)
                shell.fg()
            shell.wait_until(lambda: shell.shown.endswith('keys ""\n* '))
            assert shell.modes() == usual

            for command in draw.choices(["", "run", "dump 0 32768"], k=3):
                shell.begin(command)
                for _ in range(draw.randint(1, 2)):
                    shell.suspend()
                    if draw.random() < 0.5:
                        change_erase_key(shell, usual, draw)
                    if draw.random() < 0.5:
                        shell.obey("bg")
                        if command != "run":
                            shell.wait_for_stop()  # It can't prompt in the background.
                    shell.fg()

                if command == "run":
                    shell.reply(CTRL_C)
                shell.type("keys\n")
                shell.read_until(r'keys ""\n\* \Z')
                assert shell.modes() == usual

            shell.leave()
            assert shell.usual_modes() == usual


# Types ahead and breaks into the run, once the terminal has fallen behind. The shell's own words
# are mixed in with the transcript, so this asks that all of the transcript is there, in order.
def break_in(shell, script):
    shell.wait_for_noflsh()
    shell.type("locks\n" + CTRL_C)
    time.sleep(0.05)  # The press has to land while the terminal is still behind.
    ending = re.search(r"(\d+)  run is interrupted\n", shell.read_until(r"run is interrupted\n"))
    counted = transcript(f"{script}run {ending[1]}\nlocks\n").partition("\n")[2]
    ticks, reply = counted.split("* locks\n")
    before = iter(shell.shown.rpartition(ending[0])[0])
    assert all(letter in before for letter in ticks), "the transcript has a hole"
    shell.wait_until(lambda: shell.shown.endswith(f"{ending[0]}* {reply}* "))


# After Ctrl-Z and fg, Ctrl-C loses no tick, and nothing that was typed ahead.
def test_a_break_after_fg_loses_nothing():
    with Shell("bash") as shell:
        shell.start(TICK)
        shell.wait_until(lambda: shell.shown.endswith("* "))
        shell.begin("run")
        shell.suspend()
        shell.fg()
        break_in(shell, TICK)
        shell.leave()


# Nor does it in any run, loud or silent, typed or in the script, however it has been moved.
def test_a_break_after_any_moves_loses_nothing():
    for seed in range(24):
        print("breaks, seed", seed)
        draw = random.Random(seed)
        script = draw.choice([TICK, TICK, SILENT])
        with Shell(draw.choice(["bash", "bash", "dash"])) as shell:
            is_in_script = draw.random() < 0.5
            shell.start(script + "run\n" * is_in_script, in_background=draw.random() < 0.3)
            if shell.has_terminal():
                shell.fg()
            shell.wait_until(lambda: "* " in shell.shown)
            if not is_in_script:
                shell.begin("run")

            for _ in range(draw.randint(1, 3)):
                shell.wait_for_noflsh()  # Ctrl-Z would flush the terminal too.
                shell.suspend()
                if draw.random() < 0.5:
                    shell.obey("stty -noflsh")
                if draw.random() < 0.5:
                    shell.obey("bg")  # A job that's running gets no signal at fg.
                shell.fg()

            break_in(shell, script)
            shell.leave()


run_tests(globals())
