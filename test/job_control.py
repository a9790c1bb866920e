#!/usr/bin/env python3
# Moves the built program between foreground and background, from a real shell. It starts in an
# empty folder.
import os
import random
import shutil
import sys
import termios

from terminals import BACKSPACE, CTRL_C, Shell, save, transcript

if not (shutil.which("bash") and shutil.which("dash") and os.path.exists("/proc/self/stat")):
    save(os.environ["SKIP_FILE"], "it needs bash, dash and /proc")
    sys.exit()

HELLO = """text greeting 0x1000 "HELLO, WORLD\\n"
task alice
  set src=greeting cnt=#greeting
  print
end
run 5
stop alice
resume alice
run
paper
"""

# Started with & and brought back with fg, it's the usual console.
with Shell("bash") as shell:
    shell.start(HELLO, in_background=True)
    shell.fg()
    shell.wait_until(lambda: shell.shown.endswith(transcript(HELLO) + "* "))
    shown = shell.reply(f"keyz{BACKSPACE}s\n")
    assert shown == 'keyz\b \bs\n    15  unread keys ""\n', shown
    shell.leave()


def change_erase_key(shell, usual, draw):
    letter = draw.choice("BEH")
    shell.obey(f"stty erase '^{letter}'")
    usual[6][termios.VERASE] = bytes([ord(letter) - ord("@")])


# Whatever the program is doing when it's moved, and whatever the operator sets meanwhile, each
# prompt has the modes that the shell gives any program, and so does whatever comes after.
for seed in range(24):
    print("modes, seed", seed)
    draw = random.Random(seed)
    with Shell(["bash", "dash"][seed % 2]) as shell:
        shell.obey("stty " + draw.choice(["-noflsh", "-noflsh", "noflsh", "-echoctl", "tostop"]))
        usual = shell.usual_modes()
        shell.start("task a\njump 0\nend\nkeys\n", in_background=draw.random() < 0.5)
        if shell.has_terminal():
            change_erase_key(shell, usual, draw)
            shell.fg()
        shell.wait_until(lambda: shell.shown.endswith('keys ""\n* '))
        assert shell.modes() == usual

        for command in draw.choices(["", "run", "dump 0 32768"], k=3):
            shell.begin(command)
            for _ in range(draw.randint(1, 2)):
                shell.suspend()
                if draw.random() < 0.5:
                    change_erase_key(shell, usual, draw)
                if draw.random() < 0.5:
                    shell.obey("bg")
                    if command != "run":
                        shell.wait_for_stop()  # It can't prompt in the background.
                shell.fg()

            if command == "run":
                shell.reply(CTRL_C)
            shell.type("keys\n")
            shell.read_until(r'keys ""\n\* \Z')
            assert shell.modes() == usual

        shell.leave()
        assert shell.usual_modes() == usual
