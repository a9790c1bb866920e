#!/usr/bin/env python3
# Moves the built program between foreground and background, from a real shell. It starts in an
# empty folder.
from terminals import BACKSPACE, Shell, transcript

HELLO = """text greeting 0x1000 "HELLO, WORLD\\n"
task alice
  set src=greeting cnt=#greeting
  print
end
run 5
stop alice
resume alice
run
paper
"""

# Started with & and brought back with fg, it's the usual console.
with Shell("bash") as shell:
    shell.start(HELLO, in_background=True)
    shell.fg()
    shell.wait_until(lambda: shell.shown.endswith(transcript(HELLO) + "* "))
    shown = shell.reply(f"keyz{BACKSPACE}s\n")
    assert shown == 'keyz\b \bs\n    15  unread keys ""\n', shown
    shell.leave()
