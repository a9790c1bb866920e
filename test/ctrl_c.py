#!/usr/bin/env python3
# Presses Ctrl-C at the built program, $PROGRAM, on a real terminal. It starts in an empty folder.
import random
import re
import time

from pty_helpers import CTRL_C, CTRL_D, CTRL_S, TICK, Console, run_tests, transcript

TYPISTS = """text m 0x1000 "TICK\\n"
task ann
top: set src=m cnt=#m
  print
  sleep
  jump top
end
task bob
top: set src=m dst=0x1001 cnt=100
  copy
  jump top
end
"""
COMMANDS = ["run 1", "run 9", "show a", "stop a", "resume a", "locks", "keys", "paper", "dump m 40"]


# The transcript up to the break is whole, though the terminal has fallen behind, and the machine is
# as a counted run leaves it.
def test_a_break_loses_no_transcript():
    with Console(TYPISTS) as console:
        console.reply()
        modes = console.modes()
        console.type("run\n")
        shown = console.read_until("calls print")
        time.sleep(0.3)  # Nothing is read meanwhile, so the terminal falls behind.
        console.type(CTRL_C)
        time.sleep(0.3)  # The press has to land while it's still behind.
        shown += console.reply()
        ending = re.search(r"\n *(\d+)  run is interrupted\n\Z", shown)
        assert ending, shown[-500:]
        assert console.modes() == modes

        # The terminal shows ^C wherever it has got to.
        counted = TYPISTS + f"run {ending[1]}\n"
        expected = transcript(counted).replace(f"* run {ending[1]}", "run")
        assert shown[: ending.start()].replace("^C", "") == expected

        later = ["locks", "paper", "dump m 101", "run 50", "stop ann", "stop bob"]
        replies = "".join("* " + console.reply(f"{command}\n") for command in later)
        assert transcript(counted + "\n".join(later)) == transcript(counted) + replies


# A silent run of many tasks, in the script, ends at once. The ^C gets a line to itself.
def test_a_silent_run_ends_at_once():
    crowd = "".join(f"task t{number}\njump 0\nend\n" for number in range(100_000))
    with Console(crowd + "run\nlocks\n") as console:
        console.read_until(r"\* run\n")
        pressed = time.monotonic()
        shown = console.reply(CTRL_C)
        assert time.monotonic() - pressed < 1
        expected = r"\^C\n( *\d+)  run is interrupted\n\* locks\n\1  every lock is free\n"
        assert re.fullmatch(expected, shown), shown


# A press while another command is held up by the terminal doesn't cut the next run short.
def test_a_press_in_a_dump_spares_the_next_run():
    script = "task a\njump 0\nend\ndump 0 32768\nrun 1000000\nlocks\n"
    with Console(script) as console:
        shown = console.read_until("0x0000")
        shown += console.reply(CTRL_C)
        assert shown.replace("^C", "") == transcript(script)


# At the prompt, the half-typed line is dropped, even if Ctrl-D has already sent it.
def test_a_press_at_the_prompt_drops_the_line():
    with Console("task a\njump 0\nend\n") as console:
        console.reply()
        for half in ["stop", "stop" + CTRL_D]:
            console.type(half)
            console.read_until("stop")
            time.sleep(0.1)  # The program has to read what Ctrl-D sent.
            assert console.reply(CTRL_C) == "^C\n"
        assert console.reply(CTRL_C) == "^C\n"
        assert console.reply("run 1000000\n") == "run 1000000\n"
        assert console.reply("locks\n") == "locks\n1000000  every lock is free\n"


# One press in a script of many short commands loses nothing.
def test_one_press_among_short_commands_loses_nothing():
    script = TICK + "run 1\nshow a\n" * 500
    expected = transcript(script)
    for press_at in range(1, 50_000, 500):
        with Console(script) as console:
            shown = console.read_at_least(press_at)
            console.type(CTRL_C)
            shown += console.read_at_least(50_000 - len(shown))
            if "^C" not in shown:
                time.sleep(0.1)  # The press has to land before the prompt.
            shown += console.read_until(r"\b500  a  resumes at pc=\d\n\* \Z")
            assert shown.replace("^C", "") == expected + "* ", press_at
            assert console.reply("echo on\n") == "echo on\n", press_at


# However often it's pressed, and whether the commands are in the script or typed ahead, all are
# obeyed and all of the transcript is shown. The dumps are more than a terminal holds, so they give
# time to type ahead, and to stop pressing before the prompt. No run is long enough to be ended.
def test_constant_presses_lose_nothing():
    for seed in range(20):
        draw = random.Random(seed)
        commands = [f"{command}\n" for command in draw.choices(COMMANDS + ['type "x"'], k=300)]
        in_script = draw.choice([0, 150, 300])
        script = TICK + "dump 16 32752\n" + "".join(commands[:in_script])
        typed = "".join(commands[in_script:]) + "dump 0 32768\n"
        replies = transcript(script + typed).removeprefix(transcript(script))
        expected = transcript(script) + re.sub(r"(?m)^\* .*\n", "* ", replies) + "* "
        with Console(script, stty="-echo") as console:
            shown = console.read_at_least(1)
            console.type(typed)
            deadline = time.monotonic() + 10
            while "0x0000  " not in shown:
                assert time.monotonic() < deadline, f"seed {seed} lost what was typed ahead"
                console.type(CTRL_C)
                shown += console.read(0)
            time.sleep(0.1)  # The last press has to land before the prompt.
            shown += console.read_until(r"(?s)0x7ff0 .*\* \Z")
            assert shown == expected, f"seed {seed} has the wrong transcript"
            assert console.reply("echo on\n") == "", f"seed {seed} has an extra prompt"


# What's typed ahead but isn't a whole line leaves the prompt as usual. Ctrl-V lets a CR through.
def test_half_a_line_typed_ahead_gets_the_usual_prompt():
    for ahead in ["keys\nstop" + CTRL_D, "keys\x16\r\n"]:
        with Console("task a\njump 0\nend\n") as console:
            console.reply()
            modes = console.modes()
            console.type("run\n" + ahead)
            time.sleep(0.2)  # The run has to be under way, with noflsh on.
            console.type(CTRL_C)
            console.read_until(r'keys ""\n\* \Z')
            time.sleep(0.2)  # The console takes 10 ms to find that no whole line is coming.
            assert console.modes() == modes
            assert console.reply(CTRL_C) == "^C\n"
            assert re.fullmatch(r"locks\n *\d+  every lock is free\n", console.reply("locks\n"))


# A Ctrl-D that's typed ahead leaves.
def test_a_ctrl_d_typed_ahead_leaves():
    with Console("task a\njump 0\nend\nrun\n") as console:
        console.read_until(r"\* run\n")
        console.type(CTRL_D + CTRL_C)
        console.read_until(r"run is interrupted\n\* \n")


# A press while the terminal holds up a dump is followed by one prompt.
def test_one_prompt_follows_a_press_in_a_dump():
    with Console(TICK) as console:
        console.reply()
        console.type("dump 0 32768\n")
        shown = console.read_until("0x0000")
        console.type(CTRL_C)
        time.sleep(0.1)  # The press has to land while the dump is held up.
        shown += console.read_until(r"(?s)0x7ff0 .*\* ")
        time.sleep(0.1)  # An extra prompt would have come by then.
        shown += console.read(0)
        expected = transcript(TICK + "dump 0 32768") + "* "
        assert "* " + shown.replace("^C", "") == expected, shown[-200:]


# A press during any command that has a reply is followed by one prompt. Ctrl-S holds the reply up
# until the press.
def test_one_prompt_follows_a_press_in_any_command():
    with Console(TICK, stty="-echo") as console:
        shown = console.reply()
        commands = [command for command in COMMANDS if command != "run 1"] + ["set a acc=1"]
        for command in commands:
            console.type(f"{CTRL_S}{command}\n")
            console.wait_for_noflsh()
            shown += f"* {command}\n" + console.reply(CTRL_C)
            time.sleep(0.05)  # An extra prompt would have come by then.
            assert console.read(0) == "", command
        assert shown == transcript(TICK + "\n".join(commands)), shown


run_tests(globals())
