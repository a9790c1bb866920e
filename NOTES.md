# Notes

## Rules that must always hold
1. A task that's stopped, or is waiting for keys, never holds a kernel lock. So a visitor who walks
   away holds up no other task.
2. A stopped task never shows half-updated registers. It's between instructions: if it was in a
   call, `pc` is back at that call, and the addresses and the count describe just the work that's
   left. If I edit them, the resumed call obeys the new values.
3. However often I stop and resume a transfer, each byte is moved exactly once. A sleep, likewise,
   lasts just its number of ticks, not counting those for which its task is stopped.
4. Stopping, altering or resuming one task changes no other task, no byte of memory or paper, and no
   unread key.
5. Two calls never work on the same bank, the teletype or the keyboard at once, and calls never
   deadlock.
6. Every key that I type is read exactly once, in the order typed, or is still unread, however the
   readers are stopped, altered and resumed. If it's read while echo is on, it appears on the paper
   exactly once, in that order. No other key is echoed.
7. A line lands in a lone reader's memory the same, and leaves it the same registers, however the
   line is split among `type` commands, however often the reader is stopped, and whether echo is
   on or off.
8. A script gives the same transcript, or the same mistake on the same line, whichever of the three
   line endings it uses.
9. While my script or a command is being obeyed, Ctrl-C loses no transcript and nothing that I typed
   ahead. If it breaks into a run, the clock, tasks, locks, memory, paper and keys are exactly as if
   I had asked for just the ticks that passed, so it stops no task and makes no call retreat.
10. At every prompt, and after I leave, the terminal has the modes that my shell gives any program
    in the foreground, however I've moved the program between foreground and background. The one
    exception is a `stty noflsh` that I enter while a command is suspended, which needn't last.

## Other rules
Calls and runs:
- Tasks take their turns in the script's order. A call traps, locks and starts work in one turn, so
  a restart costs no time if its locks are still free. One with `cnt=0` takes one tick and no locks.
- Locks are taken in this order: the teletype's, the keyboard's, and then the banks', rising. A call
  keeps those that it has while it waits for the next.
- A copy, print or sleep returns with `cnt` at 0, and its addresses just past what it moved.
- A copy whose blocks overlap goes upward a byte at a time, so a destination just above the source
  repeats the first bytes. Where it's split makes no difference.
- A task that has halted or faulted is simply stopped, with `pc` at that instruction, and does the
  same again if it's resumed unchanged. A fault doesn't change the exit code.
- A read that runs out of keys keeps its locks until its next turn. When a read returns, a later
  task's read can take the next key in the same tick.
- A read also keeps its locks until its next turn when the echo switch changes. If the switch has
  been put back by then, it just goes on, and if there's no key, it retreats once and waits for
  keys.
- The clock stands still while there's nothing to run. A `run` ends then and says why, even if its
  count has just run out.

Scripts and the transcript:
- Memory starts as zeros. Where texts overlap, the later one wins.
- A task has at most 65,535 instructions, since `pc` has 16 bits.
- The first line that isn't UTF-8 is named ahead of any other mistake, even if the bytes are in a
  comment. A byte-order mark at the start of a script or of the console's input is skipped.
- Line endings may be mixed, at the console too. A bare CR ends a line even inside a string, so
  `\x0d` is the way to give that byte.
- What a print printed appears in the transcript when it returns or retreats, though `paper` shows
  it sooner. So does what a read got, which is the keys themselves, whatever has overwritten them
  since.
- No number in a transcript has a comma in it.

The console at a terminal:
- Ctrl-C ends a `run` with no noticeable delay, and `run is interrupted` has a line of its own. A
  press at any other time never cuts a later run short, and no press changes the exit code. But
  until the script has been read, Ctrl-C ends the program.
- A line that was typed ahead follows straight on from the command before. Its `* ` is shown, but
  the console doesn't wait there, so that isn't a prompt for rules 9 and 10.
- Started with `&`, the console stops before its script, until `fg`. After `bg` it goes on with the
  script or the command that's under way, and stops when it comes to the prompt.
- After `fg`, the program takes about 5 ms to set `noflsh` again.
