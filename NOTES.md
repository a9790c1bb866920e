# Notes

## Open questions about the spec
- Is it enough that rule 14 holds for every mode but `noflsh` itself? If I suspend a command and
  enter `stty noflsh`, the next prompt takes it off again. The program can't tell that from its own
  `noflsh`, which dash leaves on while a command is suspended. Set at any other time, it's kept.

## Rules that must always hold
1. A stopped task never holds a kernel lock.
2. A stopped task never shows half-updated registers. It's between instructions: if it was in a
   call, `pc` is back at that call, and the addresses and the count describe just the work that's left.
3. However often I stop and resume a transfer, each byte is moved exactly once. A sleep, likewise,
   lasts just its number of ticks.
4. If I edit a stopped task's registers, the resumed call obeys the new values.
5. Stopping, altering or resuming one task changes no other task, no byte of memory or paper, and no
   unread key.
6. Two calls never work on the same bank, the teletype or the keyboard at once, and calls never
   deadlock.
7. After I break into a run, the clock, tasks, locks, memory, paper and keys are exactly as if I had
   asked for just the ticks that passed. The break stops no task, and makes no call retreat.
8. A script gives the same transcript, or the same mistake on the same line, whichever of the three
   line endings it uses.
9. Every key that I type is read exactly once, in the order typed, or is still unread, however the
   readers are stopped, altered and resumed.
10. A task that's waiting for keys holds no lock, so a visitor who walks away holds up no other task.
11. A line lands in a lone reader's memory the same, and leaves it the same registers, however the
    line is split among `type` commands, however often the reader is stopped, and whether echo is
    on or off.
12. Each key that's read while echo is on appears on the paper exactly once, in order, however the
    reader is stopped and resumed. No other key is echoed.
13. While my script or a command is being obeyed, Ctrl-C loses no transcript and nothing that I typed
    ahead.
14. At every prompt, and after I leave, the terminal has the modes that my shell gives any program in
    the foreground, however I've moved the program between foreground and background.

## Other rules
- Tasks take their turns in the script's order. A call traps, locks and starts work in one turn, so
  a restart costs no time if its locks are still free. A call with `cnt=0` takes one tick and no
  locks.
- A call takes the locks that it needs in one order: the teletype's, the keyboard's, and then its
  banks', rising. It keeps those that it has while it waits for the next. A read needs the teletype's
  while echo is on, and locks the banks of its whole block, however short the line turns out to be.
- A sleep pauses while its task is stopped, and `cnt` holds the ticks that are left.
- A copy whose blocks overlap goes upward a byte at a time, so a destination just above the source
  repeats the first bytes. Where it's split makes no difference.
- `show` or `set` on a running task makes its call retreat, and resumes the task at once.
- Any retreat, even for a `show`, lets other calls in. So their text can land in the middle of a
  print, and they can change bytes that a copy has yet to read.
- A call that retreats keeps no place in any queue, since only its registers are kept. So one that
  needs two busy locks may never start for as long as it's stopped or shown after every tick.
- A call whose address plus count is past the end of memory faults before it moves anything. Its task
  stops at the call, and can be mended and resumed. A fault doesn't change the exit code.
- A call that returns leaves its addresses just past the bytes that it moved, and `cnt` at 0. A read
  also returns once it has stored a newline, and then `cnt` is the room that's left.
- A call waits only while another task holds a lock that it needs.
- In each of its turns, a read looks for an unread key before it tries for any lock, and retreats by
  itself if there's none. So one that takes the last key keeps its locks until its next turn, and
  one that's queuing for the keyboard retreats too. A fault or `cnt=0` needs no key.
- A task that's waiting for keys is running, but is between instructions. It makes its call afresh
  in the first turn that finds an unread key, so another reader may get the rest of its line.
  `stop`, `show` and `set` end the wait, and `resume` and `echo` don't.
- One key in a tick is each read's pace. If a read returns, a later task's can take the next key in
  the same tick.
- `type` takes one string of any length, even an empty one. It takes no tick, and says nothing.
- `echo on` and `echo off` set one switch, which starts off. They take no tick, and say nothing. A
  key is echoed if the switch is on in the turn that stores it, however it stood when it was typed.
- A read that's working or queuing when the switch changes keeps its locks until its next turn. Then
  it retreats by itself, and makes its call afresh in that same turn, unless there's no key. That
  can let another reader have the rest of its line. If the switch has been put back by then, it just
  goes on.
- A read that echoes reports only what it `got`, and has no `typed` line.
- `measure` sets `cnt` to `dst` minus `src`, or to 0 if `dst` is lower.
- No word is reserved: `type`, `keys`, `read`, `measure`, `keyboard`, `echo`, `on` and `off` can name
  a task, a text or a label.
- A task that has halted is simply stopped. It halts again if it's resumed with the same `pc`.
- The clock stands still while no task is running, or while no key is unread and every running task
  is waiting for keys. A `run` ends then and says which, even if its count has just run out.
- Nothing runs until the operator says `run`, and nothing runs after the last command. `run` with no
  count doesn't end by itself if a task loops forever.
- With `--console`, when input and output are both a terminal, Ctrl-C ends any `run`, even the
  script's, after a whole tick and with no noticeable delay. The transcript up to that tick is
  followed by `run is interrupted` on a line of its own, and the next command is taken.
- At the prompt, Ctrl-C drops the half-typed line and gives a fresh prompt. It never cuts a later run
  short, and never changes the exit code.
- Ctrl-C does nothing during any other command, or between two commands of the script. Until the
  script has been read, it ends the program, as it does without `--console`, or if input or output
  isn't a terminal.
- Except at the prompt, Ctrl-C doesn't make the terminal throw anything away (`stty noflsh`). At the
  prompt it does, and that includes any output that the terminal has yet to show.
- A line that was typed ahead follows straight on from the command before. Its `* ` is shown, but the
  console doesn't wait there, so that isn't a prompt for rules 13 and 14.
- After `fg`, the program takes about 5 ms to set `noflsh` again.
- Started with `&`, a console at a terminal stops before its script, until `fg`. After `bg` it goes on
  with the script or the command that's under way, and stops when it comes to the prompt.
- What a print typed appears in the transcript when it returns or retreats. `paper` shows it sooner.
  Likewise for what a read got, which is the keys themselves, whatever has overwritten them since.
- Memory starts as zeros. Where texts overlap, the later one wins.
- A task has at most 65,535 instructions, since `pc` has 16 bits.
- Nothing runs if a script has a mistake. The first line that isn't UTF-8 is named ahead of any other
  mistake, even if the bytes are in a comment. At the console, a mistake is reported and the session
  goes on.
- LF, CR LF and a lone CR each end one line, in any mixture, in a script and at the console. So a
  string can't hold a bare CR, and `\x0d` gives that byte.
- No number in a transcript has a comma in it.
