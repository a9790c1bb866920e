# Notes

## Open questions about the spec
There are none.

## Rules that must always hold
1. A stopped task never holds a kernel lock.
2. A stopped task never shows half-updated registers. It's between instructions: if it was in a
   call, `pc` is back at that call, and the addresses and the count describe just the work that's left.
3. However often I stop and resume a transfer, each byte is moved exactly once. A sleep, likewise,
   lasts just its number of ticks.
4. If I edit a stopped task's registers, the resumed call obeys the new values.
5. Stopping, altering or resuming one task changes no other task, and no byte of memory or paper.
6. Two calls never work on the same bank or on the teletype at once, and calls never deadlock.
7. After I break into a run, the clock, tasks, locks, memory and paper are exactly as if I had asked
   for just the ticks that passed. No task is stopped, and no call retreats.
8. A script gives the same transcript, or the same mistake on the same line, whichever of the three
   line endings it uses.

## Other rules
- Tasks take their turns in the script's order. A call traps, locks and starts work in one turn, so
  a restart costs no time if its locks are still free. A call with `cnt=0` takes one tick and no
  locks.
- A call takes the teletype's lock first, then its banks' in rising order, and keeps those that it
  has while it waits for the next.
- A sleep pauses while its task is stopped, and `cnt` holds the ticks that are left.
- A copy whose blocks overlap goes upward a byte at a time, so a destination just above the source
  repeats the first bytes. Where it's split makes no difference.
- `show` or `set` on a running task makes its call retreat, and resumes the task at once.
- Any retreat, even for a `show`, lets other calls in. So their text can land in the middle of a
  print, and they can change bytes that a copy has yet to read.
- A call that retreats keeps no place in any queue, since only its registers are kept. So one that
  needs two busy locks may never start for as long as it's stopped or shown after every tick.
- A call whose address plus count is past the end of memory faults before it moves anything. Its task
  stops at the call, and can be mended and resumed. A fault doesn't change the exit code.
- A call that returns leaves `cnt` at 0, and its addresses just past its blocks.
- A call waits only while another task holds a lock that it needs.
- A task that has halted is simply stopped. It halts again if it's resumed with the same `pc`.
- The clock stands still while no task is running.
- Nothing runs until the operator says `run`, and nothing runs after the last command. `run` with no
  count doesn't end by itself if a task loops forever.
- With `--console`, when input and output are both a terminal, Ctrl-C ends any `run`, even the
  script's, after a whole tick and with no noticeable delay. The transcript up to that tick is
  followed by `run is interrupted` on a line of its own, and the next command is taken.
- At the prompt, Ctrl-C drops the half-typed line and gives a fresh prompt. It never cuts a later run
  short, and never changes the exit code.
- Ctrl-C does nothing during any other command. Until the script has been read, it ends the program,
  as it does without `--console`, or if input or output isn't a terminal.
- While a command runs, Ctrl-C doesn't make the terminal throw anything away (`stty noflsh`). So a
  slow terminal still shows all of the transcript, and keys that were typed ahead are kept. At the
  prompt it does, and that includes any output that the terminal has yet to show.
- What a print typed appears in the transcript when it returns or retreats. `paper` shows it sooner.
- Memory starts as zeros. Where texts overlap, the later one wins.
- A task has at most 65,535 instructions, since `pc` has 16 bits.
- A script is UTF-8, and nothing runs if it has a mistake. At the console, a mistake is reported and
  the session goes on.
- LF, CR LF and a lone CR each end one line, in any mixture, in a script and at the console. So a
  string can't hold a bare CR, and `\x0d` gives that byte.
- No number in a transcript has a comma in it.
