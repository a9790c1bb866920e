# Notes

## Open questions about the spec
- **Does a sleep go on while its task is stopped?** Here it doesn't. The spec has the arguments show
  "the remaining work", so `cnt` holds the ticks that are left, and they wait for the resume.
- **What does a copy do when its blocks overlap?** Here it always goes upward a byte at a time, so a
  destination just above the source repeats the first bytes. Where it's split makes no difference.
- **May the operator inspect or alter a task that's running?** Here that stops the task, retreat and
  all, and resumes it at once. So nobody ever sees the registers of a task that's inside a call.
  But even a `show` then lets other calls in: their text can land in the middle of a print, and a
  copy can end up half old and half new. The alternative is for `show` to work out the registers
  that a stop would give, and leave the call and its locks alone.
- **Should a call that retreats keep its place in the queue for locks?** Here it doesn't, since only
  registers are kept. So a call that needs two busy locks may never start for as long as it's stopped
  or shown after every tick. The alternative is a queue in the kernel that outlasts a stop.
- **Should the operator be able to break into a `run`?** Here there's no way to. If a task loops
  forever, `run` with no count goes on until Ctrl-C, which ends the whole session, even at the
  console. The alternative is for Ctrl-C to return to the prompt.

## Rules that must always hold
1. A stopped task never holds a kernel lock.
2. A stopped task never shows half-updated registers. It's between instructions: if it was in a
   call, `pc` is back at that call, and the addresses and the count describe just the work that's left.
3. However often I stop and resume a transfer, each byte is moved exactly once. A sleep, likewise,
   lasts just its number of ticks.
4. If I edit a stopped task's registers, the resumed call obeys the new values.
5. Stopping, altering or resuming one task changes no other task, and no byte of memory or paper.
6. Two calls never work on the same bank or on the teletype at once, and calls never deadlock.

## Other rules
- Tasks take their turns in the script's order. A call traps, locks and starts work in one turn, so
  a restart costs no time if its locks are still free. A call with `cnt=0` takes one tick and no
  locks.
- A call takes the teletype's lock first, then its banks' in rising order, and keeps those that it
  has while it waits for the next.
- A retreat lets other calls in, so their text can land in the middle of a print, and they can change
  bytes that a copy has yet to read.
- A call whose address plus count is past the end of memory faults before it moves anything. Its task
  stops at the call, and can be mended and resumed. A fault doesn't change the exit code.
- A call that returns leaves `cnt` at 0, and its addresses just past its blocks.
- A call waits only while another task holds a lock that it needs.
- A task that has halted is simply stopped. It halts again if it's resumed with the same `pc`.
- The clock stands still while no task is running.
- Nothing runs until the operator says `run`, and nothing runs after the last command. `run` with no
  count never ends if a task loops forever.
- What a print typed appears in the transcript when it returns or retreats. `paper` shows it sooner.
- Memory starts as zeros. Where texts overlap, the later one wins.
- A task has at most 65,535 instructions, since `pc` has 16 bits.
- A script is UTF-8, and nothing runs if it has a mistake. At the console, a mistake is reported and
  the session goes on.
- Lines end with LF or CR LF. A lone CR counts as a space, so it doesn't end a comment.
