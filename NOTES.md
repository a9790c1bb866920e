# Notes

## Open questions about the spec
- **Does a sleep go on while its task is stopped?** Here it doesn't. The spec has the arguments show
  "the remaining work", so `cnt` holds the ticks that are left, and they wait for the resume.
- **What does a copy do when its blocks overlap?** Here it always goes upward a byte at a time, so a
  destination just above the source repeats the first bytes. Stops never change the result.
- **May the operator inspect or alter a task that's running?** Here that stops the task, retreat and
  all, and resumes it at once. So nobody ever sees the registers of a task that's inside a call.

## Rules that must always hold
1. A stopped task never holds a kernel lock.
2. A stopped task never shows half-updated registers. It's between instructions: if it was in a
   call, `pc` is back at that call, and the addresses and the count describe just the work that's left.
3. However often I stop and resume a transfer, each byte is moved exactly once. A sleep, likewise,
   lasts just its number of ticks.
4. If I edit a stopped task's registers, the resumed call obeys the new values.
5. Stopping, altering or resuming one task changes no other task, and no byte of memory or paper.
6. Two calls never work on the same bank or on the teletype at once, and calls never deadlock.
