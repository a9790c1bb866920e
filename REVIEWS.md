# Reviews

## 2027-01-07, after echo was added (2a4a37d)
One cosmetic bug. I found no lost or doubled byte or key, no wrong transcript and no panic.

### Bug: Ctrl-C during a command other than `run` gives an extra prompt
- **Input:** any script, with `--console` at a terminal. Enter `dump 0 32768`, and press Ctrl-C while
  the terminal is still showing it.
- **Right answer:** the whole dump, and one prompt. NOTES.md says "Ctrl-C does nothing during any
  other command."
- **What it did:** the whole dump, then `* ` alone on a line, and then a second `* `, as if Ctrl-C had
  been pressed at the prompt. That came 150 times in 150. Nothing that was typed ahead was lost.

### For the owner to decide
The first two are known gaps, which README.md or NOTES.md names. None of these is counted as a bug.
1. **`echo on` can split a line between two readers.** This is the open question in NOTES.md. Here
   `b` gets `SEC`, `a` gets `RET\n`, and `b` is left waiting for keys. Without the `echo on`, `b` has
   the whole line. The ticket gives no hint that the switch could change who gets a key.

       task a
         set acc=1
         set dst=0x1000 cnt=20
         read
       end
       task b
         set dst=0x2000 cnt=20
         read
       end
       type "SECRET\n"
       run 4
       echo on
       run

2. **`echo off` doesn't keep a password off the screen.** After `type "SECRET\n"` and a read, the
   paper is blank, but the transcript says `* type "SECRET\n"` and `got "SECRET\n"`. That matters if
   visitors can see the console as well as the paper.
3. **Killing the program during a `run` leaves the terminal at `stty noflsh`.** I saw it with SIGTERM,
   SIGHUP and SIGQUIT, which is Ctrl-\\. Unless the shell puts the modes back, Ctrl-C then no longer
   throws away a half-typed line. `stty -noflsh` mends it.

I also saw two gaps that the owner has already accepted. A `show` of a print let a copy overwrite its
text partway. And a one-byte print that needed two busy locks never started in 5,000 ticks with a
`show` after each, though it returned at tick 27 when left alone.

### What I tried
- 10,000 random sessions of 1 to 6 tasks and 120 commands, against a new model of the rules. They had
  echo switched under working and queuing reads, edits, faults, blocks across banks and at the end of
  memory, commands as task names, mixed line endings, and commands split between script and console.
  Every transcript matched, and so did the 22 given cases.
- Odd text: signs and huge numbers, bad escapes, byte order marks, control bytes, bad UTF-8, a missing
  `end`, and wrong forms of `echo`. Also a folder or a pipe as the script, and closed input and output.
- Large input: 65,535 instructions and one more, 100,000 tasks, 5,000 queuing prints, 3,000 echoing
  readers, 200,000 visitors to the greeter, and 20 MB of keys. None took over 1.5 s.
- A real terminal: Ctrl-C in runs, in dumps and at the prompt, with whole and half lines typed ahead,
  pasted commands, Ctrl-S and Ctrl-D. The terminal itself cuts a line at about 4,096 bytes, so a longer
  `type` is refused there, as having no closing quote.
