# Reviews

## 2027-01-07, after echo was added (2a4a37d)
One cosmetic bug. I found no lost or doubled byte or key, no wrong transcript and no panic.

### Bug: Ctrl-C during a command other than `run` gives an extra prompt
- **Input:** any script, with `--console` at a terminal. Enter `dump 0 32768`, and press Ctrl-C while
  the terminal is still showing it.
- **Right answer:** the whole dump, and one prompt. NOTES.md says "Ctrl-C does nothing during any
  other command."
- **What it did:** the whole dump, then `* ` alone on a line, and then a second `* `, as if Ctrl-C had
  been pressed at the prompt. That came 150 times in 150. Nothing that was typed ahead was lost.

### For the owner to decide
The first two are known gaps, which README.md or NOTES.md names. None of these is counted as a bug.
1. **`echo on` can split a line between two readers.** This is the open question in NOTES.md. Here
   `b` gets `SEC`, `a` gets `RET\n`, and `b` is left waiting for keys. Without the `echo on`, `b` has
   the whole line. The ticket gives no hint that the switch could change who gets a key.

       task a
         set acc=1
         set dst=0x1000 cnt=20
         read
       end
       task b
         set dst=0x2000 cnt=20
         read
       end
       type "SECRET\n"
       run 4
       echo on
       run

2. **`echo off` doesn't keep a password off the screen.** After `type "SECRET\n"` and a read, the
   paper is blank, but the transcript says `* type "SECRET\n"` and `got "SECRET\n"`. That matters if
   visitors can see the console as well as the paper.
3. **Killing the program during a `run` leaves the terminal at `stty noflsh`.** I saw it with SIGTERM,
   SIGHUP and SIGQUIT, which is Ctrl-\\. Unless the shell puts the modes back, Ctrl-C then no longer
   throws away a half-typed line. `stty -noflsh` mends it.

I also saw two gaps that the owner has already accepted. A `show` of a print let a copy overwrite its
text partway. And a one-byte print that needed two busy locks never started in 5,000 ticks with a
`show` after each, though it returned at tick 27 when left alone.

### What I tried
- 10,000 random sessions of 1 to 6 tasks and 120 commands, against a new model of the rules. They had
  echo switched under working and queuing reads, edits, faults, blocks across banks and at the end of
  memory, commands as task names, mixed line endings, and commands split between script and console.
  Every transcript matched, and so did the 22 given cases.
- Odd text: signs and huge numbers, bad escapes, byte order marks, control bytes, bad UTF-8, a missing
  `end`, and wrong forms of `echo`. Also a folder or a pipe as the script, and closed input and output.
- Large input: 65,535 instructions and one more, 100,000 tasks, 5,000 queuing prints, 3,000 echoing
  readers, 200,000 visitors to the greeter, and 20 MB of keys. None took over 1.5 s.
- A real terminal: Ctrl-C in runs, in dumps and at the prompt, with whole and half lines typed ahead,
  pasted commands, Ctrl-S and Ctrl-D. The terminal itself cuts a line at about 4,096 bytes, so a longer
  `type` is refused there, as having no closing quote.

## 2027-01-07, a second look at the same code (554b175)
Three bugs, all with `--console` at a terminal. Two lose part of the transcript, and one spoils the
terminal's modes. I found nothing wrong in the kernel, or in a transcript that goes to a file or pipe.

Below, tick.ops is this script:

    text m 0x1000 "TICK\n"
    task a
      set src=m cnt=#m
      print
      jump 0
    end

### Bug 1: after Ctrl-Z and `fg`, Ctrl-C tears a hole in the transcript
- **Input:** from bash, start `tmp/main tick.ops --console`, and enter `run`. Press Ctrl-Z, and enter
  `fg`. While the terminal is behind with the transcript, enter `locks`, and then press Ctrl-C.
- **Right answer:** the whole transcript up to the break, and then the reply to `locks`. NOTES.md says
  "While a command runs, Ctrl-C doesn't make the terminal throw anything away".
- **What it did:** about 14,600 bytes were missing, with no warning. One transcript went from tick
  32048 straight to tick 32696. The `locks` was lost too. That came 5 times in 5, and never in 5
  without the Ctrl-Z. My terminal was a pty that was read at 20 KB a second.

### Bug 2: Ctrl-C during a script of many short commands can lose transcript
- **Input:** tick.ops, followed by 500 pairs of the lines `run 1` and `show a`. Start it with
  `--console` at a terminal, and press Ctrl-C once while the script's transcript is being shown.
- **Right answer:** the whole transcript. NOTES.md says that Ctrl-C ends a `run` after a whole tick,
  "does nothing during any other command", and throws output away only at the prompt.
- **What it did:** it sometimes lost text, with no warning, long before the first prompt. On a pty that
  was read at full speed, 17 tries in 100 lost from 8 to 253 bytes. At 2 MB a second, 1 in 100 did, and
  lost 9,181 bytes, from tick 23 to tick 60. At 100 KB a second, none of 20 did. With 5,000 pairs and
  7 or 8 presses, 9 tries in 10 lost from 2 to 35 KB. With no press, none of 30 lost anything.

### Bug 3: started with `&` and brought back with `fg`, the console is blind and can't be left
- **Input:** from bash, enter `tmp/main demos/hello.ops --console &`, and then `fg`.
- **Right answer:** the usual console, where typing shows and Ctrl-D leaves, as README.md says. That's
  what a script with no commands gives, and `cat &` and `fg` also leave the terminal as usual.
- **What it did:** the terminal was left at `-echo -icanon`, 10 times in 10. Commands are obeyed, but
  nothing that's typed shows, Backspace makes the line a mistake, and neither Ctrl-D nor Ctrl-C leaves.
  Ctrl-\\ does, and so does Ctrl-D after another Ctrl-Z and `fg`. The greeter does the same. It doesn't
  happen from dash.

### For the owner to decide
None of these is counted as a bug. The first is a gap that NOTES.md names.
1. **On a slow terminal, Ctrl-C can lose the end of a run that still seems to be going.** With
   tick.ops, at the pace of 9600 baud, I entered `run 300` and pressed Ctrl-C half a second later. The
   program was already at its prompt, so about a third of the run's 216 lines never showed.
2. **At that pace, `run is interrupted` shows 22 s after Ctrl-C** in an endless run, since some 20 KB
   of transcript comes first. At the pace of 115200 baud it takes 1.3 s. The ticket on Ctrl-C asks for
   both the whole transcript and no noticeable delay. These were ptys, and not real serial lines.
3. **`paper` spells its text as a script's string does.** A visitor called José is `Jos\xc3\xa9`, and
   `say "hi"` is `say \"hi\"`. Neither README.md nor NOTES.md says so.
4. **A script with one Latin-1 byte, even in a comment, is refused with no line number,** and exits
   with 2. At the console, such a line is a mistake, and the exit code is 1.

### What I tried
- Job control from bash and dash: Ctrl-Z in a run and at the prompt, `bg`, `fg` and starting with `&`.
  Also a terminal that's resized or hangs up, and the script itself typed at the terminal.
- A visitor who walks away: 11 minutes at the prompt, on an idle pipe, and with output unread on a pipe
  and a terminal. Each went on with nothing lost, and waiting at the terminal used no processor time.
- Old scripts: 2,000 random ones against the build before echo, and 2,000 against the build before the
  keyboard, with the new words as names. Every transcript was the same.
- Ctrl-C among two echoing readers, 8 times. Locks, keys, paper, memory and registers matched a counted
  run's.
- Console input from a socket, from a non-blocking pipe a byte at a time, and from a file that's
  replaced, added to or cut short while in use. The last exits with 2, though it says "it's busy". Also
  a transcript fed back as the script or as commands, and a closed or full standard error.
- 65,535 labels that are each set and run, 200,000 chained texts, and a long sleep among 1,000 halted
  tasks, each in under 0.2 s. Printing and showing 98 MB of paper took 3.6 s and 850 MB.
- The demos against their comments and README.md, and mistakes that a newcomer would make.
