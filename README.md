# cleanstop

cleanstop is a command that demonstrates an old and elegant way of interrupting system calls. It's
for a minicomputer preservation society and its visitors, and for anyone who's curious about how a
kernel can stop a task cleanly. You write a script of small tasks that copy, print, read and sleep
on an invented time-sharing machine. Then, as its operator, you stop, inspect, alter and resume
them, and a transcript shows what the kernel did.

A task is never stopped inside a system call. Instead the call *retreats*: it lets go of its locks,
rewrites its caller's address and count registers to the work that's left, and backs up the program
counter. Resuming just makes the call again, so all that's kept of a stopped task is five 16-bit
registers.

## Running it
Build the program with the Stet toolchain, and give it a script:

    stet build
    tmp/main demos/hello.ops

That script stops a print in the middle of a word, and then lets it finish:

    text greeting 0x1000 "HELLO, WORLD\n"

    task alice
      set src=greeting cnt=#greeting
      print
    end

    run 5
    stop alice
    resume alice
    run
    paper

The program prints this transcript. Each command follows a `*`, and the numbers on the left are
ticks of the machine's clock.

    * run 5
         2  alice  calls print src=0x1000 cnt=13
         2  alice  locks tty, bank 1
    * stop alice
         5  alice  RETREATS from print after 4 of 13 bytes
                     typed "HELL"
                     unlocks tty, bank 1
                     pc 2 -> 1, src 0x1000 -> 0x1004, cnt 13 -> 9
         5  alice  is stopped at pc=1 src=0x1004 dst=0x0000 cnt=9 acc=0
    * resume alice
         5  alice  resumes at pc=1
    * run
         6  alice  calls print src=0x1004 cnt=9
         6  alice  locks tty, bank 1
        14  alice  returns from print
                     typed "O, WORLD\n"
                     unlocks tty, bank 1
        15  alice  halts at pc=2
        15  no task is running
    * paper
            | HELLO, WORLD

With `--console`, you go on entering commands yourself once the script has ended, and leave with
Ctrl-D. There are three more demos to try:

    tmp/main demos/tour.ops               # three tasks, locks and edited registers
    tmp/main demos/fault.ops              # a bad address, mended by the operator
    tmp/main demos/greeter.ops --console  # asks your name: enter type "ADA\n", run and paper

## The machine
Tasks share a teletype, a keyboard and 32 KiB of memory in eight banks. The teletype, the keyboard
and each bank have a lock, and a call holds all that it needs until it returns or retreats. Every
task starts out running, with `pc`, `src`, `dst`, `cnt` and `acc` at 0, and has one turn in each
tick.

| Instruction | What it does |
|-|-|
| `set REGISTER=VALUE...` | loads registers |
| `jump LABEL` | goes to the line that starts with `LABEL:` |
| `loop LABEL` | takes 1 from `acc` unless it's 0, and jumps if any is left |
| `measure` | sets `cnt` to `dst` minus `src`, or to 0 if `dst` is lower |
| `copy` | system call: copies `cnt` bytes from `src` to `dst`, 8 in a tick |
| `print` | system call: prints `cnt` bytes from `src` on the teletype's paper, 1 in a tick |
| `read` | system call: moves the oldest unread keys to `dst`, 1 in a tick, until it has stored `cnt` of them or a newline |
| `sleep` | system call: waits for `cnt` ticks |
| `halt` | stops the task, as running past its last instruction does |

## Scripts
A script has its texts and tasks first, and then the operator's commands. `;` starts a comment.
Lines may end with LF, CR LF or CR, and one that isn't UTF-8 is a mistake.
A task runs from `task NAME` to `end`, and any line after its first may start with a label.
`text NAME ADDRESS "STRING"` puts a string in memory, with the escapes `\n`, `\"`, `\\` and `\xHH`.
A value is a number (`16` or `0x10`), an earlier text's address (`greeting`), its size (`#greeting`)
or a sum (`greeting+7`). `pc` takes a label or an instruction's number, counted from 0.
No word is reserved, so `read` or `echo` can name a task, a text or a label.

Nothing runs if the script has a mistake. Otherwise tasks run only during a `run`, and one with no
count doesn't end by itself if a task loops forever. At the console, a mistake is reported and the
session goes on.

| Command | What it does |
|-|-|
| `run [TICKS]` | runs for that long, or until no task is running, or no key is unread and every running task is waiting for keys |
| `stop TASK`, `resume TASK` | stops a task at once, or lets it go on |
| `show TASK`, `set TASK REGISTER=VALUE...` | shows or alters its registers. A running task is stopped for just that long |
| `type "STRING"` | adds any number of bytes, written as in a `text`, to the end of the unread keys. It takes no tick, says nothing, and puts nothing on the paper |
| `echo on`, `echo off` | sets whether keys are put on the paper as they're read. It starts off, takes no tick, and says nothing |
| `locks`, `keys`, `paper`, `dump ADDRESS COUNT` | shows the locks, the unread keys, all that's been printed or echoed, or memory, and disturbs nobody |

In the transcript, `typed` is what the teletype printed, and `got` is what a read stored. Both spell
bytes as a script's string does, and so does `paper`, so `José` shows as `Jos\xc3\xa9`.

The exit code is 1 for a mistake in the script or at the console, 2 for a wrong command line or
input that can't be read, and 3 if the transcript couldn't be written, or 141 if its pipe was
closed.

## Reading keys
A `read` locks the teletype if echo is on, then the keyboard, and then the banks of its whole block.
When it returns, `dst` is just past the last byte and `cnt` is the room that's left. To learn how
much it read, however many retreats that took, set `src` to the start of the block and `measure`, as
demos/greeter.ops does.

A read never waits for a person inside the kernel. In each of its turns it looks for an unread key
before it tries for any lock, and if there's none it retreats by itself:

    * type "AD"
    * run
        23  greeter  calls read dst=0x2000 cnt=4096
        23  greeter  locks tty, keyboard, bank 2
        25  greeter  RETREATS from read after 2 of 4096 bytes
                       got "AD"
                       unlocks tty, keyboard, bank 2
                       pc 4 -> 3, dst 0x2000 -> 0x2002, cnt 4096 -> 4094
        25  greeter  waits for keys at pc=3 src=0x1013 dst=0x2002 cnt=4094 acc=0
        25  every running task is waiting for keys

The task is still running, but is between instructions, and `locks` says that it `is waiting for
keys`. Its turns do nothing until one finds a key, and then it makes the call afresh. It keeps no
place in any queue, so another reader may get the rest of its line. `stop`, `show` and `set` end the
wait, and the task's next turn runs whatever is at `pc`. A fault or `cnt=0` needs no key.

## Echo
While echo is on, each key that a read stores is also put on the paper in that turn, just as it is,
even a newline. There's one switch for the whole machine, and the greeter turns it on:

    * paper
            | WHAT IS YOUR NAME?
            | ADA
            | HELLO, ADA

A key is echoed when it's read, however the switch stood when it was typed. So `echo off` has to
last until a password has been read. It only keeps it off the paper: the transcript shows what a
read `got` either way, and never has a `typed` line for it.

A read that echoes needs the `tty` lock, so it waits for a print, and a print waits for it. If the
switch changes while a read is working or queuing, the read retreats by itself in its next turn, and
makes its call afresh in that same turn, with the locks that it now needs. That costs a lone reader
no time, but like any retreat it can let another reader have the rest of the line. Changing the
switch doesn't end a wait for keys.

## The console at a terminal
With `--console`, when input and output are both a terminal, Ctrl-C ends a `run` between ticks, even
one in the script. The transcript says `run is interrupted`, and the next command is taken. No task
is stopped, and no call retreats. During any other command it does nothing, and either way you lose
no transcript and nothing that you typed ahead. At the prompt, Ctrl-C drops the half-typed line, and
the terminal may drop what it has yet to show. Without `--console` or a terminal, it ends the
program.

You can use `&`, Ctrl-Z, `bg` and `fg` on the console. It turns on the terminal's `noflsh` mode
while it obeys commands, and gives you the shell's usual modes at each prompt and when you leave. A
program that's killed needn't put the modes back: if your shell doesn't, enter `stty -noflsh`. A
console that has stopped for the terminal in the background may outlast `kill` until its next `fg`.

## What's proved
`stet prove` proves these for any number of tasks, and any programs and registers. They're about the
machine itself, and not about how a script is read or how anything is shown to you.

- **Stops are clean.** A task that's stopped, or is waiting for keys, holds no lock. A retreat
  leaves `pc` at the call, and the addresses and the count at just the work that's left. Stopping,
  altering or resuming a task changes no other task, and no memory, paper, key or echo switch.
- **Tasks obey their registers,** including any that you edit. Each has one turn in a tick, in
  order, and each instruction does just what the table above says, as src/meaning.stet spells it
  out. A call whose block runs off the end of memory stops its task with nothing changed. The kernel
  never panics in a turn, a stop, an edit or a resume.
- **Each byte is moved exactly once.** However it's stopped and resumed, a task reads and writes the
  same addresses as it would alone, given the same keys: each byte of each call once, lowest first.
  After an edit, that holds afresh. Nothing but the tasks' calls changes memory or paper.
- **Each key is read exactly once,** in the order typed, or is still unread. It goes on the paper
  once if echo is on as it's read, and otherwise it isn't echoed. No task changes the switch.
- **A lone task's call gives the same result, however it's stopped.** A copy, print or sleep even
  takes as many turns. A read leaves the same memory and registers, however its line is split among
  `type` commands and however the echo switch is changed.
- **Two calls never work on the same bank, the teletype or the keyboard at once.** Apart from
  waiting for keys, a call waits just when another task holds a lock that it needs, and a sleep
  needs none.
- **Calls never deadlock.** If a running task has bytes to copy or print, or a key to read, then
  some task moves bytes in the next tick. The exception is a tick that a read spends letting go of
  its locks, which can happen once when the keys run out, and once when the echo switch changes.
- **Each command does to the machine just what its table says,** provided that it finishes and its
  transcript can be written. A `run` may also end once it has noticed Ctrl-C, but only between
  ticks. Resuming a task that's already running, or waiting for keys, changes nothing.

The proofs leave two things open, because neither is promised:
- With several tasks, a stop can change the result. Any retreat lets other calls in, even one for a
  `show` or a change of the echo switch. They can print in the middle of another's text, change
  bytes that a copy or a print has yet to read, or take the rest of a read's line.
- There's no limit on how long one call waits. A call that retreats keeps no place in any queue, so
  one that needs two busy locks can wait for as long as the operator keeps making it retreat.

## What's only tested
`stet test --scripts` runs the tests. Those on a real terminal need Python 3, bash and dash.

- The transcript is tested on generated scripts of three tasks. Each command's whole reply is
  compared with that of a plain machine that updates its registers after every byte. Another test
  rebuilds memory, paper and the keys that were read from the transcript alone.
- Reading scripts, the command line, the console and the exit codes are tested on examples, and on
  generated labels, line endings and bytes that aren't UTF-8.
- Noticing Ctrl-C is tested on a simulated terminal and on a real one. The terminal's modes and job
  control are tested in generated sessions under bash and dash.
- The built program is tested on a print, a copy and a read of all memory, with a retreat after
  every tick or key, and on a `type` of a million keys.

## What's checked as it runs
Outside the kernel, some indexes and sizes are checked and not proved, such as that a command's task
exists and that a dump is inside memory. The parser refuses any other command first. The clock is
checked too, against its limit of 2^56 ticks.
