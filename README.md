# cleanstop

An invented time-sharing kernel in which a task is never stopped inside a system call. The call
*retreats*: it lets go of its locks, rewrites its caller's address and count registers to the work
that's left, and backs up the program counter. Resuming just makes the call again, so all that's
kept of a stopped task is five 16-bit registers.

    stet build                            # writes tmp/main
    tmp/main demos/hello.ops              # one print, stopped in the middle of a word
    tmp/main demos/tour.ops               # three tasks, locks and edited registers
    tmp/main demos/fault.ops              # a bad address, mended by the operator
    tmp/main demos/hello.ops --console    # then type commands yourself, and Ctrl-D to leave
    tmp/main demos/greeter.ops --console  # asks your name: enter type "ADA\n", run and paper

demos/hello.ops is this script:

    text greeting 0x1000 "HELLO, WORLD\n"

    task alice
      set src=greeting cnt=#greeting
      print
    end

    run 5
    stop alice
    resume alice
    run
    paper

Its transcript, whose numbers are ticks of the clock, begins:

    * run 5
         2  alice  calls print src=0x1000 cnt=13
         2  alice  locks tty, bank 1
    * stop alice
         5  alice  RETREATS from print after 4 of 13 bytes
                     typed "HELL"
                     unlocks tty, bank 1
                     pc 2 -> 1, src 0x1000 -> 0x1004, cnt 13 -> 9
         5  alice  is stopped at pc=1 src=0x1004 dst=0x0000 cnt=9 acc=0

## The machine
Tasks share a teletype, a keyboard and 32 KiB of memory in eight banks. The teletype, the keyboard
and each bank have a lock, and a call holds all that it needs until it returns or retreats. Every
task starts out running, with `pc`, `src`, `dst`, `cnt` and `acc` at 0, and has one turn in each tick.

| Instruction | What it does |
|-|-|
| `set REGISTER=VALUE...` | loads registers |
| `jump LABEL` | goes to the line that starts with `LABEL:` |
| `loop LABEL` | takes 1 from `acc` unless it's 0, and jumps if any is left |
| `measure` | sets `cnt` to `dst` minus `src`, or to 0 if `dst` is lower |
| `copy` | system call: copies `cnt` bytes from `src` to `dst`, 8 in a tick |
| `print` | system call: types `cnt` bytes from `src`, 1 in a tick |
| `read` | system call: moves the oldest unread keys to `dst`, 1 in a tick, until it has stored `cnt` of them or a newline |
| `sleep` | system call: waits for `cnt` ticks |
| `halt` | stops the task, as running past its last instruction does |

## Scripts
A script has its texts and tasks first, and then the operator's commands. `;` starts a comment.
Lines may end with LF, CR LF or CR, and one that isn't UTF-8 is a mistake.
A task runs from `task NAME` to `end`, and any line after its first may start with a label.
`text NAME ADDRESS "STRING"` puts a string in memory, with the escapes `\n`, `\"`, `\\` and `\xHH`.
A value is a number (`16` or `0x10`), an earlier text's address (`greeting`), its size (`#greeting`)
or a sum (`greeting+7`). `pc` takes a label or an instruction's number, counted from 0.
No word is reserved, so `read` or `echo` can name a task, a text or a label.

Nothing runs if the script has a mistake. Otherwise tasks run only during a `run`, and one with no
count doesn't end by itself if a task loops forever. At the console, a mistake is reported and the
session goes on.

| Command | What it does |
|-|-|
| `run [TICKS]` | runs for that long, or until no task is running, or no key is unread and every running task is waiting for keys |
| `stop TASK`, `resume TASK` | stops a task at once, or lets it go on |
| `show TASK`, `set TASK REGISTER=VALUE...` | shows or alters its registers. A running task is stopped for just that long |
| `type "STRING"` | adds any number of bytes, written as in a `text`, to the end of the unread keys. It takes no tick, says nothing, and puts nothing on the paper |
| `echo on`, `echo off` | sets whether keys are typed on the paper as they're read. It starts off, takes no tick, and says nothing |
| `locks`, `keys`, `paper`, `dump ADDRESS COUNT` | shows the locks, the unread keys, all that's been printed or echoed, or memory, and disturbs nobody |

With `--console`, when input and output are both a terminal, Ctrl-C ends a `run` between ticks, even
one in the script. The transcript says `run is interrupted`, and the next command is taken. No task
is stopped, and no call retreats. During any other command it does nothing, and either way you lose
no transcript and nothing that you typed ahead. At the prompt, Ctrl-C drops the half-typed line, and
the terminal may drop what it has yet to show. Without `--console` or a terminal, it ends the program.

You can use `&`, Ctrl-Z, `bg` and `fg` on the console. It turns on the terminal's `noflsh` mode while
it obeys commands, and gives you the shell's usual modes at each prompt and when you leave. A program
that's killed needn't put the modes back: if your shell doesn't, enter `stty -noflsh`.

The exit code is 1 for a mistake in the script or at the console, 2 for a wrong command line or
input that can't be read, and 3 if the transcript couldn't be written, or 141 if its pipe was closed.

## Reading keys
A `read` locks the teletype if echo is on, then the keyboard, and then the banks of its whole block.
When it returns, `dst` is just past the last byte and `cnt` is the room that's left. To learn how
much it read, however many retreats that took, set `src` to the start of the block and `measure`, as
demos/greeter.ops does.

A read never waits for a person inside the kernel. In each of its turns it looks for an unread key
before it tries for any lock, and if there's none it retreats by itself:

    * type "AD"
    * run
        23  greeter  calls read dst=0x2000 cnt=4096
        23  greeter  locks tty, keyboard, bank 2
        25  greeter  RETREATS from read after 2 of 4096 bytes
                       got "AD"
                       unlocks tty, keyboard, bank 2
                       pc 4 -> 3, dst 0x2000 -> 0x2002, cnt 4096 -> 4094
        25  greeter  waits for keys at pc=3 src=0x1013 dst=0x2002 cnt=4094 acc=0
        25  every running task is waiting for keys

The task is still running, but is between instructions, and `locks` says that it `is waiting for
keys`. Its turns do nothing until one finds a key, and then it makes the call afresh. It keeps no
place in any queue, so another reader may get the rest of its line. `stop`, `show` and `set` end the
wait, and the task's next turn runs whatever is at `pc`. A fault or `cnt=0` needs no key.

## Echo
While echo is on, each key that a read stores is also typed on the paper in that turn, just as it is,
even a newline. There's one switch for the whole machine, and the greeter turns it on:

    * paper
            | WHAT IS YOUR NAME?
            | ADA
            | HELLO, ADA

A key is echoed when it's read, however the switch stood when it was typed. So `echo off` has to
last until a password has been read. It only keeps it off the paper: the transcript shows what a read
`got` either way, and never has a `typed` line for it.

A read that echoes needs the `tty` lock, so it waits for a print, and a print waits for it. If the
switch changes while a read is working or queuing, the read retreats by itself in its next turn, and
makes its call afresh in that same turn, with the locks that it now needs. That costs a lone reader
no time, but like any retreat it can let another reader have the rest of the line. Changing the
switch doesn't end a wait for keys.

## What's proved
These hold for any number of tasks, and any programs and registers. They're about the machine itself:
reading a script, labels and all, and writing the transcript are only tested. That includes the
registers, locks, keys and paper as they're shown to you. src/meaning.stet says what each instruction
means.

**Stops** (src/kernel.stet)
- A stopped task holds no lock, and nor does one that's waiting for keys.
- Stopping a task in a call leaves `pc` at that call, with the addresses and the count all moved by
  the amount that was done, and `acc` as it was.
- Stopping, altering or resuming a task changes no other task, no byte of memory or paper, no unread
  key, and not the echo switch.
- Resuming a task that's already running, or waiting for keys, changes nothing.

**Turns** (src/kernel.stet)
- A tick gives each task exactly one turn, in order, and a stopped task's turn does nothing.
- `set`, `jump`, `loop`, `measure` and `halt` do just what the table above says, and a call whose
  block runs off the end of memory stops its task with nothing changed.
- A read that has room for a key and finds none leaves its task waiting for keys, with the registers
  that a stop would, and moves nothing.
- Any other turn in a call either moves just the next bytes that the task's registers name, and
  advances them to match, or waits and moves nothing. So a resumed call obeys whatever the operator
  put in the registers. A call returns with its last byte, or a read with a newline, and no sooner.
- Apart from waiting for keys, a call waits if another task holds a lock that it needs, and only
  then. A sleep never waits for a lock.
- The kernel never panics in a turn, a stop, an edit or a resume.

**Each byte exactly once** (src/exactly_once.stet, moves.stet, lone_call.stet and lone_reader.stet)
- However it's stopped and resumed, a task reads and writes the same addresses in the same order as
  it would alone, given the same keys: each byte of each call once, lowest first. If its registers
  are edited, this holds afresh from the edit. Nothing but the tasks' calls changes memory or paper.
- Every key that's typed is stored by just one read, in the order typed, or is still unread, however
  the readers are stopped, altered and resumed.
- With several tasks, the result can still differ. Any retreat lets other calls in, even one for a
  `show` or a change of the echo switch. They can type in the middle of a print, change bytes that a
  copy or a print has yet to read, or take the rest of a read's line.
- For a task that's alone, stops cost a copy, print or sleep no time: after each tick, memory,
  paper and the call's arguments are as if it had never been stopped.
- For a task that's alone, a read returns with the same memory and registers, however its line is
  split among `type` commands, however often it's stopped, and whether echo is on, off or changed
  partway.

**Echo** (src/kernel.stet, exactly_once.stet and echo_only.stet)
- The switch starts off, and no task changes it.
- Each key that's read while echo is on goes on the paper once, in the turn that stores it, however
  the readers are stopped, altered and resumed and the switch is changed. All else on the paper was
  put there by a print.

**Locks** (src/kernel.stet and progress.stet)
- Two calls never work on the same bank, the teletype or the keyboard at once. A read that echoes
  counts as working on the teletype.
- Calls never deadlock. Locks are taken in one order, and if a running task has bytes to copy or
  print, or a key to read, then some task moves bytes in the next tick. The exception is a tick that
  a read spends letting go of its locks. That can happen once when the keys run out, and once when
  the echo switch changes.
- It isn't proved how long any one call waits. A call that retreats keeps no place in any queue, so
  one that needs two busy locks can wait for as long as the operator keeps making it retreat.

**The operator's commands,** once they've been read (src/session.stet)
- `stop`, `resume`, `show` and `set` change only the task that they name. They leave it the registers
  that a stop would, with just the changes that `set` gives. `show` and `set` leave it running if it
  was, and stopped if it was, and end any wait for keys.
- `run` does whole ticks and nothing else, as many as you asked for. It ends sooner just when no task
  is left running, or no key is unread and every running task is waiting for keys, or it has noticed
  Ctrl-C. Noticing Ctrl-C is only tested.
- `type` adds its bytes to the end of the unread keys, and changes nothing else.
- `echo on` and `echo off` set the switch, and change nothing else in the kernel.
- `locks`, `keys`, `paper` and `dump` change nothing in the kernel.

The claims on commands cover those that finish and whose transcript could be written.

## What's only tested
- The transcript: what the kernel reports in a run, and all of the words. Generated scripts of three
  tasks are run from their text, and each command's whole reply is compared with that of a plain
  machine that updates its registers after every byte.
- That the transcript's retreats are true. On generated runs, memory, paper and the keys that were
  read are rebuilt from the transcript alone, and the `unlocks` of each retreat that the operator
  causes is compared with the locks that came free.
- Reading scripts, the command line, the console and the exit codes. Generated tasks have labels on
  any of their lines, and generated scripts and console input have any mixture of line endings.
  Generated scripts also have bytes that aren't UTF-8, on any line.
- Ctrl-C, on a simulated terminal and on a real one (test/ctrl_c.py, which needs Python 3).
  Generated runs are broken into, and their transcript and kernel are compared with a counted run's.
  It's pressed over and over during generated commands, in the script and typed ahead.
- The terminal's modes, and Ctrl-C after `fg`, in generated sessions under bash and dash
  (test/job_control.py).
- A print and a copy of all memory, with a retreat after every tick, through the built program. So
  too a read of all memory, with a retreat or a change of the echo switch after every key, and a
  `type` of a million keys.

## What's checked as it runs
Outside the kernel, some indexes and sizes are checked and not proved, such as that a command's task
exists and that a dump is inside memory. The parser refuses any other command first. The clock is
checked too, against its limit of 2^56 ticks.
