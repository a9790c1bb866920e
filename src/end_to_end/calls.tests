// Copies, prints and sleeps, as the operator stops, alters and resumes them.
import server/scenarios
import ../main { expect_transcript }

test "a retreat's large counts have no commas" with scenarios {
  source = "task nap\n  set cnt=9000\n  sleep\nend\n"
    + "task mover\n  set src=0 dst=0x4000 cnt=16384\n  copy\nend\n"
    + "run 2000\nstop nap\nrun 10\nstop mover\nresume nap\nrun\n"
  banks = "bank 0, bank 1, bank 2, bank 3, bank 4, bank 5, bank 6, bank 7"
  expect_transcript(source, """
    * run 2000
         2  nap    calls sleep cnt=9000
         2  mover  calls copy src=0x0000 dst=0x4000 cnt=16384
         2  mover  locks {banks}
    * stop nap
      2000  nap    RETREATS from sleep after 1999 of 9000 ticks
                     pc 2 -> 1, cnt 9000 -> 7001
      2000  nap    is stopped at pc=1 src=0x0000 dst=0x0000 cnt=7001 acc=0
    * run 10
    * stop mover
      2010  mover  RETREATS from copy after 16072 of 16384 bytes
                     unlocks {banks}
                     pc 2 -> 1, src 0x0000 -> 0x3ec8, dst 0x4000 -> 0x7ec8, cnt 16384 -> 312
      2010  mover  is stopped at pc=1 src=0x3ec8 dst=0x7ec8 cnt=312 acc=0
    * resume nap
      2010  nap    resumes at pc=1
    * run
      2011  nap    calls sleep cnt=7001
      9011  nap    returns from sleep
      9012  nap    halts at pc=2
      9012  no task is running

    """)
}

test "a copy whose blocks overlap repeats its first bytes across a stop" with scenarios {
  source = """
    text ab 0x1000 "AB"
    task a
      set src=ab dst=ab+2 cnt=18
      copy
    end
    run 2
    stop a
    dump ab 20
    resume a
    run
    dump ab 21

    """
  expect_transcript(source, """
    * run 2
         2  a  calls copy src=0x1000 dst=0x1002 cnt=18
         2  a  locks bank 1
    * stop a
         2  a  RETREATS from copy after 8 of 18 bytes
                 unlocks bank 1
                 pc 2 -> 1, src 0x1000 -> 0x1008, dst 0x1002 -> 0x100a, cnt 18 -> 10
         2  a  is stopped at pc=1 src=0x1008 dst=0x100a cnt=10 acc=0
    * dump ab 20
            0x1000  41 42 41 42 41 42 41 42 41 42 00 00 00 00 00 00  ABABABABAB......
            0x1010  00 00 00 00                                      ....
    * resume a
         2  a  resumes at pc=1
    * run
         3  a  calls copy src=0x1008 dst=0x100a cnt=10
         3  a  locks bank 1
         4  a  returns from copy
                 unlocks bank 1
         5  a  halts at pc=2
         5  no task is running
    * dump ab 21
            0x1000  41 42 41 42 41 42 41 42 41 42 41 42 41 42 41 42  ABABABABABABABAB
            0x1010  41 42 41 42 00                                   ABAB.

    """)
}

test "stopping a print that's waiting for a bank gives the teletype to the next" with scenarios {
  source = """
    text m 0x1000 "HI"
    task mover
      set src=m dst=0x3000 cnt=40
      copy
    end
    task ann
      set src=m cnt=#m
      print
    end
    task bob
      set src=0x2000 cnt=1
      print
    end
    run 2
    locks
    stop ann
    run 1
    resume ann
    run
    paper

    """
  expect_transcript(source, """
    * run 2
         2  mover  calls copy src=0x1000 dst=0x3000 cnt=40
         2  mover  locks bank 1, bank 3
         2  ann    calls print src=0x1000 cnt=2
         2  ann    waits for bank 1, which mover holds
         2  bob    calls print src=0x2000 cnt=1
         2  bob    waits for tty, which ann holds
    * locks
         2  mover  holds bank 1, bank 3
         2  ann    holds tty
         2  ann    is waiting for bank 1
         2  bob    is waiting for tty
    * stop ann
         2  ann    RETREATS from print after 0 of 2 bytes
                     unlocks tty
                     pc 2 -> 1
         2  ann    is stopped at pc=1 src=0x1000 dst=0x0000 cnt=2 acc=0
    * run 1
         3  bob    locks tty, bank 2
         3  bob    returns from print
                     typed "\\x00"
                     unlocks tty, bank 2
    * resume ann
         3  ann    resumes at pc=1
    * run
         4  ann    calls print src=0x1000 cnt=2
         4  ann    waits for bank 1, which mover holds
         4  bob    halts at pc=2
         6  mover  returns from copy
                     unlocks bank 1, bank 3
         6  ann    locks tty, bank 1
         7  mover  halts at pc=2
         7  ann    returns from print
                     typed "HI"
                     unlocks tty, bank 1
         8  ann    halts at pc=2
         8  no task is running
    * paper
            | \\x00HI

    """)
}

test "a stopped sleep stands still while another task runs, and obeys an edit" with scenarios {
  source = """
    task nap
      set cnt=10
      sleep
    end
    task busy
      set acc=6
    spin: loop spin
      set dst=0x7fff cnt=2
      copy
    end
    run 4
    stop nap
    run
    show nap
    set nap cnt=1
    resume nap
    run 1
    stop nap

    """
  expect_transcript(source, """
    * run 4
         2  nap   calls sleep cnt=10
    * stop nap
         4  nap   RETREATS from sleep after 3 of 10 ticks
                    pc 2 -> 1, cnt 10 -> 7
         4  nap   is stopped at pc=1 src=0x0000 dst=0x0000 cnt=7 acc=0
    * run
         9  busy  FAULTS at pc=3: copy src=0x0000 dst=0x7fff cnt=2 runs off the end of memory
         9  no task is running
    * show nap
         9  nap   has pc=1 src=0x0000 dst=0x0000 cnt=7 acc=0
    * set nap cnt=1
         9  nap   now has pc=1 src=0x0000 dst=0x0000 cnt=1 acc=0
    * resume nap
         9  nap   resumes at pc=1
    * run 1
        10  nap   calls sleep cnt=1
        10  nap   returns from sleep
    * stop nap
        10  nap   is stopped at pc=2 src=0x0000 dst=0x0000 cnt=0 acc=0

    """)
}

test "a halted task halts again, until the operator sends it back to its print" with scenarios {
  source = """
    text s 0x1000 "*"
    task a
      loop done
      set acc=2
    again: set src=s cnt=#s
      print
      loop again
    done: end
    run
    resume a
    run
    set a pc=again acc=1
    resume a
    run
    paper

    """
  expect_transcript(source, """
    * run
         4  a  calls print src=0x1000 cnt=1
         4  a  locks tty, bank 1
         4  a  returns from print
                 typed "*"
                 unlocks tty, bank 1
         7  a  calls print src=0x1000 cnt=1
         7  a  locks tty, bank 1
         7  a  returns from print
                 typed "*"
                 unlocks tty, bank 1
         9  a  halts at pc=5
         9  no task is running
    * resume a
         9  a  resumes at pc=5
    * run
        10  a  halts at pc=5
        10  no task is running
    * set a pc=again acc=1
        10  a  now has pc=2 src=0x1001 dst=0x0000 cnt=0 acc=1
    * resume a
        10  a  resumes at pc=2
    * run
        12  a  calls print src=0x1000 cnt=1
        12  a  locks tty, bank 1
        12  a  returns from print
                 typed "*"
                 unlocks tty, bank 1
        14  a  halts at pc=5
        14  no task is running
    * paper
            | ***

    """)
}
