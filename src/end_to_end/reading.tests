// Typing keys, reading them, and waiting for them.
import server/scenarios
import ../main { expect_console, expect_mistake, expect_transcript }

test "a name that's typed in two parts is read, measured and printed" with scenarios {
  source = """
    text ask 0x1000 "NAME? "
    text hi 0x1010 "HELLO, "
    task greeter
      set src=ask cnt=#ask
      print
      set dst=0x2000 cnt=40
      read
      set src=hi cnt=#hi
      print
      set src=0x2000
      measure
      print
    end
    run
    type "AD"
    run
    type "A\\n"
    run
    paper

    """
  expect_transcript(source, """
    * run
         2  greeter  calls print src=0x1000 cnt=6
         2  greeter  locks tty, bank 1
         7  greeter  returns from print
                       typed "NAME? "
                       unlocks tty, bank 1
         9  greeter  calls read dst=0x2000 cnt=40
         9  greeter  RETREATS from read after 0 of 40 bytes
                       pc 4 -> 3
         9  greeter  waits for keys at pc=3 src=0x1006 dst=0x2000 cnt=40 acc=0
         9  every running task is waiting for keys
    * type "AD"
    * run
        10  greeter  calls read dst=0x2000 cnt=40
        10  greeter  locks keyboard, bank 2
        12  greeter  RETREATS from read after 2 of 40 bytes
                       got "AD"
                       unlocks keyboard, bank 2
                       pc 4 -> 3, dst 0x2000 -> 0x2002, cnt 40 -> 38
        12  greeter  waits for keys at pc=3 src=0x1006 dst=0x2002 cnt=38 acc=0
        12  every running task is waiting for keys
    * type "A\\n"
    * run
        13  greeter  calls read dst=0x2002 cnt=38
        13  greeter  locks keyboard, bank 2
        14  greeter  returns from read
                       got "A\\n"
                       unlocks keyboard, bank 2
        16  greeter  calls print src=0x1010 cnt=7
        16  greeter  locks tty, bank 1
        22  greeter  returns from print
                       typed "HELLO, "
                       unlocks tty, bank 1
        25  greeter  calls print src=0x2000 cnt=4
        25  greeter  locks tty, bank 2
        28  greeter  returns from print
                       typed "ADA\\n"
                       unlocks tty, bank 2
        29  greeter  halts at pc=9
        29  no task is running
    * paper
            | NAME? HELLO, ADA

    """)
}

test "a read that runs out of keys frees its bank, and obeys an edit" with scenarios {
  source = """
    text dots 0x2100 "........"
    task reader
      set dst=0x2000 cnt=8
      read
    end
    task mover
      set src=dots dst=0x2008 cnt=8
      copy
    end
    type "AB"
    run 3
    locks
    run 1
    locks
    run 50
    type "CDE\\nF"
    run 1
    stop reader
    keys
    set reader dst=0x200c cnt=4
    resume reader
    run
    show reader
    keys
    dump 0x2000 16

    """
  expect_transcript(source, """
    * type "AB"
    * run 3
         2  reader  calls read dst=0x2000 cnt=8
         2  reader  locks keyboard, bank 2
         2  mover   calls copy src=0x2100 dst=0x2008 cnt=8
         2  mover   waits for bank 2, which reader holds
    * locks
         3  reader  holds keyboard, bank 2
         3  mover   is waiting for bank 2
    * run 1
         4  reader  RETREATS from read after 2 of 8 bytes
                      got "AB"
                      unlocks keyboard, bank 2
                      pc 2 -> 1, dst 0x2000 -> 0x2002, cnt 8 -> 6
         4  reader  waits for keys at pc=1 src=0x0000 dst=0x2002 cnt=6 acc=0
         4  mover   locks bank 2
         4  mover   returns from copy
                      unlocks bank 2
    * locks
         4  every lock is free
         4  reader  is waiting for keys
    * run 50
         5  mover   halts at pc=2
         5  every running task is waiting for keys
    * type "CDE\\nF"
    * run 1
         6  reader  calls read dst=0x2002 cnt=6
         6  reader  locks keyboard, bank 2
    * stop reader
         6  reader  RETREATS from read after 1 of 6 bytes
                      got "C"
                      unlocks keyboard, bank 2
                      pc 2 -> 1, dst 0x2002 -> 0x2003, cnt 6 -> 5
         6  reader  is stopped at pc=1 src=0x0000 dst=0x2003 cnt=5 acc=0
    * keys
         6  unread keys "DE\\nF"
    * set reader dst=0x200c cnt=4
         6  reader  now has pc=1 src=0x0000 dst=0x200c cnt=4 acc=0
    * resume reader
         6  reader  resumes at pc=1
    * run
         7  reader  calls read dst=0x200c cnt=4
         7  reader  locks keyboard, bank 2
         9  reader  returns from read
                      got "DE\\n"
                      unlocks keyboard, bank 2
        10  reader  halts at pc=2
        10  no task is running
    * show reader
        10  reader  has pc=2 src=0x0000 dst=0x200f cnt=1 acc=0
    * keys
        10  unread keys "F"
    * dump 0x2000 16
            0x2000  41 42 43 00 00 00 00 00 2e 2e 2e 2e 44 45 0a 2e  ABC.........DE..

    """)
}

test "a reader that's queuing for the keyboard retreats when the keys run out" with scenarios {
  source = """
    task ann
      set dst=0x1000 cnt=16
      read
    end
    task bob
      set dst=0x2000 cnt=16
      read
    end
    run
    type "ONE\\n"
    locks
    run 1
    locks
    run
    type "TWO\\n"
    run
    keys

    """
  expect_transcript(source, """
    * run
         2  ann  calls read dst=0x1000 cnt=16
         2  ann  RETREATS from read after 0 of 16 bytes
                   pc 2 -> 1
         2  ann  waits for keys at pc=1 src=0x0000 dst=0x1000 cnt=16 acc=0
         2  bob  calls read dst=0x2000 cnt=16
         2  bob  RETREATS from read after 0 of 16 bytes
                   pc 2 -> 1
         2  bob  waits for keys at pc=1 src=0x0000 dst=0x2000 cnt=16 acc=0
         2  every running task is waiting for keys
    * type "ONE\\n"
    * locks
         2  every lock is free
         2  ann  is waiting for keys
         2  bob  is waiting for keys
    * run 1
         3  ann  calls read dst=0x1000 cnt=16
         3  ann  locks keyboard, bank 1
         3  bob  calls read dst=0x2000 cnt=16
         3  bob  waits for keyboard, which ann holds
    * locks
         3  ann  holds keyboard, bank 1
         3  bob  is waiting for keyboard
    * run
         6  ann  returns from read
                   got "ONE\\n"
                   unlocks keyboard, bank 1
         6  bob  RETREATS from read after 0 of 16 bytes
                   pc 2 -> 1
         6  bob  waits for keys at pc=1 src=0x0000 dst=0x2000 cnt=16 acc=0
         7  ann  halts at pc=2
         7  every running task is waiting for keys
    * type "TWO\\n"
    * run
         8  bob  calls read dst=0x2000 cnt=16
         8  bob  locks keyboard, bank 2
        11  bob  returns from read
                   got "TWO\\n"
                   unlocks keyboard, bank 2
        12  bob  halts at pc=2
        12  no task is running
    * keys
        12  unread keys ""

    """)
}

test "a stopped reader keeps no place, so another gets the rest of its line" with scenarios {
  source = """
    task ann
      set dst=0x1000 cnt=16
      read
    end
    task bob
      set dst=0x2000 cnt=16
      read
    end
    type "ABCD\\nEF\\n"
    run 3
    stop ann
    run 1
    resume ann
    run
    dump 0x1000 8
    dump 0x2000 8

    """
  expect_transcript(source, """
    * type "ABCD\\nEF\\n"
    * run 3
         2  ann  calls read dst=0x1000 cnt=16
         2  ann  locks keyboard, bank 1
         2  bob  calls read dst=0x2000 cnt=16
         2  bob  waits for keyboard, which ann holds
    * stop ann
         3  ann  RETREATS from read after 2 of 16 bytes
                   got "AB"
                   unlocks keyboard, bank 1
                   pc 2 -> 1, dst 0x1000 -> 0x1002, cnt 16 -> 14
         3  ann  is stopped at pc=1 src=0x0000 dst=0x1002 cnt=14 acc=0
    * run 1
         4  bob  locks keyboard, bank 2
    * resume ann
         4  ann  resumes at pc=1
    * run
         5  ann  calls read dst=0x1002 cnt=14
         5  ann  waits for keyboard, which bob holds
         6  bob  returns from read
                   got "CD\\n"
                   unlocks keyboard, bank 2
         7  ann  locks keyboard, bank 1
         7  bob  halts at pc=2
         9  ann  returns from read
                   got "EF\\n"
                   unlocks keyboard, bank 1
        10  ann  halts at pc=2
        10  no task is running
    * dump 0x1000 8
            0x1000  41 42 45 46 0a 00 00 00                          ABEF....
    * dump 0x2000 8
            0x2000  43 44 0a 00 00 00 00 00                          CD......

    """)
}

test "a fault and an empty read need no key" with scenarios {
  source = """
    task a
      read
      set dst=0x7fff cnt=2
      read
      set src=0x2000 cnt=9
      measure
    end
    run
    type "WXYZ\\n"
    set a dst=0x0fff cnt=3
    resume a
    run
    show a
    keys

    """
  expect_transcript(source, """
    * run
         1  a  calls read dst=0x0000 cnt=0
         1  a  returns from read
         3  a  FAULTS at pc=2: read dst=0x7fff cnt=2 runs off the end of memory
         3  no task is running
    * type "WXYZ\\n"
    * set a dst=0x0fff cnt=3
         3  a  now has pc=2 src=0x0000 dst=0x0fff cnt=3 acc=0
    * resume a
         3  a  resumes at pc=2
    * run
         4  a  calls read dst=0x0fff cnt=3
         4  a  locks keyboard, bank 0, bank 1
         6  a  returns from read
                 got "WXY"
                 unlocks keyboard, bank 0, bank 1
         9  a  halts at pc=5
         9  no task is running
    * show a
         9  a  has pc=5 src=0x2000 dst=0x1002 cnt=0 acc=0
    * keys
         9  unread keys "Z\\n"

    """)
}

test "stop, show and set end a wait for keys, and resume doesn't" with scenarios {
  source = """
    task a
      set dst=0x1000 cnt=4
      read
      halt
    away: halt
    end
    task nap
      set cnt=3
      sleep
    end
    run 6
    run 10
    resume a
    show a
    run 10
    stop a
    type "K"
    run
    resume a
    run
    set a pc=away
    run

    """
  expect_transcript(source, """
    * run 6
         2  a    calls read dst=0x1000 cnt=4
         2  a    RETREATS from read after 0 of 4 bytes
                   pc 2 -> 1
         2  a    waits for keys at pc=1 src=0x0000 dst=0x1000 cnt=4 acc=0
         2  nap  calls sleep cnt=3
         4  nap  returns from sleep
         5  nap  halts at pc=2
         5  every running task is waiting for keys
    * run 10
         5  every running task is waiting for keys
    * resume a
         5  a    is already running
    * show a
         5  a    has pc=1 src=0x0000 dst=0x1000 cnt=4 acc=0
         5  a    resumes at pc=1
    * run 10
         6  a    calls read dst=0x1000 cnt=4
         6  a    RETREATS from read after 0 of 4 bytes
                   pc 2 -> 1
         6  a    waits for keys at pc=1 src=0x0000 dst=0x1000 cnt=4 acc=0
         6  every running task is waiting for keys
    * stop a
         6  a    is stopped at pc=1 src=0x0000 dst=0x1000 cnt=4 acc=0
    * type "K"
    * run
         6  no task is running
    * resume a
         6  a    resumes at pc=1
    * run
         7  a    calls read dst=0x1000 cnt=4
         7  a    locks keyboard, bank 1
         8  a    RETREATS from read after 1 of 4 bytes
                   got "K"
                   unlocks keyboard, bank 1
                   pc 2 -> 1, dst 0x1000 -> 0x1001, cnt 4 -> 3
         8  a    waits for keys at pc=1 src=0x0000 dst=0x1001 cnt=3 acc=0
         8  every running task is waiting for keys
    * set a pc=away
         8  a    now has pc=3 src=0x0000 dst=0x1001 cnt=3 acc=0
         8  a    resumes at pc=3
    * run
         9  a    halts at pc=3
         9  no task is running

    """)
}

test "at the console, type takes any bytes, and only in a string" with scenarios {
  source = """
    task a
      set dst=0x1000 cnt=9
      read
    end

    """
  input = """
    type ADA
    keys
    type ""
    type  "\\x41; \\"é\\x0d\\x0aB" ; a comment
    run
    keys
    paper

    """
  transcript = """
    * keys
         0  unread keys ""
    * type ""
    * type "A; \\"\\xc3\\xa9\\x0d\\nB"
    * run
         2  a  calls read dst=0x1000 cnt=9
         2  a  locks keyboard, bank 1
         9  a  returns from read
                 got "A; \\"\\xc3\\xa9\\x0d\\n"
                 unlocks keyboard, bank 1
        10  a  halts at pc=2
        10  no task is running
    * keys
        10  unread keys "B"
    * paper
        10  the paper is blank

    """
  expect_console(source, input, transcript, mistakes: [`expected type "STRING"`])
}

test "a type with more than its string is a mistake" with scenarios {
  source = """
    task a
      read
    end
    type "A"
    type a "B"
    run

    """
  expect_mistake(source, `line 5: expected type "STRING"`)
}
