// The echo switch, and what it puts on the paper.
import server/scenarios
import ../main { expect_console, expect_mistake, expect_transcript }

test "an echoed answer follows its question on the paper" with scenarios {
  source = """
    text ask 0x1000 "NAME? "
    task ann
      set src=ask cnt=#ask
      print
      set dst=0x2000 cnt=20
      read
    end
    echo on
    type "ADA\\nX"
    paper
    run
    paper
    keys

    """
  expect_transcript(source, """
    * echo on
    * type "ADA\\nX"
    * paper
         0  the paper is blank
    * run
         2  ann  calls print src=0x1000 cnt=6
         2  ann  locks tty, bank 1
         7  ann  returns from print
                   typed "NAME? "
                   unlocks tty, bank 1
         9  ann  calls read dst=0x2000 cnt=20
         9  ann  locks tty, keyboard, bank 2
        12  ann  returns from read
                   got "ADA\\n"
                   unlocks tty, keyboard, bank 2
        13  ann  halts at pc=4
        13  no task is running
    * paper
            | NAME? ADA
    * keys
        13  unread keys "X"

    """)
}

test "a stopped reader echoes each key once" with scenarios {
  source = """
    task ann
      set dst=0x2000 cnt=20
      read
    end
    type "GRACE\\n"
    echo on
    echo on
    run 3
    paper
    locks
    stop ann
    paper
    resume ann
    run
    paper
    dump 0x2000 6

    """
  expect_transcript(source, """
    * type "GRACE\\n"
    * echo on
    * echo on
    * run 3
         2  ann  calls read dst=0x2000 cnt=20
         2  ann  locks tty, keyboard, bank 2
    * paper
            | GR
    * locks
         3  ann  holds tty, keyboard, bank 2
    * stop ann
         3  ann  RETREATS from read after 2 of 20 bytes
                   got "GR"
                   unlocks tty, keyboard, bank 2
                   pc 2 -> 1, dst 0x2000 -> 0x2002, cnt 20 -> 18
         3  ann  is stopped at pc=1 src=0x0000 dst=0x2002 cnt=18 acc=0
    * paper
            | GR
    * resume ann
         3  ann  resumes at pc=1
    * run
         4  ann  calls read dst=0x2002 cnt=18
         4  ann  locks tty, keyboard, bank 2
         7  ann  returns from read
                   got "ACE\\n"
                   unlocks tty, keyboard, bank 2
         8  ann  halts at pc=2
         8  no task is running
    * paper
            | GRACE
    * dump 0x2000 6
            0x2000  47 52 41 43 45 0a                                GRACE.

    """)
}

test "echo can be turned off for a password" with scenarios {
  source = """
    task ann
      set dst=0x2000 cnt=20
      read
      read
    end
    echo on
    type "ADA\\nPW\\n"
    run 5
    echo off
    run
    paper
    dump 0x2000 7

    """
  expect_transcript(source, """
    * echo on
    * type "ADA\\nPW\\n"
    * run 5
         2  ann  calls read dst=0x2000 cnt=20
         2  ann  locks tty, keyboard, bank 2
         5  ann  returns from read
                   got "ADA\\n"
                   unlocks tty, keyboard, bank 2
    * echo off
    * run
         6  ann  calls read dst=0x2004 cnt=16
         6  ann  locks keyboard, bank 2
         8  ann  returns from read
                   got "PW\\n"
                   unlocks keyboard, bank 2
         9  ann  halts at pc=3
         9  no task is running
    * paper
            | ADA
    * dump 0x2000 7
            0x2000  41 44 41 0a 50 57 0a                             ADA.PW.

    """)
}

test "a read that echoes waits for a print" with scenarios {
  source = """
    text hi 0x1000 "HI\\n"
    task bob
      set src=hi cnt=#hi
      print
    end
    task ann
      set dst=0x2000 cnt=20
      read
    end
    echo on
    type "OK\\n"
    run
    paper

    """
  expect_transcript(source, """
    * echo on
    * type "OK\\n"
    * run
         2  bob  calls print src=0x1000 cnt=3
         2  bob  locks tty, bank 1
         2  ann  calls read dst=0x2000 cnt=20
         2  ann  waits for tty, which bob holds
         4  bob  returns from print
                   typed "HI\\n"
                   unlocks tty, bank 1
         4  ann  locks tty, keyboard, bank 2
         5  bob  halts at pc=2
         6  ann  returns from read
                   got "OK\\n"
                   unlocks tty, keyboard, bank 2
         7  ann  halts at pc=2
         7  no task is running
    * paper
            | HI
            | OK

    """)
}

test "at the console, the switch is changed while a reader waits for keys" with scenarios {
  source = """
    task ann
      set dst=0x2000 cnt=20
      read
    end
    type "AB"
    run

    """
  input = """
    echo on
    locks
    paper
    type "C\\x07"
    run
    echo off
    type "D\\n"
    run
    paper
    dump 0x2000 6

    """
  expect_console(source, input, """
    * type "AB"
    * run
         2  ann  calls read dst=0x2000 cnt=20
         2  ann  locks keyboard, bank 2
         4  ann  RETREATS from read after 2 of 20 bytes
                   got "AB"
                   unlocks keyboard, bank 2
                   pc 2 -> 1, dst 0x2000 -> 0x2002, cnt 20 -> 18
         4  ann  waits for keys at pc=1 src=0x0000 dst=0x2002 cnt=18 acc=0
         4  every running task is waiting for keys
    * echo on
    * locks
         4  every lock is free
         4  ann  is waiting for keys
    * paper
         4  the paper is blank
    * type "C\\x07"
    * run
         5  ann  calls read dst=0x2002 cnt=18
         5  ann  locks tty, keyboard, bank 2
         7  ann  RETREATS from read after 2 of 18 bytes
                   got "C\\x07"
                   unlocks tty, keyboard, bank 2
                   pc 2 -> 1, dst 0x2002 -> 0x2004, cnt 18 -> 16
         7  ann  waits for keys at pc=1 src=0x0000 dst=0x2004 cnt=16 acc=0
         7  every running task is waiting for keys
    * echo off
    * type "D\\n"
    * run
         8  ann  calls read dst=0x2004 cnt=16
         8  ann  locks keyboard, bank 2
         9  ann  returns from read
                   got "D\\n"
                   unlocks keyboard, bank 2
        10  ann  halts at pc=2
        10  no task is running
    * paper
            | C\\x07
    * dump 0x2000 6
            0x2000  41 42 43 07 44 0a                                ABC.D.

    """)
}

test "turning echo on can let another reader have the rest of a line" with scenarios {
  source = """
    task a
      set acc=1
      set dst=0x1000 cnt=20
      read
    end
    task b
      set dst=0x2000 cnt=20
      read
    end
    type "SECRET\\n"
    run 4
    echo on
    run
    paper

    """
  expect_transcript(source, """
    * type "SECRET\\n"
    * run 4
         2  b  calls read dst=0x2000 cnt=20
         2  b  locks keyboard, bank 2
         3  a  calls read dst=0x1000 cnt=20
         3  a  waits for keyboard, which b holds
    * echo on
    * run
         5  a  RETREATS from read after 0 of 20 bytes
                 pc 3 -> 2
         5  a  calls read dst=0x1000 cnt=20
         5  a  waits for keyboard, which b holds
         5  b  RETREATS from read after 3 of 20 bytes
                 got "SEC"
                 unlocks keyboard, bank 2
                 pc 2 -> 1, dst 0x2000 -> 0x2003, cnt 20 -> 17
         5  b  calls read dst=0x2003 cnt=17
         5  b  waits for tty, which a holds
         6  a  locks tty, keyboard, bank 1
         9  a  returns from read
                 got "RET\\n"
                 unlocks tty, keyboard, bank 1
         9  b  RETREATS from read after 0 of 17 bytes
                 pc 2 -> 1
         9  b  waits for keys at pc=1 src=0x0000 dst=0x2003 cnt=17 acc=0
        10  a  halts at pc=3
        10  every running task is waiting for keys
    * paper
            | RET

    """)
}

test "a reader keeps its line as echo is turned off, if it gets the keyboard back first"
    with scenarios {
  source = """
    task a
      set acc=1
      set dst=0x1000 cnt=20
      read
    end
    task b
      set dst=0x2000 cnt=20
      read
    end
    echo on
    type "SECRET\\n"
    run 4
    echo off
    run
    paper

    """
  expect_transcript(source, """
    * echo on
    * type "SECRET\\n"
    * run 4
         2  b  calls read dst=0x2000 cnt=20
         2  b  locks tty, keyboard, bank 2
         3  a  calls read dst=0x1000 cnt=20
         3  a  waits for tty, which b holds
    * echo off
    * run
         5  a  RETREATS from read after 0 of 20 bytes
                 pc 3 -> 2
         5  a  calls read dst=0x1000 cnt=20
         5  a  waits for keyboard, which b holds
         5  b  RETREATS from read after 3 of 20 bytes
                 got "SEC"
                 unlocks tty, keyboard, bank 2
                 pc 2 -> 1, dst 0x2000 -> 0x2003, cnt 20 -> 17
         5  b  calls read dst=0x2003 cnt=17
         5  b  locks keyboard, bank 2
         8  b  returns from read
                 got "RET\\n"
                 unlocks keyboard, bank 2
         9  a  RETREATS from read after 0 of 20 bytes
                 pc 3 -> 2
         9  a  waits for keys at pc=2 src=0x0000 dst=0x1000 cnt=20 acc=1
         9  b  halts at pc=2
         9  every running task is waiting for keys
    * paper
            | SEC

    """)
}

test "echo, on and off may be names in a script that echoes" with scenarios {
  source = """
    text on 0 "x"
    task echo
      off: set dst=on cnt=0
      read
      set cnt=2
      read
    end
    echo on
    type "abc"
    run
    show echo
    paper
    keys

    """
  expect_transcript(source, """
    * echo on
    * type "abc"
    * run
         2  echo  calls read dst=0x0000 cnt=0
         2  echo  returns from read
         4  echo  calls read dst=0x0000 cnt=2
         4  echo  locks tty, keyboard, bank 0
         5  echo  returns from read
                    got "ab"
                    unlocks tty, keyboard, bank 0
         6  echo  halts at pc=4
         6  no task is running
    * show echo
         6  echo  has pc=4 src=0x0000 dst=0x0002 cnt=0 acc=0
    * paper
            | ab
    * keys
         6  unread keys "c"

    """)
}

test "an echo without on or off is a mistake" with scenarios {
  source = each("keys\necho\n", "keys\necho yes\n")
  expect_mistake(source, "line 2: expected echo on or echo off")
}

test "a read retreats only for lack of keys if the switch is put back, or changes too late"
    with scenarios {
  source = """
    task a
      set dst=0x1000 cnt=9
      read
    end
    type "ABC"
    run 2
    echo on
    echo off
    run 2
    locks
    echo on
    run
    paper

    """
  expect_transcript(source, """
    * type "ABC"
    * run 2
         2  a  calls read dst=0x1000 cnt=9
         2  a  locks keyboard, bank 1
    * echo on
    * echo off
    * run 2
    * locks
         4  a  holds keyboard, bank 1
    * echo on
    * run
         5  a  RETREATS from read after 3 of 9 bytes
                 got "ABC"
                 unlocks keyboard, bank 1
                 pc 2 -> 1, dst 0x1000 -> 0x1003, cnt 9 -> 6
         5  a  waits for keys at pc=1 src=0x0000 dst=0x1003 cnt=6 acc=0
         5  every running task is waiting for keys
    * paper
         5  the paper is blank

    """)
}
