// Copies, prints and sleeps, as the operator stops, alters and resumes them.
import server/scenarios
import ../main { expect_transcript }

test "a retreat's large counts have no commas" with scenarios {
  source = "task nap\n  set cnt=9000\n  sleep\nend\n"
    + "task mover\n  set src=0 dst=0x4000 cnt=16384\n  copy\nend\n"
    + "run 2000\nstop nap\nrun 10\nstop mover\nresume nap\nrun\n"
  banks = "bank 0, bank 1, bank 2, bank 3, bank 4, bank 5, bank 6, bank 7"
  expect_transcript(source, """
    * run 2000
         2  nap    calls sleep cnt=9000
         2  mover  calls copy src=0x0000 dst=0x4000 cnt=16384
         2  mover  locks {banks}
    * stop nap
      2000  nap    RETREATS from sleep after 1999 of 9000 ticks
                     pc 2 -> 1, cnt 9000 -> 7001
      2000  nap    is stopped at pc=1 src=0x0000 dst=0x0000 cnt=7001 acc=0
    * run 10
    * stop mover
      2010  mover  RETREATS from copy after 16072 of 16384 bytes
                     unlocks {banks}
                     pc 2 -> 1, src 0x0000 -> 0x3ec8, dst 0x4000 -> 0x7ec8, cnt 16384 -> 312
      2010  mover  is stopped at pc=1 src=0x3ec8 dst=0x7ec8 cnt=312 acc=0
    * resume nap
      2010  nap    resumes at pc=1
    * run
      2011  nap    calls sleep cnt=7001
      9011  nap    returns from sleep
      9012  nap    halts at pc=2
      9012  no task is running

    """)
}
