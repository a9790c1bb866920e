// A script's texts, and where its strings may go.
import server/scenarios
import ../main { expect_mistake, expect_transcript }

test "a later text overwrites an earlier one, and a dump may be empty or at the top"
    with scenarios {
  source = """
    text long 0x7ff8 "ABCDEFGH"
    text patch long+2 "xy"
    dump long #long
    dump patch+#patch 0
    dump 0x7fff 1
    run 5

    """
  expect_transcript(source, """
    * dump long #long
            0x7ff8  41 42 78 79 45 46 47 48                          ABxyEFGH
    * dump patch+#patch 0
    * dump 0x7fff 1
            0x7fff  48                                               H
    * run 5
         0  no task is running

    """)
}

test "a string in a task is a mistake" with scenarios {
  expect_mistake(
    "task a\n  print \"HI\"\nend\nrun\n",
    "line 2: only a text may have a string, apart from the command type",
  )
}
