import ./script

const tasks = """
  text hi 0x1000 "HELLO\\n\\x1bTHERE, WORLD"
  task ann
    set src=hi cnt=#hi
    print
  end
  task bob
    set src=hi dst=0x7fff cnt=2
    copy
  end

  """

// Returns what the last of these commands prints.
fn last_reply(commands: Str) -> Text {
  parsed = script.parse(tasks + commands)
  var session = Session.new(parsed.setup), reply = ""
  for order in parsed.orders {
    reply.clear()
    session.obey(order.command, text => reply.add(text))
  }

  reply
}

test "showing a running task makes it retreat, and lets it go on" {
  expect last_reply("run 3\nshow ann") == """
         3  ann  RETREATS from print after 2 of 19 bytes
                   typed "HE"
                   unlocks tty, bank 1
                   pc 2 -> 1, src 0x1000 -> 0x1002, cnt 19 -> 17
         3  ann  has pc=1 src=0x1002 dst=0x0000 cnt=17 acc=0
         3  ann  resumes at pc=1

    """
}

test "a stopped task stays stopped when it's shown, altered or stopped again" {
  stopped = "run 3\nstop ann\n"
  expect last_reply(stopped + "set ann acc=5\nshow ann\nstop ann")
    == "     3  ann  is stopped at pc=1 src=0x1002 dst=0x0000 cnt=17 acc=5\n"
  expect last_reply(stopped + "show ann\nset ann cnt=1\nrun 9") == "     3  no task is running\n"
  expect last_reply("resume ann") == "     0  ann  is already running\n"
}

test "a running call obeys new registers" {
  expect last_reply("run 3\nset ann src=hi+14 cnt=3\nrun\npaper") == "        | HEWOR\n"
  expect last_reply("run 3\nset ann pc=2\nrun\npaper") == "        | HE\n"
  expect last_reply("run 3\nset ann pc=65535\nrun 1").starts_with("     4  ann  halts at pc=65535")
}

test "a fault can be mended" {
  expect last_reply("stop ann\nrun").starts_with(
    "     2  bob  FAULTS at pc=1: copy src=0x1000 dst=0x7fff cnt=2 runs off the end of memory\n"
  )
  expect last_reply("run\nset bob dst=0x7ffe\nresume bob\nrun\ndump 0x7ffd 3")
    == "        0x7ffd  {"00 48 45".pad_end(48)} .HE\n"
}

test "locks shows who holds and who waits, and disturbs nobody" {
  expect last_reply("run 3\nset bob dst=0\nresume bob\nrun 1\nlocks\nlocks") == """
         4  ann  holds tty, bank 1
         4  bob  holds bank 0
         4  bob  is waiting for bank 1

    """
  expect last_reply("run 3\nstop ann\nlocks") == "     3  every lock is free\n"
}

test "the paper and a dump show control codes safely" {
  expect last_reply("run 0\npaper") == "     0  the paper is blank\n"
  expect last_reply("run\npaper") == "        | HELLO\n        | \\x1bTHERE, WORLD\n"
  expect last_reply("dump hi #hi") == """
            0x1000  48 45 4c 4c 4f 0a 1b 54 48 45 52 45 2c 20 57 4f  HELLO..THERE, WO
            0x1010  52 4c 44                                         RLD

    """
}
