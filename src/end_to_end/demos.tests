// The scripts in demos/.
import server/scenarios { run_command }
import ../main { expect_transcript, with_script }
import ../script
import ../session { Session }

const hello: Str = embed "../../demos/hello.ops"
const tour: Str = embed "../../demos/tour.ops"
const fault: Str = embed "../../demos/fault.ops"
const greeter: Str = embed "../../demos/greeter.ops"

test "the first demo" with scenarios {
  expect_transcript(hello, """
    * run 5
         2  alice  calls print src=0x1000 cnt=13
         2  alice  locks tty, bank 1
    * stop alice
         5  alice  RETREATS from print after 4 of 13 bytes
                     typed "HELL"
                     unlocks tty, bank 1
                     pc 2 -> 1, src 0x1000 -> 0x1004, cnt 13 -> 9
         5  alice  is stopped at pc=1 src=0x1004 dst=0x0000 cnt=9 acc=0
    * resume alice
         5  alice  resumes at pc=1
    * run
         6  alice  calls print src=0x1004 cnt=9
         6  alice  locks tty, bank 1
        14  alice  returns from print
                     typed "O, WORLD\\n"
                     unlocks tty, bank 1
        15  alice  halts at pc=2
        15  no task is running
    * paper
            | HELLO, WORLD

    """)
}

test "the other demos end as their comments say" with scenarios {
  (source, retreats, paper) = each(
    (tour, 3, "THE TAPE GOES ROUND, [LUNCH IS AT NOON]THE LAMPS GO OUT"),
    (fault, 1, ("*-".repeat(15) + "*").repeat(2)),
  )
  with_script(source, () => {
    result = run_command("in")
    expect result.exit_code == 0 and result.stdout.count("RETREATS") == retreats
    expect result.stdout.ends_with("* paper\n        | {paper}\n")
  })
}

test "the greeter greets one visitor after another at the console" with scenarios {
  with_script(greeter, () => {
    input = "type \"GRA\"\nrun\ntype \"CE\\nADA\\n\"\nrun\npaper\n"
    result = run_command("in --console", input: input)
    ending = """
      every running task is waiting for keys
      * paper
              | WHAT IS YOUR NAME?
              | GRACE
              | HELLO, GRACE
              | WHAT IS YOUR NAME?
              | ADA
              | HELLO, ADA
              | WHAT IS YOUR NAME?

      """
    expect result.exit_code == 0 and result.stdout.ends_with(ending)
  })
}

// Changes one byte of a script, or cuts it short there.
test "a damaged script is refused or runs, and never panics" (position: u8, new_byte: u8?) {
  var bytes = copy hello.bytes
  index = Int(position) % bytes.size
  if new_byte is some(byte) { bytes[index] = byte } else { bytes.truncate(index) }
  parsed = script.parse(each(copy bytes, bytes.utf8_lossy().into_bytes())) catch _ { return }
  var session = Session.new(parsed.setup)
  for order in parsed.orders {
    session.obey(order.command, _ => {})
  }
}
