import ./machine { Changes, Service }
import ./syntax { Block }

fn mistake_in(source: Str) -> Text {
  _ = parse(source) catch bad { return "{bad.number}: {bad.message}" }
  "no mistake"
}

test "texts go in memory, and a task's labels may be used before they appear" {
  setup = parse("""
    text hi 0x7ffe "hi"  ; the last two bytes

    task first
    end
    task second
      jump out
      again: set src=hi cnt=#hi
      copy
      print
      sleep
      loop again
      halt
      out:
    end
    """).setup
  expect setup.memory[0x7ffd..] == "\0hi".bytes and setup.task_id("second") == 1
  expect setup.tasks[0].program.is_empty()
  expect setup.tasks[1].program == [
    :set(Changes { pc: 7 }),
    :set(Changes { src: 0x7ffe, cnt: 2 }),
    :call(:copy_block),
    :call(:print_text),
    :call(:sleep),
    :count_down(1),
    :halt,
  ]
}

test "a task's end may have a label" {
  next_task = each("", "task b\nend\n")
  setup = parse("task a\njump done\nprint\ndone: end\n" + next_task).setup
  expect setup.tasks[0].program == [:set(Changes { pc: 2 }), :call(:print_text)]
}

type Statement = set | jump | count_down | measure | call(Service) | halt
type Placement = no_label | same_line | line_above | both

// A line's labels have its number in their names.
fn task_line(number: Int, placement: Placement, statement: Str) -> Text {
  match placement {
    :no_label => "{statement}\n"
    :same_line => "on{number}: {statement}\n"
    :line_above => "above{number}:\n\n{statement}\n"
    :both => "above{number}: ; note\non{number}:\t{statement} ; note\n"
  }
}

fn statement_text(statement: Statement) -> Str {
  match statement {
    :set => "set acc=1"
    :jump => "jump 0"
    :count_down => "loop 0"
    :measure => "measure"
    :call(service) => service.mnemonic
    :halt => "halt"
  }
}

test "any line of a task may have a label, which names its place and changes nothing else" (
  body: List<(Placement, Statement)>,
  on_end: Placement,
) {
  lines =
    body.map(((placement, statement)) => (placement, statement_text(statement))) + [(on_end, "end")]
  var bare = "", labeled = "", places = Map<Text, u16>()
  for number, (placement, statement) in lines {
    bare.add("{statement}\n")
    labeled.add(task_line(number, placement, statement))
    if placement is :same_line | :both { places["on{number}"] = u16(number) }
    if placement is :line_above | :both { places["above{number}"] = u16(number) }
  }

  // The second task may use the same labels.
  program = parse("task a\n{bare}").setup.tasks[0].program
  tasks = parse("task a\n{labeled}task b\n{labeled}").setup.tasks
  expect tasks.size == 2 and program.size == body.size
  for task in tasks { expect task.program == program and task.labels == places }
}

test "a mistake in a text or a task names its line" {
  for (source, message) in [
    ("\n; note\ntext a 0", `3: expected text NAME ADDRESS "STRING"`),
    (`text a 0 "b`, "1: the string has no closing quote"),
    (`text a 0x7fff "bc"`, "1: the text runs off the end of memory"),
    ("text a 0 \"\"\ntext a 1 \"\"", "2: there's already a text named 'a'"),
    ("task 9\nend", "1: '9' isn't a name"),
    ("task\nend", "1: expected task NAME"),
    ("task a\nhalt", "1: this task has no end"),
    ("task a\nend\ntask a\nend", "3: there's already a task named 'a'"),
    ("task a\nx:\nx: halt\nend", "3: this task already has a label 'x'"),
    ("task a\nx: halt\nx: end", "3: this task already has a label 'x'"),
    ("task a\nx:\nend\ntask b\njump x\nend", "5: this task has no label 'x'"),
    ("task a\nprint \"b\"\nend", "2: only a text may have a string"),
    ("task a\nsleep 5\nend", "2: expected set REGISTER=VALUE"),
    ("task a\nmeasure src\nend", "2: expected set REGISTER=VALUE"),
  ] {
    expect mistake_in(source).starts_with(message)
  }
}

test "a task may fill the range of pc, and no more" {
  body = "halt\n".repeat(65535)
  expect parse("task a\n{body}last:\nend").setup.tasks[0].labels["last"] == 65535
  expect parse("task a\n{body}last: end").setup.tasks[0].labels["last"] == 65535
  expect mistake_in("task a\n{body}halt\nend") == "65537: a task has room for 65535 instructions"
}

const two_tasks = "text hi 16 \"hi\"\ntask a\nend\ntask b\nhalt\nlast: halt\nend\n"

test "the operator may name tasks, texts and a task's own labels" {
  orders = parse(
    two_tasks + """
      run
      run   70000 ; more than a register holds
      stop a
      show b
      set b pc=last src=hi+1
      resume b
      dump hi #hi
      locks
      paper
      echo on
      echo  off ; for a password
      """
  ).orders
  expect orders[1].words == "run 70000"
  expect orders.map(order => order.command) == [
    :run(none),
    :run(70000),
    :stop(0),
    :show(1),
    :set(1, Changes { pc: 1, src: 17 }),
    :resume(1),
    :dump(Block { address: 16, size: 2 }),
    :locks,
    :paper,
    :set_echo(true),
    :set_echo(false),
  ]
}

test "type takes a string, and the transcript respells it" {
  orders = parse(`type  "\x41; \"é\x0d\x0a" ; a comment` + "\ntype\"\"\nkeys").orders
  expect orders.map(order => order.command)
    == [:type_keys(copy "A; \"é\r\n".bytes), :type_keys([]), :keys]
  expect orders.map(order => order.words) == [`type "A; \"\xc3\xa9\x0d\n"`, `type ""`, "keys"]
}

test "a mistake in a command names its line" {
  for (source, message) in [
    ("stop c", "8: there's no task named 'c'"),
    ("set a pc=last", "8: this task has no label 'last'"),
    ("set a", "8: expected REGISTER=VALUE"),
    ("run -1", "8: '-1' isn't a number that's in range"),
    ("dump 0x7fff 2", "8: the dump runs off the end of memory"),
    ("locks \"a\"", "8: only a text may have a string"),
    ("keys \"a\"", "8: only a text may have a string"),
    ("keys a", "8: expected run [TICKS], stop TASK"),
    ("type", `8: expected type "STRING"`),
    ("type hi", `8: expected type "STRING"`),
    (`type a "b"`, `8: expected type "STRING"`),
    (`type "a" "b"`, "8: only a comment may follow a string"),
    (`type "a`, "8: the string has no closing quote"),
    ("echo", "8: expected echo on or echo off"),
    ("echo ON", "8: expected echo on or echo off"),
    ("echo on off", "8: expected echo on or echo off"),
    (`echo on "a"`, "8: only a text may have a string"),
    ("go", "8: expected run [TICKS], stop TASK"),
    ("run\ntask c\nend", "9: texts and tasks go before the first command"),
  ] {
    expect mistake_in(two_tasks + source).starts_with(message)
  }
}
