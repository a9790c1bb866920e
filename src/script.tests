import ./machine { Changes }
import ./syntax { Block }

fn mistake_in(source: Str) -> Text {
  _ = parse(source) catch bad { return "{bad.number}: {bad.message}" }
  "no mistake"
}

test "texts go in memory, and a task's labels may be used before they appear" {
  setup = parse("""
    text hi 0x7ffe "hi"  ; the last two bytes

    task first
    end
    task second
      jump out
      again: set src=hi cnt=#hi
      copy
      print
      sleep
      loop again
      halt
      out:
    end
    """).setup
  expect setup.memory[0x7ffd..] == "\0hi".bytes and setup.task_id("second") == 1
  expect setup.tasks[0].program.is_empty()
  expect setup.tasks[1].program == [
    :set(Changes { pc: 7 }),
    :set(Changes { src: 0x7ffe, cnt: 2 }),
    :call(:copy_block),
    :call(:print_text),
    :call(:sleep),
    :count_down(1),
    :halt,
  ]
}

test "a task's end may have a label" {
  next_task = each("", "task b\nend\n")
  setup = parse("task a\njump done\nprint\ndone: end\n" + next_task).setup
  expect setup.tasks[0].program == [:set(Changes { pc: 2 }), :call(:print_text)]
}

test "a mistake in a text or a task names its line" {
  for (source, message) in [
    ("\n; note\ntext a 0", `3: expected text NAME ADDRESS "STRING"`),
    (`text a 0 "b`, "1: the string has no closing quote"),
    (`text a 0x7fff "bc"`, "1: the text runs off the end of memory"),
    ("text a 0 \"\"\ntext a 1 \"\"", "2: there's already a text named 'a'"),
    ("task 9\nend", "1: '9' isn't a name"),
    ("task\nend", "1: expected task NAME"),
    ("task a\nhalt", "1: this task has no end"),
    ("task a\nend\ntask a\nend", "3: there's already a task named 'a'"),
    ("task a\nx:\nx: halt\nend", "3: this task already has a label 'x'"),
    ("task a\nx:\nend\ntask b\njump x\nend", "5: this task has no label 'x'"),
    ("task a\nprint \"b\"\nend", "2: only a text may have a string"),
    ("task a\nsleep 5\nend", "2: expected set REGISTER=VALUE"),
  ] {
    expect mistake_in(source).starts_with(message)
  }
}

test "a task may fill the range of pc, and no more" {
  body = "halt\n".repeat(65535)
  expect parse("task a\n{body}last:\nend").setup.tasks[0].labels["last"] == 65535
  expect mistake_in("task a\n{body}halt\nend") == "65537: a task has room for 65535 instructions"
}

const two_tasks = "text hi 16 \"hi\"\ntask a\nend\ntask b\nhalt\nlast: halt\nend\n"

test "the operator may name tasks, texts and a task's own labels" {
  orders = parse(
    two_tasks + """
      run
      run   70000 ; more than a register holds
      stop a
      show b
      set b pc=last src=hi+1
      resume b
      dump hi #hi
      locks
      paper
      """
  ).orders
  expect orders[1].words == "run 70000"
  expect orders.map(order => order.command) == [
    :run(none),
    :run(70000),
    :stop(0),
    :show(1),
    :set(1, Changes { pc: 1, src: 17 }),
    :resume(1),
    :dump(Block { address: 16, size: 2 }),
    :locks,
    :paper,
  ]
}

test "a mistake in a command names its line" {
  for (source, message) in [
    ("stop c", "8: there's no task named 'c'"),
    ("set a pc=last", "8: this task has no label 'last'"),
    ("set a", "8: expected REGISTER=VALUE"),
    ("run -1", "8: '-1' isn't a number that's in range"),
    ("dump 0x7fff 2", "8: the dump runs off the end of memory"),
    ("locks \"a\"", "8: only a text may have a string"),
    ("go", "8: expected run [TICKS], stop TASK"),
    ("run\ntask c\nend", "9: texts and tasks go before the first command"),
  ] {
    expect mistake_in(two_tasks + source).starts_with(message)
  }
}
