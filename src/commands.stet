// The operator's commands.
import ./assembler { Setup }
import ./machine { Changes, TaskId, memory_size }
import ./syntax { Block, Line, refuse }

pub type Command =
  | run(ticks: Int?)  // with none, until every task has stopped or is out of keys
  | stop(TaskId)
  | resume(TaskId)
  | show(TaskId)
  | set(TaskId, Changes)
  | type_keys(List<u8>)
  | set_echo(is_on: Bool)
  | dump(Block)
  | keys
  | locks
  | paper

const usage = "expected run [TICKS], stop TASK, resume TASK, show TASK, "
  + `set TASK REGISTER=VALUE..., type "STRING", echo on, echo off, `
  + "dump ADDRESS COUNT, keys, locks or paper"

pub fn parse(line: Line, setup: Setup) -> Command {
  if line.words.first() == "type" {
    ([_], some(keys)) = (line.words[..], line.quoted) else refuse(`expected type "STRING"`)
    return :type_keys(keys)
  }

  if line.quoted is not none { refuse(syntax.stray_string) }
  match line.words[..] {
    ["run"] => :run(none)
    ["run", ticks] => :run(syntax.parse_number(ticks))
    ["stop", name] => :stop(setup.task_id(name))
    ["resume", name] => :resume(setup.task_id(name))
    ["show", name] => :show(setup.task_id(name))
    ["set", name, ..] => {
      id = setup.task_id(name)
      :set(id, syntax.parse_changes(line.words[2..], setup.texts, setup.tasks[id].labels))
    }
    ["echo", "on"] => :set_echo(true)
    ["echo", "off"] => :set_echo(false)
    ["echo", ..] => refuse("expected echo on or echo off")
    ["dump", start, count] => {
      address = syntax.parse_value(start, setup.texts)
      size = syntax.parse_value(count, setup.texts)
      if Int(address) + size > memory_size { refuse("the dump runs off the end of memory") }
      :dump(Block { address, size })
    }
    ["keys"] => :keys
    ["locks"] => :locks
    ["paper"] => :paper
    else => refuse(usage)
  }
}
