// Turns a script's texts and tasks into the machine's memory and programs.
import ./machine {
  Changes, Instruction, Memory, Program, Service, TaskId, max_program_size, memory_size,
}
import ./syntax { Block, Labels, Line, Mistake, Texts, refuse }

// What the machine starts with, and the names that the operator may use for it.
pub type Setup {
  pub readonly memory: Memory,
  pub readonly texts: Texts = Map(),
  pub readonly tasks: List<TaskSource> = [],
  ids: Map<Text, TaskId> = Map(),
}

pub data TaskSource { name: Text, program: Program, labels: Labels }

pub data NumberedLine { number: Int, line: Line }
pub data BadLine { number: Int, message: Text }

// Says which line a mistake is on.
pub fn on_line<T>(number: Int, parse: fn() -> T fails Mistake) -> T {
  parse() catch mistake { fail BadLine { number, message: mistake.message } }
}

pub fn Setup.new() -> Setup { Setup { memory: [0; memory_size] } }

pub fn Setup.task_id(self, name: Str) -> TaskId {
  @ids.get(name) else refuse("there's no task named '{name}'")
}

pub fn Setup.add_text(edit self, line: Line) {
  ([_, word, place], some(bytes)) =
    (line.words[..], line.quoted) else refuse(`expected text NAME ADDRESS "STRING"`)
  name = syntax.parse_name(word)
  if @texts.has(name) { refuse("there's already a text named '{name}'") }
  address = syntax.parse_value(place, @texts)
  if bytes.size > memory_size - Int(address) { refuse("the text runs off the end of memory") }

  @memory[address..address + bytes.size].copy_from(bytes)
  @texts[name] = Block { address, size: u16(bytes.size) }
}

// `body` is the lines after `task NAME`, including its `end`, which may have a label.
pub fn Setup.add_task(edit self, header: NumberedLine, body: [NumberedLine]) {
  name = on_line(header.number, () => @new_task_name(header.line))
  labels = find_labels(body)
  var program = List<Instruction>()
  for NumberedLine { number, line } in body {
    words = instruction_words(line)
    on_line(number, () => {
      if line.quoted is not none { refuse(syntax.stray_string) }
      if not words.is_empty() { program.push(parse_instruction(words, @texts, labels)) }
    })
  }

  @ids[name] = @tasks.size
  @tasks.push(TaskSource { name, program, labels })
}

fn Setup.new_task_name(self, header: Line) -> Text {
  ([_, word], none) = (header.words[..], header.quoted) else refuse("expected task NAME")
  if @ids.has(word) { refuse("there's already a task named '{word}'") }
  syntax.parse_name(word)
}

fn label_in(words: [Str]) -> Str? { (try words.first()).strip_suffix(":") }

fn without_label(words: [Str]) -> [Str] {
  if label_in(words) is none { words } else { words[1..] }
}

pub fn is_end(line: Line) -> Bool { without_label(line.words) == ["end"] and line.quoted is none }

// There are none if the line is only a label, or is the task's end.
fn instruction_words(line: Line) -> [Str] {
  if is_end(line) { [] } else { without_label(line.words) }
}

// This first pass lets an instruction name a label below it. It also checks the program's size.
fn find_labels(body: [NumberedLine]) -> Labels {
  var labels: Labels = Map(), pc: u16 = 0
  for NumberedLine { number, line } in body {
    on_line(number, () => {
      if label_in(line.words) is some(label) {
        if labels.has(label) { refuse("this task already has a label '{label}'") }
        labels[syntax.parse_name(label)] = pc
      }

      if not instruction_words(line).is_empty() {
        if pc == max_program_size {
          refuse("a task has room for {max_program_size} instructions")
        }

        pc += 1
      }
    })
  }

  labels
}

fn parse_instruction(words: [Str], texts: Texts, labels: Labels) -> Instruction {
  match words {
    ["set", ..] => :set(syntax.parse_changes(words[1..], texts, labels))
    ["jump", target] => :set(Changes { pc: syntax.parse_target(target, labels) })
    ["loop", target] => :count_down(syntax.parse_target(target, labels))
    ["measure"] => :measure
    ["halt"] => :halt
    [word] if Service.all.first_where(service => service.mnemonic == word) is some(service) => {
      :call(service)
    }
    else => refuse(
      "expected set REGISTER=VALUE..., jump LABEL, loop LABEL, measure, "
        + "copy, print, read, sleep, halt or end"
    )
  }
}
