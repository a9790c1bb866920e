// Reads a whole script, so that any mistake in it is found before the machine starts.
import ./assembler { BadLine, NumberedLine, Setup, on_line }
import ./commands { Command }
import ./lines { with_lf_endings }
import ./syntax { Line }
import ./transcript { escaped }

pub data Script { setup: Setup, orders: List<Order> }

// A command, with its words for the transcript.
pub data Order { words: Text, command: Command }

pub fn parse(source: [u8]) -> Script {
  bytes = with_lf_endings(source)
  lines = numbered_lines(decode(bytes))
  var setup = Setup.new(), orders = List<Order>(), at = 0
  while lines.get(at) is some(next) {
    match next.line.words[..] {
      ["text" | "task", ..] if not orders.is_empty() => {
        fail BadLine { number: next.number, message: "texts and tasks go before the first command" }
      }
      ["text", ..] => on_line(next.number, () => setup.add_text(next.line))
      ["task", ..] => {
        rest = lines[at + 1..]
        end = rest.find_where(later => assembler.is_end(later.line))
          else fail BadLine { number: next.number, message: "this task has no end" }
        setup.add_task(next, rest[..end + 1])
        at += end + 1
      }
      else => orders.push(on_line(next.number, () => parse_order(next.line, setup)))
    }

    at += 1
  }

  Script { setup, orders }
}

pub fn parse_order(line: Line, setup: Setup) -> Order {
  var words = line.words.join(" ")
  if line.quoted is some(bytes) { words.add(" \"{escaped(bytes)}\"") }
  Order { words, command: commands.parse(line, setup) }
}

// A line that isn't UTF-8 comes ahead of any other mistake.
fn decode(bytes: [u8]) -> Str {
  if bytes.utf8() is some(text) { return text }
  index = bytes.split('\n').list().find_where(line => line.utf8() is none)
    else panic("lines of UTF-8 are UTF-8 when they're joined")
  fail BadLine { number: index + 1, message: syntax.not_utf8 }
}

// Leaves out lines that are blank or only a comment.
fn numbered_lines(source: Str) -> List<NumberedLine> {
  var lines = List<NumberedLine>()
  for index, text in source.lines() {
    line = syntax.split_line(text) catch mistake {
      fail BadLine { number: index + 1, message: mistake.message }
    }

    if not line.is_blank() { lines.push(NumberedLine { number: index + 1, line }) }
  }

  lines
}
