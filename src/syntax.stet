// The pieces that tasks and the operator's commands share: lines, numbers, names and `reg=value`.
import ./machine { Changes }

// Something wrong with a line. The message is for the person who wrote it.
pub data Mistake { message: Text }

pub fn refuse(message: Str) -> never { fail Mistake { message } }

// A line without its comment. It may end with one quoted string.
pub data Line { words: List<Str>, quoted: List<u8>? }

pub const not_utf8 = "the line isn't UTF-8"
pub const stray_string = "only a text may have a string, apart from the command type"

pub fn Line.is_blank(self) -> Bool { @words.is_empty() and @quoted is none }

const end_of_words = ascii_set(";\"")

pub fn split_line(text: Str) -> Line {
  end = text.find_in(end_of_words) else text.size
  words = text[..end].words().list()
  if text.get(end) != '"' { return Line { words, quoted: none } }

  Line { words, quoted: unquote(text.bytes[end + 1..]) }
}

// Reads from just after the opening quote to the end of the line.
fn unquote(text: [u8]) -> List<u8> {
  var bytes = List<u8>(), rest = text
  loop {
    (byte, size) = match rest {
      [] => refuse("the string has no closing quote")
      ['"', ..] => break
      ['\\', 'n', ..] => (u8('\n'), 2)
      ['\\', '"' | '\\', ..] => (rest[1], 2)
      ['\\', 'x', _, _, ..] if rest[2..4].parse_digits(16) is some(code) => (u8(code), 4)
      ['\\', ..] => refuse(`a string's escapes are \n, \", \\ and \xHH`)
      [plain, ..] => (plain, 1)
    }

    bytes.push(byte)
    rest = rest[size..]
  }

  after = rest[1..].trim()
  if not after.is_empty() and after[0] != ';' { refuse("only a comment may follow a string") }
  bytes
}

const name_characters = ascii_set_where(c => c is 'a'..='z' | 'A'..='Z' | '0'..='9' | '_')

pub fn parse_name(word: Str) -> Text {
  if word.is_empty() or word[0].is_digit() or word.skip(0, name_characters) < word.size {
    refuse("'{word}' isn't a name: use letters, digits and _, and don't start with a digit")
  }

  word
}

pub fn parse_number(word: Str) -> Int {
  number = if word.strip_prefix("0x") is some(digits) {
    digits.parse_digits(16)
  } else {
    word.parse_digits(10)
  }

  number else refuse("'{word}' isn't a number that's in range")
}

pub data Block { address: u16, size: u16 }
pub type Texts = Map<Text, Block>
pub type Labels = Map<Text, u16>

// Reads a number, a text's address, or `#text` for its size, or a sum of those.
pub fn parse_value(word: Str, texts: Texts) -> u16 {
  var total: u16 = 0
  for term in word.split('+') {
    value = parse_term(term, texts)
    if value > u16.max_value() - total { refuse("'{word}' doesn't fit in 16 bits") }
    total += u16(value)
  }

  total
}

fn parse_term(term: Str, texts: Texts) -> Int {
  first = term.get(0) else refuse("a value is missing")
  if first.is_digit() or first == '-' { return parse_number(term) }

  name = term.trim_prefix("#")
  block = texts.get(name) else refuse("there's no text named '{name}'")
  if first == '#' { block.size } else { block.address }
}

// Reads a label, or the number of an instruction.
pub fn parse_target(word: Str, labels: Labels) -> u16 {
  if word.get(0) is some('0'..='9') {
    u16.of(parse_number(word)) else refuse("'{word}' doesn't fit in 16 bits")
  } else {
    labels.get(word) else refuse("this task has no label '{word}'")
  }
}

// Reads words such as `src=greeting+2` and `pc=again`.
pub fn parse_changes(words: [Str], texts: Texts, labels: Labels) -> Changes {
  if words.is_empty() { refuse("expected REGISTER=VALUE") }

  var changes = Changes {}
  for word in words {
    (name, some(value)) = word.cut('=') else refuse("expected REGISTER=VALUE, and not '{word}'")
    earlier = match name {
      "pc" => replace(edit changes.pc, parse_target(value, labels))
      "src" => replace(edit changes.src, parse_value(value, texts))
      "dst" => replace(edit changes.dst, parse_value(value, texts))
      "cnt" => replace(edit changes.cnt, parse_value(value, texts))
      "acc" => replace(edit changes.acc, parse_value(value, texts))
      else => refuse("'{name}' isn't a register: they are pc, src, dst, cnt and acc")
    }

    if earlier is not none { refuse("{name} is set twice") }
  }

  changes
}
