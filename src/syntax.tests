fn mistake_in(attempt: fn() fails Mistake) -> Text {
  attempt() catch mistake { return mistake.message }
  "no mistake"
}

fn changes_in(text: Str) -> Changes {
  texts = Map.of_pairs([(Text("hello"), Block { address: 0x100, size: 5 })])
  parse_changes(split_line(text).words, texts, Map.of_pairs([(Text("again"), u16(3))]))
}

test "a semicolon starts a comment, except in a string" {
  expect split_line("  run\t5 ; \"five").words == ["run", "5"]
  expect split_line("run;").quoted is none
  expect split_line(`text a 0 "x; \"\\\n\xfF" ; y`).quoted == concat(["x; \"\\\n", [u8(0xff)]])
}

test "a damaged string is refused" {
  expect mistake_in(() => { _ = split_line(`"abc`) }) == "the string has no closing quote"
  expect mistake_in(() => { _ = split_line(`"a" b`) }) == "only a comment may follow a string"
  escape = each(`"\q"`, `"\x4"`, `"\xgg"`, `"\`)
  expect mistake_in(() => { _ = split_line(escape) }).starts_with("a string's escapes")
}

test "values are numbers, texts, sizes and sums" {
  expect changes_in("src=hello+2 cnt=#hello dst=0xFFff acc=010 pc=again")
    == Changes { src: 0x102, cnt: 5, dst: 0xffff, acc: 10, pc: 3 }
  expect changes_in("pc=7") == Changes { pc: 7 }
}

test "a bad change says what's wrong" {
  for (text, message) in [
    ("", "expected REGISTER=VALUE"),
    ("cnt", "expected REGISTER=VALUE, and not 'cnt'"),
    ("cnt=", "a value is missing"),
    ("cnt=-1", "'-1' isn't a number that's in range"),
    ("cnt=65536", "'65536' doesn't fit in 16 bits"),
    ("pc=65536", "'65536' doesn't fit in 16 bits"),
    ("src=hello+0xff00", "'hello+0xff00' doesn't fit in 16 bits"),
    ("src=1+0x7fffffffffffffff", "'1+0x7fffffffffffffff' doesn't fit in 16 bits"),
    ("src=again", "there's no text named 'again'"),
    ("pc=hello", "this task has no label 'hello'"),
    ("cnt=1 cnt=1", "cnt is set twice"),
    ("sp=1", "'sp' isn't a register: they are pc, src, dst, cnt and acc"),
  ] {
    expect mistake_in(() => { _ = changes_in(text) }) == message
  }
}
