// Text as a Python string literal.
import scan { Scanner }
import unicode

// Characters that can't be seen, such as a no-break space, are escaped, so a volunteer can tell two
// spellings apart and a terminal is safe to print them.
pub fn quoted(text: Str) -> Text {
  var literal = "\""
  for char in text.chars {
    match char {
      '"' => literal.add(`\"`)
      '\\' => literal.add(`\\`)
      '\n' => literal.add(`\n`)
      '\t' => literal.add(`\t`)
      _ if unicode.is_printable(char) => literal.push_char(char)
      _ if Int(char) <= 0xffff => literal.add("\\u{Int(char).hex(4)}")
      else => literal.add("\\U{Int(char).hex(8)}")
    }
  }

  literal + "\""
}

// Reads what `quoted` writes.
pub fn read_quoted(edit scanner: Scanner) -> Text? {
  if not scanner.eat_token("\"") { return none }
  var text = ""
  loop {
    match try scanner.next() {
      '"' => return text
      '\\' => text.push_char(try read_escape(edit scanner))
      char => text.push_char(char)
    }
  }
}

fn read_escape(edit scanner: Scanner) -> Char? {
  match try scanner.next() {
    '"' => '"'
    '\\' => '\\'
    'n' => '\n'
    't' => '\t'
    'u' => read_code_point(edit scanner, 4)
    'U' => read_code_point(edit scanner, 8)
    else => none
  }
}

fn read_code_point(edit scanner: Scanner, digits: Int) -> Char? {
  var code = 0
  for _ in 0..digits { code = code * 16 + try (try scanner.next()).to_digit(16) }
  Char.of(u32(code))
}

expect quoted("mason's \"café\"") == `"mason's \"café\""`
expect quoted("\\\n\t\r\u{a0}\u{1b}\u{e0001}") == `"\\\n\t\u000d\u00a0\u001b\U000e0001"`
