// Text as a Python string literal.
import unicode

// Characters that can't be seen, such as a no-break space, are escaped, so a volunteer can tell two
// spellings apart and a terminal is safe to print them.
pub fn quoted(text: Str) -> Text {
  var literal = "\""
  for char in text.chars {
    match char {
      '"' => literal.add(`\"`)
      '\\' => literal.add(`\\`)
      '\n' => literal.add(`\n`)
      '\t' => literal.add(`\t`)
      _ if unicode.is_printable(char) => literal.push_char(char)
      _ if Int(char) <= 0xffff => literal.add("\\u{Int(char).hex(4)}")
      else => literal.add("\\U{Int(char).hex(8)}")
    }
  }

  literal + "\""
}

expect quoted("mason's \"café\"") == `"mason's \"café\""`
expect quoted("\\\n\t\r\u{a0}\u{1b}\u{e0001}") == `"\\\n\t\u000d\u00a0\u001b\U000e0001"`
