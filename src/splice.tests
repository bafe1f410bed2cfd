// Replaces the last of the lines that go.
fn spliced(source: [u8], going: [Int], text: Str) -> List<u8> {
  place = going.last() else panic("no line goes")
  encoding = PythonReader.outline(source).encoding
  copy_of(source, encoding, Set.of(going), Map.of_pairs([(place, copy text)]))
}

test "if no line goes, the copy is the script" (source: List<u8>) {
  expect copy_of(source, "utf-8", Set(), Map()) == source
}

test "blank lines are dropped after a line that goes, and not after a new text" {
  expect spliced("a\n\nb\n\n \t\nc\n\nd\n\n\ne", [3, 8], "new\n") == "a\n\nc\n\nnew\n\n\ne".bytes
}

test "new lines end as the script's first does, and others as they did" {
  ending = each("\n", "\r\n", "\r")
  expect spliced("a{ending}b\nc\rd\r\ne", [2], "1\n2\n")
    == "a{ending}1{ending}2{ending}c\rd\r\ne".bytes
  expect spliced("a", [1], "1\n2\n") == "1\n2\n".bytes
}

test "a form feed doesn't end a line" {
  expect spliced("#\u{c}#\u{2028}#\na\n", [2], "1\n") == "#\u{c}#\u{2028}#\n1\n".bytes
}

test "a byte order mark stays first, even if the first line goes" {
  expect spliced("\u{feff}a\nb\nc\n", [1, 3], "é\n") == "\u{feff}b\né\n".bytes
}

test "new lines have the script's encoding, with escapes for what it lacks" {
  start = concat(["# coding: latin-1\n# caf", [0xe9], "\n"])
  expect spliced(concat([start, "a\n"]), [3], "'éœ😀'\n")
    == concat([start, "'", [0xe9], `\u0153\U0001f600'`, "\n"])
  expect spliced("# coding: shift_jis\na\n", [2], "'¥'") == "# coding: shift_jis\n'\\u00a5'".bytes
}

test "the start of a copy ends with its first text" {
  expect start_of_copy("a\r\nb\n\nc\nd\ne\n", "utf-8", Set.of([2, 5]), 5, "new\n")
    == "a\r\nc\nnew\r\n".bytes
}
