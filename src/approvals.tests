test "only the lines that say yes are approvals" {
  text = """
    \u{feff}# Checked by Ann
    no  T "a": "1" => ?

      Yes\tT "b":"#2"=>remove  # a blot
    """

  removal = Change { from: Pair { key: "b", value: "#2" }, to: none }
  expect parse(text.replace("\n", each("\n", "\r\n", "\r")))
    == [Approval { table_name: "T", change: removal }]
}

test "any change reads back as it's written" (change: Change) {
  expect parse("yes MÉTIERS {change.text()}") == [Approval { table_name: "MÉTIERS", change }]
}

test "a line that isn't clear is refused" {
  line = each(
    `yse T "a": "1" => remove`,
    `yes "a": "1" => remove`,
    `yes T "a" => remove`,
    `yes T "a": "1" remove`,
    `yes T "a": "1" => ?`,
    `yes T "a": "1" => removed`,
    `yes T "a": "1" => "a": "2`,
    `yes T "a": "\q" => remove`,
    `yes T "a": "\ud800" => remove`,
    `yes T "a": "\u12`,
  )
  expect parse("\n{line}") fails BadLine { line: 2, .. }
}
