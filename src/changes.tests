fn table_of(pairs: [(Str, Str)]) -> Map<Text, Entry> {
  Map.of(
    pairs,
    ((key, value)) => (
      key,
      Entry { number: 1, key, value: :plain(value), line: 1, beside: "# {key}" },
    ),
  )
}

fn change(from: (Str, Str), to: (Str, Str)?) -> Change {
  Change {
    from: Pair { key: from.0, value: from.1 },
    to: to.map(((key, value)) => Pair { key, value }),
  }
}

fn applied(changes: [Change]) -> List<Text> {
  entries = apply(table_of([("a", "1"), ("A", "1"), ("b", "2")]), changes)
  entries.map((_, entry) => "{entry.key}={entry.value.describe().trim_chars("\"")}").sorted()
}

test "an entry can be changed, respelled, merged or removed" {
  expect applied([change(("a", "1"), ("a", "3"))]) == ["A=1", "a=3", "b=2"]
  expect applied([change(("b", "2"), ("c", "2"))]) == ["A=1", "a=1", "c=2"]
  expect applied([change(("A", "1"), ("a", "1"))]) == ["a=1", "b=2"]
  expect applied([change(("b", "2"), none)]) == ["A=1", "a=1"]
}

test "two keys can swap" {
  expect applied([change(("a", "1"), ("b", "1")), change(("b", "2"), ("a", "2"))])
    == ["A=1", "a=2", "b=1"]
}

test "an approval of something else is refused" {
  expect applied([change(each(("a", "9"), ("z", "1")), none)]) fails Refused { problem: :stale, .. }
  expect applied([change(("a", "1"), none), change(("a", "1"), ("a", "2"))]) fails Refused {
    problem: :repeated,
    ..,
  }

  expect applied([change(("a", "1"), ("b", "1"))]) fails Refused { problem: :clash, .. }
}

test "an entry that's respelled keeps its comments, and gets none from one that's merged into it" {
  entries = apply(table_of([("A", "1"), ("a ", "1")]), [
    change(("A", "1"), ("a", "1")),
    change(("a ", "1"), ("a", "1")),
  ])
  expect entries["a"].beside == "# A" and entries["a"].above == []
}
