fn entry(number: Int, key: Str, value: Str) -> Entry {
  Entry { number, key, value: :plain(value), line: 1 }
}

test "the last entry for a key wins, and the others are kept in order" {
  var dictionary = Dictionary()
  for number, value in ["first", "second", "first"] { dictionary.put(entry(number, "a", value)) }
  dictionary.put(entry(3, "b", "other"))

  expect dictionary.histories["a"].winner() == entry(2, "a", "first")
  expect dictionary.histories["a"].losers() == [entry(0, "a", "first"), entry(1, "a", "second")]
  expect dictionary.histories["b"].losers() == []
}
