import ./replay

fn report_on(source: Str) -> Text { Report(replay.read_tables(source)[0]).text() }

test "every overridden entry is shown beside the one that won" {
  source = """
    T = \{
      "smth": "Smith", "smth": "Smith",
      "carter": "Carrier",
      "carter": "Cartwright",
      "carter": "Carman",
    }
    """

  expect report_on(source) == """
    T: 2 keys

    Overridden entries (3)
      "carter": "Carman" (line 5) overrides "Carrier" (line 3)
      "carter": "Carman" (line 5) overrides "Cartwright" (line 4)
      "smth": "Smith" (line 2) repeats line 2

    """
}
