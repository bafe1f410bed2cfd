import ./replay
import ./rules { Rules }

fn report_on(source: Str) -> Text {
  table = CleanTable(replay.run(source).tables[0])
  Report(table, Audit(table.rows(), Rules {})).text()
}

test "every overridden entry is shown beside the one that won" {
  source = """
    T = \{
      "smth": "Smith", "smth": "Smith",
      "carter": "Carrier",
      "carter": "Cartwright",
      "carter": "Carman",
    }
    """

  expect report_on(source) == """
    T: 2 keys

    Overridden entries (3)
      "carter": "Carman" (line 5) overrides "Carrier" (line 3)
      "carter": "Carman" (line 5) overrides "Cartwright" (line 4)
      "smth": "Smith" (line 2) repeats line 2

    """
}

test "an entry that nothing replaced is shown with the line that removed it" {
  expect report_on("T = dict(a='1')\nT = dict(b='2')")
    == "T: 1 key\n\nOverridden entries (1)\n  \"a\": \"1\" (line 1) is removed by line 2\n"
}

test "entries that were removed before a merge each keep the line that removed them" {
  source = """
    A = dict(do='1')
    del A['do']
    B = dict(do='2')
    del B['do']
    T = A | B
    del A, B
    """

  expect report_on(source).ends_with("""
    Overridden entries (2)
      "do": "1" (line 1) is removed by line 2
      "do": "2" (line 3) is removed by line 4

    """)
}

test "a table that can't be fully replayed isn't reported as clean" {
  expect report_on("T = dict(a='1')\nfor word in words: T[word] = '2'") == """
    T: 1 key

    Lines that put this report in doubt (1)
      line 2: code that can't be replayed changes or replaces the table

    """
}

test "keys that are one spelling conflict only if their answers differ" {
  source = """
    T = \{
      "ag lab": "Labourer",
      "Ag  Lab": "Farm Hand",
      "smth": "Smith",
      "Smth\\u00a0": "Smith",
    }
    """

  expect report_on(source) == """
    T: 4 keys

    Conflicts under the case and spacing rules (1)
      "Ag  Lab": "Farm Hand" (line 3) against "ag lab": "Labourer" (line 2)

    Keys that break the case and spacing rules (1)
      "Smth\\u00a0" (line 5) would be "smth"

    """
}

test "chains and circles are followed under the rules" {
  source = """
    T = \{
      "lab": "Ag  Lab",
      "ag lab": "Labourer",
      "labourer": "Labourer",
      "carter": "Carman",
      "carman": "Carter",
      "cartr": "carter",
    }
    """

  expect report_on(source) == """
    T: 6 keys

    Circles (1)
      "carman" (line 6) -> "carter" (line 5) -> "carman"

    Corrections that lead into a circle (1)
      "cartr" (line 7) -> "carter"

    Chains (1)
      "lab" (line 2) -> "ag lab" (line 3) -> "Labourer"

    """
}

test "a word that's its own correction isn't a circle" {
  expect report_on("T = dict(smith='smith', baker='Baker')") == "T: 2 keys, no problems\n"
}

test "a conflict is only followed through a key that matches exactly" {
  expect not report_on("T = dict(a='Bb', bb='c', BB='d')").contains("Chains")
  expect report_on("T = dict(a='BB', bb='c', BB='d')").contains(`"BB" (line 1) -> "d"`)
}

test "a long chain shows its start and its end" {
  expect report_on("T = dict(a='b', b='c', c='d', d='e', e='f', f='g')")
    .contains(`"e" (line 1) -> ... -> "g"`)
}

fn omitted(source: Str) -> List<Text> {
  (omissions(replay.run(source)) else return []).lines()[1..].map(line => line.trim())
}

test "a dictionary is said to be filled from the first line that fills it" {
  expect omitted("T = \{}\nuse(T)\nT[k] = v") == ["T has no entries of plain strings"]
  expect omitted("T = \{}\nuse(T)\nT.popitem()\nT |= load()")
    == ["T is filled by code that can't be replayed (line 3)"]
  expect omitted("def add(k): T[k] = k\nT = defaultdict(str)")
    == ["T is filled by code that can't be replayed (line 1)"]
}

test "an unknown name is listed once, from its first entry of plain strings" {
  entry = each("U['a'] = '1'", "U[WORD] = WORD", "x = U[''] = ''", "U['a']: str = '1'")
  expect omitted("WORD = 'w'; U['n'] = 1\n{entry}\nU['b'] = '2'\nuse(\{'c': '3'})\nT = \{}") == [
    "T has no entries of plain strings",
    "U is given entries, but isn't a known table (line 2)",
    "the dictionary on line 4 isn't a top-level table",
  ]
}

test "nothing else makes an unknown name a dictionary" {
  code = each(
    "U[0] = '1'",
    "U['a'] = f()",
    "U.update(a='1')",
    "os.environ['a'] = '1'",
    "if strict: U['a'] = '1'",
    "def add(): U['a'] = '1'",
  )
  expect omitted(code) == []
}

test "a name that only becomes a table later is still listed" {
  expect omitted("U['a'] = '1'\nU = dict(b='2')")
    == ["U is given entries, but isn't a known table (line 1)"]
}

test "a dictionary that's named in a statement which isn't replayed is listed by its line" {
  value = each("\{k: v for k, v in rows}", "OrderedDict()", "\{'a': '1'}", "\{'a': ''}")
  code = each(
    "with open(path) as rows: T = {value}",
    "if strict: T: dict = {value}",
    "n, T = 0, {value}",
    "T = settings.table = {value}",
    "print(T := {value})",
  )
  expect omitted(code) == ["the dictionary on line 1 isn't a top-level table"]
}

test "a top-level dict(...) that can't be replayed is listed by its line" {
  code = each("from builtins import dict; T = dict(a='1')", "T = settings.table = dict(a='1')")
  expect omitted(code) == ["the dictionary on line 1 isn't a top-level table"]
}

test "a comprehension with no top-level name of its own isn't listed" {
  code = each(
    "def f(): U = \{k: v for k, v in rows}",
    "print(\{k: v for k, v in rows})",
    "settings.table = \{k: v for k, v in rows}",
    "if strict: T = \{k: v for k, v in rows}",
  )
  expect omitted("T = dict(a='1')\n{code}") == []
}

test "a deleted dictionary is listed if it could be a table, and no audited table took it in" {
  (code, names) = each(
    ("B = dict(A); del B, A", "B A"),
    ("B = dict(A); T = dict(B); del A, B", ""),
    ("T = dict(A); T = \{}; del A", ""),
    ("B = dict(b='2'); T = dict(B); B |= A; del A, B", "A"),
    ("T = dict(A); A = dict(b='2'); del A", "A"),
    ("B = dict(A); C = dict(B); B = \{}; T = dict(B, t='1'); del A, B, C", "A C"),
    ("B = dict(A); C = dict(B); B = dict(load()); T = dict(B); del A, B, C", "C"),
    ("A |= A; del A", "A"),
    ("B = A; del A", ""),
    ("B = \{k: v for k, v in rows}; del B", "B"),
    ("B = \{}; C = dict(n=0); D = 'text'; del B, C, D", ""),
  )
  expect omitted("A = dict(a='1')\n{code}")
    == names.words().map(name => "{name} is deleted (line 2)")
}

test "deletions come last, in their order, each with the line of its del" {
  expect omitted("A = dict(a='1'); B = dict(b='2')\ndel B, \\\n  A\nuse(\{'c': '3'})") == [
    "the dictionary on line 4 isn't a top-level table",
    "B is deleted (line 2)",
    "A is deleted (line 2)",
  ]
}

test "values that aren't plain strings are never said to repeat" {
  report = report_on("T = dict(a=None, b=0)\nT['a'] = None\ndel T['b']")
  expect report.ends_with("""
    Overridden entries (2)
      "a": <not a plain string> (line 2) overrides <not a plain string> (line 1)
      "b": <not a plain string> (line 1) is removed by line 3

    """)
}

test "a key without a plain string is in no conflict or circle, and breaks no rule" {
  expect report_on("T = dict(a='B', B=None, C=0, c='1')") == """
    T: 4 keys

    Lines that put this report in doubt (1)
      line 1: a key or a value isn't a plain string

    """
}

// Each of these is a line of a script in which the name page is reused.
table Line       | code: Str {
  new_page       | "page = dict(a='1')"
  other_page     | "page = dict(b='1', b2='1')"
  longer_page    | "page = dict(page, b='2')"
  rebuilt_page   | "page = dict(load())"
  default        | "page.setdefault('a', '3')"
  removal        | "page.pop('a', None)"
  clearing       | "page.clear()"
  merged_removal | "U = dict(a='4'); del U['a']; page |= U; del U"
  early_removal  | "U = dict(a='5'); del U['a']\npage = U; del U"
  rebuilt_early  | "U = dict(load(), a='6'); del U['a']\npage = U; del U"
}

test "merging a page changes nothing in its own report" (lines: List<(Line, Bool)>) {
  var source = "page = dict(a='0'); OCC = dict(page)\n"
  for (line, is_merged) in lines {
    source.add(if is_merged { "{line.code}; OCC.update(page)\n" } else { "{line.code}\n" })
  }

  expect report_on(source) == report_on(source.replace("(page)", "()"))
}
