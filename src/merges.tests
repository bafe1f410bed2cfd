import ./script { PythonReader }

// Returns the names of T's kept merges. A and B aren't audited.
fn kept(code: Str, trusts: Bool = false) -> Text {
  outline = PythonReader.outline("A = dict(a='1')\nB = dict(b='2')\n{code}")
  find_kept(Placement(outline, [["T"]]), trusts)[0].map(merge => merge.name).join(" ")
}

test "each way of taking in a dictionary by name is kept" {
  code = each(
    "T = \{**B, 'k': 'v', **A}",
    "T = B | A",
    "T = dict(B, **A)",
    "T = B.copy().copy(); T |= A",
    "T = \{}; T.update(B); T.update(**A)",
    "T = dict(\{**B.copy()} | dict(A))",
  )
  expect kept(code) == "B A"
}

test "a merge keeps the name that it used, and has a line each time" {
  expect kept("C = A\nT = \{**C, **B, **A, **B}") == "C B A B"
}

test "a table's own earlier state is no merge, and passes its merges on" {
  code = each("T = \{**T}", "T |= T", "T.update(T)", "T = T | T", "U = T; T = U = dict(U)")
  expect kept("T = dict(A)\n{code}\nT |= B") == "A B"
  expect kept("T = dict(A)\nT = B | T") == "A B"
}

test "a merge isn't kept if its source changes afterwards, or loses that name" {
  later = each(
    "A['a'] = '2'",
    "A.setdefault('a', '2')",
    "A |= B",
    "del A['a']",
    "A.clear()",
    "A.popitem()",
    "A[f()] = '2'",
    "A = dict(A)",
    "A = None",
    "del A",
    "C = A; del A; A = C",
  )
  expect kept("T = A | B\n{later}", trusts: true) == "B"
}

test "it's kept if the source only changed before, or is only read" {
  expect kept("A['a'] = '2'\nT = dict(A)\nprint(A.get('a'))\nC = A = A") == "A"
}

test "a source that's handed to other code is only unchanged on trust" {
  expect kept("T = dict(A)\nuse(A)") == ""
  expect kept("T = dict(A)\nuse(A)", trusts: true) == "A"
}

test "a merge that was wiped out isn't kept" {
  expect kept("T = dict(A)\n{each("T.clear()", "T = \{}")}\nT |= B") == "B"
  expect kept("T = dict(A)\nC = dict(T)\nT = dict(C)") == "C"
}

test "another dictionary's merges aren't the table's" {
  expect kept("C = dict(A)\nT = dict(C)") == "C"
  expect kept("C = dict(A)\nT = dict(C)\ndel C") == ""
}
