import ./script { PythonReader }

// Returns the lines that go if T is rewritten, and the one that T is written at.
fn placed(source: Str) -> (List<Int>, Int) {
  placement = Placement(PythonReader.outline(source), [["T"]])
  (placement.lines_that_go().keys().sorted(), placement.line_for(0))
}

test "each statement that names or changes a table goes" {
  statement = each(
    "T['b'] = '2'",
    "T |= dict(b='2')",
    "T |= []",
    "T.update(b='2')",
    "T.setdefault('a', '2')",
    "T.pop('a')",
    "del T['a']",
    "T.clear()",
    "ALIAS = T",
    "T: dict = \{}",
  )
  expect placed("T = dict(a='1')\nprint(1)\n{statement}\nprint(2)") == ([1, 3], 3)
}

test "a statement that only reads a table, or isn't replayed, stays" {
  statement =
    each("U = T.copy()", "T.get('a')", "T: dict", "use(T)", "T.popitem()", "if x: T.clear()")
  expect placed("T = dict(a='1')\n{statement}") == ([1], 1)
}

test "the statements of a dictionary that the table replaced go too" {
  expect placed("T = dict(load())\nT[f()] = 'x'\nU = \{}\nT = U\nT = U = dict(a='1')")
    == ([1, 2, 3, 4, 5], 5)
}

test "a dictionary that has another name, or was deleted, wasn't replaced" {
  expect placed("T = OLD = dict(a='1')\nT = dict(a='2')") == ([2], 2)
  expect placed("T = dict(a='1')\ndel T\nT = dict(a='2')") == ([3], 3)
}

test "a statement's headings and continuations go with it, and no other comments" {
  source = """
    #!/usr/bin/env python3
    # about the script

    # above
    T = \{}
    x = 1  # beside other code,
           # and continued
    # heading

    T["a"] = "1"  # beside,
                  # and continued
    # about what follows
    print(x)
    """

  expect placed(source) == ([4, 5, 8, 10, 11], 11)
}

test "so do the lines that a backslash joins to it" {
  expect placed("x = 1\n\\\nT = dict(a='1') \\\n;\ny = 2") == ([2, 3, 4], 4)
}
