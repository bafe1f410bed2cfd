import ./merges
import ./script { PythonReader }

fn rewrite_t(source: Str) {
  placement = Placement(PythonReader.outline(source), [["T"]])
  check(placement, [["T"]], merges.find_kept(placement, false))
}

fn breakage_in(source: Str) -> Breakage? {
  rewrite_t(source) catch Breakage(found) { return found }
  none
}

// The code comes between T's two statements, from line 2.
fn between(code: Str) -> Text { "T = dict(a='1')\n{code}\nT['b'] = '2'\n" }

test "a statement that stays can't mention a table before its last statement" {
  code = each(
    "print(T)",
    "T.get('a')",
    "T: dict",
    "U = \{**T}",
    "if x:\n  print(f'\{T}')",
    "found = (T[word] for word in words)",
    "words.sort(key=lambda word: T[word])",
    "row.fix = lambda word: T[word]",
    "def fix(word, table=T): pass",
    "class Fixer: table = T",
    "class Fixer: T = T",
    "class Fixer:\n  def size(): return len(T)\n  SIZE = size()",
  )
  expect rewrite_t(between(code)) fails :sees_unfinished(Mention { line: 2, name: "T", .. })
  rewrite_t("{between("")}{code}")
}

test "nor give its name to something else" {
  code =
    each("T = None", "import T", "from kent import OCC as T", "def T(): pass", "T = \{}; del T")
  expect rewrite_t("{code}\nT = dict(a='1')") fails :sees_unfinished(Mention { line: 1, .. })
}

test "nor mention another name that it has had" {
  rest = each("T = OLD", "T = OLD = \{}", "T = OLD\nOLD = T = \{}")
  expect rewrite_t("OLD = dict(a='1')\nprint(OLD)\n{rest}") fails :sees_unfinished(Mention {
    line: 2,
    name: "OLD",
    table_name: "T",
  })
}

test "a function's body counts only where the function, or its class, is mentioned" {
  definition = each(
    "def f(): return T",
    "async def f(): return lambda: T",
    "@cache\ndef f(): return T",
    "try: pass\nexcept E:\n  def f(): return T",
    "f = g = lambda: T",
    "f: object = \{'a': [lambda: T]}",
    "class f:\n  class Inner:\n    def get(self): return T",
    "class f: get = lambda self: T",
    "def f(): return g()\ndef g(): return f() or h()\ndef h(): return T",
    "def f():\n  global T\n  return T",
  )
  rewrite_t("{between(definition)}f()")

  use = each("f()", "alias = f", "class Sub(f): pass")
  mention = Mention { line: definition.lines().size + 2, name: "f", table_name: "T" }
  expect breakage_in(between("{definition}\n{use}\nprint(T)")) == :sees_unfinished(mention)
}

test "something else that's spelled as a table isn't a mention of it" {
  rewrite_t(
    between(
      each(
        "print('T', row.T, T=1)",
        "def f(T): return T\nf(1)",
        "sizes = [len(T) for T in rows]",
        "class Row: T = 1",
        "class Row:\n  def load(self): return T\nload()",
      )
    )
  )
}

test "a variable may be given one of the table's answers later" {
  rewrite_t("{between("word = input()\nprint(word)")}word = T[word]")
}

test "a statement can't use a name that the table has lost by the end" {
  rest = each("del OLD", "print(OLD)\nOLD = \{}", "OLD = \{**OLD}", "f()\nOLD = \{}")
  start = "def f(): return OLD\nOLD = dict(a='1')\nT = OLD\n"
  expect rewrite_t("{start}{rest}") fails :needs_former_name(Mention { line: 4, .. })
  rewrite_t("{start}OLD = \{}\nf()")
}

test "a table's statement can't share a line with one that stays" {
  (code, line) = each(
    ("W = '2'; T['b'] = W", 2),
    ("T['b'] = '2'; print(1)", 2),
    ("T.update(\n  b='2',\n); print(1)", 4),
    ("print(\n); T['b'] = '2'", 3),
    ("x = 1; \\\nT['b'] = '2'", 2),
    ("x = 1 \\\n# heading\nT['b'] = '2'", 3),
  )
  expect breakage_in("T = dict(a='1')\n{code}") == :shares_line(line)
  rewrite_t("T = dict(a='1'); T['b'] = '2';\nx = 1; y = 2")
}

test "nor can it do anything else that would be missed" {
  code = each("del T['a'], x", "del rows[0], T['a']", "T['b'] = (x := f())", "T = dict(x := f())")
  expect breakage_in("T = dict(a='1')\n{code}\nT = dict(a='2')") == :does_more(2)
}

test "nor change a dictionary that isn't being audited" {
  code = each("T['a'] = U['a'] = '2'", "del U['a'], T['a']", "T['a'] = U.pop('a')")
  expect breakage_in("U = dict(a='1')\nT = dict(U)\n{code}\nT = dict(a='2')")
    == :changes_other(3, "U")
}
