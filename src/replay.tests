import sim
import tasks
import ./dictionary { Entry }
import ./script { NotPython }

// Returns a line for each table, with each key's winner and then its losers, as in "T: a=2<1".
// A value that isn't a plain string is a ?. Its doubts come last, with their lines.
fn replayed(source: Str) -> Text { run(source).tables.map(summary).join("\n") }

fn summary(found: Table) -> Text {
  var line = "{found.names.join("=")}:"
  for key, history in found.dictionary.histories {
    line.add(" {key}={history.winner().map(value_of) else "gone"}")
    for loser in history.losers() { line.add("<{value_of(loser)}") }
  }

  for doubt in found.doubts { line.add(" {doubt.reason.name}@{doubt.line}") }
  line
}

fn value_of(entry: Entry) -> Text {
  if entry.value is :plain(text) { text } else { "?" }
}

test "a repeated key replaces the earlier one, however it's quoted" {
  expect replayed(`T = {"a": "1", 'b': "2", "\x61": "3", r"a": "4" "5"}`) == "T: a=45<1<3 b=2"
}

test "a script's own encoding is used" {
  source = concat(["# coding: latin-1\nT = \{'caf", [0xe9], "': 'x'}"])
  expect run(source).tables[0].dictionary.histories.has("café")
}

test "a script that Python would refuse is refused" {
  source = each("T = \{", "T = dict(a='1', a='2')", "\u{0}", "# coding: nope", "(".repeat(9999))
  expect run(source) fails NotPython { .. }
  expect run([0xff]) fails NotPython { .. }
  expect run(concat(["\n\nT = 1  # caf", [0xe9]])) fails NotPython { .. }
}

test "merges can be nested as deeply as Python allows" {
  (opening, closing) = each(("dict(A | ", ")"), ("dict(A | ", ").copy()"), ("\{**A | ", "}.copy()"))
  expect replayed("A = dict(a='1')\nT = {opening.repeat(200)}A{closing.repeat(200)}")
    == "A: a=1\nT: a=1"
  expect replayed("T = dict(a='1'){".copy()".repeat(1000)}{" | \{}".repeat(500)}") == "T: a=1"
}

test "each way of merging lets the later table win" {
  merge = each(
    "T = \{**A, **B}",
    "T = A | B",
    "T = dict(A, **B)",
    "T: dict[str, str] = dict(A); T |= B",
    "T = A.copy(); T.update(B)",
  )
  expect replayed("A = dict(a='1', b='2')\nB = dict(a='3')\n{merge}")
    == "A: a=1 b=2\nB: a=3\nT: a=3<1 b=2"
}

test "each way of updating one key overrides it" {
  update = each(
    "T['a'] = '2'",
    "T.update(a='2')",
    "T.update([('a', '2')])",
    "T |= dict.fromkeys(['a'], '2')",
    "KEY = 'a'; VALUE = '2'; T[KEY] = VALUE",
  )
  expect replayed("T = dict(a='1')\n{update}") == "T: a=2<1"
}

test "setdefault lets the earlier entry win" {
  expect replayed("T = dict(a='1'); T.setdefault('a', '2'); T.setdefault('b', '3')")
    == "T: a=1<2 b=3"
}

test "an alias shares later updates, and a copy doesn't" {
  expect replayed("A = dict(a='1'); B = A; C = A.copy(); B['a'] = '2'") == "A=B: a=2<1\nC: a=1"
}

test "an entry that's merged in twice doesn't override itself" {
  expect replayed("A = dict(a='1'); T = A | A; T |= T") == "A: a=1\nT: a=1"
}

test "update's arguments are worked out before it changes anything" {
  expect replayed("T = dict(a='1'); T.update(dict(a='2'), **T)") == "T: a=1<2"
}

test "a removed entry is remembered" {
  removal = each("del T['a']", "T.pop('a')", "T.pop('a', None); T.pop('z', None)")
  expect replayed("T = dict(a='1', b='2')\n{removal}") == "T: a=gone<1 b=2"
  expect replayed("T = dict(a='1'); T.clear(); T.setdefault('a', '2')") == "T: a=2<1"
}

test "a key that was removed from one table isn't removed from another by a merge" {
  expect replayed("A = dict(a='1'); del A['a']; T = dict(a='2') | A; del A") == "T: a=2<1"
}

test "a second table with the same name overrides the whole of the first" {
  expect replayed("T = dict(a='1', b='2'); T = dict(a='3')") == "T: a=3<1 b=gone<2"
  expect replayed("T = dict(a='1'); T = T | dict(b='2'); T = T") == "T: a=1 b=2"
  expect replayed("T = OLD = dict(a='1'); T = dict(a='2')") == "T: a=2\nOLD: a=1"
}

test "if the reader used a dictionary after it was replaced, the run would stop" {
  replaced = Step { dictionary: 1, action: :supersede(0, 1) }
  (later, named): (List<Step>, Size) = each(
    ([], 0),
    ([Step { dictionary: 0, action: :clear(2) }], 1),
    ([Step { dictionary: 1, action: :merge(0, none) }], 1),
    ([replaced], 1),
  )
  script = Script {
    dictionary_count: 2,
    steps: [replaced] + later,
    bindings: [Binding { names: ["T"], dictionary: named }],
    unknown_names: [],
    unread_lines: [],
  }

  sim.allow_panics(1)
  expect tasks.isolated(() => outcome_of(script).tables.size) fails tasks.StopReport { .. }
}

test "a key that only another dictionary lost carries on in a rebuilt table" {
  second = each(
    "A = dict(a='2'); del A['a']; U = A | load(); del A",
    "U = dict(a='2'); U = \{}; U |= load()",
    "U = dict(a='2'); U.clear(); U = dict(load())",
  )
  expect replayed("T = dict(a='1')\n{second}\nT = U") == "T=U: a=1<2 unknown_source@2"
}

test "removing a key that wasn't known to be there doesn't stop it from carrying on" {
  removal = each("del U['a']", "U.pop('a')", "U.clear()")
  expect replayed("T = dict(a='1')\nU = dict(load()); {removal}; T = U")
    == "T=U: a=1 unknown_source@2"
}

test "a key that was removed before a table is rebuilt stays removed by that line" {
  found = run("T = dict(a='1')\ndel T['a']\nT = dict(load())").tables[0]
  expect found.dictionary.histories["a"].fate == :removed(2)
}

test "nothing carries on for another doubt, for a later one, or if the table has another name" {
  (second, expected) = each(
    ("T = \{1: 'x'}", "T: a=gone<1 not_text@2"),
    ("U = \{}; use(U); T = U", "T=U: a=gone<1 exposed@2"),
    ("T = \{}; T |= load()", "T: a=gone<1 unknown_source@2"),
    ("def add(): T['b'] = '2'\nT = \{}", "T: a=gone<1 changed@2"),
    ("OLD = T; T = dict(load())", "T: unknown_source@2\nOLD: a=1"),
  )
  expect replayed("T = dict(a='1')\n{second}") == expected
}

test "a key that isn't plain text is a doubt" {
  code = each("T[1] = 'x'", `T['\ud800'] = 'x'`, "del T[k]")
  expect replayed("T = dict(a='1')\n{code}") == "T: a=1 not_text@2"
}

test "a value that isn't plain text is a doubt, and an entry like any other" {
  code = each("T['b'] = f()", "T.update(b=None)", `T['b'] = '\ud800'`)
  expect replayed("T = dict(a='1')\n{code}") == "T: a=1 b=? not_text@2"
  expect replayed("T = dict(b='1')\n{code}") == "T: b=?<1 not_text@2"
  expect replayed("T = \{}\n{code}\ndel T['b']") == "T: b=gone<? not_text@2"
}

test "setdefault and fromkeys give None if they have no value" {
  expect replayed("T = dict(a='1')\nT |= dict.fromkeys(['a'])") == "T: a=?<1 not_text@2"
  expect replayed("T = \{}\nT.setdefault('a')\nT.setdefault('a', '1')") == "T: a=?<1 not_text@2"
}

test "entries from an unknown source are a doubt, which a merge passes on" {
  code =
    each("A |= load()", "A.update(**rest)", "A.update(*rest)", "A |= dict.fromkeys(words, 'x')")
  expect replayed("A = dict(a='1')\n{code}\nT = A.copy(); del A") == "T: a=1 unknown_source@2"
}

test "a list with unknown items is an unknown source, and its known ones are replayed" {
  second = each("dict.fromkeys([*T, 'b'], '3')", "dict([*T.items(), ('b', '3')])")
  expect replayed("T = dict(a='1', b='2')\nT = {second}") == "T: b=3<2 a=1 unknown_source@2"
}

test "a comprehension, an OrderedDict or a defaultdict starts with unknown entries" {
  start = each(
    "\{k: v for k, v in rows}",
    "OrderedDict(b='0')",
    "collections.OrderedDict()",
    "defaultdict(str)",
    "collections.defaultdict(['b'], '0')",
  )
  expect replayed("T = {start}\nT['a'] = '1'; T.update(a='2')") == "T: a=2<1 unknown_source@1"
  expect replayed("T = dict(a='1')\nT = {start}") == "T: a=1 unknown_source@2"
}

test "a change in code that isn't replayed is a doubt" {
  code = each(
    "for word in words: T[word] = 'x'",
    "if strict: del T['a']",
    "if strict: T |= more",
    "x = T.pop('a')",
    "T.popitem()",
    "T = load()",
    "T = 'text'",
    "T, other = pair",
    "from more import T",
    "class T: pass",
    "print(T := 1)",
    "def reset(): global T; T = \{}",
    "def f(T=T.clear()): pass",
    "size: T.clear()",
    "size: T.clear() = 0",
  )
  expect replayed("T = dict(a='1')\n{code}") == "T: a=1 changed@2"
}

test "a function can change a table that's made after it" {
  code = each("def add(): T['b'] = '2'", "add = lambda: T.clear()", "g = (T.pop(k) for k in 'a')")
  expect replayed("{code}\nT = dict(a='1')") == "T: a=1 changed@1"
}

test "a loop changes only the items of a written-out list, and only by its one variable" {
  (code, doubts) = each(
    ("for vars in [T]: vars.clear()", " changed@2"),
    ("for t in [T]: t = \{}; t.clear()", " changed@2"),
    ("for n, t in [(1, T)]: t.clear()", " exposed@2"),
    ("for t in reversed([T]): t.clear()", " exposed@2"),
    ("for t in [[T]]: t.clear()", " exposed@2"),
    ("for t in [T]: other.clear()", " exposed@2"),
    ("for t in [T]: pass\nelse: t.clear()", " exposed@2"),
    ("for t in [*T, T.copy()]: t.clear()", ""),
    ("def fix(T):\n  for t in [T]: t.clear()", ""),
  )
  expect replayed("T = dict(a='1')\n{code}") == "T: a=1{doubts}"
}

test "loops over a table can be nested as deeply as Python allows" {
  var source = "T = dict(a='1')\n", variable = "T"
  for depth in 0..99 {
    source.add(" ".repeat(depth))
    if depth % 20 == 19 {
      source.add("def inner():\n")
    } else {
      source.add("for t{depth} in [{variable}]:\n")
      variable = "t{depth}"
    }
  }

  (method, doubt) = each(("clear", "changed@2"), ("copy", "exposed@2"))
  expect replayed("{source}{" ".repeat(99)}{variable}.{method}()") == "T: a=1 {doubt}"
}

test "a table that other code gets hold of is exposed" {
  code = each(
    "column.map(T)",
    "tables = [T]",
    "def get(): return T",
    "exec(code)",
    "from more import *",
    "len = steal; len(T)",
    "largest = max(T, other, key=len)",
    "min(other, T, key=len)['b'] = '2'",
    "setattr(sys.modules[__name__], name, value)",
    "sys.modules['__main__'].T.clear()",
    "import __main__ as me",
    "from __main__ import T as U",
    "fix.__globals__['T'].clear()",
    "inspect.currentframe().f_globals.clear()",
  )
  expect replayed("T = dict(a='1')\n{code}") == "T: a=1 exposed@2"
}

test "a table that can be reached indirectly is exposed" {
  code = each(
    "g = locals; g()['T'].clear()",
    "import builtins; builtins.exec(code)",
    "sys._getframe().f_locals['T'].clear()",
    "sys.modules.get(__name__).T.clear()",
    "importlib.import_module(__name__).T.clear()",
    "T.get.__self__.clear()",
    "assert is_ready, T",
    "fixer[T]",
    "use(T).size: int",
  )
  expect replayed("T = dict(a='1')\n{code}") == "T: a=1 exposed@2"
}

test "reaching another module's or object's names casts no doubt" {
  code = each(
    "print(vars(options))",
    "vars = modules = ['age', 'sex']; use(vars, modules)",
    "def select(vars): return vars",
    "is_hosted = 'google.colab' in sys.modules",
    "from importlib import import_module; import_module('csv')",
    "from builtins import str",
    "frame.eval('age + 1')",
  )
  expect replayed("T = dict(a='1')\n{code}") == "T: a=1"
}

test "reading a table, or a local of the same name, casts no doubt" {
  code = each(
    "def fix(word): global T; return T[word] if word in T else T.get(word.lower())",
    "for key in sorted(T): print(len(T), f'\{T}', \{**T}, T | more, *T)",
    "def build(): T = \{}; T['b'] = '2'",
    "def add(T): T['b'] = '2'",
    "[T.clear() for T in others]",
    "T: dict",
    "longest = max(T, key=len)",
    "sys.modules['csv'].reader(file)",
  )
  expect replayed("T = dict(a='1')\n{code}") == "T: a=1"
}

test "a class's own names aren't the script's" {
  member = each("T = 3", "V = 3", "def dict(self): pass", "def print(self): pass")
  expect replayed("V = '1'; T = \{}\nclass Column:\n  {member}\nT |= dict(a=V); print(T)")
    == "T: a=1"
}

test "a name is looked up where Python would look" {
  (code, doubt) = each(
    ("def fix(print): print(T)", "exposed@2"),
    ("def fix(): (T): dict; T.clear()", "changed@2"),
    ("def fix(T):\n  class C: T = None if T.clear() else 0", "changed@3"),
    ("class C: T |= more", "changed@2"),
    ("class C: global T; T = 3", "changed@2"),
  )
  expect replayed("T = dict(a='1')\n{code}") == "T: a=1 {doubt}"
}

test "a function's use of a builtin is judged by what the script later does with that name" {
  (code, doubt) = each(
    ("def size(): return len(T)", ""),
    ("def size(): return len(T)\nlen = steal", " exposed@2"),
    ("def pick(): return vars", " exposed@2"),
    ("def pick(): return vars\nvars = ['age']", ""),
    ("def pick(): return locals\nlocals = ['Kent']", ""),
  )
  expect replayed("T = dict(a='1')\n{code}") == "T: a=1{doubt}"
}

test "a name whose string may have changed isn't used" {
  code = each("if old: V = '2'", "def f(): global V; V = '2'", "V += '2'", "from more import *")
  expect replayed("V = '1'\n{code}\nT = dict(a=V)") == "T: a=? not_text@3"
}

test "a script's own dict isn't taken for Python's" {
  expect replayed("from mine import dict; T = dict(b='2')") == ""
}

test "dict is Python's until the script gives that name to something else" {
  code = each("for dict in tables: pass", "import dict", "dict = 'text'")
  expect replayed("T = dict(a='1')\n{code}\nU = dict(b='2')") == "T: a=1"
  expect replayed("dict = dict(a='1')\nU = dict(b='2')") == "dict: a=1 exposed@2"
  expect replayed("T = dict(a='1')\ndef hide(): global dict; dict = 0") == ""
}

test "any dictionary can be copied, with or without a name" {
  original = each("dict(a='1')", "\{'a': '1'}", "(\{} | dict(a='1'))", "dict(a='1').copy()")
  expect replayed("T = {original}.copy()") == "T: a=1"
}

test "keywords of dict are listed just as the same entries in braces are" {
  place = each(
    "U = VALUE",
    "T.update(VALUE)",
    "T['k'] = VALUE",
    "if essex: U = VALUE",
    "if essex: U = T | VALUE",
    "n, U = 0, VALUE",
    "U = settings.table = VALUE",
    "def parish(): return VALUE",
    "class Parish: U = VALUE",
    "use([VALUE], mode='r')",
    "from mine import dict\nif essex: U = VALUE",
  )
  (keywords, entries) = each(
    ("", ""),
    ("a='1'", "'a': '1'"),
    ("a=''", "'a': ''"),
    ("a=3", "'a': 3"),
    ("a=WORD", "'a': WORD"),
    ("a=unknown", "'a': unknown"),
    ("\na=3,\nb='1'", "\n'a': 3,\n'b': '1'"),
    ("T, a='1'", "**T, 'a': '1'"),
    ("**T", "**T"),
    ("**WORD", "**WORD"),
    ("a=\ndict(b='1')", "'a':\n\{'b': '1'}"),
  )
  source = "WORD = '1'; T = dict(t='1')\n{place}"
  expect run(source.replace("VALUE", "dict({keywords})")).unread_lines
    == run(source.replace("VALUE", "\{{entries}}")).unread_lines
}

// Returns a line with the last table's own comments, and then one for each key.
fn comments_in(source: Str) -> List<Text> {
  found = run(source).tables.last() else panic("no table")
  [found.comments.map(each => each.text).join(" ")]
    + found.dictionary.histories.filter_map((key, history) => {
      winner = try history.winner()
      "{winner.above.join(" ")}|{key}|{winner.beside else ""}"
    })
}

test "a comment belongs to the entries below it or beside it, or else to the table" {
  source = """
    #!/usr/bin/python3
    # heading
    T = \{  # opening
      # one

      # two
      "a": "# not a comment",  # three
      "b": "2", "c": "3",  # both
      "d":  # key
        "4",  # value
      "e": (
        "5"
      ),  # wrapped
      # last
    }  # closing
    # parted

    # above
    T["f"] = "6"  # beside
    T.update(
      # group
      dict.fromkeys([
        "g",  # own
        "h",
      ], "7")
    )
    """

  expect comments_in(source.replace("\n", each("\n", "\r\n", "\r"))) == [
    "# heading # opening # last # closing # parted",
    "# one # two|a|# three",
    "|b|# both",
    "|c|# both",
    "# key|d|# value",
    "|e|# wrapped",
    "# above|f|# beside",
    "# group|g|# own",
    "# group|h|",
  ]
}

test "an entry's lines include its own parentheses, and no others" {
  source = """
    T = \{
      "é": ("1"
        # inside
      ),  # wrapped
      # above
      (  # opening
        "b"
      ): "2",
      **dict(
        c="3"
      ),  # group
      "d": ((
        "4"
      )
      )  # last
    }  # closing
    """

  expect comments_in(source)
    == ["# group # closing", "# inside|é|# wrapped", "# above|b|# opening", "|c|", "|d|# last"]
}

test "a comment after fromkeys' wrapped value belongs to its entries" {
  expect comments_in("T = dict.fromkeys(['a'], (\n  '1'\n))  # why") == ["", "|a|# why"]
}

test "however an entry is written, it has the comments in its own parentheses, and no others" {
  (opening, entry, closing) = each(
    ("T |= \{", "KEY: VALUE", "}"),
    ("T.update((", "(KEY, VALUE),", "))"),
    ("T.update((", "[KEY, VALUE],", "))"),
    ("T.update(", "dict.fromkeys([KEY], VALUE", "))"),
    ("T.update(", "dict.fromkeys((KEY,), VALUE", "))"),
  )
  depth = each(1, 2)
  wrapped = "{"(".repeat(depth)}  # 1\n('é')  # 2\n{")".repeat(depth)}"
  (key, value): (Text, Text) = each((wrapped, "'é'"), ("'é'", wrapped))
  written = entry.replace("KEY", key).replace("VALUE", value)

  expect comments_in("T = \{}\n{opening}  # opening\n{written}  # 3\n{closing}  # closing")
    == ["# opening # closing", "# 1 # 2|é|# 3"]
}

test "wherever lines break, a comment beside spellings is just theirs" (breaks: [Bool; 12]) {
  // A line may break at each ~, and every line gets a comment. The keys are k1, k2 and k3.
  template = each(
    "T = dict.fromkeys(~[~'k1',~'k2',~'k3'~],~(~'v'~)~)",
    "T = \{~'k1':~'v',~**dict.fromkeys(~(~'k2',~),~'v'~),~'k3':~'v'~}",
    "T = \{~(~'k1'~):~'v',~'k2':~(~'v'~),~'k3':~'v'~}",
    "T = dict(~[(~'k1',~'v'~),~(~'k2',~'v'~)],~k3=~'v'~)",
    "T = \{}; T[~'k1'~] = T[~'k2'~] = (~'v'~); T.setdefault(~'k3',~'v'~)",
  )
  var code = ""
  for at, part in template.split('~').list() {
    code.add(if breaks.get(at) == true { "{part}\n" } else { part })
  }

  lines = code.lines()
  source = List.filled_by(lines.size, at => "{lines[at]}  # {at}").join("\n")

  histories = run(source).tables[0].dictionary.histories
  expect histories.size == 3
  for key, history in histories {
    entry = history.winner() else panic("no key is removed")
    for at, line in lines {
      if not ["k1", "k2", "k3"].any(spelling => line.contains(spelling)) { continue }
      expect (entry.above.has("# {at}") or entry.beside == "# {at}") == line.contains(key)
    }
  }
}

test "a comment on a line with no spelling goes to each entry that has a part there or next" {
  source = """
    T = dict.fromkeys([  # start
      "a",
      # lone
      "b"], (
      "1"  # value
    ))
    """

  expect comments_in(source) == ["", "# start # lone|a|# value", "# start # lone|b|# value"]
}

test "a continued comment comes after those above its entry, wherever in the entry it begins" {
  source = """
    T = dict.fromkeys([  # shared,
                         # continued
      # above
      "a",  # beside
    ], "1")
    T["b"] = (  # key,
                # continued
      # inside
      "2")  # value,
            # continued
    """

  expect comments_in(source) == [
    "",
    "# above # shared, # continued|a|# beside",
    "# key, # continued # inside # value, # continued|b|",
  ]
}

test "a heading goes to just the tables that the next statement names or changes" {
  (statement, expected) = each(
    ("C = \{}", "C"),
    ("C = A.copy()", "C"),
    ("C = A", "A"),
    ("A |= B", "A"),
    ("A.clear()", "A"),
    ("A['k'] = B['k'] = 'v'", "A B"),
    ("del other, B['b']", "B"),
    ("for key in keys: B[key] = 'v'\nB = \{}", "B"),
    ("A.get('a')", ""),
    ("A: dict", ""),
    ("use(A)", ""),
    ("size = len(A)\nA['k'] = 'v'", ""),
  )
  tables = run("A = dict(a='1'); B = dict(b='2')\n# heading\n\n{statement}").tables
  headed = tables.filter(found => not found.comments.is_empty())
  expect headed.map(found => found.names[0]).join(" ") == expected
  expect headed.all(found => found.comments == [Comment { line: 2, text: "# heading" }])
}

test "only a real first line or encoding declaration is left out of the comments" {
  comment = each("# occupation coding: Booth", "#! check this")
  expect comments_in("T = \{\n{comment}\n'a': '1'}") == ["", "{comment}|a|"]
  expect comments_in("# coding: utf-8\n{comment}\nT = dict(a='1')") == [comment, "|a|"]
  expect comments_in("#!/bin/python\n# -*- coding: utf-8 -*-\nT = dict(a='1')") == ["", "|a|"]
}

test "comments follow their entries through a merge" {
  expect comments_in("# farm\nA = dict(a='1')  # why\n\n# all\nT = A | dict(b='2')")
    == ["# farm # all", "|a|# why", "|b|"]
}

test "comments carry on in a rebuilt table" {
  expect comments_in("# farm\nT = dict(a='1')  # why\n\n# sort\nT = dict(sorted(T.items()))")
    == ["# farm # sort", "|a|# why"]
}
