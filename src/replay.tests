import ./script { NotPython }

// Returns a line for each table, with each key's winner and then its losers, as in "T: a=2<1".
fn replayed(source: Str) -> Text {
  read_tables(source)
    .map(found => {
      var line = "{found.names.join("=")}:"
      for key, history in found.dictionary.histories {
        line.add(" {key}={history.winner.value}")
        for loser in history.losers() { line.add("<{loser.value}") }
      }

      line
    })
    .join("\n")
}

test "a repeated key replaces the earlier one, however it's quoted" {
  expect replayed(`T = {"a": "1", 'b': "2", "\x61": "3", r"a": "4" "5"}`) == "T: a=45<1<3 b=2"
}

test "a script's own encoding is used" {
  source = concat(["# coding: latin-1\nT = \{'caf", [0xe9], "': 'x'}"])
  expect read_tables(source)[0].dictionary.histories.has("café")
}

test "a script that Python would refuse is refused" {
  source = each("T = \{", "T = dict(a='1', a='2')", "\u{0}", "# coding: nope", "(".repeat(9999))
  expect read_tables(source) fails NotPython { .. }
  expect read_tables([0xff]) fails NotPython { .. }
}
