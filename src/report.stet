// Puts what was found in one table into words.
import ./dictionary { Entry }
import ./literal { quoted }
import ./overrides { Override }
import ./replay { Table }

// Each item is one thing for a volunteer to look at.
data Section { title: Text, items: List<Text> }

pub type Report { heading: Text, findings: List<Section> }

pub fn Report.new(original: Table) -> Report {
  overridden = overrides.find(original.dictionary)
  Report {
    heading: "{original.names.join(" = ")}: {original.dictionary.size().with_noun("key")}",
    findings: [
      Section {
        title: "Lines that put this report in doubt",
        items: original.doubts.map(doubt => "line {doubt.line}: {doubt.reason.message}"),
      },
      Section { title: "Overridden entries", items: overridden.map(describe_override) },
    ],
  }
}

pub fn Report.has_findings(self) -> Bool { @findings.any(section => not section.items.is_empty()) }

pub fn Report.text(self) -> Text {
  var text = if @has_findings() { "{@heading}\n" } else { "{@heading}, no problems\n" }
  for section in @findings {
    if section.items.is_empty() { continue }
    text.add("\n{section.title} ({section.items.size.with_commas()})\n")
    for item in section.items { text.add("  {item}\n") }
  }

  text
}

fn describe(entry: Entry) -> Text {
  "{quoted(entry.key)}: {quoted(entry.value)} (line {entry.line})"
}

fn describe_override(override: Override) -> Text {
  loser = override.loser
  match override.fate {
    :won(winner) if winner.value == loser.value => "{describe(winner)} repeats line {loser.line}"
    :won(winner) => "{describe(winner)} overrides {quoted(loser.value)} (line {loser.line})"
    :removed(line) => "{describe(loser)} is removed by line {line}"
  }
}
