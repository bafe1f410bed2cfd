// Puts what was found in one table into words.
import ./audit { Audit }
import ./chains
import ./clean { CleanTable, Row }
import ./literal { quoted }
import ./overrides { Override }
import ./replay { Outcome }
import ./table { Table }

// A long chain is cut short, since each of its later links has a line of its own.
const max_links_shown = 5

// Each item is one thing for a volunteer to look at.
data Section { title: Text, items: List<Text> }

fn Section.text(self) -> Text {
  var text = "{@title} ({@items.size.with_commas()})\n"
  for item in @items { text.add("  {item}\n") }
  text
}

pub type Report { heading: Text, approved: Section, findings: List<Section> }

pub fn Report.new(table: CleanTable, audit: Audit) -> Report {
  original = table.original
  circles = chains.find_circles(audit.next)
  Report {
    heading: "{original.names.join(" = ")}: {table.entries.size.with_noun("key")}",
    approved: Section { title: "Approved changes", items: table.approved.map(each => each.text()) },
    findings: [
      Section {
        title: "Lines that put this report in doubt",
        items: original.doubts.map(doubt => "line {doubt.line}: {doubt.reason.message}"),
      },
      Section {
        title: "Overridden entries",
        items: overrides.find(original.dictionary).map(describe_override),
      },
      Section { title: "Conflicts under the case and spacing rules", items: conflicts(audit) },
      Section { title: "Circles", items: circles.map(circle => describe_circle(audit, circle)) },
      Section { title: "Corrections that lead into a circle", items: ways_into(circles, audit) },
      Section { title: "Chains", items: settled_chains(audit) },
      Section { title: "Keys that break the case and spacing rules", items: untidy_keys(audit) },
    ],
  }
}

pub fn Report.has_findings(self) -> Bool { @findings.any(section => not section.items.is_empty()) }

pub fn Report.text(self) -> Text {
  var text = if @has_findings() { "{@heading}\n" } else { "{@heading}, no problems\n" }
  for section in [@approved] + @findings {
    if not section.items.is_empty() { text.add("\n{section.text()}") }
  }

  text
}

// Lists the dictionaries that an audit of the whole script passes over, if there are any.
pub fn omissions(outcome: Outcome) -> Text? {
  empty = outcome.tables.filter(found => not found.has_plain_entries())
  items = empty.map(describe_omitted)
    + outcome.unknown_names.map(
      each => "{each.name} is given entries, but isn't a known table (line {each.line})"
    )
    + outcome.unread_lines.map(line => "the dictionary on line {line} isn't a top-level table")
    + outcome.unseen_deletions.map(each => "{each.name} is deleted (line {each.line})")
  if items.is_empty() { none } else { Section { title: "Not audited", items }.text() }
}

fn describe_omitted(found: Table) -> Text {
  if found.doubts.first_where(doubt => doubt.hides_entries()) is some(first) {
    "{found.name()} is filled by code that can't be replayed (line {first.line})"
  } else {
    "{found.name()} has no entries of plain strings"
  }
}

fn describe_override(override: Override) -> Text {
  loser = override.loser
  match override.fate {
    :won(winner) if winner.value is :plain(_) and winner.value == loser.value =>
      "{winner.describe()} repeats line {loser.line}"
    :won(winner) => "{winner.describe()} overrides {loser.value.describe()} (line {loser.line})"
    :removed(line) => "{loser.describe()} is removed by line {line}"
  }
}

fn conflicts(audit: Audit) -> List<Text> {
  audit.spellings.filter_map((_, spelling) => {
    if not spelling.is_conflict { return none }
    spelling.positions.map(at => audit.rows[at].describe()).join(" against ")
  })
}

fn untidy_keys(audit: Audit) -> List<Text> {
  var items = List<Text>()
  for at, row in audit.rows {
    if audit.is_untidy(at) and not audit.is_in_conflict(at) {
      items.push("{quoted(row.key)} (line {row.line}) would be {quoted(audit.tidy_keys[at])}")
    }
  }

  items
}

fn describe_circle(audit: Audit, circle: [Size]) -> Text {
  circle.map(at => link(audit.rows[at])).join("") + quoted(audit.rows[circle[0]].key)
}

fn ways_into(circles: [List<Size>], audit: Audit) -> List<Text> {
  members = Set.of(circles.join([]))
  var items = List<Text>()
  for at, row in audit.rows {
    if audit.ends[at] is :circles and not members.has(at) {
      items.push(link(row) + quoted(row.value))
    }
  }

  items
}

fn settled_chains(audit: Audit) -> List<Text> {
  var items = List<Text>()
  for start, end in audit.ends {
    :settles(last, steps) = end else continue
    if steps == 0 { continue }

    var text = "", position: Size? = start
    for _ in 0..max_links_shown {
      at = position else break
      text.add(link(audit.rows[at]))
      position = audit.next[at]
    }

    if position is not none { text.add("... -> ") }
    items.push(text + quoted(audit.rows[last].value))
  }

  items
}

fn link(row: Row) -> Text { "{quoted(row.key)} (line {row.line}) -> " }
