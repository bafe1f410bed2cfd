// The ways in which moving a script's tables would break it.
import ./clean { CleanTable }
import ./literal { quoted }
import ./merges { Merge }
import ./placement { Placement }
import ./script { Comment, Names }

pub type Breakage =
  | sees_unfinished(Mention)
  | needs_former_name(Mention)
  | shares_line(line: Int)
  | does_more(line: Int)
  | changes_other(line: Int, dictionary_name: Text)
  | merges_too_soon(line: Int, source_name: Text, source_line: Int)
  | removes_missing(Removal)
  | loses_comment(line: Int)
  | changes_encoding(line: Int)

// A statement mentions a name that is, or leads to, a name that a table has had.
pub data Mention { line: Int, name: Text, table_name: Text }

pub data Removal { line: Int, key: Text, dictionary_name: Text }

pub fn Breakage.explanation(self) -> Text {
  match self {
    :sees_unfinished(Mention { line, name, table_name }) => "line {line} could see {table_name} unfinished, since it mentions {name} before that table's last statement"
    :needs_former_name(Mention { line, name, table_name }) =>
      "line {line} mentions {name}, and so needs a name that {table_name} wouldn't have in the copy"
    :shares_line(line) => "line {line} has both a table's statement and one that has to stay"
    :does_more(line) =>
      "line {line} is a table's statement, but also assigns or deletes something else"
    :changes_other(line, name) =>
      "line {line} is a table's statement, but also changes {name}, which isn't being audited"
    :merges_too_soon(line, name, source_line) =>
      "line {line} merges {name}, which wouldn't be written until line {source_line}"
    :removes_missing(Removal { line, key, dictionary_name }) => "line {line} removes {quoted(key)} from {dictionary_name}, which an approval would leave without that key"
    :loses_comment(line) => "the comment on line {line} would be lost"
    :changes_encoding(line) =>
      "line {line} would come first, in a comment that Python takes for the script's encoding"
  }
}

// Fails if the statements that stay can't do without those that go.
pub fn check(placement: Placement, tables: [Names], kept: [List<Merge>]) {
  var unfinished = List<Ban>(), former = List<Ban>()
  for naming in placement.namings {
    table = placement.owners[naming.dictionary] else continue
    ban = Ban { name: naming.name, table_name: tables[table][0], until: placement.places[table] }
    unfinished.push(ban)
    if naming.lost_at is some(at) { former.push(Ban { ..ban, until: at }) }
  }

  if first_mention(placement, unfinished, counts_binding: true) is some(mention) {
    fail Breakage.sees_unfinished(mention)
  }

  check_each_goes_alone(placement)
  if first_mention(placement, former, counts_binding: false) is some(mention) {
    fail Breakage.needs_former_name(mention)
  }

  for table, place in placement.places {
    for merge in kept[table] {
      source = placement.owners[merge.source] else continue
      if placement.places[source] > place {
        source_line = placement.statements[placement.places[source]].line
        fail Breakage.merges_too_soon(
          placement.statements[merge.statement].line,
          merge.name,
          source_line,
        )
      }
    }
  }
}

// Fails if a statement that goes would take anything else with it.
fn check_each_goes_alone(placement: Placement) {
  going = placement.lines_that_go()
  names = placement.last_names()
  for at, statement in placement.statements {
    if placement.stays(at) {
      for line in statement.first_line..=statement.last_line {
        if going.has(line) { fail Breakage.shares_line(line) }
      }

      continue
    }

    if statement.does_more { fail Breakage.does_more(statement.line) }
    for step in statement.steps {
      // A dictionary that never has a name is only a part of the statement.
      if step.could_change(trusts_other_code: true)
          and placement.owners[step.dictionary] is none
          and names.get(step.dictionary) is some(name) {
        fail Breakage.changes_other(statement.line, name)
      }
    }
  }
}

// The replay passes over the removal of a key that isn't there, but Python would stop.
pub fn check_removals(placement: Placement, tables: [CleanTable]) {
  if tables.all(table => table.approved.is_empty()) { return }

  before = failing_removals(placement, [])
  for removal in failing_removals(placement, tables) {
    if not before.has(removal) { fail Breakage.removes_missing(removal) }
  }
}

// Follows just the keys. Each of the tables, if they're given, has its clean keys from its place
// on.
fn failing_removals(placement: Placement, tables: [CleanTable]) -> Set<Removal> {
  names = placement.last_names()
  var keys = List.filled(placement.owners.size, Set<Text>()), failing = Set<Removal>()
  for at, statement in placement.statements {
    for step in statement.steps {
      target = step.dictionary
      match step.action {
        :put(entry) | :put_if_absent(entry) => keys[target].add(entry.key)
        :merge(source, _) if source != target =>
          keys.edit_two(target, source, (into, from) => into.add_all(from))
        :remove(key, line, must_exist) => {
          if must_exist and placement.stays(at) and not keys[target].has(key) {
            failing.add(Removal { line, key, dictionary_name: names[target] })
          }

          _ = keys[target].swap_remove(key)
        }
        :clear(_) => keys[target] = Set()
        else => {}
      }
    }

    for table in placement.tables_of[at] {
      if placement.places[table] == at and tables.get(table) is some(clean) {
        keys[placement.dictionaries[table]] = Set.of(clean.entries.keys())
      }
    }
  }

  failing
}

// Fails if a comment leaves its place and isn't among the new lines. A note puts several on one
// line, so they're compared in pieces.
pub fn check_comments(comments: [Comment], going: Set<Int>, new_lines: Map<Int, Text>) {
  var unused = Map<Text, Int>()
  for _, text in new_lines {
    for line in text.lines() {
      for piece in pieces_of(line) { unused.increment(piece) }
    }
  }

  for comment in comments {
    if not going.has(comment.line) { continue }
    for piece in pieces_of(comment.text) {
      edit count = unused.get(piece) else fail Breakage.loses_comment(comment.line)
      if count == 0 { fail Breakage.loses_comment(comment.line) }
      count -= 1
    }
  }
}

// Returns what follows each #.
fn pieces_of(line: Str) -> List<Text> {
  comments = line.cut('#').1 else return []
  comments.split('#').map(piece => copy piece.trim())
}

// A name that no statement may mention, up to and including one.
data Ban { name: Text, table_name: Text, until: Size }

fn first_mention(placement: Placement, bans: [Ban], counts_binding: Bool) -> Mention? {
  direct = longest_bans(bans, Map())
  indirect = longest_bans(bans, mentioned_by(placement))
  for at, statement in placement.statements {
    if not placement.stays(at) { continue }
    var broken = statement.mentions.uses.filter_map(name => copy indirect.get(name))
    if counts_binding {
      broken.append(statement.mentions.binds.filter_map(name => copy direct.get(name)))
    }

    if broken.first_where(ban => at <= ban.until) is some(ban) {
      return Mention { line: statement.line, name: ban.name, table_name: ban.table_name }
    }
  }

  none
}

// Returns the ban that lasts longest on each name. A name has those of all that its functions
// mention.
fn longest_bans(bans: [Ban], functions_with: Map<Text, List<Text>>) -> Map<Text, Ban> {
  var longest = Map<Text, Ban>()
  for ban in bans.sorted_by(each => -each.until) {
    var pending: List<Text> = [ban.name]
    while pending.pop() is some(name) {
      if longest.has(name) { continue }
      longest[name] = Ban { ..ban, name }
      if functions_with.get(name) is some(functions) { pending.extend(functions) }
    }
  }

  longest
}

// Returns, for each name, those whose functions mention it.
fn mentioned_by(placement: Placement) -> Map<Text, List<Text>> {
  var functions_with = Map<Text, List<Text>>()
  for statement in placement.statements {
    for function in statement.mentions.functions {
      for name in function.mentions { functions_with.get_or_insert(name, []).push(function.name) }
    }
  }

  functions_with
}
