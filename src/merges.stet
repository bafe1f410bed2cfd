// Finds the merges that a rewrite keeps, as lines such as `**KENT,`.
import ./placement { Placement }

// A table's statement takes in another dictionary by name. The script's steps are numbered in
// order.
pub data Merge { name: Text, source: Size, statement: Size, step_number: Int }

// Returns each table's kept merges, in the script's order.
pub fn find_kept(placement: Placement, trusts_other_code: Bool) -> List<List<Merge>> {
  var held = List.filled(placement.owners.size, Set<Merge>())  // what each dictionary has taken in
  var last_changes = List.filled(placement.owners.size, 0), step_number = 0
  for at, statement in placement.statements {
    for step in statement.steps {
      step_number += 1
      if step.could_change(trusts_other_code) { last_changes[step.dictionary] = step_number }
      match step.action {
        :merge(source, some(name)) if not is_own(placement, at, source) =>
          held[step.dictionary].add(Merge { name, source, statement: at, step_number })

        // A part of the statement, or the table as it was, passes on what it had taken in.
        :merge(source, _) if source != step.dictionary =>
          held.edit_two(step.dictionary, source, (into, from) => into.add_all(from))
        :clear(_) => held[step.dictionary] = Set()
        else => {}
      }
    }
  }

  placement.dictionaries.map(dictionary => {
    kept = held[dictionary].keys().filter(merge => {
      last_changes[merge.source] < merge.step_number and keeps_name(placement, merge)
    })

    kept.sorted_by(merge => merge.step_number)
  })
}

// Is this the statement's table, or a dictionary that the table replaced?
fn is_own(placement: Placement, statement: Size, dictionary: Size) -> Bool {
  placement.owners[dictionary] is some(table) and placement.tables_of[statement].has(table)
}

// A name is given only once the statement's merges are done.
fn keeps_name(placement: Placement, merge: Merge) -> Bool {
  naming = placement.latest_namings[merge.name]
  naming.given_at < merge.statement and naming.lost_at is none
}
