// Which of a script's statements belong to the tables that are being rewritten, and so go.
//
// A table is given by its position among those tables, and a statement by its position in the
// script.
import ./script { Names, Outline, Statement, Step }

// A stretch of the script in which a name stands for one dictionary.
pub data Naming { name: Text, dictionary: Size, given_at: Size, lost_at: Size? = none }

pub type Placement {
  pub readonly namings: List<Naming>,
  pub readonly latest_namings: Map<Text, Naming>,  // by name
  pub readonly dictionaries: List<Size>,           // for each table
  pub readonly statements: List<Statement>,
  pub readonly owners: List<Size?>,  // for each dictionary, the table that it is or was replaced by
  pub readonly tables_of: List<List<Size>>,  // for each statement, those that it names or changes
  pub readonly places: List<Size>,  // for each table, its last statement
}

pub fn Placement.new(take outline: Outline, tables: [Names]) -> Placement {
  namings = find_namings(outline.statements)
  latest_namings = Map.of(namings, naming => (naming.name, naming))
  dictionaries = tables.map(names => latest_namings[names[0]].dictionary)
  owners = find_owners(outline, dictionaries)
  var tables_of = List<List<Size>>(), places = List.filled(tables.size, Size(0))
  for at, statement in outline.statements {
    own = Set.of(named_or_changed_by(statement).filter_map(dictionary => owners[dictionary])).keys()
    for table in own { places[table] = at }
    tables_of.push(own)
  }

  Placement {
    namings,
    latest_namings,
    dictionaries,
    statements: outline.statements,
    owners,
    tables_of,
    places,
  }
}

pub fn Placement.stays(self, statement: Size) -> Bool { @tables_of[statement].is_empty() }

// Returns the last name given to each dictionary that has had one.
pub fn Placement.last_names(self) -> Map<Size, Text> {
  Map.of(@namings, naming => (naming.dictionary, naming.name))
}

// Returns the lines of the statements that go, and of their comments.
pub fn Placement.lines_that_go(self) -> Set<Int> {
  var lines = Set<Int>()
  for at, statement in @statements {
    if @stays(at) { continue }
    lines.extend(statement.heading_lines)
    for line in statement.first_line..=end_of(statement) { lines.add(line) }
  }

  lines
}

// Returns the tables in the order of their last statements.
pub fn Placement.tables_in_order(self) -> List<Size> {
  List.filled_by(@places.size, table => Size(table)).sorted_by(table => @places[table])
}

// Returns the last line of those that a table takes the place of.
pub fn Placement.line_for(self, table: Size) -> Int { end_of(@statements[@places[table]]) }

fn end_of(statement: Statement) -> Int { statement.last_line + statement.continuation_count }

// Returns them in the order in which they're given.
fn find_namings(statements: [Statement]) -> List<Naming> {
  var namings = List<Naming>(), current = Map<Text, Size>()
  for at, statement in statements {
    for name in statement.deleted_names {
      if current.swap_remove(name) is some(earlier) { namings[earlier].lost_at = at }
    }

    binding = statement.binding else continue
    for name in binding.names {
      if current.get(name) is some(earlier) {
        if namings[earlier].dictionary == binding.dictionary { continue }
        namings[earlier].lost_at = at
      }

      current[name] = namings.size
      namings.push(Naming { name, dictionary: binding.dictionary, given_at: at })
    }
  }

  namings
}

fn find_owners(outline: Outline, dictionaries: [Size]) -> List<Size?> {
  var owners: List<Size?> = List.filled(outline.dictionary_count, none)
  for table, dictionary in dictionaries { owners[dictionary] = table }
  for statement in reverse outline.statements {
    for step in reverse statement.steps {
      if step.action is :supersede(earlier, _) { owners[earlier] = owners[step.dictionary] }
    }
  }

  owners
}

fn named_or_changed_by(statement: Statement) -> List<Size> {
  var dictionaries = statement.steps.filter_map(step => {
    if is_replayed_change(step) { step.dictionary } else { none }
  })

  if statement.binding is some(binding) { dictionaries.push(binding.dictionary) }
  dictionaries
}

// A replayed statement such as `T[f()] = "x"` leaves nothing but a doubt.
fn is_replayed_change(step: Step) -> Bool {
  match step.action {
    :put(_) | :put_if_absent(_) | :merge(_, _) | :remove(_, _, _) | :clear(_) => true
    :doubt(doubt) => doubt.reason is :not_text | :unknown_source
    :supersede(_, _) | :mark_taken | :delete(_) | :comment(_) => false
  }
}
