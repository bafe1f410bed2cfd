// Replays a script's steps, to find what each of its tables holds when it ends.
import ./dictionary { Dictionary }
import ./script { Names, PythonReader }

// A dictionary that has a name. Any further names are aliases, as after `B = A`.
pub data Table { names: Names, dictionary: Dictionary }

pub fn Table.name(self) -> Str { @names[0] }

pub fn read_tables(source: [u8]) -> List<Table> {
  script = PythonReader.read(source)
  var dictionaries = List.filled(script.dictionary_count, Dictionary())
  for step in script.steps {
    target = step.dictionary
    match step.action {
      :put(entry) => dictionaries[target].put(entry)
      :put_if_absent(entry) => dictionaries[target].put_if_absent(entry)
      :merge(other) => if other != target {
        dictionaries.edit_two(target, other, (into, from) => into.merge(from))
      }
      :remove(key, line) => dictionaries[target].remove(key, line)
      :clear(line) => dictionaries[target].clear(line)
      :supersede(earlier, line) => {
        superseded = replace(edit dictionaries[earlier], Dictionary())
        dictionaries[target].supersede(superseded, line)
      }
    }
  }

  script.bindings.map(binding => {
    Table { names: binding.names, dictionary: dictionaries[binding.dictionary] }
  })
}
