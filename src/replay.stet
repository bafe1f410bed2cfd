// Replays a script's steps, to find what each of its tables holds when it ends.
import ./dictionary { Dictionary }
import ./script { Names, PythonReader }

// A dictionary that has a name. Any further names are aliases, as after `B = A`.
pub data Table { names: Names, dictionary: Dictionary }

pub fn Table.name(self) -> Str { @names[0] }

pub fn read_tables(source: [u8]) -> List<Table> {
  script = PythonReader.read(source)
  var dictionaries = List.filled(script.dictionary_count, Dictionary())
  for step in script.steps {
    edit dictionary = dictionaries[step.dictionary]
    match step.action {
      :put(entry) => dictionary.put(entry)
    }
  }

  script.bindings.map(binding => {
    Table { names: binding.names, dictionary: dictionaries[binding.dictionary] }
  })
}
