// Reads a Python script, without running it, into the steps that build its dictionaries.
// script.py answers the port.
import ./dictionary { Entry }

// Why the steps may not be all that happens to a dictionary.
pub table Reason | message: Str {
  not_text       | "a key or a value isn't a plain string"
  unknown_source | "entries come from something that only running the script would show"
  changed        | "code that can't be replayed changes or replaces the table"
  exposed        | "other code is given the table, and could change it"
}

pub data Doubt { line: Int, reason: Reason }

// Does the dictionary get entries from code that can't be replayed?
pub fn Doubt.hides_entries(self) -> Bool { @reason is :unknown_source | :changed }

// A comment that's about a table, and not about one of its entries.
pub data Comment { line: Int, text: Text }

// A `del` that takes a dictionary's last name.
pub data Deletion { name: Text, line: Int }

pub type Action =
  | put(Entry)
  | put_if_absent(Entry)
  | merge(source: Size, name: Text?)  // The name is the one that the source is taken in by, if any.
  | remove(key: Text, line: Int, must_exist: Bool)  // It needn't for `pop` with a default.
  | clear(line: Int)
  | supersede(earlier: Size, line: Int)  // No later step mentions the earlier dictionary.
  | mark_taken                           // Another table has just merged or copied this one.
  | delete(Deletion)                     // No later step mentions this dictionary.
  | doubt(Doubt)
  | comment(Comment)

// Dictionaries are numbered from 0, since many have no name and some have several.
pub data Step { dictionary: Size, action: Action }

// Could its dictionary have other answers afterwards?
pub fn Step.could_change(self, trusts_other_code: Bool) -> Bool {
  match @action {
    :put(_) | :put_if_absent(_) | :merge(_, _) | :remove(_, _, _) | :clear(_) => true
    :doubt(doubt) => not (trusts_other_code and doubt.reason is :exposed)
    // The earlier one's entries only carry on after a doubt.
    :supersede(_, _) | :mark_taken | :delete(_) | :comment(_) => false
  }
}

// The names that a dictionary has when the script ends.
pub data Binding { names: Names, dictionary: Size }
pub type Names = List<Text> where it.size > 0

// A name that isn't known to be a dictionary, and the first line that gives it an entry of strings.
pub data UnknownName { name: Text, line: Int }

pub data Script {
  dictionary_count: Size,
  steps: List<Step>,
  bindings: List<Binding>,
  unknown_names: List<UnknownName>,
  unread_lines: List<Int>,  // where a dictionary is that may hold strings, and no step covers
}

// The top-level names in a statement. Those in a named function's body are kept apart.
pub data Mentions {
  uses: List<Text>,   // read, deleted or updated, as by `+=`
  binds: List<Text>,  // only assigned
  functions: List<Function>,
}

// A name, and what's mentioned by the bodies of the functions or methods that it's given.
pub data Function { name: Text, mentions: List<Text> }

// A top-level statement. Its lines include any that a backslash joins to it.
pub data Statement {
  line: Int,  // the one to show in a message
  first_line: Int,
  last_line: Int,
  heading_lines: List<Int>,  // the comments above it that would go to a table that it changed
  continuation_count: Size,  // how many lines below it continue the comment on its last
  steps: List<Step>,
  binding: Binding?,  // the names that it gives to a dictionary
  deleted_names: List<Text>,
  mentions: Mentions,
  // It binds a name that isn't in `binding`, or deletes something that's no entry.
  does_more: Bool,
}

// A script, statement by statement. Only a rewrite needs to know this much.
pub data Outline {
  encoding: Text,
  dictionary_count: Size,
  statements: List<Statement>,
  comments: List<Comment>,
}

pub data NotPython { message: Text }

pub port PythonReader {
  read(source: [u8]) readonly -> Script fails NotPython
  outline(source: [u8]) readonly -> Outline fails NotPython

  // A character that the encoding lacks is written as it would be escaped in a string.
  encode(text: Str, encoding: Str) readonly -> List<u8>

  // If a comment at the start of a copy declares another encoding, returns its line in the script.
  stray_declaration(source: [u8], start: [u8]) readonly -> Int?
}
