// Replays a script's steps, to find what each of its tables holds when it ends.
import ./dictionary { Dictionary, Entry }
import ./meaning
import ./script { Binding, Comment, Doubt, Names, PythonReader, Script, Step, UnknownName }

// A dictionary that has a name. Any further names are aliases, as after `B = A`.
pub data Table {
  names: Names,
  dictionary: Dictionary,
  doubts: List<Doubt>,
  comments: List<Comment>,
}

pub fn Table.name(self) -> Str { @names[0] }

pub fn Table.has_plain_entries(self) -> Bool {
  @dictionary.histories.any((_, history) => history.entries.any(entry => entry.value is :plain(_)))
}

data Draft {
  dictionary: Dictionary = Dictionary(),
  doubts: Set<Doubt> = Set(),
  comments: Set<Comment> = Set(),
  is_superseded: Bool = false,  // Its entries and doubts have moved, so it mustn't be read again.
}

spec fn Draft.has_unknown_entries(self) -> Bool {
  any doubt in @doubts { doubt.reason == :unknown_source or doubt.reason == :changed }
}

fn Draft.merge(edit self, other: Draft) {
  require not other.is_superseded
  claim @doubts.has_all(old @doubts), @doubts.has_all(other.doubts)

  @dictionary.merge(other.dictionary)
  @doubts.add_all(other.doubts)
  @comments.add_all(other.comments)
}

// This dictionary has taken an earlier one's only name.
fn Draft.supersede(edit self, take earlier: Draft, line: Int) {
  require not earlier.is_superseded

  // If it has unknown entries, each key that it never held carries on. No other winner changes.
  claim every key: Text {
    @dictionary.winner(key)
      == if (old self).has_unknown_entries() and not (old @dictionary).has_held(key) {
        (old earlier).dictionary.winner(key)
      } else {
        (old @dictionary).winner(key)
      }
  }

  // With unknown entries, it removes nothing: any removal was already in one of the two.
  claim if (old self).has_unknown_entries() {
    every key: Text, at: Int {
      if @dictionary.is_removed(key, at) {
        (old @dictionary).is_removed(key, at) or (old earlier).dictionary.is_removed(key, at)
      }
    }
  }

  // An answer that's only assumed comes with a doubt that no trust waives.
  claim every key: Text {
    @dictionary.answer(key) == (old @dictionary).answer(key)
      or any doubt in @doubts { doubt.reason != :exposed }
  }

  // It keeps its own doubts, and gets the earlier one's only if it has unknown entries.
  claim every doubt: Doubt {
    @doubts.has(doubt)
      == ((old @doubts).has(doubt)
        or ((old self).has_unknown_entries() and (old earlier).doubts.has(doubt)))
  }

  if @doubts.any(doubt => doubt.hides_entries()) {
    @dictionary.carry_on_from(earlier.dictionary)
    @doubts.add_all(earlier.doubts)
  } else {
    @dictionary.supersede(take earlier.dictionary, line)
  }

  @comments.add_all(earlier.comments)
}

spec fn Draft.has_keys_of(self, steps: [Step], done: Int, number: Int) -> Bool {
  every key: Text {
    @dictionary.winner(key) == meaning.key_state(steps, done, number, key).winner
      and @dictionary.has_held(key) == meaning.key_state(steps, done, number, key).was_held
  }
}

spec fn Draft.has_entries_of(self, steps: [Step], done: Int, number: Int) -> Bool {
  every entry: Entry {
    @dictionary.remembers(entry.key, entry) == meaning.was_given(steps, done, number, entry)
  }
}

spec fn Draft.has_doubts_of(self, steps: [Step], done: Int, number: Int) -> Bool {
  @has_unknown_entries() == meaning.has_unknown_entries(steps, done, number)
    and every doubt: Doubt {
      @doubts.has(doubt) == meaning.has_doubt(steps, done, number, doubt)
    }
}

spec fn Draft.has_comments_of(self, steps: [Step], done: Int, number: Int) -> Bool {
  every comment: Comment {
    @comments.has(comment) == meaning.has_comment(steps, done, number, comment)
  }
}

spec fn Draft.follows(self, steps: [Step], done: Int, number: Int) -> Bool {
  @has_keys_of(steps, done, number)
    and @has_entries_of(steps, done, number)
    and @has_doubts_of(steps, done, number)
    and @has_comments_of(steps, done, number)
}

spec fn all_follow(drafts: [Draft], steps: [Step], done: Int) -> Bool {
  every number, draft in drafts { draft.is_superseded or draft.follows(steps, done, number) }
}

fn Draft.finish(self, names: Names) -> Table {
  require not @is_superseded
  claim result.names == names, identical(result.dictionary, @dictionary)
  claim every doubt: Doubt { result.doubts.has(doubt) == @doubts.has(doubt) }
  claim every comment in @comments { result.comments.has(comment) }

  doubts = @doubts.keys().sorted_by(doubt => (doubt.line, Int(doubt.reason)))
  comments = @comments.keys().sorted_by(comment => comment.line)
  Table { names, dictionary: @dictionary, doubts, comments }
}

fn take_step(edit drafts: List<Draft>, steps: [Step], at: Size) {
  require not drafts[steps[at].dictionary].is_superseded
  proved require all_follow(drafts, steps, at)
  claim all_follow(drafts, steps, at + 1)

  target = steps[at].dictionary
  match steps[at].action {
    :put(entry) => drafts[target].dictionary.put(entry)
    :put_if_absent(entry) => drafts[target].dictionary.put_if_absent(entry)
    :merge(source, _) => if source != target {
      drafts.edit_two(target, source, (into, from) => into.merge(from))
    }
    :remove(key, line, _) => drafts[target].dictionary.remove(key, line)
    :clear(line) => drafts[target].dictionary.clear(line)
    :supersede(earlier, line) => {
      superseded = replace(edit drafts[earlier], Draft { is_superseded: true })
      drafts[target].supersede(superseded, line)
    }
    :doubt(doubt) => drafts[target].doubts.add(doubt)
    :comment(comment) => drafts[target].comments.add(comment)
  }

  prove drafts[target].is_superseded or drafts[target].has_keys_of(steps, at + 1, target)
  prove drafts[target].is_superseded or drafts[target].has_entries_of(steps, at + 1, target)
  prove drafts[target].is_superseded or drafts[target].has_doubts_of(steps, at + 1, target)
  prove drafts[target].is_superseded or drafts[target].has_comments_of(steps, at + 1, target)
  prove drafts.size == (old drafts).size
  prove every number, draft in drafts {
    number == target or draft.is_superseded or identical(draft, (old drafts)[number])
  }
}

// Is this what all of the steps make of a named dictionary?
pub spec fn Table.is_replay_of(self, steps: [Step], binding: Binding) -> Bool {
  done = steps.size
  number = binding.dictionary
  @names == binding.names
    and (every key: Text {
      @dictionary.winner(key) == meaning.key_state(steps, done, number, key).winner
    })
    and (every entry: Entry {
      @dictionary.remembers(entry.key, entry) == meaning.was_given(steps, done, number, entry)
    })
    and (every doubt: Doubt {
      @doubts.has(doubt) == meaning.has_doubt(steps, done, number, doubt)
    })
    and every comment: Comment {
      if meaning.has_comment(steps, done, number, comment) { @comments.has(comment) }
    }
}

fn tables_of(script: Script) -> List<Table> {
  claim result.size == script.bindings.size
  claim every at, table in result { table.is_replay_of(script.steps, script.bindings[at]) }

  var drafts = List.filled(script.dictionary_count, Draft {})
  for at in 0..script.steps.size {
    invariant all_follow(drafts, script.steps, at)

    take_step(edit drafts, script.steps, at)
  }

  script.bindings.map(binding => drafts[binding.dictionary].finish(binding.names))
}

// A table that could be written, even on trust, holds no guess.
pub proof fn writable_table_is_pythons(table: Table, steps: [Step], binding: Binding, key: Text) {
  require table.is_replay_of(steps, binding)
  require every doubt in table.doubts { doubt.reason == :exposed }
  claim table.dictionary.winner(key)
    == meaning.python_winner(steps, steps.size, binding.dictionary, key)

  meaning.unknown_entries_leave_a_doubt(steps, steps.size, binding.dictionary)
  meaning.known_entries_are_pythons(steps, steps.size, binding.dictionary, key)
}

pub data Outcome { tables: List<Table>, unknown_names: List<UnknownName>, unread_lines: List<Int> }

pub fn run(source: [u8]) -> Outcome {
  claim if succeeds {
    any PythonReader.read(read) returned script {
      read == source
        and result.tables.size == script.bindings.size
        and every at, table in result.tables {
          table.is_replay_of(script.steps, script.bindings[at])
        }
    }
  }

  script = PythonReader.read(source)
  Outcome {
    tables: tables_of(script),
    unknown_names: script.unknown_names,
    unread_lines: script.unread_lines,
  }
}
