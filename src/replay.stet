// Replays a script's steps, to find what each of its tables holds when it ends.
import ./dictionary { Dictionary }
import ./script { Comment, Doubt, Names, PythonReader, Step, UnknownName }

// A dictionary that has a name. Any further names are aliases, as after `B = A`.
pub data Table { names: Names, dictionary: Dictionary, doubts: List<Doubt>, comments: List<Text> }

pub fn Table.name(self) -> Str { @names[0] }

pub fn Table.has_plain_entries(self) -> Bool {
  @dictionary.histories.any((_, history) => history.entries.any(entry => entry.value is :plain(_)))
}

data Draft {
  dictionary: Dictionary = Dictionary(),
  doubts: Set<Doubt> = Set(),
  comments: Set<Comment> = Set(),
}

spec fn Draft.has_unknown_entries(self) -> Bool {
  any doubt in @doubts { doubt.reason == :unknown_source or doubt.reason == :changed }
}

fn Draft.merge(edit self, other: Draft) {
  claim @doubts.has_all(old @doubts), @doubts.has_all(other.doubts)

  @dictionary.merge(other.dictionary)
  @doubts.add_all(other.doubts)
  @comments.add_all(other.comments)
}

// This dictionary has taken an earlier one's only name.
fn Draft.supersede(edit self, take earlier: Draft, line: Int) {
  // If it has unknown entries, each key that it never held carries on. No other answer changes.
  claim every key: Text {
    @dictionary.answer(key)
      == if (old self).has_unknown_entries() and not (old @dictionary).has_held(key) {
        (old earlier).dictionary.answer(key)
      } else {
        (old @dictionary).answer(key)
      }
  }

  // With unknown entries, it removes nothing: any removal was already in one of the two.
  claim if (old self).has_unknown_entries() {
    every key: Text, at: Int {
      if @dictionary.is_removed(key, at) {
        (old @dictionary).is_removed(key, at) or (old earlier).dictionary.is_removed(key, at)
      }
    }
  }

  // An answer that's only assumed comes with a doubt that no trust waives.
  claim every key: Text {
    @dictionary.answer(key) == (old @dictionary).answer(key)
      or any doubt in @doubts { doubt.reason != :exposed }
  }

  // It keeps its own doubts, and gets the earlier one's only if it has unknown entries.
  claim every doubt: Doubt {
    @doubts.has(doubt)
      == ((old @doubts).has(doubt)
        or ((old self).has_unknown_entries() and (old earlier).doubts.has(doubt)))
  }

  if @doubts.any(doubt => doubt.hides_entries()) {
    @dictionary.carry_on_from(earlier.dictionary)
    @doubts.add_all(earlier.doubts)
  } else {
    @dictionary.supersede(take earlier.dictionary, line)
  }

  @comments.add_all(earlier.comments)
}

fn Draft.finish(self, names: Names) -> Table {
  doubts = @doubts.keys().sorted_by(doubt => (doubt.line, Int(doubt.reason)))
  comments = @comments.keys().sorted_by(comment => comment.line).map(comment => comment.text)
  Table { names, dictionary: @dictionary, doubts, comments }
}

fn take_step(edit drafts: List<Draft>, step: Step) {
  target = step.dictionary
  match step.action {
    :put(entry) => drafts[target].dictionary.put(entry)
    :put_if_absent(entry) => drafts[target].dictionary.put_if_absent(entry)
    :merge(source) => if source != target {
      drafts.edit_two(target, source, (into, from) => into.merge(from))
    }
    :remove(key, line) => drafts[target].dictionary.remove(key, line)
    :clear(line) => drafts[target].dictionary.clear(line)
    :supersede(earlier, line) => {
      superseded = replace(edit drafts[earlier], Draft {})
      drafts[target].supersede(superseded, line)
    }
    :doubt(doubt) => drafts[target].doubts.add(doubt)
    :comment(comment) => drafts[target].comments.add(comment)
  }
}

pub data Outcome { tables: List<Table>, unknown_names: List<UnknownName>, unread_lines: List<Int> }

pub fn run(source: [u8]) -> Outcome {
  script = PythonReader.read(source)
  var drafts = List.filled(script.dictionary_count, Draft {})
  for step in script.steps { take_step(edit drafts, step) }
  Outcome {
    tables: script.bindings.map(binding => drafts[binding.dictionary].finish(binding.names)),
    unknown_names: script.unknown_names,
    unread_lines: script.unread_lines,
  }
}
