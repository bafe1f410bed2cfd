// Replays a script's steps, to find what each of its tables holds when it ends.
part proofs/replay

import ./dictionary { Entry }
import ./draft { Draft }
import ./holdings { Holdings }
import ./meaning
import ./script { Binding, Comment, Deletion, Doubt, PythonReader, Script, Step, UnknownName }
import ./table { Table }

fn take_step(edit drafts: List<Draft>, steps: [Step], at: Size) {
  require not drafts[steps[at].dictionary].is_gone
  proved require all_follow(drafts, steps, at)
  claim all_follow(drafts, steps, at + 1)

  target = steps[at].dictionary
  match steps[at].action {
    :put(entry) => drafts[target].held.dictionary.put(entry)
    :put_if_absent(entry) => drafts[target].held.dictionary.put_if_absent(entry)
    :merge(source, _) => if source != target {
      drafts.edit_two(target, source, (into, from) => into.merge(from))
    }
    :remove(key, line, _) => drafts[target].remove(key, line)
    :clear(line) => drafts[target].clear(_ => line)
    :supersede(earlier, line) => {
      superseded = replace(edit drafts[earlier], Draft { is_gone: true })
      drafts[target].supersede(superseded, line)
    }
    :mark_taken => drafts[target].leftovers.mark_taken(drafts[target].held)
    :delete(_) => drafts[target] = Draft { is_gone: true }
    :doubt(doubt) => drafts[target].doubts.add(doubt)
    :comment(comment) => drafts[target].held.comments.add(comment)
  }

  prove drafts[target].is_gone or has_keys_of(drafts[target], steps, at + 1, target)
  prove drafts[target].is_gone or has_entries_of(drafts[target], steps, at + 1, target)
  prove drafts[target].is_gone or has_offers_of(drafts[target], steps, at + 1, target)
  prove drafts[target].is_gone or has_taken_of(drafts[target], steps, at + 1, target)
  prove drafts[target].is_gone or has_doubts_of(drafts[target], steps, at + 1, target)
  prove drafts[target].is_gone or has_comments_of(drafts[target], steps, at + 1, target)
  prove drafts.size == (old drafts).size
  prove every number, draft in drafts {
    number == target or draft.is_gone or identical(draft, (old drafts)[number])
  }
}

// Is this what all of the steps make of a named dictionary?
pub spec fn is_replay_of(table: Table, steps: [Step], binding: Binding) -> Bool {
  done = steps.size
  number = binding.dictionary
  table.names == binding.names
    and (every key: Text {
      table.dictionary.winner(key) == meaning.key_state(steps, done, number, key).winner
    })
    and (every entry: Entry {
      table.dictionary.remembers(entry.key, entry) == meaning.was_given(steps, done, number, entry)
    })
    and (every doubt: Doubt {
      table.doubts.has(doubt) == meaning.has_doubt(steps, done, number, doubt)
    })
    and every comment: Comment {
      table.comments.has(comment) == meaning.has_comment(steps, done, number, comment)
    }
}

// Returns an empty draft for each dictionary. One that's to be deleted holds just its own number.
fn first_drafts(script: Script) -> List<Draft> {
  claim all_follow(result, script.steps, 0)

  deleted = Set.of(script.steps.filter_map(step => {
    if step.action is :delete(_) { step.dictionary } else { none }
  }))

  List.filled_by(script.dictionary_count, at => {
    number = Size(at)
    Draft { held: Holdings { deleted: if deleted.has(number) { Set.of([number]) } else { Set() } } }
  })
}

fn outcome_of(script: Script) -> Outcome {
  claim result.tables.size == script.bindings.size
  claim every at, table in result.tables { is_replay_of(table, script.steps, script.bindings[at]) }

  var drafts = first_drafts(script), deleted_tables = Map<Size, Deletion>()
  for at, step in script.steps {
    invariant all_follow(drafts, script.steps, at)

    if step.action is :delete(deletion) and drafts[step.dictionary].could_be_table() {
      deleted_tables[step.dictionary] = deletion
    }

    take_step(edit drafts, script.steps, at)
  }

  tables = script.bindings.map(binding => drafts[binding.dictionary].finish(binding.names))
  Outcome {
    tables,
    unknown_names: script.unknown_names,
    unread_lines: script.unread_lines,
    unseen_deletions: find_unseen(deleted_tables, tables),
  }
}

// Returns the deletions of the dictionaries that no table with plain entries took in.
fn find_unseen(deletions: Map<Size, Deletion>, tables: [Table]) -> List<Deletion> {
  var seen = Set<Size>()
  for table in tables {
    if table.has_plain_entries() { seen.add_all(table.deleted_sources) }
  }

  deletions.filter_map((number, deletion) => if seen.has(number) { none } else { copy deletion })
}

// A table that could be written, even on trust, holds no guess.
pub proof fn writable_table_is_pythons(table: Table, steps: [Step], binding: Binding, key: Text) {
  require is_replay_of(table, steps, binding)
  require every doubt in table.doubts { doubt.reason == :exposed }
  claim table.dictionary.winner(key)
    == meaning.python_winner(steps, steps.size, binding.dictionary, key)

  meaning.unknown_entries_leave_a_doubt(steps, steps.size, binding.dictionary)
  meaning.known_entries_are_pythons(steps, steps.size, binding.dictionary, key)
}

pub data Outcome {
  tables: List<Table>,
  unknown_names: List<UnknownName>,
  unread_lines: List<Int>,
  unseen_deletions: List<Deletion>,  // of tables that aren't part of any with plain entries
}

pub fn run(source: [u8]) -> Outcome {
  claim if succeeds {
    any PythonReader.read(read) returned script {
      read == source
        and result.tables.size == script.bindings.size
        and every at, table in result.tables {
          is_replay_of(table, script.steps, script.bindings[at])
        }
    }
  }

  outcome_of(PythonReader.read(source))
}
