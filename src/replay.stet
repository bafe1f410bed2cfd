// Replays a script's steps, to find what each of its tables holds when it ends.
part proofs/replay

import ./deletions
import ./dictionary { Entry }
import ./draft { Draft }
import ./meaning
import ./script { Binding, Comment, Deletion, Doubt, PythonReader, Script, Step, UnknownName }
import ./table { Table }

fn take_step(edit drafts: List<Draft>, steps: [Step], at: Size) {
  require not drafts[steps[at].dictionary].is_superseded
  proved require all_follow(drafts, steps, at)
  claim all_follow(drafts, steps, at + 1)

  target = steps[at].dictionary
  match steps[at].action {
    :put(entry) => drafts[target].dictionary.put(entry)
    :put_if_absent(entry) => drafts[target].dictionary.put_if_absent(entry)
    :merge(source, _) => if source != target {
      drafts.edit_two(target, source, (into, from) => into.merge(from))
    }
    :remove(key, line, _) => drafts[target].remove(key, line)
    :clear(line) => drafts[target].clear(_ => line)
    :supersede(earlier, line) => {
      superseded = replace(edit drafts[earlier], Draft { is_superseded: true })
      drafts[target].supersede(superseded, line)
    }
    :mark_taken => drafts[target].mark_taken()
    :delete(_) => {}
    :doubt(doubt) => drafts[target].doubts.add(doubt)
    :comment(comment) => drafts[target].comments.add(comment)
  }

  prove drafts[target].is_superseded or has_keys_of(drafts[target], steps, at + 1, target)
  prove drafts[target].is_superseded or has_entries_of(drafts[target], steps, at + 1, target)
  prove drafts[target].is_superseded or has_offers_of(drafts[target], steps, at + 1, target)
  prove drafts[target].is_superseded or has_taken_of(drafts[target], steps, at + 1, target)
  prove drafts[target].is_superseded or has_doubts_of(drafts[target], steps, at + 1, target)
  prove drafts[target].is_superseded or has_comments_of(drafts[target], steps, at + 1, target)
  prove drafts.size == (old drafts).size
  prove every number, draft in drafts {
    number == target or draft.is_superseded or identical(draft, (old drafts)[number])
  }
}

// Is this what all of the steps make of a named dictionary?
pub spec fn is_replay_of(table: Table, steps: [Step], binding: Binding) -> Bool {
  done = steps.size
  number = binding.dictionary
  table.names == binding.names
    and (every key: Text {
      table.dictionary.winner(key) == meaning.key_state(steps, done, number, key).winner
    })
    and (every entry: Entry {
      table.dictionary.remembers(entry.key, entry) == meaning.was_given(steps, done, number, entry)
    })
    and (every doubt: Doubt {
      table.doubts.has(doubt) == meaning.has_doubt(steps, done, number, doubt)
    })
    and every comment: Comment {
      table.comments.has(comment) == meaning.has_comment(steps, done, number, comment)
    }
}

fn outcome_of(script: Script) -> Outcome {
  claim result.tables.size == script.bindings.size
  claim every at, table in result.tables { is_replay_of(table, script.steps, script.bindings[at]) }

  var drafts = List.filled(script.dictionary_count, Draft {})
  for at in 0..script.steps.size {
    invariant all_follow(drafts, script.steps, at)

    take_step(edit drafts, script.steps, at)
  }

  tables = script.bindings.map(binding => drafts[binding.dictionary].finish(binding.names))
  var audited = List<Size>()
  for at, table in tables {
    if table.has_plain_entries() { audited.push(script.bindings[at].dictionary) }
  }

  unseen_deletions = deletions.find_unseen(script, audited).filter_map((number, deletion) => {
    if drafts[number].could_be_table() { copy deletion } else { none }
  })

  Outcome {
    tables,
    unknown_names: script.unknown_names,
    unread_lines: script.unread_lines,
    unseen_deletions,
  }
}

// A table that could be written, even on trust, holds no guess.
pub proof fn writable_table_is_pythons(table: Table, steps: [Step], binding: Binding, key: Text) {
  require is_replay_of(table, steps, binding)
  require every doubt in table.doubts { doubt.reason == :exposed }
  claim table.dictionary.winner(key)
    == meaning.python_winner(steps, steps.size, binding.dictionary, key)

  meaning.unknown_entries_leave_a_doubt(steps, steps.size, binding.dictionary)
  meaning.known_entries_are_pythons(steps, steps.size, binding.dictionary, key)
}

pub data Outcome {
  tables: List<Table>,
  unknown_names: List<UnknownName>,
  unread_lines: List<Int>,
  unseen_deletions: List<Deletion>,  // of tables that aren't part of any with plain entries
}

pub fn run(source: [u8]) -> Outcome {
  claim if succeeds {
    any PythonReader.read(read) returned script {
      read == source
        and result.tables.size == script.bindings.size
        and every at, table in result.tables {
          is_replay_of(table, script.steps, script.bindings[at])
        }
    }
  }

  outcome_of(PythonReader.read(source))
}
