// Changes to a table's answers. This is the only code that makes any.
import ./dictionary { Entry, Value }
import ./literal { quoted }

pub data Pair { key: Text, value: Text }

pub fn Pair.text(self) -> Text { "{quoted(@key)}: {quoted(@value)}" }

fn Pair.answer(self) -> Value { :plain(@value) }

// Replaces one entry with another, or with nothing. It names the old answer too, so that it can't
// apply to an entry that has been edited since the volunteer looked at it.
pub data Change { from: Pair, to: Pair? }

pub fn Change.text(self) -> Text { "{@from.text()} => {@to?.text() else "remove"}" }

pub table Problem | message: Str {
  stale           | "the table has no such entry"
  repeated        | "another approval changes the same entry"
  clash           | "the new key already has another answer"
}

pub data Refused { change: Change, problem: Problem }

// If a key's answer differs, then a volunteer agreed to lose the old one, and to have the new one.
pub spec fn is_approved(key: Text, before: Value?, after: Value?, changes: [Change]) -> Bool {
  if before != after {
    (before is none
        or any change in changes { change.from.key == key and before == change.from.answer() })
      and (after is none or any change in changes {
        change.to is some(to) and to.key == key and after == to.answer()
      })
  }
}

spec fn has_new_entry(entries: Map<Text, Entry>, change: Change) -> Bool {
  if change.to is some(to) { entries.get(to.key)?.value == to.answer() }
}

// The changes happen together, so their order doesn't matter, and two keys can swap.
pub fn apply(entries: Map<Text, Entry>, changes: [Change]) -> Map<Text, Entry> {
  claim if changes.is_empty() { succeeds }
  claim if succeeds {
    every key: Text {
      is_approved(key, entries.get(key)?.value, result.get(key)?.value, changes)
    }
  }

  // Each change is about an entry that's there, and is carried out.
  claim if succeeds {
    every change in changes { entries.get(change.from.key)?.value == change.from.answer() }
  }

  claim if succeeds {
    every change in changes { has_new_entry(result, change) }
  }

  claim if succeeds {
    every change in changes {
      if result.has(change.from.key) {
        any other in changes { other.to?.key == change.from.key }
      }
    }
  }

  var changed = copy entries
  for change in changes {
    if entries.get(change.from.key)?.value != change.from.answer() {
      fail Refused { change, problem: :stale }
    }

    if changed.swap_remove(change.from.key) is none { fail Refused { change, problem: :repeated } }
  }

  for change in changes {
    to = change.to else continue
    original = entries[change.from.key]
    if edit changed.get(to.key) is some(twin) {
      if twin.value != to.answer() { fail Refused { change, problem: :clash } }
      twin.above.push(original.as_comment("merged with approval"))
    } else {
      above = original.above + ["# changed with approval: {original.describe()}"]
      changed[to.key] = Entry { ..original, key: to.key, value: to.answer(), above }
    }
  }

  changed
}
