// Changes to a table's answers. This is the only code that makes any.
import ./dictionary { Entry, Value }
import ./literal { quoted }

pub data Pair { key: Text, value: Text }

pub fn Pair.text(self) -> Text { "{quoted(@key)}: {quoted(@value)}" }

fn Pair.answer(self) -> Value {
  claim result is :plain(text) and text == @value

  :plain(@value)
}

// Returns the entry with this key and value, and its own line and comments.
pub fn Pair.given_to(self, entry: Entry) -> Entry { Entry { ..entry, key: @key, value: @answer() } }

// Replaces one entry with another, or with nothing. It names the old answer too, so that it can't
// apply to an entry that has been edited since the volunteer looked at it.
pub data Change { from: Pair, to: Pair? }

pub fn Change.text(self) -> Text { "{@from.text()} => {@to?.text() else "remove"}" }

pub table Problem | message: Str {
  stale           | "the table has no such entry"
  repeated        | "another approval changes the same entry"
  clash           | "the new key already has another answer"
}

pub data Refused { change: Change, problem: Problem }

// If a key's answer differs, then a volunteer agreed to lose the old one, and to have the new one.
pub spec fn is_approved(key: Text, before: Value?, after: Value?, changes: [Change]) -> Bool {
  if before != after {
    (before is none
        or any change in changes { change.from.key == key and before == change.from.answer() })
      and (after is none or any change in changes {
        change.to is some(to) and to.key == key and after == to.answer()
      })
  }
}

pub spec fn has_new_entry(entries: Map<Text, Entry>, change: Change) -> Bool {
  if change.to is some(to) { entries.get(to.key)?.value == to.answer() }
}

// Each entry is as it was, or has the line and comments of one that a change gave its key.
pub spec fn have_own_comments(
  before: Map<Text, Entry>,
  after: Map<Text, Entry>,
  changes: [Change],
) -> Bool {
  every key, entry in after {
    (before.get(key) == entry and not is_changed(key, changes)) or any change in changes {
      change.to?.key == key
        and before.get(change.from.key) is some(original)
        and entry.keeps_comments_of(original)
    }
  }
}

pub spec fn is_changed(key: Text, changes: [Change]) -> Bool {
  any change in changes { change.from.key == key }
}

// None is out of date or repeated, and no key would have two answers.
pub spec fn can_all_apply(entries: Map<Text, Entry>, changes: [Change]) -> Bool {
  changes.all_distinct(change => change.from.key)
    and (every change in changes { entries.get(change.from.key)?.value == change.from.answer() })
    and every change in changes {
      if change.to is some(to) { is_only_answer(to, entries, changes) }
    }
}

spec fn is_only_answer(to: Pair, entries: Map<Text, Entry>, changes: [Change]) -> Bool {
  (if entries.get(to.key) is some(entry) {
    entry.value == to.answer() or is_changed(to.key, changes)
  })
    and every change in changes {
      if change.to is some(other) and other.key == to.key { other.value == to.value }
    }
}

// The changes happen together, so their order doesn't matter, and two keys can swap.
pub fn apply(entries: Map<Text, Entry>, changes: [Change]) -> Map<Text, Entry> {
  claim succeeds == can_all_apply(entries, changes)
  claim if succeeds {
    every key: Text {
      is_approved(key, entries.get(key)?.value, result.get(key)?.value, changes)
    }
  }

  // Each change is about an entry that's there, and is carried out.
  claim if succeeds {
    every change in changes { entries.get(change.from.key)?.value == change.from.answer() }
  }

  claim if succeeds {
    every change in changes { has_new_entry(result, change) }
  }

  claim if succeeds {
    every change in changes {
      if result.has(change.from.key) {
        any other in changes { other.to?.key == change.from.key }
      }
    }
  }

  // An entry that no change names keeps its line and comments.
  claim if succeeds {
    every key, entry in entries { is_changed(key, changes) or result.get(key) == entry }
  }

  // One that's changed takes them along, unless it's merged into a twin, which keeps its own.
  claim if succeeds { have_own_comments(entries, result, changes) }

  var changed = copy entries
  for at, change in changes {
    invariant changes[..at].all_distinct(done => done.from.key)
    invariant every done in changes[..at] {
      entries.get(done.from.key)?.value == done.from.answer()
    }

    invariant every key: Text {
      changed.get(key) == if is_changed(key, changes[..at]) { none } else { entries.get(key) }
    }

    if entries.get(change.from.key)?.value != change.from.answer() {
      fail Refused { change, problem: :stale }
    }

    if changed.swap_remove(change.from.key) is none { fail Refused { change, problem: :repeated } }
  }

  for at, change in changes {
    invariant every done in changes[..at] { has_new_entry(changed, done) }
    invariant every key, entry in entries { is_changed(key, changes) or changed.get(key) == entry }

    invariant every key, entry in changed {
      (entries.has(key) and not is_changed(key, changes)) or any done in changes {
        done.to is some(pair) and pair.key == key and entry.value == pair.answer()
      }
    }

    to = change.to else continue
    if changed.get(to.key) is some(twin) {
      if twin.value != to.answer() { fail Refused { change, problem: :clash } }
    } else {
      changed[to.key] = to.given_to(entries[change.from.key])
    }
  }

  changed
}
