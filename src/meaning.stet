// What a script's steps mean, one key or one doubt at a time. replay.stet is proved to agree with
// this, so none of it may call the code there or in dictionary.stet.
//
// Each function is about one dictionary after the first `done` steps.
import ./dictionary { Entry }
import ./script { Comment, Doubt, Step }

// The entry that Python would answer with, if these steps were all that the script did.
pub spec fn python_winner(steps: [Step], done: Int, dictionary: Int, key: Text) -> Entry? {
  step = steps.get(done - 1) else return none
  before = python_winner(steps, done - 1, dictionary, key)
  if step.dictionary != dictionary { return before }

  match step.action {
    :put(entry) if entry.key == key => some(entry)
    :put_if_absent(entry) if entry.key == key => before else some(entry)
    :merge(source, _) => python_winner(steps, done - 1, source, key) else before
    :remove(removed, _, _) if removed == key => none
    :clear(_) => none
    else => before
  }
}

pub spec data KeyState { winner: Entry?, was_held: Bool }

// The same, but with README.md's rule for a table that's rebuilt under its own name.
pub spec fn key_state(steps: [Step], done: Int, dictionary: Int, key: Text) -> KeyState {
  step = steps.get(done - 1) else return KeyState { winner: none, was_held: false }
  before = key_state(steps, done - 1, dictionary, key)
  if step.dictionary != dictionary { return before }

  winner = match step.action {
    :put(entry) if entry.key == key => some(entry)
    :put_if_absent(entry) if entry.key == key => before.winner else some(entry)
    :merge(source, _) => key_state(steps, done - 1, source, key).winner else before.winner
    :remove(removed, _, _) if removed == key => none
    :clear(_) => none
    :supersede(earlier, _)
      if has_unknown_entries(steps, done - 1, dictionary) and not before.was_held =>
        key_state(steps, done - 1, earlier, key).winner
    else => before.winner
  }

  KeyState { winner, was_held: before.was_held or winner is not none }
}

pub spec fn has_unknown_entries(steps: [Step], done: Int, dictionary: Int) -> Bool {
  step = steps.get(done - 1) else return false
  if has_unknown_entries(steps, done - 1, dictionary) { return true }

  step.dictionary == dictionary and match step.action {
    :doubt(doubt) => doubt.reason == :unknown_source or doubt.reason == :changed
    :merge(source, _) => has_unknown_entries(steps, done - 1, source)
    else => false
  }
}

pub spec fn has_doubt(steps: [Step], done: Int, dictionary: Int, doubt: Doubt) -> Bool {
  step = steps.get(done - 1) else return false
  if has_doubt(steps, done - 1, dictionary, doubt) { return true }

  step.dictionary == dictionary and match step.action {
    :doubt(raised) => raised == doubt
    :merge(source, _) => has_doubt(steps, done - 1, source, doubt)
    :supersede(earlier, _) => has_unknown_entries(steps, done - 1, dictionary)
      and has_doubt(steps, done - 1, earlier, doubt)
    else => false
  }
}

// Was the entry written for this dictionary, offered by one that it merged, or given to one that it
// replaced?
pub spec fn was_given(steps: [Step], done: Int, dictionary: Int, entry: Entry) -> Bool {
  step = steps.get(done - 1) else return false
  if was_given(steps, done - 1, dictionary, entry) { return true }

  step.dictionary == dictionary and match step.action {
    :put(given) | :put_if_absent(given) => given == entry
    :merge(source, _) => source != dictionary and offers(steps, done - 1, source, entry)
    :supersede(earlier, _) => was_given(steps, done - 1, earlier, entry)
    else => false
  }
}

// Would a merge of this dictionary get the entry? One that another table has taken in only passes
// to the name's next dictionary if it's merged into that, or carries on.
pub spec fn offers(steps: [Step], done: Int, dictionary: Int, entry: Entry) -> Bool {
  step = steps.get(done - 1) else return false
  if offers(steps, done - 1, dictionary, entry) { return true }

  step.dictionary == dictionary and match step.action {
    :put(given) | :put_if_absent(given) => given == entry
    :merge(source, _) => offers(steps, done - 1, source, entry)
    :supersede(earlier, _) => offers(steps, done - 1, earlier, entry)
      and (not was_taken(steps, done - 1, earlier, entry)
        or (has_unknown_entries(steps, done - 1, dictionary)
          and not key_state(steps, done - 1, dictionary, entry.key).was_held))
    else => false
  }
}

// Has another table taken the entry in from this dictionary, or from one that it replaced?
pub spec fn was_taken(steps: [Step], done: Int, dictionary: Int, entry: Entry) -> Bool {
  step = steps.get(done - 1) else return false
  if was_taken(steps, done - 1, dictionary, entry) { return true }

  step.dictionary == dictionary and match step.action {
    :mark_taken => offers(steps, done - 1, dictionary, entry)
    :supersede(earlier, _) => was_taken(steps, done - 1, earlier, entry)
    else => false
  }
}

// The next three say the same of a comment on a table.
pub spec fn has_comment(steps: [Step], done: Int, dictionary: Int, comment: Comment) -> Bool {
  step = steps.get(done - 1) else return false
  if has_comment(steps, done - 1, dictionary, comment) { return true }

  step.dictionary == dictionary and match step.action {
    :comment(written) => written == comment
    :merge(source, _) => offers_comment(steps, done - 1, source, comment)
    :supersede(earlier, _) => has_comment(steps, done - 1, earlier, comment)
    else => false
  }
}

pub spec fn offers_comment(steps: [Step], done: Int, dictionary: Int, comment: Comment) -> Bool {
  step = steps.get(done - 1) else return false
  if offers_comment(steps, done - 1, dictionary, comment) { return true }

  step.dictionary == dictionary and match step.action {
    :comment(written) => written == comment
    :merge(source, _) => offers_comment(steps, done - 1, source, comment)
    :supersede(earlier, _) => offers_comment(steps, done - 1, earlier, comment)
      and (not was_comment_taken(steps, done - 1, earlier, comment)
        or has_unknown_entries(steps, done - 1, dictionary))
    else => false
  }
}

pub spec fn was_comment_taken(steps: [Step], done: Int, dictionary: Int, comment: Comment) -> Bool {
  step = steps.get(done - 1) else return false
  if was_comment_taken(steps, done - 1, dictionary, comment) { return true }

  step.dictionary == dictionary and match step.action {
    :mark_taken => offers_comment(steps, done - 1, dictionary, comment)
    :supersede(earlier, _) => was_comment_taken(steps, done - 1, earlier, comment)
    else => false
  }
}

// Nothing is assumed of a dictionary that has no unknown entries.
pub proof fn known_entries_are_pythons(steps: [Step], done: Int, dictionary: Int, key: Text) {
  require not has_unknown_entries(steps, done, dictionary)
  claim key_state(steps, done, dictionary, key).winner
    == python_winner(steps, done, dictionary, key)

  if steps.get(done - 1) is some(step) {
    known_entries_are_pythons(steps, done - 1, dictionary, key)
    if step.dictionary == dictionary and step.action is :merge(source, _) {
      known_entries_are_pythons(steps, done - 1, source, key)
    }
  }
}

pub proof fn unknown_entries_leave_a_doubt(steps: [Step], done: Int, dictionary: Int) {
  claim if has_unknown_entries(steps, done, dictionary) {
    any doubt: Doubt {
      has_doubt(steps, done, dictionary, doubt) and doubt.reason != :exposed
    }
  }

  if steps.get(done - 1) is some(step) {
    unknown_entries_leave_a_doubt(steps, done - 1, dictionary)
    if step.action is :merge(source, _) { unknown_entries_leave_a_doubt(steps, done - 1, source) }
  }
}
