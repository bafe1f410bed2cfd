// What it means for a draft to agree with meaning.stet, after the first `done` steps.
part of replay

spec fn has_keys_of(draft: Draft, steps: [Step], done: Int, number: Int) -> Bool {
  every key: Text {
    draft.dictionary.winner(key) == meaning.key_state(steps, done, number, key).winner
      and draft.dictionary.has_held(key) == meaning.key_state(steps, done, number, key).was_held
  }
}

spec fn has_entries_of(draft: Draft, steps: [Step], done: Int, number: Int) -> Bool {
  every entry: Entry {
    draft.shows(entry) == meaning.was_given(steps, done, number, entry)
  }
}

spec fn has_offers_of(draft: Draft, steps: [Step], done: Int, number: Int) -> Bool {
  every entry: Entry {
    draft.offers(entry) == meaning.offers(steps, done, number, entry)
  }
}

spec fn has_taken_of(draft: Draft, steps: [Step], done: Int, number: Int) -> Bool {
  every entry: Entry {
    draft.entry_trail.taken.has(entry) == meaning.was_taken(steps, done, number, entry)
  }
}

spec fn has_doubts_of(draft: Draft, steps: [Step], done: Int, number: Int) -> Bool {
  draft.has_unknown_entries() == meaning.has_unknown_entries(steps, done, number)
    and every doubt: Doubt {
      draft.doubts.has(doubt) == meaning.has_doubt(steps, done, number, doubt)
    }
}

spec fn has_comments_of(draft: Draft, steps: [Step], done: Int, number: Int) -> Bool {
  every comment: Comment {
    draft.shows_comment(comment) == meaning.has_comment(steps, done, number, comment)
      and draft.offers_comment(comment) == meaning.offers_comment(steps, done, number, comment)
      and draft.comment_trail.taken.has(comment)
        == meaning.was_comment_taken(steps, done, number, comment)
  }
}

spec fn follows(draft: Draft, steps: [Step], done: Int, number: Int) -> Bool {
  has_keys_of(draft, steps, done, number)
    and has_entries_of(draft, steps, done, number)
    and has_offers_of(draft, steps, done, number)
    and has_taken_of(draft, steps, done, number)
    and has_doubts_of(draft, steps, done, number)
    and has_comments_of(draft, steps, done, number)
}

spec fn all_follow(drafts: [Draft], steps: [Step], done: Int) -> Bool {
  every number, draft in drafts { draft.is_superseded or follows(draft, steps, done, number) }
}
