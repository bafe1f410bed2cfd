// What it means for a draft to agree with meaning.stet, after the first `done` steps.
part of replay

spec fn has_keys_of(draft: Draft, steps: [Step], done: Int, number: Int) -> Bool {
  every key: Text {
    draft.winner(key) == meaning.key_state(steps, done, number, key).winner
      and draft.has_held(key) == meaning.key_state(steps, done, number, key).was_held
  }
}

spec fn has_entries_of(draft: Draft, steps: [Step], done: Int, number: Int) -> Bool {
  every entry: Entry {
    draft.shows(:entry(entry)) == meaning.was_given(steps, done, number, entry)
  }
}

spec fn has_offers_of(draft: Draft, steps: [Step], done: Int, number: Int) -> Bool {
  every entry: Entry {
    draft.offers(:entry(entry)) == meaning.offers(steps, done, number, entry)
  }
}

spec fn has_taken_of(draft: Draft, steps: [Step], done: Int, number: Int) -> Bool {
  every entry: Entry {
    draft.was_taken(:entry(entry)) == meaning.was_taken(steps, done, number, entry)
  }
}

spec fn has_doubts_of(draft: Draft, steps: [Step], done: Int, number: Int) -> Bool {
  draft.has_unknown_entries() == meaning.has_unknown_entries(steps, done, number)
    and every doubt: Doubt {
      draft.doubts.has(doubt) == meaning.has_doubt(steps, done, number, doubt)
    }
}

spec fn has_comments_of(draft: Draft, steps: [Step], done: Int, number: Int) -> Bool {
  every comment: Comment {
    draft.shows(:comment(comment)) == meaning.has_comment(steps, done, number, comment)
      and draft.offers(:comment(comment)) == meaning.offers_comment(steps, done, number, comment)
      and draft.was_taken(:comment(comment))
        == meaning.was_comment_taken(steps, done, number, comment)
  }
}

spec fn follows(draft: Draft, steps: [Step], done: Int, number: Int) -> Bool {
  has_keys_of(draft, steps, done, number)
    and has_entries_of(draft, steps, done, number)
    and has_offers_of(draft, steps, done, number)
    and has_taken_of(draft, steps, done, number)
    and has_doubts_of(draft, steps, done, number)
    and has_comments_of(draft, steps, done, number)
}

spec fn all_follow(drafts: [Draft], steps: [Step], done: Int) -> Bool {
  every number, draft in drafts { draft.is_gone or follows(draft, steps, done, number) }
}
