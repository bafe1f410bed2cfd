"""Collects a script's steps, and numbers its dictionaries and entries."""
from collections.abc import Callable, Sequence
from typing import NamedTuple

from stet import Action, Comment, Doubt, Entry, Reason, Step, Value


class Key(NamedTuple):
    text: str | None  # It's None if the key isn't a plain string.
    lines: Sequence[int]


class UnfinishedStep(NamedTuple):
    """Adds an entry whose comments can't be settled yet, since a later spelling on a comment's line can take it."""
    dictionary: int
    action: Callable[[Entry], Action]
    entry: Entry
    key_lines: Sequence[int]
    comment_lines: set[int]


class Steps:
    def __init__(self, comments):
        self.comments = comments
        self.added = []  # Each is a Step or an UnfinishedStep.
        self.dictionary_count = 0
        self.entry_count = 0

    def __len__(self):
        return len(self.added)

    def new_dictionary(self):
        self.dictionary_count += 1
        return self.dictionary_count - 1

    def add(self, dictionary, action):
        self.added.append(Step(dictionary, action))

    def add_doubt(self, dictionary, line, reason):
        self.add(dictionary, Action.doubt(Doubt(line, reason)))

    def add_comments(self, dictionary, comments):
        for line, text in comments:
            self.add(dictionary, Action.comment(Comment(line, text)))

    def add_entry(self, dictionary, key, text, spans, action=Action.put):
        """The spans say where the entry is written, as for Comments.attach. The first gives its line."""
        line = spans[0][0].lineno
        if key.text is None or text is None:
            self.add_doubt(dictionary, line, Reason.not_text)
        if key.text is None:
            return
        value = Value.not_plain if text is None else Value.plain(text)
        self.entry_count += 1
        entry = Entry(self.entry_count, key.text, value, line, above=[], beside=None)
        if comment_lines := self.comments.attach(key.lines, spans):
            self.added.append(UnfinishedStep(dictionary, action, entry, key.lines, comment_lines))
        else:
            self.add(dictionary, action(entry))

    def finished(self):
        """Returns the steps, once the whole script has been read."""
        return [self.with_comments(step) if isinstance(step, UnfinishedStep) else step for step in self.added]

    def with_comments(self, step):
        above, beside = self.comments.arrange(step.comment_lines, step.key_lines, step.entry.line)
        return Step(step.dictionary, step.action(step.entry._replace(above=above, beside=beside)))
