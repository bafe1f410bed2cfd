"""Finds a script's comments with tokenize, and decides which entry each one is about."""
import importlib.util
import io
import re
import tokenize
from typing import NamedTuple

LAYOUT = {tokenize.NL, tokenize.NEWLINE, tokenize.INDENT, tokenize.DEDENT, tokenize.ENDMARKER}
ENCODING = re.compile(r"#.*coding[:=][ \t]*[-\w.]", re.ASCII)
NOTHING_BEFORE = re.compile(rb"[\s(]*")
NOTHING_AFTER = re.compile(rb"[\s)]*(#|$)")


class Lines(NamedTuple):
    """Stands in for a node, since parentheses don't have one."""
    lineno: int
    end_lineno: int


class Comments:
    def __init__(self, source):
        self.texts = {}  # by line
        self.code = {}  # The tokens on each line that has any.
        self.attached = set()  # The lines of the comments that belong to an entry.
        self.statement = None
        self.keeps_heading = False
        self.has_encoding = False

        text = importlib.util.decode_source(source)
        self.source_lines = text.encode().split(b"\n")  # A node's columns count bytes.
        for token in tokenize.generate_tokens(io.StringIO(text).readline):
            line = token.start[0]
            if token.type == tokenize.COMMENT:
                self.add(line, token.string)
            elif token.type not in LAYOUT:
                for covered in range(line, token.end[0] + 1):
                    self.code.setdefault(covered, []).append(token.string)

    def add(self, line, text):
        """Leaves out the two comments that are about the file, which can only come before any code."""
        if line <= 2 and not self.code:
            if not self.has_encoding and ENCODING.match(text):
                self.has_encoding = True
                return
            if line == 1 and text.startswith("#!"):
                return
        self.texts[line] = text.rstrip()

    def begin(self, statement, keeps_heading):
        """With keeps_heading, the comments above the statement don't go to the entries on its first line."""
        self.statement = statement
        self.keeps_heading = keeps_heading

    def attach(self, spans):
        """Returns the comments to put above an entry, and the one to put beside it, if any.

        Each span is the first and last node of a part of the entry.
        """
        lines = set()
        for first, last in spans:
            if first.lineno > self.statement.lineno or not self.keeps_heading:
                lines.update(self.lines_above(first.lineno))
            lines.update(line for line in range(first.lineno, last.end_lineno + 1) if line in self.texts)

        self.attached |= lines
        texts = [self.texts[line] for line in sorted(lines)]
        return (texts[:-1], texts[-1]) if lines and max(lines) in self.code else (texts, None)

    def parentheses_around(self, key, value):
        """Yields the span of a `key: value` in braces, if parentheses take it onto further lines."""
        first, last = key.lineno, value.end_lineno
        if NOTHING_BEFORE.fullmatch(self.source_lines[first - 1], 0, key.col_offset):
            first = self.outermost_line(first, "(")
        if NOTHING_AFTER.match(self.source_lines[last - 1], value.end_col_offset):
            last = self.outermost_line(last, ")")
        if (first, last) != (key.lineno, value.end_lineno):
            yield Lines(first, first), Lines(last, last)

    def outermost_line(self, line, parenthesis):
        """Follows a run of parentheses outward from a line, and returns the last line that has one."""
        is_opening = parenthesis == "("
        for other in range(line - 1, 0, -1) if is_opening else range(line + 1, len(self.source_lines) + 1):
            tokens = self.code.get(other, [])
            if tokens and tokens[-1 if is_opening else 0] == parenthesis:
                line = other
            if tokens.count(parenthesis) < len(tokens):
                break
        return line

    def unattached(self):
        """Returns the line and text of each of the statement's comments that no entry has."""
        first, last = self.statement.lineno, self.statement.end_lineno
        lines = [*self.lines_above(first), *range(first, last + 1)]
        return [(line, self.texts[line]) for line in lines if line in self.texts and line not in self.attached]

    def lines_above(self, line):
        """Yields the comment lines up to the previous code. Outside the statement, a blank line also ends them."""
        line -= 1
        while line not in self.code and (line in self.texts or line > self.statement.lineno):
            if line in self.texts:
                yield line
            line -= 1
