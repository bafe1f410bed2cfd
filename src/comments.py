"""Finds a script's comments with tokenize, and decides which entry each one is about."""
import bisect
import importlib.util
import io
import itertools
import re
import tokenize
from typing import NamedTuple

LAYOUT = {tokenize.NL, tokenize.NEWLINE, tokenize.INDENT, tokenize.DEDENT, tokenize.ENDMARKER}
ENCODING = re.compile(r"#.*coding[:=][ \t]*[-\w.]", re.ASCII)


class Lines(NamedTuple):
    """Stands in for a node, since parentheses don't have one."""
    lineno: int
    end_lineno: int


class Comments:
    def __init__(self, source):
        self.texts = {}  # By line. A continuation isn't here, since it goes wherever its first line does.
        self.continuations = {}  # The further lines of each comment that has any, by its first line.
        self.code = set()  # The lines that have any.
        self.line_ends = [0]  # In order, the lines that no backslash or string joins to the next.
        self.attached = set()  # The lines of the comments that belong to an entry.
        self.spelling_lines = set()  # The lines of those that are beside an entry's key.
        self.previous_statement = None
        self.statement = None
        self.keeps_heading = False
        self.has_encoding = False

        text = importlib.util.decode_source(source)
        tokens = self.read_code(tokenize.generate_tokens(io.StringIO(text).readline))
        self.wrapped = find_wrapped(tokens, text.split("\n"))

    def read_code(self, tokens):
        """Yields the tokens of code, and notes where they and the comments are."""
        first_line = next_start = None  # Where the latest comment beside code began, and where it could go on.
        for token in tokens:
            line, column = token.start
            if token.type == tokenize.COMMENT:
                text = token.string.rstrip()
                if line in self.code:
                    self.add(line, text)
                    first_line, next_start = line, (line + 1, column)
                elif token.start == next_start:
                    self.continuations.setdefault(first_line, []).append(text)
                    next_start = line + 1, column
                else:
                    self.add(line, text)
            elif token.type not in LAYOUT:
                self.code.update(range(line, token.end[0] + 1))
                yield token
            elif token.type in (tokenize.NL, tokenize.NEWLINE):
                self.line_ends.append(line)

    def add(self, line, text):
        """Leaves out the two comments that are about the file, which can only come before any code."""
        if line <= 2 and not self.code:
            if not self.has_encoding and ENCODING.match(text):
                self.has_encoding = True
                return
            if line == 1 and text.startswith("#!"):
                return
        self.texts[line] = text

    def begin(self, statement, keeps_heading):
        """With keeps_heading, the comments above the statement don't go to the entries on its first line."""
        self.previous_statement, self.statement = self.statement, statement
        self.keeps_heading = keeps_heading

    def attach(self, key_lines, spans):
        """Returns the lines of the comments that are an entry's, unless they're beside only other spellings.

        Each span is the first and last node of a part of the entry.
        """
        lines = set()
        for first, last in spans:
            if first.lineno > self.statement.lineno or not self.keeps_heading:
                lines.update(self.lines_above(first.lineno))
            lines.update(line for line in range(first.lineno, last.end_lineno + 1) if line in self.texts)

        self.attached |= lines
        self.spelling_lines.update(line for line in lines if line in key_lines and line in self.code)
        return lines

    def arrange(self, attached, key_lines, entry_line):
        """Returns the comments to put above an entry, and the one to put beside it, once every entry is attached.

        A continued comment goes above its entry, after those that were above it.
        """
        lines = sorted(line for line in attached if line in key_lines or line not in self.spelling_lines)
        if not lines:
            return [], None
        fits_beside = lines[-1] in self.code and lines[-1] not in self.continuations
        beside = self.texts[lines.pop()] if fits_beside else None
        lines.sort(key=lambda line: line >= entry_line or line in self.continuations)
        return [text for _, text in self.in_full(lines)], beside

    def in_full(self, first_lines):
        """Yields the number and text of each line of these comments."""
        for line in first_lines:
            yield line, self.texts[line]
            yield from enumerate(self.continuations.get(line, ()), line + 1)

    def with_parentheses(self, first, last):
        """Returns the span from one node to another, with their own parentheses."""
        return self.wrapped.get(place_of(first), first), self.wrapped.get(place_of(last), last)

    def unattached(self):
        """Returns the line and text of each of the statement's comments that no entry has."""
        first, last = self.statement.lineno, self.statement.end_lineno
        lines = [*self.lines_above(first), *range(first, last + 1)]
        return self.in_full(line for line in lines if line in self.texts and line not in self.attached)

    def parted(self):
        """Returns the line and text of each comment since the previous statement that a blank line parts from this."""
        if self.previous_statement is None:
            return []
        top = min(self.lines_above(self.statement.lineno), default=self.statement.lineno)
        lines = range(self.previous_statement.end_lineno + 1, top)
        return [(line, self.texts[line]) for line in lines if line in self.texts]

    def heading_lines(self):
        """Returns the lines of the comments above the statement that it can give to a table or an entry."""
        return [line for line, _ in self.parted()] + sorted(self.lines_above(self.statement.lineno))

    def joined_lines(self):
        """Returns the statement's first and last lines, counting those that a backslash joins to it."""
        before = bisect.bisect_left(self.line_ends, self.statement.lineno) - 1
        last = bisect.bisect_left(self.line_ends, self.statement.end_lineno)
        return self.line_ends[before] + 1, self.line_ends[last]

    def lines_above(self, line):
        """Yields the comment lines up to the previous code. Outside the statement, a blank line also ends them."""
        line -= 1
        while line not in self.code and (line in self.texts or line > self.statement.lineno):
            if line in self.texts:
                yield line
            line -= 1


def place_of(node):
    return node.lineno, node.col_offset, node.end_lineno, node.end_col_offset


def find_wrapped(tokens, source_lines):
    """Returns the outermost parentheses around each expression, by its place, if they take several lines."""
    def in_bytes(line, column):  # A node's columns count bytes, and a token's count characters.
        return line, len(source_lines[line - 1][:column].encode())

    wrapped = {}
    unclosed = []  # Each opening parenthesis, and the token after it.
    just_closed = None  # The latest pair of parentheses.
    for previous, token in itertools.pairwise(tokens):
        if previous.exact_type == tokenize.LPAR:
            unclosed.append((previous, token))
        if token.exact_type == tokenize.RPAR:
            opening, first = unclosed.pop()
            if (first, previous) != just_closed:  # Or else it's a further pair around the same expression.
                start, end = first.start, previous.end
            just_closed = opening, token
            if opening.start[0] != token.start[0]:
                wrapped[in_bytes(*start) + in_bytes(*end)] = Lines(opening.start[0], token.start[0])
    return wrapped
