"""Finds a script's encoding, and writes new text in it."""
import codecs
import re
import tokenize

DECLARATION = re.compile(rb"coding[:=][ \t]*[-\w.]+")


def encoding_of(source):
    """A byte order mark is no part of this, since new lines don't begin with one."""
    name, _ = tokenize.detect_encoding(iter(source.splitlines(keepends=True)).__next__)
    return codecs.lookup(name).name.removesuffix("-sig")


def stray_declaration(source, copy):
    if declares(copy, encoding_of(source)):
        return None
    words = DECLARATION.search(copy)[0]
    return next((number for number, line in enumerate(source.splitlines(), 1) if words in line), 1)


def declares(source, encoding):
    try:
        return encoding_of(source) == encoding
    except SyntaxError:
        return False


def encode(text, encoding):
    escapes = {ord(char): escape(char) for char in set(text) if not has_char(encoding, char)}
    return text.translate(escapes).encode(encoding)


def has_char(encoding, char):
    """Some encodings accept a character that they lack, and read it back as another."""
    return char.encode(encoding, "ignore").decode(encoding) == char


def escape(char):
    return f"\\u{ord(char):04x}" if ord(char) <= 0xFFFF else f"\\U{ord(char):08x}"
