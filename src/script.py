"""Turns a script's top-level statements into steps on numbered dictionaries. Nothing is run."""
import ast
import warnings

from stet import Action, Binding, Entry, NotPython, Script, Step


def read(source):
    reader = Reader()
    for statement in parse(source).body:
        reader.read_statement(statement)
    return reader.script()


def parse(source):
    try:
        with warnings.catch_warnings(action="ignore"):
            # Compiling finds errors that parsing doesn't, such as a repeated keyword argument.
            compile(source, "script", "exec", dont_inherit=True)
            return ast.parse(source)
    except SyntaxError as error:
        raise NotPython(f"line {error.lineno}: {error.msg}" if error.lineno else error.msg)
    except ValueError as error:
        raise NotPython(str(error))
    except (RecursionError, MemoryError):
        raise NotPython("it's nested too deeply")


class Reader:
    def __init__(self):
        self.steps = []
        self.dictionary_count = 0
        self.entry_count = 0
        self.dictionaries = {}  # The number of the dictionary that each name has now.

    def script(self):
        names = {}
        for name, dictionary in self.dictionaries.items():
            names.setdefault(dictionary, []).append(name)
        bindings = [Binding(names[dictionary], dictionary) for dictionary in names]
        return Script(self.dictionary_count, self.steps, bindings)

    def read_statement(self, statement):
        match statement:
            case ast.Assign([ast.Name(name)], ast.Dict() as value):
                self.dictionaries[name] = self.read_literal(value)

    def read_literal(self, node):
        dictionary = self.new_dictionary()
        for key, value in zip(node.keys, node.values):
            self.put(dictionary, key, self.text(key), self.text(value))
        return dictionary

    def text(self, node):
        """Returns the string that an expression stands for, or None if that isn't known."""
        match node:
            case ast.Constant(str(text)) if is_unicode(text):
                return text

    def new_dictionary(self):
        self.dictionary_count += 1
        return self.dictionary_count - 1

    def put(self, dictionary, node, key, value):
        if key is None or value is None:
            return
        self.entry_count += 1
        self.add_step(dictionary, Action.put(Entry(self.entry_count, key, value, node.lineno)))

    def add_step(self, dictionary, action):
        self.steps.append(Step(dictionary, action))


def is_unicode(text):
    """Python allows half of a surrogate pair in a string, and UTF-8 doesn't."""
    return text.isascii() or not any("\ud800" <= char <= "\udfff" for char in text)
