"""Adds the steps that build the dictionary which an expression describes."""
import ast

from shapes import SEQUENCES, is_pair, union_operands, without_copies
from steps import Key
from stet import Action, Reason


class Expressions:
    def __init__(self, names, steps, unreplayed, comments):
        self.names = names
        self.steps = steps
        self.unreplayed = unreplayed
        self.comments = comments
        self.sources = set()  # The named dictionaries that have been merged or copied, until the reader marks them.

    def evaluate(self, node):
        """Adds the steps for an expression that is_dictionary, and returns the dictionary's number."""
        match node:
            case ast.Name(name):
                return self.names.dictionaries[name]
            case ast.Call(ast.Name("dict")):
                return self.evaluate_arguments(node)

        dictionary = self.steps.new_dictionary()
        match node:
            case ast.Dict(keys, values):
                for key, value in zip(keys, values):
                    if key is None:
                        self.merge(dictionary, value)
                    else:
                        self.put(dictionary, key, value, self.spans(key, value))
            case ast.BinOp():
                for operand in union_operands(node):
                    self.merge(dictionary, operand)
            case ast.Call(ast.Attribute(original, "copy")):
                self.merge(dictionary, without_copies(original))
            case ast.Call(ast.Attribute(_, "fromkeys"), [ast.List(keys) | ast.Tuple(keys) | ast.Set(keys)], []):
                self.put_each(dictionary, keys, None, [(node.func, node.func)])
            case ast.Call(ast.Attribute(_, "fromkeys"), [ast.List(keys) | ast.Tuple(keys) | ast.Set(keys), value], []):
                shared_spans = [(node.func, node.func), *self.spans(value, value)]
                self.put_each(dictionary, keys, self.text_or_skip(value), shared_spans)
            case _:
                self.merge_unknown(dictionary, node)
        return dictionary

    def put(self, dictionary, key, value, spans, action=Action.put):
        self.steps.add_entry(dictionary, self.key_or_skip(key), self.text_or_skip(value), spans, action)

    def put_each(self, dictionary, keys, text, shared_spans):
        for key in keys:
            if isinstance(key, ast.Starred):
                self.merge_unknown(dictionary, key)
            else:
                self.steps.add_entry(dictionary, self.key_or_skip(key), text, self.spans(key, key) + shared_spans)

    def evaluate_arguments(self, call):
        """Returns the dictionary that the arguments of dict(...) or update(...) describe."""
        dictionary = self.steps.new_dictionary()
        for argument in call.args:
            self.merge(dictionary, argument)
        for keyword in call.keywords:
            if keyword.arg is None:
                self.merge(dictionary, keyword.value)
            else:
                key = Key(keyword.arg, [keyword.lineno])
                self.steps.add_entry(dictionary, key, self.text_or_skip(keyword.value), [(keyword, keyword)])
        return dictionary

    def merge(self, dictionary, node):
        if isinstance(node, ast.Name) and node.id in self.names.dictionaries:
            self.steps.add(dictionary, Action.merge(self.names.dictionaries[node.id], node.id))
            self.sources.add(self.names.dictionaries[node.id])
        elif self.names.is_dictionary(node):
            self.steps.add(dictionary, Action.merge(self.evaluate(node), None))
        elif isinstance(node, SEQUENCES) and not node.elts:
            # Without this, `T |= []` would have no step.
            self.steps.add(dictionary, Action.merge(self.steps.new_dictionary(), None))
        elif isinstance(node, SEQUENCES) and any(map(is_pair, node.elts)):
            for item in node.elts:
                if is_pair(item):
                    key, value = item.elts
                    self.put(dictionary, key, value, [(item, item)])
                else:
                    self.merge_unknown(dictionary, item)
        else:
            self.merge_unknown(dictionary, node)

    def merge_unknown(self, dictionary, node):
        self.unreplayed.skip(node)
        self.steps.add_doubt(dictionary, node.lineno, Reason.unknown_source)

    def key_or_skip(self, node):
        """Like text_or_skip, this may cast doubts."""
        return Key(self.text_or_skip(node), range(node.lineno, node.end_lineno + 1))

    def text_or_skip(self, node):
        """Returns the string that an expression stands for. Any other is skipped, which may cast doubts."""
        text = self.names.known_text(node)
        if text is None:
            self.unreplayed.skip(node)
        return text

    def spans(self, first, last):
        """An entry's line is its key's own, though parentheses may begin above that."""
        return [(first, last), self.comments.with_parentheses(first, last)]
