"""Turns a script's top-level statements into steps on numbered dictionaries. Nothing is run."""
import ast
import copy
import sys
import tokenize
import warnings
from collections import Counter

import charset
import hazards
import mentions
from comments import Comments
from hazards import EVERY_NAME, Effect
from steps import Key, Steps
from stet import Action, Binding, Comment, Deletion, NotPython, Outline, Reason, Script, Statement, UnknownName

SEQUENCES = ast.List | ast.Tuple
CALLS_FOR_NESTING = 200 * 10  # Python allows 200 levels of brackets, and each takes fewer than 10 calls to read.


def read(source):
    return read_with(Reader, source).script()


def outline(source):
    return read_with(OutlineReader, source).outline(charset.encoding_of(source))


def encode(text, encoding):
    return charset.encode(text, encoding)


def stray_declaration(source, start):
    return charset.stray_declaration(source, start)


def read_with(kind_of_reader, source):
    module, comments = parse(source)
    reader = kind_of_reader(module, comments)
    usual_limit = sys.getrecursionlimit()
    sys.setrecursionlimit(usual_limit + CALLS_FOR_NESTING)
    try:
        for statement in module.body:
            reader.read_statement(statement)
    finally:
        sys.setrecursionlimit(usual_limit)  # It also keeps the parser from overflowing its stack.
    return reader


def parse(source):
    try:
        with warnings.catch_warnings(action="ignore"):
            # Compiling finds errors that parsing doesn't, such as a repeated keyword argument.
            compile(source, "script", "exec", dont_inherit=True)
            return ast.parse(source), Comments(source)
    except SyntaxError as error:
        raise NotPython(f"line {error.lineno}: {error.msg}" if error.lineno else error.msg)
    except (ValueError, tokenize.TokenError) as error:
        raise NotPython(str(error))
    except (RecursionError, MemoryError):
        raise NotPython("it's nested too deeply")


class Reader:
    def __init__(self, module, comments):
        self.comments = comments
        self.steps = Steps(comments)
        self.unread_lines = set()
        self.unknown_names = {}  # The first line on which each is given an entry.
        self.dictionaries = {}  # The number of the dictionary that each name has now.
        self.name_counts = Counter()  # How many names each dictionary has now.
        self.constants = {}  # The string that each name has now.
        self.sources = set()  # The named dictionaries that this statement has merged or copied, and not replaced.

        every_hazard = hazards.find(module)
        self.bound_names = {hazard.name for hazard in every_hazard if hazard.effect == Effect.REBINDS}
        self.deferred_hazards = {}
        for hazard in hazards.find(module, self.bound_names):
            if hazard.is_deferred:
                self.deferred_hazards.setdefault(hazard.name, []).append(hazard)
        self.is_dict_builtin = not self.can_be_rebound_any_time("dict")

    def script(self):
        names = {}
        for name, dictionary in self.dictionaries.items():
            names.setdefault(dictionary, []).append(name)
        bindings = [Binding(names[dictionary], dictionary) for dictionary in names]
        unknown_names = [UnknownName(name, line) for name, line in self.unknown_names.items()]
        steps = self.steps.finished()
        return Script(self.steps.dictionary_count, steps, bindings, unknown_names, sorted(self.unread_lines))

    def read_statement(self, statement):
        target = first_target(statement)
        is_naming = isinstance(statement, ast.Assign | ast.AnnAssign) and isinstance(target, ast.Name)
        self.comments.begin(statement, keeps_heading=is_naming)
        self.add_steps_for(statement)
        match target:
            case ast.Name(name) | ast.Subscript(ast.Name(name)) if name in self.dictionaries:
                self.steps.add_comments(self.dictionaries[name], self.comments.unattached())
                self.sources.discard(self.dictionaries[name])
        while self.sources:
            self.steps.add(self.sources.pop(), Action.mark_taken)
        if parted := self.comments.parted():
            for dictionary in self.named_or_changed_by(statement):
                self.steps.add_comments(dictionary, parted)

    def named_or_changed_by(self, statement):
        names = {hazard.name for hazard in hazards.find(statement) if hazard.effect != Effect.EXPOSES}
        return {self.dictionaries[name] for name in names if name in self.dictionaries}

    def add_steps_for(self, statement):
        match statement:
            case ast.Assign(targets, value):
                self.read_assignment(statement, targets, value)
            case ast.AnnAssign(target, annotation, value):
                if value is not None:
                    self.read_assignment(statement, [target], value)
                elif not isinstance(target, ast.Name):
                    self.skip(as_read(target))  # Python works out its parts, and assigns nothing.
                self.skip(annotation)
            case ast.AugAssign(ast.Name(name), ast.BitOr(), value) if name in self.dictionaries:
                self.merge(self.dictionaries[name], value)
            case ast.Expr(ast.Call(ast.Attribute(ast.Name(name), method)) as call) if name in self.dictionaries:
                self.read_method_call(self.dictionaries[name], method, call)
            case ast.Delete(targets):
                for target in targets:
                    self.read_deletion(target, statement.lineno)
            case _:
                self.skip(statement)

    def read_assignment(self, statement, targets, value):
        only_names = all(isinstance(target, ast.Name) for target in targets)
        if only_names and self.is_dictionary(value):
            dictionary = self.evaluate(value)
            for target in targets:
                self.name_dictionary(target.id, dictionary, target.lineno)
        elif all(map(self.is_table_item, targets)):
            text = self.text(value)
            for target in targets:
                self.steps.add_entry(self.dictionaries[target.value.id], self.key(target.slice), text, [(target, statement)])
        else:
            text = self.known_text(value)
            if text is not None:
                self.note_unknown_names(targets)
            if self.is_dictionary(value, trusts_dict=True) and any(map(self.is_new_name, targets)):
                self.unread_lines.add(value.lineno)
            self.skip(statement)
            if only_names and text is not None:
                for target in targets:
                    self.name_text(target.id, text)

    def note_unknown_names(self, targets):
        """The targets are given a plain string."""
        for target in targets:
            match target:
                case ast.Subscript(ast.Name(name), key) if self.known_text(key) is not None:
                    if name not in self.dictionaries:
                        self.unknown_names.setdefault(name, target.lineno)

    def read_deletion(self, target, line):
        if isinstance(target, ast.Name):
            dictionary = self.dictionaries.pop(target.id, None)
            if self.loses_last_name(dictionary):
                self.steps.add(dictionary, Action.delete(Deletion(target.id, line)))
            self.constants.pop(target.id, None)
        elif self.is_table_item(target):
            self.remove(self.dictionaries[target.value.id], target.slice, must_exist=True)
        else:
            self.skip(target)

    def read_method_call(self, dictionary, method, call):
        match method, call.args, call.keywords:
            case "update", _, _:
                self.steps.add(dictionary, Action.merge(self.evaluate_arguments(call), None))
            case "setdefault", [key], []:
                self.steps.add_entry(dictionary, self.key(key), None, [(call, call)], Action.put_if_absent)
            case "setdefault", [key, value], []:
                self.steps.add_entry(dictionary, self.key(key), self.text(value), [(call, call)], Action.put_if_absent)
            case "pop", [key] | [key, ast.Constant()], []:
                self.remove(dictionary, key, must_exist=len(call.args) == 1)
            case "clear", [], []:
                self.steps.add(dictionary, Action.clear(call.lineno))
            case _:
                self.skip(call)

    def name_dictionary(self, name, dictionary, line):
        self.forget(name)
        earlier = self.dictionaries.get(name)
        self.dictionaries[name] = dictionary
        self.name_counts[dictionary] += 1
        if self.loses_last_name(earlier):
            self.steps.add(dictionary, Action.supersede(earlier, line))
            self.sources.discard(earlier)
        for hazard in self.deferred_hazards.get(name, []) + self.deferred_hazards.get(EVERY_NAME, []):
            self.doubt_for_hazard(dictionary, hazard)

    def loses_last_name(self, dictionary):
        """Counts one name fewer for the dictionary, if there is one."""
        if dictionary is None:
            return False
        self.name_counts[dictionary] -= 1
        return self.name_counts[dictionary] == 0

    def name_text(self, name, text):
        if not self.can_be_rebound_any_time(name):
            self.constants[name] = text

    def forget(self, name):
        """The name may no longer stand for the string or the builtin that it did."""
        self.constants.pop(name, None)
        if name == "dict":
            self.is_dict_builtin = False

    def can_be_rebound_any_time(self, name):
        return any(hazard.effect == Effect.REBINDS for hazard in self.deferred_hazards.get(name, []))

    def skip(self, node):
        """Passes over code that isn't replayed, and casts doubt on whatever it could affect."""
        self.unread_lines.update(part.lineno for part in ast.walk(node) if self.looks_like_table(part))
        for name, value in namings(node):
            if is_opaque_dictionary(value) and name not in self.dictionaries:
                self.unread_lines.add(value.lineno)
        for hazard in hazards.find(node, self.bound_names):
            if hazard.is_deferred:
                continue  # These apply whenever a name is given its value.
            names = [*self.dictionaries, *self.constants] if hazard.name == EVERY_NAME else [hazard.name]
            for name in names:
                if name in self.dictionaries:
                    self.doubt_for_hazard(self.dictionaries[name], hazard)
                if hazard.effect == Effect.REBINDS:
                    self.forget(name)

    def looks_like_table(self, node):
        match node:
            case ast.Dict(keys, values):
                pairs = zip(keys, values)
                return any(None not in (self.known_text(key), self.known_text(value)) for key, value in pairs)
            case ast.Call(ast.Name("dict"), _, keywords):
                return any(None not in (keyword.arg, self.known_text(keyword.value)) for keyword in keywords)
        return False

    def is_table_item(self, node):
        match node:
            case ast.Subscript(ast.Name(name)):
                return name in self.dictionaries
        return False

    def is_new_name(self, node):
        return isinstance(node, ast.Name) and node.id not in self.dictionaries

    def is_dictionary(self, node, trusts_dict=False):
        """With trusts_dict, dict(...) counts even if the script may have a dict of its own."""
        node = without_copies(node)
        match node:
            case ast.Dict():
                return True
            case ast.Name(name):
                return name in self.dictionaries
            case ast.BinOp(op=ast.BitOr()):
                return any(self.is_dictionary(operand, trusts_dict) for operand in union_operands(node))
            case ast.Call(ast.Name("dict")) | ast.Call(ast.Attribute(ast.Name("dict"), "fromkeys")):
                return trusts_dict or self.is_dict_builtin
        return is_opaque_dictionary(node)

    def evaluate(self, node):
        """Adds the steps for an expression that is_dictionary, and returns the dictionary's number."""
        match node:
            case ast.Name(name):
                return self.dictionaries[name]
            case ast.Call(ast.Name("dict")):
                return self.evaluate_arguments(node)

        dictionary = self.steps.new_dictionary()
        match node:
            case ast.Dict(keys, values):
                for key, value in zip(keys, values):
                    if key is None:
                        self.merge(dictionary, value)
                    else:
                        self.steps.add_entry(dictionary, self.key(key), self.text(value), self.spans(key, value))
            case ast.BinOp():
                for operand in union_operands(node):
                    self.merge(dictionary, operand)
            case ast.Call(ast.Attribute(original, "copy")):
                self.merge(dictionary, without_copies(original))
            case ast.Call(ast.Attribute(_, "fromkeys"), [ast.List(keys) | ast.Tuple(keys) | ast.Set(keys)], []):
                self.put_each(dictionary, keys, None, [(node.func, node.func)])
            case ast.Call(ast.Attribute(_, "fromkeys"), [ast.List(keys) | ast.Tuple(keys) | ast.Set(keys), value], []):
                self.put_each(dictionary, keys, self.text(value), [(node.func, node.func), *self.spans(value, value)])
            case _:
                self.merge_unknown(dictionary, node)
        return dictionary

    def put_each(self, dictionary, keys, text, shared_spans):
        for key in keys:
            if isinstance(key, ast.Starred):
                self.merge_unknown(dictionary, key)
            else:
                self.steps.add_entry(dictionary, self.key(key), text, self.spans(key, key) + shared_spans)

    def evaluate_arguments(self, call):
        """Returns the dictionary that the arguments of dict(...) or update(...) describe."""
        dictionary = self.steps.new_dictionary()
        for argument in call.args:
            self.merge(dictionary, argument)
        for keyword in call.keywords:
            if keyword.arg is None:
                self.merge(dictionary, keyword.value)
            else:
                key = Key(keyword.arg, [keyword.lineno])
                self.steps.add_entry(dictionary, key, self.text(keyword.value), [(keyword, keyword)])
        return dictionary

    def merge(self, dictionary, node):
        if isinstance(node, ast.Name) and node.id in self.dictionaries:
            self.steps.add(dictionary, Action.merge(self.dictionaries[node.id], node.id))
            self.sources.add(self.dictionaries[node.id])
        elif self.is_dictionary(node):
            self.steps.add(dictionary, Action.merge(self.evaluate(node), None))
        elif isinstance(node, SEQUENCES) and not node.elts:
            self.steps.add(dictionary, Action.merge(self.steps.new_dictionary(), None))  # Or `T |= []` would have no step.
        elif isinstance(node, SEQUENCES) and any(map(is_pair, node.elts)):
            for item in node.elts:
                if is_pair(item):
                    key, value = item.elts
                    self.steps.add_entry(dictionary, self.key(key), self.text(value), [(item, item)])
                else:
                    self.merge_unknown(dictionary, item)
        else:
            self.merge_unknown(dictionary, node)

    def merge_unknown(self, dictionary, node):
        self.skip(node)
        self.steps.add_doubt(dictionary, node.lineno, Reason.unknown_source)

    def key(self, node):
        return Key(self.text(node), range(node.lineno, node.end_lineno + 1))

    def text(self, node):
        """Returns the string that an expression stands for, or else skips it and returns None."""
        text = self.known_text(node)
        if text is None:
            self.skip(node)
        return text

    def known_text(self, node):
        match node:
            case ast.Constant(str(text)) if is_unicode(text):
                return text
            case ast.Name(name):
                return self.constants.get(name)

    def spans(self, first, last):
        """An entry's line is its key's own, though parentheses may begin above that."""
        return [(first, last), self.comments.with_parentheses(first, last)]

    def remove(self, dictionary, node, must_exist):
        if (key := self.text(node)) is not None:
            self.steps.add(dictionary, Action.remove(key, node.lineno, must_exist))
        else:
            self.steps.add_doubt(dictionary, node.lineno, Reason.not_text)

    def doubt_for_hazard(self, dictionary, hazard):
        is_only_exposed = hazard.effect == Effect.EXPOSES or hazard.name == EVERY_NAME
        self.steps.add_doubt(dictionary, hazard.line, Reason.exposed if is_only_exposed else Reason.changed)


class OutlineReader(Reader):
    """Also notes where each statement is, and which steps are its own."""

    def __init__(self, module, comments):
        super().__init__(module, comments)
        self.statements = []  # They get their steps when those are finished.
        self.step_ranges = []
        self.names_given = []
        self.deleted_names = []
        self.deletes_more = False

    def outline(self, encoding):
        steps = self.steps.finished()
        statements = [each._replace(steps=steps[own]) for each, own in zip(self.statements, self.step_ranges)]
        comments = [Comment(line, text) for line, text in self.comments.in_full(self.comments.texts)]
        return Outline(encoding, self.steps.dictionary_count, statements, comments)

    def read_statement(self, statement):
        self.names_given, self.deleted_names, self.deletes_more = [], [], False
        first_step = len(self.steps)
        super().read_statement(statement)
        self.step_ranges.append(slice(first_step, len(self.steps)))
        mentioned = mentions.find(statement)
        first_line, last_line = self.comments.joined_lines()
        self.statements.append(Statement(
            line=statement.lineno,
            first_line=first_line,
            last_line=last_line,
            heading_lines=self.comments.heading_lines(),
            continuation_count=len(self.comments.continuations.get(last_line, ())),
            steps=[],
            binding=Binding(self.names_given, self.dictionaries[self.names_given[0]]) if self.names_given else None,
            deleted_names=self.deleted_names,
            mentions=mentioned,
            does_more=self.deletes_more or any(name not in self.names_given for name in mentioned.binds),
        ))

    def read_deletion(self, target, line):
        if isinstance(target, ast.Name):
            self.deleted_names.append(target.id)
        self.deletes_more |= not self.is_table_item(target)
        super().read_deletion(target, line)

    def name_dictionary(self, name, dictionary, line):
        self.names_given.append(name)
        super().name_dictionary(name, dictionary, line)


def first_target(statement):
    """Returns the expression that a statement assigns to, deletes or calls a method of."""
    match statement:
        case ast.Assign([target, *_]) | ast.AnnAssign(target) | ast.AugAssign(target) | ast.Delete([target, *_]):
            return target
        case ast.Expr(ast.Call(ast.Attribute(target))):
            return target


def as_read(target):
    node = copy.copy(target)
    node.ctx = ast.Load()
    return node


def namings(root):
    """Yields each name that's assigned to outside a function, with the expression that it's given."""
    for node, parent, scope in hazards.walk_scopes(root):
        if isinstance(parent, ast.Assign | ast.AnnAssign | ast.NamedExpr) and not scope.runs_later:
            yield from unpack(node, parent.value)


def unpack(target, value):
    match target, value:
        case ast.Name(name, ast.Store()), _:
            yield name, value
        case ast.Tuple(targets) | ast.List(targets), ast.Tuple(values) | ast.List(values):
            for pair in zip(targets, values):
                yield from unpack(*pair)


def is_opaque_dictionary(node):
    """Is this a dictionary whose starting entries are unknown?"""
    match node:
        case ast.Call(ast.Name(maker) | ast.Attribute(ast.Name("collections"), maker)):
            return maker in ("OrderedDict", "defaultdict")
    return isinstance(node, ast.DictComp)


def without_copies(node):
    """Returns a for a.copy().copy()."""
    while True:
        match node:
            case ast.Call(ast.Attribute(original, "copy"), [], []):
                node = original
            case _:
                return node


def union_operands(node):
    """Returns [a, b, c] for a | b | c."""
    operands = []
    while isinstance(node, ast.BinOp) and isinstance(node.op, ast.BitOr):
        operands.append(node.right)
        node = node.left
    return [node, *reversed(operands)]


def is_pair(node):
    return isinstance(node, SEQUENCES) and len(node.elts) == 2


def is_unicode(text):
    """Python allows half of a surrogate pair in a string, and UTF-8 doesn't."""
    return text.isascii() or not any("\ud800" <= char <= "\udfff" for char in text)
