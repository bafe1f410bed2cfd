"""Turns a script's top-level statements into steps on numbered dictionaries. Nothing is run."""
import ast
import sys
import tokenize
import warnings

import charset
import hazards
import mentions
from comments import Comments
from hazards import Effect
from names import Names
from shapes import SEQUENCES, as_read, first_target, is_pair, union_operands, without_copies
from steps import Key, Steps
from stet import Action, Binding, Comment, Deletion, NotPython, Outline, Reason, Script, Statement, UnknownName
from unreplayed import Unreplayed

CALLS_FOR_NESTING = 200 * 10  # Python allows 200 levels of brackets, and each takes fewer than 10 calls to read.


def read(source):
    return read_with(Reader, source).script()


def outline(source):
    return read_with(OutlineReader, source).outline(charset.encoding_of(source))


def encode(text, encoding):
    return charset.encode(text, encoding)


def stray_declaration(source, start):
    return charset.stray_declaration(source, start)


def read_with(kind_of_reader, source):
    module, comments = parse(source)
    reader = kind_of_reader(module, comments)
    usual_limit = sys.getrecursionlimit()
    sys.setrecursionlimit(usual_limit + CALLS_FOR_NESTING)
    try:
        for statement in module.body:
            reader.read_statement(statement)
    finally:
        sys.setrecursionlimit(usual_limit)  # It also keeps the parser from overflowing its stack.
    return reader


def parse(source):
    try:
        with warnings.catch_warnings(action="ignore"):
            # Compiling finds errors that parsing doesn't, such as a repeated keyword argument.
            compile(source, "script", "exec", dont_inherit=True)
            return ast.parse(source), Comments(source)
    except SyntaxError as error:
        raise NotPython(f"line {error.lineno}: {error.msg}" if error.lineno else error.msg)
    except (ValueError, tokenize.TokenError) as error:
        raise NotPython(str(error))
    except (RecursionError, MemoryError):
        raise NotPython("it's nested too deeply")


class Reader:
    def __init__(self, module, comments):
        self.comments = comments
        self.steps = Steps(comments)
        self.names = Names(module)
        self.unreplayed = Unreplayed(self.names, self.steps)
        self.sources = set()  # The named dictionaries that this statement has merged or copied, and not replaced.

    def script(self):
        return Script(
            self.steps.dictionary_count,
            self.steps.finished(),
            self.names.bindings(),
            [UnknownName(name, line) for name, line in self.unreplayed.unknown_names.items()],
            sorted(self.unreplayed.unread_lines),
        )

    def read_statement(self, statement):
        target = first_target(statement)
        is_naming = isinstance(statement, ast.Assign | ast.AnnAssign) and isinstance(target, ast.Name)
        self.comments.begin(statement, keeps_heading=is_naming)
        self.add_steps_for(statement)
        match target:
            case ast.Name(name) | ast.Subscript(ast.Name(name)) if name in self.names.dictionaries:
                self.steps.add_comments(self.names.dictionaries[name], self.comments.unattached())
                self.sources.discard(self.names.dictionaries[name])
        while self.sources:
            self.steps.add(self.sources.pop(), Action.mark_taken)
        if parted := self.comments.parted():
            for dictionary in self.named_or_changed_by(statement):
                self.steps.add_comments(dictionary, parted)

    def named_or_changed_by(self, statement):
        names = {hazard.name for hazard in hazards.find(statement) if hazard.effect != Effect.EXPOSES}
        return {self.names.dictionaries[name] for name in names if name in self.names.dictionaries}

    def add_steps_for(self, statement):
        match statement:
            case ast.Assign(targets, value):
                self.read_assignment(statement, targets, value)
            case ast.AnnAssign(target, annotation, value):
                if value is not None:
                    self.read_assignment(statement, [target], value)
                elif not isinstance(target, ast.Name):
                    self.unreplayed.skip(as_read(target))  # Python works out its parts, and assigns nothing.
                self.unreplayed.skip(annotation)
            case ast.AugAssign(ast.Name(name), ast.BitOr(), value) if name in self.names.dictionaries:
                self.merge(self.names.dictionaries[name], value)
            case ast.Expr(ast.Call(ast.Attribute(ast.Name(name), method)) as call) if name in self.names.dictionaries:
                self.read_method_call(self.names.dictionaries[name], method, call)
            case ast.Delete(targets):
                for target in targets:
                    self.read_deletion(target, statement.lineno)
            case _:
                self.unreplayed.skip(statement)

    def read_assignment(self, statement, targets, value):
        only_names = all(isinstance(target, ast.Name) for target in targets)
        if only_names and self.names.is_dictionary(value):
            dictionary = self.evaluate(value)
            for target in targets:
                self.name_dictionary(target.id, dictionary, target.lineno)
        elif all(map(self.names.is_table_item, targets)):
            text = self.text(value)
            for target in targets:
                self.steps.add_entry(self.names.dictionaries[target.value.id], self.key(target.slice), text, [(target, statement)])
        else:
            text = self.names.known_text(value)
            self.unreplayed.skip_assignment(statement, targets, value)
            if only_names and text is not None:
                for target in targets:
                    self.names.give_text(target.id, text)

    def read_deletion(self, target, line):
        if isinstance(target, ast.Name):
            if (nameless := self.names.delete(target.id)) is not None:
                self.steps.add(nameless, Action.delete(Deletion(target.id, line)))
        elif self.names.is_table_item(target):
            self.remove(self.names.dictionaries[target.value.id], target.slice, must_exist=True)
        else:
            self.unreplayed.skip(target)

    def read_method_call(self, dictionary, method, call):
        match method, call.args, call.keywords:
            case "update", _, _:
                self.steps.add(dictionary, Action.merge(self.evaluate_arguments(call), None))
            case "setdefault", [key], []:
                self.steps.add_entry(dictionary, self.key(key), None, [(call, call)], Action.put_if_absent)
            case "setdefault", [key, value], []:
                self.steps.add_entry(dictionary, self.key(key), self.text(value), [(call, call)], Action.put_if_absent)
            case "pop", [key] | [key, ast.Constant()], []:
                self.remove(dictionary, key, must_exist=len(call.args) == 1)
            case "clear", [], []:
                self.steps.add(dictionary, Action.clear(call.lineno))
            case _:
                self.unreplayed.skip(call)

    def name_dictionary(self, name, dictionary, line):
        if (earlier := self.names.give_dictionary(name, dictionary)) is not None:
            self.steps.add(dictionary, Action.supersede(earlier, line))
            self.sources.discard(earlier)
        self.unreplayed.cast_deferred_doubts(name, dictionary)

    def evaluate(self, node):
        """Adds the steps for an expression that is_dictionary, and returns the dictionary's number."""
        match node:
            case ast.Name(name):
                return self.names.dictionaries[name]
            case ast.Call(ast.Name("dict")):
                return self.evaluate_arguments(node)

        dictionary = self.steps.new_dictionary()
        match node:
            case ast.Dict(keys, values):
                for key, value in zip(keys, values):
                    if key is None:
                        self.merge(dictionary, value)
                    else:
                        self.steps.add_entry(dictionary, self.key(key), self.text(value), self.spans(key, value))
            case ast.BinOp():
                for operand in union_operands(node):
                    self.merge(dictionary, operand)
            case ast.Call(ast.Attribute(original, "copy")):
                self.merge(dictionary, without_copies(original))
            case ast.Call(ast.Attribute(_, "fromkeys"), [ast.List(keys) | ast.Tuple(keys) | ast.Set(keys)], []):
                self.put_each(dictionary, keys, None, [(node.func, node.func)])
            case ast.Call(ast.Attribute(_, "fromkeys"), [ast.List(keys) | ast.Tuple(keys) | ast.Set(keys), value], []):
                self.put_each(dictionary, keys, self.text(value), [(node.func, node.func), *self.spans(value, value)])
            case _:
                self.merge_unknown(dictionary, node)
        return dictionary

    def put_each(self, dictionary, keys, text, shared_spans):
        for key in keys:
            if isinstance(key, ast.Starred):
                self.merge_unknown(dictionary, key)
            else:
                self.steps.add_entry(dictionary, self.key(key), text, self.spans(key, key) + shared_spans)

    def evaluate_arguments(self, call):
        """Returns the dictionary that the arguments of dict(...) or update(...) describe."""
        dictionary = self.steps.new_dictionary()
        for argument in call.args:
            self.merge(dictionary, argument)
        for keyword in call.keywords:
            if keyword.arg is None:
                self.merge(dictionary, keyword.value)
            else:
                key = Key(keyword.arg, [keyword.lineno])
                self.steps.add_entry(dictionary, key, self.text(keyword.value), [(keyword, keyword)])
        return dictionary

    def merge(self, dictionary, node):
        if isinstance(node, ast.Name) and node.id in self.names.dictionaries:
            self.steps.add(dictionary, Action.merge(self.names.dictionaries[node.id], node.id))
            self.sources.add(self.names.dictionaries[node.id])
        elif self.names.is_dictionary(node):
            self.steps.add(dictionary, Action.merge(self.evaluate(node), None))
        elif isinstance(node, SEQUENCES) and not node.elts:
            self.steps.add(dictionary, Action.merge(self.steps.new_dictionary(), None))  # Or `T |= []` would have no step.
        elif isinstance(node, SEQUENCES) and any(map(is_pair, node.elts)):
            for item in node.elts:
                if is_pair(item):
                    key, value = item.elts
                    self.steps.add_entry(dictionary, self.key(key), self.text(value), [(item, item)])
                else:
                    self.merge_unknown(dictionary, item)
        else:
            self.merge_unknown(dictionary, node)

    def merge_unknown(self, dictionary, node):
        self.unreplayed.skip(node)
        self.steps.add_doubt(dictionary, node.lineno, Reason.unknown_source)

    def key(self, node):
        return Key(self.text(node), range(node.lineno, node.end_lineno + 1))

    def text(self, node):
        """Returns the string that an expression stands for, or else skips it and returns None."""
        text = self.names.known_text(node)
        if text is None:
            self.unreplayed.skip(node)
        return text

    def spans(self, first, last):
        """An entry's line is its key's own, though parentheses may begin above that."""
        return [(first, last), self.comments.with_parentheses(first, last)]

    def remove(self, dictionary, node, must_exist):
        if (key := self.text(node)) is not None:
            self.steps.add(dictionary, Action.remove(key, node.lineno, must_exist))
        else:
            self.steps.add_doubt(dictionary, node.lineno, Reason.not_text)


class OutlineReader(Reader):
    """Also notes where each statement is, and which steps are its own."""

    def __init__(self, module, comments):
        super().__init__(module, comments)
        self.statements = []  # They get their steps when those are finished.
        self.step_ranges = []
        self.names_given = []
        self.deleted_names = []
        self.deletes_more = False

    def outline(self, encoding):
        steps = self.steps.finished()
        statements = [each._replace(steps=steps[own]) for each, own in zip(self.statements, self.step_ranges)]
        comments = [Comment(line, text) for line, text in self.comments.in_full(self.comments.texts)]
        return Outline(encoding, self.steps.dictionary_count, statements, comments)

    def read_statement(self, statement):
        self.names_given, self.deleted_names, self.deletes_more = [], [], False
        first_step = len(self.steps)
        super().read_statement(statement)
        self.step_ranges.append(slice(first_step, len(self.steps)))
        mentioned = mentions.find(statement)
        first_line, last_line = self.comments.joined_lines()
        self.statements.append(Statement(
            line=statement.lineno,
            first_line=first_line,
            last_line=last_line,
            heading_lines=self.comments.heading_lines(),
            continuation_count=len(self.comments.continuations.get(last_line, ())),
            steps=[],
            binding=Binding(self.names_given, self.names.dictionaries[self.names_given[0]]) if self.names_given else None,
            deleted_names=self.deleted_names,
            mentions=mentioned,
            does_more=self.deletes_more or any(name not in self.names_given for name in mentioned.binds),
        ))

    def read_deletion(self, target, line):
        if isinstance(target, ast.Name):
            self.deleted_names.append(target.id)
        self.deletes_more |= not self.names.is_table_item(target)
        super().read_deletion(target, line)

    def name_dictionary(self, name, dictionary, line):
        self.names_given.append(name)
        super().name_dictionary(name, dictionary, line)
