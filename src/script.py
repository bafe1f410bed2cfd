"""Turns a script's top-level statements into steps on numbered dictionaries. Nothing is run."""
import ast
import sys
import tokenize
import warnings

import charset
import hazards
import mentions
from comments import Comments
from expressions import Expressions
from hazards import Effect
from names import Names
from shapes import as_read, first_target
from steps import Steps
from stet import Action, Binding, Comment, Deletion, NotPython, Outline, Reason, Script, Statement, UnknownName
from unreplayed import Unreplayed

CALLS_FOR_NESTING = 200 * 10  # Python allows 200 levels of brackets, and each takes fewer than 10 calls to read.


def read(source):
    return read_with(Reader, source).script()


def outline(source):
    return read_with(OutlineReader, source).outline(charset.encoding_of(source))


def encode(text, encoding):
    return charset.encode(text, encoding)


def stray_declaration(source, start):
    return charset.stray_declaration(source, start)


def read_with(kind_of_reader, source):
    module, comments = parse(source)
    reader = kind_of_reader(module, comments)
    usual_limit = sys.getrecursionlimit()
    sys.setrecursionlimit(usual_limit + CALLS_FOR_NESTING)
    try:
        for statement in module.body:
            reader.read_statement(statement)
    finally:
        sys.setrecursionlimit(usual_limit)  # It also keeps the parser from overflowing its stack.
    return reader


def parse(source):
    try:
        with warnings.catch_warnings(action="ignore"):
            # Compiling finds errors that parsing doesn't, such as a repeated keyword argument.
            compile(source, "script", "exec", dont_inherit=True)
            return ast.parse(source), Comments(source)
    except SyntaxError as error:
        raise NotPython(f"line {error.lineno}: {error.msg}" if error.lineno else error.msg)
    except (ValueError, tokenize.TokenError) as error:
        raise NotPython(str(error))
    except (RecursionError, MemoryError):
        raise NotPython("it's nested too deeply")


class Reader:
    """Reads the top-level statements in order, and hands their parts to the classes that know about them."""

    def __init__(self, module, comments):
        self.comments = comments
        self.steps = Steps(comments)
        self.names = Names(module)
        self.unreplayed = Unreplayed(self.names, self.steps)
        self.expressions = Expressions(self.names, self.steps, self.unreplayed, comments)

    def script(self):
        return Script(
            self.steps.dictionary_count,
            self.steps.finished(),
            self.names.bindings(),
            [UnknownName(name, line) for name, line in self.unreplayed.unknown_names.items()],
            sorted(self.unreplayed.unread_lines),
        )

    def read_statement(self, statement):
        target = first_target(statement)
        is_naming = isinstance(statement, ast.Assign | ast.AnnAssign) and isinstance(target, ast.Name)
        self.comments.begin(statement, keeps_heading=is_naming)
        self.add_steps_for(statement)
        match target:
            case ast.Name(name) | ast.Subscript(ast.Name(name)) if name in self.names.dictionaries:
                self.steps.add_comments(self.names.dictionaries[name], self.comments.unattached())
                self.expressions.sources.discard(self.names.dictionaries[name])
        while self.expressions.sources:
            self.steps.add(self.expressions.sources.pop(), Action.mark_taken)
        if parted := self.comments.parted():
            for dictionary in self.named_or_changed_by(statement):
                self.steps.add_comments(dictionary, parted)

    def named_or_changed_by(self, statement):
        names = {hazard.name for hazard in hazards.find(statement) if hazard.effect != Effect.EXPOSES}
        return {self.names.dictionaries[name] for name in names if name in self.names.dictionaries}

    def add_steps_for(self, statement):
        match statement:
            case ast.Assign(targets, value):
                self.read_assignment(statement, targets, value)
            case ast.AnnAssign(target, annotation, value):
                if value is not None:
                    self.read_assignment(statement, [target], value)
                elif not isinstance(target, ast.Name):
                    self.unreplayed.skip(as_read(target))  # Python works out its parts, and assigns nothing.
                self.unreplayed.skip(annotation)
            case ast.AugAssign(ast.Name(name), ast.BitOr(), value) if name in self.names.dictionaries:
                self.expressions.merge(self.names.dictionaries[name], value)
            case ast.Expr(ast.Call(ast.Attribute(ast.Name(name), method)) as call) if name in self.names.dictionaries:
                self.read_method_call(self.names.dictionaries[name], method, call)
            case ast.Delete(targets):
                for target in targets:
                    self.read_deletion(target, statement.lineno)
            case _:
                self.unreplayed.skip(statement)

    def read_assignment(self, statement, targets, value):
        only_names = all(isinstance(target, ast.Name) for target in targets)
        if only_names and self.names.is_dictionary(value):
            dictionary = self.expressions.evaluate(value)
            for target in targets:
                self.name_dictionary(target.id, dictionary, target.lineno)
        elif all(map(self.names.is_table_item, targets)):
            text = self.expressions.text_or_skip(value)
            for target in targets:
                key = self.expressions.key_or_skip(target.slice)
                self.steps.add_entry(self.names.dictionaries[target.value.id], key, text, [(target, statement)])
        else:
            text = self.names.known_text(value)
            self.unreplayed.skip_assignment(statement, targets, value)
            if only_names and text is not None:
                for target in targets:
                    self.names.give_text(target.id, text)

    def read_deletion(self, target, line):
        if isinstance(target, ast.Name):
            if (nameless := self.names.delete(target.id)) is not None:
                self.steps.add(nameless, Action.delete(Deletion(target.id, line)))
        elif self.names.is_table_item(target):
            self.remove(self.names.dictionaries[target.value.id], target.slice, must_exist=True)
        else:
            self.unreplayed.skip(target)

    def read_method_call(self, dictionary, method, call):
        match method, call.args, call.keywords:
            case "update", _, _:
                self.steps.add(dictionary, Action.merge(self.expressions.evaluate_arguments(call), None))
            case "setdefault", [key], []:
                read_key = self.expressions.key_or_skip(key)
                self.steps.add_entry(dictionary, read_key, None, [(call, call)], Action.put_if_absent)
            case "setdefault", [key, value], []:
                self.expressions.put(dictionary, key, value, [(call, call)], Action.put_if_absent)
            case "pop", [key] | [key, ast.Constant()], []:
                self.remove(dictionary, key, must_exist=len(call.args) == 1)
            case "clear", [], []:
                self.steps.add(dictionary, Action.clear(call.lineno))
            case _:
                self.unreplayed.skip(call)

    def name_dictionary(self, name, dictionary, line):
        if (earlier := self.names.give_dictionary(name, dictionary)) is not None:
            self.steps.add(dictionary, Action.supersede(earlier, line))
            self.expressions.sources.discard(earlier)
        self.unreplayed.cast_deferred_doubts(name, dictionary)

    def remove(self, dictionary, node, must_exist):
        if (key := self.expressions.text_or_skip(node)) is not None:
            self.steps.add(dictionary, Action.remove(key, node.lineno, must_exist))
        else:
            self.steps.add_doubt(dictionary, node.lineno, Reason.not_text)


class OutlineReader(Reader):
    """Also notes where each statement is, and which steps are its own."""

    def __init__(self, module, comments):
        super().__init__(module, comments)
        self.statements = []  # They get their steps when those are finished.
        self.step_ranges = []
        self.names_given = []
        self.deleted_names = []
        self.deletes_more = False

    def outline(self, encoding):
        steps = self.steps.finished()
        statements = [each._replace(steps=steps[own]) for each, own in zip(self.statements, self.step_ranges)]
        comments = [Comment(line, text) for line, text in self.comments.in_full(self.comments.texts)]
        return Outline(encoding, self.steps.dictionary_count, statements, comments)

    def read_statement(self, statement):
        self.names_given, self.deleted_names, self.deletes_more = [], [], False
        first_step = len(self.steps)
        super().read_statement(statement)
        self.step_ranges.append(slice(first_step, len(self.steps)))
        mentioned = mentions.find(statement)
        first_line, last_line = self.comments.joined_lines()
        self.statements.append(Statement(
            line=statement.lineno,
            first_line=first_line,
            last_line=last_line,
            heading_lines=self.comments.heading_lines(),
            continuation_count=len(self.comments.continuations.get(last_line, ())),
            steps=[],
            binding=Binding(given, self.names.dictionaries[given[0]]) if (given := self.names_given) else None,
            deleted_names=self.deleted_names,
            mentions=mentioned,
            does_more=self.deletes_more or any(name not in self.names_given for name in mentioned.binds),
        ))

    def read_deletion(self, target, line):
        if isinstance(target, ast.Name):
            self.deleted_names.append(target.id)
        self.deletes_more |= not self.names.is_table_item(target)
        super().read_deletion(target, line)

    def name_dictionary(self, name, dictionary, line):
        self.names_given.append(name)
        super().name_dictionary(name, dictionary, line)
