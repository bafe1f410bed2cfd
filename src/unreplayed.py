"""Accounts for code that isn't replayed: the doubts that it casts, and the dictionaries that it keeps out of sight."""
import ast

import hazards
from hazards import EVERY_NAME, Effect
from shapes import is_opaque_dictionary, namings
from stet import Reason


class Unreplayed:
    def __init__(self, names, steps):
        self.names = names
        self.steps = steps
        self.unread_lines = set()
        self.unknown_names = {}  # The first line on which each is given an entry.

    def skip(self, node):
        """Passes over the code, and casts doubt on whatever it could affect."""
        dictionaries = self.names.dictionaries
        self.unread_lines.update(part.lineno for part in ast.walk(node) if self.looks_like_table(part))
        for name, value in namings(node):
            if is_opaque_dictionary(value) and name not in dictionaries:
                self.unread_lines.add(value.lineno)
        for hazard in hazards.find(node, self.names.shadowed_builtins):
            if hazard.is_deferred:
                continue  # These apply whenever a name is given its value.
            affected = [*dictionaries, *self.names.constants] if hazard.name == EVERY_NAME else [hazard.name]
            for name in affected:
                if name in dictionaries:
                    self.cast_doubt(dictionaries[name], hazard)
                if hazard.effect == Effect.REBINDS:
                    self.names.forget(name)

    def skip_assignment(self, statement, targets, value):
        if self.names.known_text(value) is not None:
            self.note_unknown_names(targets)
        if self.names.is_dictionary(value, trusts_dict=True) and any(map(self.is_new_name, targets)):
            self.unread_lines.add(value.lineno)
        self.skip(statement)

    def cast_deferred_doubts(self, name, dictionary):
        """The dictionary has just been given the name, through which a function could reach it at any time."""
        deferred = self.names.deferred_hazards
        for hazard in deferred.get(name, []) + deferred.get(EVERY_NAME, []):
            self.cast_doubt(dictionary, hazard)

    def cast_doubt(self, dictionary, hazard):
        is_only_exposed = hazard.effect == Effect.EXPOSES or hazard.name == EVERY_NAME
        self.steps.add_doubt(dictionary, hazard.line, Reason.exposed if is_only_exposed else Reason.changed)

    def note_unknown_names(self, targets):
        """The targets are given a plain string."""
        for target in targets:
            match target:
                case ast.Subscript(ast.Name(name), key) if self.names.known_text(key) is not None:
                    if name not in self.names.dictionaries:
                        self.unknown_names.setdefault(name, target.lineno)

    def is_new_name(self, node):
        return isinstance(node, ast.Name) and node.id not in self.names.dictionaries

    def looks_like_table(self, node):
        known_text = self.names.known_text
        match node:
            case ast.Dict(keys, values):
                return any(None not in (known_text(key), known_text(value)) for key, value in zip(keys, values))
            case ast.Call(ast.Name("dict"), _, keywords):
                return any(None not in (keyword.arg, known_text(keyword.value)) for keyword in keywords)
        return False
