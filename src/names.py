"""Keeps track of what each top-level name stands for, as far as the script has been read."""
import ast
from collections import Counter

import hazards
from hazards import Effect
from shapes import is_opaque_dictionary, is_unicode, union_operands, without_copies
from stet import Binding


class Names:
    def __init__(self, module):
        self.dictionaries = {}  # The number of the dictionary that each name has now.
        self.name_counts = Counter()  # How many names each dictionary has now.
        self.constants = {}  # The string that each name has now.

        self.shadowed_builtins, every_hazard = hazards.find_in_script(module)
        self.deferred_hazards = {}
        for hazard in every_hazard:
            if hazard.is_deferred:
                self.deferred_hazards.setdefault(hazard.name, []).append(hazard)
        self.is_dict_builtin = not self.can_be_rebound_any_time("dict")

    def give_dictionary(self, name, dictionary):
        """Returns the dictionary that this leaves with no name, if there is one."""
        self.forget(name)
        earlier = self.dictionaries.get(name)
        self.dictionaries[name] = dictionary
        self.name_counts[dictionary] += 1
        return self.count_one_name_fewer(earlier)

    def give_text(self, name, text):
        if not self.can_be_rebound_any_time(name):
            self.constants[name] = text

    def delete(self, name):
        """Returns the dictionary that this leaves with no name, if there is one."""
        self.constants.pop(name, None)
        return self.count_one_name_fewer(self.dictionaries.pop(name, None))

    def forget(self, name):
        """The name may no longer stand for the string or the builtin that it did."""
        self.constants.pop(name, None)
        if name == "dict":
            self.is_dict_builtin = False

    def count_one_name_fewer(self, dictionary):
        if dictionary is None:
            return None
        self.name_counts[dictionary] -= 1
        return dictionary if self.name_counts[dictionary] == 0 else None

    # The rest only look things up.

    def bindings(self):
        names = {}
        for name, dictionary in self.dictionaries.items():
            names.setdefault(dictionary, []).append(name)
        return [Binding(names[dictionary], dictionary) for dictionary in names]

    def can_be_rebound_any_time(self, name):
        return any(hazard.effect == Effect.REBINDS for hazard in self.deferred_hazards.get(name, []))

    def known_text(self, node):
        match node:
            case ast.Constant(str(text)) if is_unicode(text):
                return text
            case ast.Name(name):
                return self.constants.get(name)

    def is_table_item(self, node):
        match node:
            case ast.Subscript(ast.Name(name)):
                return name in self.dictionaries
        return False

    def is_dictionary(self, node, trusts_dict=False):
        """With trusts_dict, dict(...) counts even if the script may have a dict of its own."""
        node = without_copies(node)
        match node:
            case ast.Dict():
                return True
            case ast.Name(name):
                return name in self.dictionaries
            case ast.BinOp(op=ast.BitOr()):
                return any(self.is_dictionary(operand, trusts_dict) for operand in union_operands(node))
            case ast.Call(ast.Name("dict")) | ast.Call(ast.Attribute(ast.Name("dict"), "fromkeys")):
                return trusts_dict or self.is_dict_builtin
        return is_opaque_dictionary(node)
