"""Recognizes pieces of Python by their shape alone, whatever their names stand for."""
import ast
import copy

import hazards

SEQUENCES = ast.List | ast.Tuple


def first_target(statement):
    """Returns the expression that a statement assigns to, deletes or calls a method of."""
    match statement:
        case ast.Assign([target, *_]) | ast.AnnAssign(target) | ast.AugAssign(target) | ast.Delete([target, *_]):
            return target
        case ast.Expr(ast.Call(ast.Attribute(target))):
            return target


def as_read(target):
    node = copy.copy(target)
    node.ctx = ast.Load()
    return node


def namings(root):
    """Yields each name that's assigned to outside a function, with the expression that it's given."""
    for node, parent, scope in hazards.walk_scopes(root):
        if isinstance(parent, ast.Assign | ast.AnnAssign | ast.NamedExpr) and not scope.runs_later:
            yield from unpack(node, parent.value)


def unpack(target, value):
    match target, value:
        case ast.Name(name, ast.Store()), _:
            yield name, value
        case ast.Tuple(targets) | ast.List(targets), ast.Tuple(values) | ast.List(values):
            for pair in zip(targets, values):
                yield from unpack(*pair)


def is_opaque_dictionary(node):
    """Is this a dictionary whose starting entries are unknown?"""
    match node:
        case ast.Call(ast.Name(maker) | ast.Attribute(ast.Name("collections"), maker)):
            return maker in ("OrderedDict", "defaultdict")
    return isinstance(node, ast.DictComp)


def without_copies(node):
    """Returns a for a.copy().copy()."""
    while True:
        match node:
            case ast.Call(ast.Attribute(original, "copy"), [], []):
                node = original
            case _:
                return node


def union_operands(node):
    """Returns [a, b, c] for a | b | c."""
    operands = []
    while isinstance(node, ast.BinOp) and isinstance(node.op, ast.BitOr):
        operands.append(node.right)
        node = node.left
    return [node, *reversed(operands)]


def is_pair(node):
    return isinstance(node, SEQUENCES) and len(node.elts) == 2


def is_unicode(text):
    """Python allows half of a surrogate pair in a string, and UTF-8 doesn't."""
    return text.isascii() or not any("\ud800" <= char <= "\udfff" for char in text)
