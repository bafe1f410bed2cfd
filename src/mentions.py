"""Finds the top-level names that a statement mentions, and those that its functions would if called."""
import ast
from collections import defaultdict

from hazards import bound_name, walk_scopes
from stet import Function, Mentions

BLOCK_PARTS = ast.stmt | ast.ExceptHandler | ast.match_case


def find(statement):
    uses, binds = set(), set()
    bodies = defaultdict(set)  # What each name's functions mention.
    methods = defaultdict(set)  # The same, by the names that they have inside a class.
    class_uses = set()

    holders = {}  # For each node in a named function's body, the sets that its mentions go to.
    for function, names, outer_class in named_functions(statement):
        if outer_class:
            sets = [bodies[outer_class], *(methods[name] for name in names)]
        else:
            sets = [bodies[name] for name in names]
        holders.update(dict.fromkeys(function.body if isinstance(function.body, list) else [function.body], sets))

    for node, parent, scope in walk_scopes(statement):
        if parent in holders:
            holders[node] = holders[parent]
        if needs_value(node, parent):
            if node.id not in scope.local_names:
                for found in holders.get(node, [uses, class_uses] if node.id in scope.class_names else [uses]):
                    found.add(node.id)
        elif (name := bound_name(node)) is not None and not scope.binds(name):
            for found in holders.get(node, [binds]):
                found.add(name)

    for name in class_uses:
        uses.update(methods[name])
    return Mentions(sorted(uses), sorted(binds), [Function(name, sorted(found)) for name, found in bodies.items()])


def needs_value(node, parent):
    return isinstance(node, ast.Name) and (not isinstance(node.ctx, ast.Store) or isinstance(parent, ast.AugAssign))


def named_functions(statement):
    """Yields each function that isn't inside another, with its names and the top-level class that it's in, if any."""
    pending = [(statement, None)]
    while pending:
        node, outer_class = pending.pop()
        match node:
            case ast.FunctionDef(name) | ast.AsyncFunctionDef(name):
                yield node, [name], outer_class
            case ast.ClassDef(name, body=body):
                pending += [(child, outer_class or name) for child in body]
            case ast.Assign(targets, value) if all(isinstance(target, ast.Name) for target in targets):
                yield from ((found, [target.id for target in targets], outer_class) for found in lambdas_in(value))
            case ast.AnnAssign(ast.Name(name), _, value):
                yield from ((found, [name], outer_class) for found in lambdas_in(value))
            case _:
                parts = (child for child in ast.iter_child_nodes(node) if isinstance(child, BLOCK_PARTS))
                pending += [(part, outer_class) for part in parts]


def lambdas_in(value):
    """Yields the lambdas that an expression only holds, and can't have called."""
    match value:
        case ast.Lambda():
            yield value
        case ast.Tuple(items) | ast.List(items) | ast.Set(items) | ast.Dict(_, items):
            for item in items:
                yield from lambdas_in(item)
