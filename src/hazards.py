"""Finds the ways in which code that isn't replayed could affect a top-level name."""
import ast
import functools
from enum import Enum, auto
from typing import NamedTuple

READING_METHODS = {"get", "items", "keys", "values", "copy", "__contains__", "__getitem__"}
READING_BUILTINS = {"dict", "enumerate", "iter", "len", "list", "max", "min", "print", "repr", "set", "sorted", "str", "tuple"}
READING_SYNTAX = (
    ast.BinOp, ast.Compare, ast.comprehension, ast.Expr, ast.For, ast.FormattedValue, ast.If, ast.Starred,
    ast.UnaryOp, ast.While,
)

# These can get hold of a table without naming it.
REACHING_BUILTINS = {"eval", "exec", "globals", "locals", "vars", "__builtins__"}
REACHING_ATTRIBUTES = {"f_globals", "f_locals", "__globals__", "__self__"}
REACHING_MODULES = {"builtins", "__main__"}
MODULE_FINDERS = {"getmodule", "import_module", "__import__"}

# What a use of one of these does depends on whether the name is still the builtin's.
SHADOWABLE_BUILTINS = READING_BUILTINS | {"locals", "vars"}

FUNCTIONS = ast.FunctionDef | ast.AsyncFunctionDef | ast.Lambda
COMPREHENSIONS = ast.ListComp | ast.SetComp | ast.DictComp | ast.GeneratorExp

EVERY_NAME = "*"


class Effect(Enum):
    REBINDS = auto()
    MUTATES = auto()
    EXPOSES = auto()  # Other code gets hold of the value, and there's no telling what it does.


class Hazard(NamedTuple):
    name: str
    effect: Effect
    line: int
    is_deferred: bool  # It's in a function or a generator, so it could happen at any time.


class Scope(NamedTuple):
    local_names: frozenset = frozenset()  # These surely aren't the top-level names.
    class_names: frozenset = frozenset()  # A class binds its own, but may still read the top-level ones.
    runs_later: bool = False

    def binds(self, name):
        return name in self.local_names or name in self.class_names


def find_in_script(module):
    """Returns the builtins that a script shadows anywhere, and its hazards.

    A use such as len(T) isn't harmless if the script has a len of its own, even further down. Only a search of the
    whole script shows that, so then it has to be searched again.
    """
    found = list(find(module))
    shadowed = SHADOWABLE_BUILTINS & {hazard.name for hazard in found if hazard.effect == Effect.REBINDS}
    return shadowed, list(find(module, shadowed)) if shadowed else found


def find(root, shadowed_builtins=frozenset()):
    def is_shadowed(name):
        return name in shadowed_builtins or scope.binds(name)

    harmless = set()  # The A of each {**A}, which is only read, and of each bare `A: type`.
    changed_lists = set()  # The (A, B) of each loop that changes its items.
    for node, parent, scope in walk_scopes(root):
        if isinstance(node, ast.Dict):
            harmless.update(value for key, value in zip(node.keys, node.values) if key is None)
        elif isinstance(node, ast.AnnAssign) and node.value is None:
            harmless.add(node.target)
        elif isinstance(node, ast.For) and changes_its_items(node):
            changed_lists.add(node.iter)
        elif (name := bound_name(node)) is not None:
            if name not in scope.local_names and isinstance(parent, ast.AugAssign):
                yield Hazard(name, Effect.MUTATES, node.lineno, scope.runs_later)
            if not scope.binds(name) and node not in harmless:
                yield Hazard(name, Effect.REBINDS, node.lineno, scope.runs_later)
        elif reaches_any_name(node, parent, is_shadowed):
            yield Hazard(EVERY_NAME, Effect.EXPOSES, node.lineno, True)
        elif isinstance(node, ast.Name) and node.id not in scope.local_names and node not in harmless:
            effect = Effect.MUTATES if parent in changed_lists else effect_of_use(node, parent, is_shadowed)
            if effect:
                yield Hazard(node.id, effect, node.lineno, scope.runs_later)


@functools.cache  # Or else each level of nested loops would double the work.
def changes_its_items(loop):
    """Is the loop over a written-out tuple or list, with one variable whose value its body changes?"""
    match loop:
        case ast.For(ast.Name(variable), ast.Tuple() | ast.List(), body):
            found = (hazard for statement in body for hazard in find(statement, shadowed_builtins={variable}))
            return any(hazard.name == variable and hazard.effect == Effect.MUTATES for hazard in found)
    return False


def effect_of_use(node, parent, is_shadowed):
    """Returns None only for a use that's known to do nothing but read a dictionary."""
    match parent:
        case ast.keyword(arg=None):
            return None
        case ast.Subscript(read, ctx=ast.Load()) | ast.Assert(read):
            return None if node is read else Effect.EXPOSES
        case ast.Subscript():
            return Effect.MUTATES
        case ast.Attribute(attr=method):
            return None if method in READING_METHODS else Effect.MUTATES
        case ast.Call(ast.Name("max" | "min"), [_, _, *_]):
            return Effect.EXPOSES  # These return one of their arguments, and not one of its keys.
        case ast.Call(ast.Name(function)) if function in READING_BUILTINS and not is_shadowed(function):
            return None
    return None if isinstance(parent, READING_SYNTAX) else Effect.EXPOSES


def bound_name(node):
    match node:
        case ast.Name(name, ast.Store() | ast.Del()):
            return name
        case ast.alias(module, alias):
            return alias or module.partition(".")[0]  # This is EVERY_NAME for `import *`.
        case ast.FunctionDef() | ast.AsyncFunctionDef() | ast.ClassDef() | ast.ExceptHandler():
            return node.name
        case ast.MatchAs(name=name) | ast.MatchStar(name=name) | ast.MatchMapping(rest=name):
            return name


def reaches_any_name(node, parent, is_shadowed):
    """Any mention of a way to the script's names counts, unless it's plain that it leads elsewhere."""
    match node, parent:
        case ast.Name("vars"), ast.Call(function, [_]) if function is node:
            return False
        case ast.Name("vars" | "locals" as name), _ if is_shadowed(name):
            return isinstance(parent, ast.Call) and parent.func is node  # Or else it's just a variable.
        case ast.Name(name) | ast.Attribute(attr=name), _ if name in MODULE_FINDERS:
            return not is_about_another_module(parent)
        case ast.Attribute(attr="modules"), _:
            return not is_about_another_module(parent)
        case ast.Name(name), _:
            return name in REACHING_BUILTINS
        case ast.Attribute(attr=name), _:
            return name in REACHING_ATTRIBUTES
        case ast.Import(aliases), _:
            return any(alias.name in REACHING_MODULES for alias in aliases)
        case ast.ImportFrom(module, aliases), _:
            return any(imports_a_way_in(module, alias) for alias in aliases)
    return False


def is_about_another_module(use):
    match use:
        case ast.Subscript(_, ast.Constant(module)) | ast.Call(_, [ast.Constant(module)]):
            return module not in REACHING_MODULES
    return isinstance(use, ast.Compare)


def imports_a_way_in(module, alias):
    if alias.name in MODULE_FINDERS:
        return alias.asname is not None  # Under its own name, each use is looked at.
    if module == "builtins":
        return alias.name in REACHING_BUILTINS
    return module == "__main__" or (module, alias.name) == ("sys", "modules")


def walk_scopes(root):
    """Yields each node with its parent and its scope."""
    pending = [(root, None, Scope())]
    while pending:
        item = node, _, scope = pending.pop()
        yield item

        inside, inner_scope = enter(node, scope)
        for child in ast.iter_child_nodes(node):
            pending.append((child, node, inner_scope if child in inside else scope))


def enter(node, scope):
    """Returns the node's children that are in a scope of its own, and that scope."""
    if isinstance(node, FUNCTIONS):
        body = set(node.body) if isinstance(node.body, list) else {node.body}
        parameters = {part.arg for part in ast.iter_child_nodes(node.args) if isinstance(part, ast.arg)}
        bound, declared_global = names_in(body)
        return body, Scope((scope.local_names | parameters | bound) - declared_global, runs_later=True)
    if isinstance(node, ast.ClassDef):
        bound, declared_global = names_in(node.body)
        local_names = scope.local_names - bound - declared_global
        return set(node.body), Scope(local_names, bound - declared_global, scope.runs_later)
    if isinstance(node, COMPREHENSIONS):
        runs_later = scope.runs_later or isinstance(node, ast.GeneratorExp)
        local_names = scope.local_names | comprehension_locals(node)
        return set(ast.iter_child_nodes(node)), Scope(local_names, scope.class_names, runs_later)
    return (), scope


def names_in(body):
    """Returns the names that a function or a class makes its own, and those that it declares global."""
    bound, declared_global, declared_nonlocal = set(), set(), set()
    pending = list(body)
    while pending:
        node = pending.pop()
        bound.add(bound_name(node))
        match node:
            case ast.Global(names):
                declared_global.update(names)
            case ast.Nonlocal(names):
                declared_nonlocal.update(names)
            case ast.AnnAssign(value=None, simple=0):
                pass  # `(name): type` doesn't make the name local.
            case _ if not isinstance(node, FUNCTIONS | COMPREHENSIONS | ast.ClassDef):
                pending.extend(ast.iter_child_nodes(node))
    return bound - declared_nonlocal, declared_global


def comprehension_locals(node):
    """Leaves out the names in the first iterable, which is worked out in the enclosing scope."""
    targets = {bound_name(part) for generator in node.generators for part in ast.walk(generator.target)}
    return targets - {part.id for part in ast.walk(node.generators[0].iter) if isinstance(part, ast.Name)}
