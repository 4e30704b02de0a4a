"""Python's rules for which scope a name belongs to, and so where its value may come from."""
import ast
import builtins
import sys

from stet import Origin, Reference

from .bindings import names_in_target
from .imports import imports_in
from .syntax import methods_of, outer_parts, split_dotted, unpacked

BUILTINS = {*dir(builtins), "exit", "quit", "help", "__file__", "__path__", "__builtins__", "__class__", "WindowsError"}


class Scope:
    """A function, a class, a lambda or a comprehension. The module's own scope is None."""

    def __init__(
        self, parent, local_names, global_names=(), nonlocal_names=(), imports=(), is_class=False, sees_class=False,
        private_prefix="", node=None, methods=frozenset(), step=None,
    ):
        self.parent, self.imports, self.is_class = parent, imports, is_class
        self.local_names, self.global_names, self.nonlocal_names = local_names, global_names, nonlocal_names
        self.sees_class = sees_class  # A method's type parameters and annotations do.
        self.private_prefix = private_prefix  # Inside `class A`, the symbol table spells __x as _A__x.
        self.node = node  # The function, class or lambda.
        self.methods = methods  # The names of the functions directly in a class's body.
        self.step = step  # A class's ClassStep.

    def at(self, step):
        """Returns a class's scope as one statement of its body sees it."""
        return Scope(**{**vars(self), "step": step})


def tables_by_place(top):
    """Returns the symbol table of each function and class, by its name and line."""
    tables, pending = {}, top.get_children()
    while pending:
        table = pending.pop()
        pending.extend(table.get_children())
        if table.get_type() in ("function", "class"):
            tables.setdefault((table.get_name(), table.get_lineno()), table)
    return tables


def scope_of(node, parent, tables):
    symbols = tables[node.name, node.lineno].get_symbols()
    is_class = isinstance(node, ast.ClassDef)
    prefix = "_" + node.name.lstrip("_") if is_class else parent.private_prefix if parent else ""
    local_names = {as_written(symbol, prefix) for symbol in symbols if symbol.is_local()}
    if sys.version_info >= (3, 12):  # Its symbol tables count a comprehension's variables as the scope's own.
        given = {as_written(symbol, prefix) for symbol in symbols if symbol.is_parameter() or symbol.is_imported()}
        local_names -= comprehension_variables(node.body) - given
    return Scope(
        parent,
        local_names,
        global_names={as_written(symbol, prefix) for symbol in symbols if symbol.is_declared_global()},
        nonlocal_names={as_written(symbol, prefix) for symbol in symbols if symbol.is_nonlocal()},
        imports=imports_in(node.body),
        is_class=is_class,
        private_prefix=prefix,
        node=node,
        methods=frozenset(methods_of(node) if is_class else ()),
    )


def comprehension_variables(body):
    """Returns the names that only a body's comprehensions assign."""
    variables, others, pending = set(), set(), list(body)
    while pending:
        node = pending.pop()
        if isinstance(node, ast.comprehension):
            variables.update(names_in_target(node.target))
            pending += [node.iter, *node.ifs, *(part for part in unpacked(node.target) if not isinstance(part, ast.Name))]
        elif isinstance(node, ast.Name):
            if not isinstance(node.ctx, ast.Load):
                others.add(node.id)
        else:
            others.add(getattr(node, "name", None) or getattr(node, "rest", None))  # def, class, except or case
            pending += outer_parts(node)
    return variables - others


def as_written(symbol, private_prefix):
    name = symbol.get_name()
    return name.removeprefix(private_prefix) if name.startswith(private_prefix + "__") else name


def references_to(expression, scope, own_reads=()):
    """Returns none unless it's a dotted name."""
    root, attributes = split_dotted(expression)
    origins = origins_of(root, scope, own_reads) if isinstance(root, ast.Name) else []
    return [Reference(root.id, attributes, origin, False) for origin in origins]


def origins_of(node, innermost, own_reads):
    """Returns where a Name's value may come from. That's nowhere for a local variable, or one that's surely bound."""
    if node in own_reads:
        return []

    name = node.id
    for scope in scopes_searched(name, innermost):
        imported = [Origin.imported(source) for bound, source in scope.imports if bound == name]

        # A class falls back on the global, as in `fee = fee`, even if a function around it has that name too.
        if scope.step and scope.step.may_be_unbound(node):
            return [*imported, global_origin(name) if scope.step.awaits_definition(name) else Origin.global_or_own]
        if imported or name in scope.local_names:
            return imported
    return [global_origin(name)]


def scopes_searched(name, innermost):
    """Yields the scopes in which Python looks for the name before it tries the module's."""
    scope = innermost
    while scope:
        # A class's names can't be seen from its methods.
        if scope is innermost or not scope.is_class or (innermost.sees_class and scope is innermost.parent):
            if name in scope.global_names:
                return
            yield scope
        scope = scope.parent


def global_origin(name):
    return Origin.global_or_builtin if name in BUILTINS else Origin.global_


def binds_global(name, scope):
    """A comprehension's walrus binds its name in the scope around it."""
    while scope and name not in scope.global_names:
        if name in scope.local_names or name in scope.nonlocal_names:
            return False
        scope = scope.parent
    return True
