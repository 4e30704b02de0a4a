"""Finds what a statement assigns, deletes or fills in, for "Changed by"."""
import ast

from stet import Change

from .bindings import bound_or_deleted_at
from .imports import import_of
from .scopes import binds_global, references_to
from .syntax import called_by

CHANGING_METHODS = set("append extend insert add update setdefault pop popitem remove discard clear sort reverse".split())

# These common nodes change nothing themselves, though their children may. Passing over them saves time.
INERT = {ast.Constant, ast.Load, ast.Assign, ast.Expr, ast.If, ast.Return, ast.Compare, ast.arg}


def changes_in(nodes, own_reads):
    return [change for node, scope in acting_nodes(nodes) for change in changes_at(node, scope, own_reads)]


def acting_nodes(nodes):
    """Leaves out those that can't bind or change anything."""
    never_run = set()
    for node, scope in nodes:
        if type(node) in INERT or isinstance(getattr(node, "ctx", None), ast.Load):
            continue
        if isinstance(node, ast.Expression):  # It's a quoted annotation.
            never_run.update(ast.walk(node))
        elif isinstance(node, ast.AnnAssign) and not node.value:
            never_run.add(node.target)
        elif node not in never_run:
            yield node, scope


def changes_at(node, scope, own_reads):
    if isinstance(node, ast.ImportFrom) and node.names[0].name == "*":
        yield Change.star_import(import_of(node, node.names[0])[1])
    for name in bound_or_deleted_at(node):
        if binds_global(name, scope):
            yield Change.binding(name)
    for case, target in targets_changed_at(node):
        yield from map(case, references_to(target, scope, own_reads))


def targets_changed_at(node):
    """Yields a case of Change, and the expression that it's made through."""
    if isinstance(node, (ast.Attribute, ast.Subscript)) and not isinstance(node.ctx, ast.Load):
        case, target = Change.attribute, node
        while isinstance(node, (ast.Attribute, ast.Subscript)):
            if isinstance(node, ast.Subscript):
                case, target = Change.item, node.value
            node = node.value
        yield case, target

    for called in called_by(node):
        if isinstance(called, ast.Attribute) and called.attr in CHANGING_METHODS:
            target = called.value
            while isinstance(target, ast.Subscript):
                target = target.value
            yield Change.method, target
