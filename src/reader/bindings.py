"""Which names a piece of code binds. That has several senses, and each function here gives one."""
import ast

from .imports import imports_in
from .syntax import IMPORTS, SCOPES, blocks_of, targets_of, unpacked


def names_in_target(target):
    """Returns a and b for `a, *b, c.d`. The variables in an index, as in `c[[d for d in e]]`, aren't the target's."""
    return [part.id for part in unpacked(target) if isinstance(part, ast.Name)]


def names_defined_by(leaf):
    """Returns the names that a `def`, a `class` or an assignment could give to a stop.

    `x: int` defines x, though it gives it no value. An import, a loop's variable and a walrus define nothing.
    """
    if isinstance(leaf, SCOPES):
        return [leaf.name]
    return [name for target in targets_of(leaf) for name in names_in_target(target)]


def always_bound_by(statement):
    """Returns the names that have a value whenever the statement has run. A block may skip its own."""
    if isinstance(statement, IMPORTS):
        return [name for name, _ in imports_in([statement])]
    if isinstance(statement, ast.AnnAssign) and not statement.value:
        return []
    return names_defined_by(statement)


def bound_or_deleted_at(node):
    """Returns the names that this one node binds or deletes in any way.

    Its children don't count, so the x of `x = 1` is found at the Name and not at the Assign.
    """
    if isinstance(node, ast.Name):
        return [] if isinstance(node.ctx, ast.Load) else [node.id]
    if isinstance(node, (*SCOPES, ast.ExceptHandler, ast.MatchAs, ast.MatchStar)):
        return [node.name] if node.name else []
    if isinstance(node, ast.MatchMapping):
        return [node.rest] if node.rest else []
    return [name for name, _ in imports_in([node])] if isinstance(node, IMPORTS) else []


def unbound_by(statement):
    """Returns the names that it may delete, as the end of `except OSError as error` does too."""
    names, pending = set(), [statement]
    while pending:
        node = pending.pop()
        if isinstance(node, ast.Delete):
            names.update(name for target in node.targets for name in names_in_target(target))
        elif not isinstance(node, SCOPES):
            names.update(bound_or_deleted_at(node) if isinstance(node, ast.ExceptHandler) else ())
            pending += blocks_of(node)
    return names
