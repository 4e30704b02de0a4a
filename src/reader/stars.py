"""Finds a file's star imports, and what decides which names a star import gives or hides."""
import ast
from itertools import chain

from stet import Exports, StarImport

from .bindings import always_bound_by, bound_or_deleted_at, names_defined_by
from .changes import acting_nodes
from .imports import import_of
from .members import is_member
from .scopes import binds_global
from .syntax import IMPORTS, is_main_block, is_text, leaves, nested_statements


def star_imports_in(tree, main_lines):
    return [
        StarImport(import_of(leaf, leaf.names[0])[1], leaf.lineno, leaf is not statement, leaf.lineno in main_lines)
        for statement in tree.body
        for leaf in leaves(statement)
        if isinstance(leaf, ast.ImportFrom) and leaf.names[0].name == "*"
    ]


def sure_bindings_in(tree):
    return [(name, node.lineno) for node in tree.body for name in always_bound_by(node)]


def main_block_lines(tree):
    """Returns the lines under any `if __name__ == "__main__"`, which don't include its `else`."""
    bodies = [node.body for node in nested_statements(tree.body) if is_main_block(node)]
    return {line for body in bodies for line in range(body[0].lineno, body[-1].end_lineno + 1)}


def main_only_names(nodes, main_lines):
    """Returns the globals that are bound on those lines, and on no others."""
    inside, outside = set(), set()
    for node, scope in acting_nodes(chain(*nodes.values())) if main_lines else ():
        for name in bound_or_deleted_at(node):
            if binds_global(name, scope) and not isinstance(getattr(node, "ctx", None), ast.Del):
                (inside if node.lineno in main_lines else outside).add(name)
    return sorted(inside - outside)


def exports_of(tree, statements, imports):
    """Any code that so much as reads `__all__` may add to it."""
    names = [name for name, _ in imports]
    for statement in statements:
        names += [*statement.sets, *(use.name for use in statement.references if not is_member(use.origin))]
    if names.count("__all__") != 1:
        return None

    for at, node in enumerate(tree.body):
        if isinstance(node, (ast.Assign, ast.AnnAssign)) and names_defined_by(node) == ["__all__"]:
            items = getattr(node.value, "elts", None)
            if items is not None and all(is_text(item) and item.value.isidentifier() for item in items):
                above = [part for part in nested_statements(tree.body[:at]) if isinstance(part, IMPORTS)]
                imports_above = [import_of(part, alias)[1] for part in above for alias in part.names]
                return Exports([item.value for item in items], imports_above)
    return None
