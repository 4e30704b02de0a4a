"""Which globals a statement sets, and what it refers to. `nodes` is what nodes_in gives for it."""
import ast

from stet import Origin, Reference

from .imports import imports_in
from .members import member_at
from .scopes import origins_of
from .syntax import IMPORTS, SCOPES, called_by, split_dotted, without_index


def globals_set_in(nodes):
    """Returns the globals that a statement assigns, even in a loop or by `global x`."""
    bound = []
    for node, scope in nodes:
        if scope and not scope.global_names:
            continue
        if isinstance(node, ast.Name) and isinstance(node.ctx, ast.Store):
            bound.append((node.id, scope))
        elif isinstance(node, SCOPES):
            bound.append((node.name, scope))
        elif isinstance(node, IMPORTS) and scope:
            bound += [(name, scope) for name, _ in imports_in([node])]
    return list(dict.fromkeys(name for name, scope in bound if not scope or name in scope.global_names))


def globals_imported_in(nodes):
    """Returns a (name, Import) pair for each global that a function imports, after `global x`."""
    return [(name, source) for name, source, scope in inner_imports(nodes) if name in scope.global_names]


def inner_imports(nodes):
    """Yields each name that a function or a class imports, with its Import and its scope."""
    for node, scope in nodes:
        if type(node) in IMPORTS and scope:
            yield from ((name, source, scope) for name, source in imports_in([node]))


def references_in(nodes, own_reads, splits_classes):
    """Returns each of a statement's references once."""
    by_path = {}
    for reference in references_spelled_in(nodes, own_reads, splits_classes):
        same_path = by_path.setdefault((reference.name, *reference.attributes), [])
        if reference not in same_path:
            same_path.append(reference)

    found = [reference for same_path in by_path.values() for reference in same_path]
    unused = [import_ for import_ in imports_handed_on(nodes) if not any(use.origin == import_.origin for use in found)]
    return found + unused


def references_spelled_in(nodes, own_reads, splits_classes):
    updated = {node.target for node, _ in nodes if type(node) is ast.AugAssign}  # `x += 1` reads x too.
    called = {without_index(callee) for node, _ in nodes for callee in called_by(node)} if splits_classes else ()
    for whole, scope in nodes:
        if not isinstance(whole, (ast.Name, ast.Attribute)):
            continue
        root, attributes = split_dotted(whole)
        if splits_classes and (reference := member_at(root, attributes, scope, whole in called, own_reads)):
            yield reference
        if isinstance(root, ast.Name) and (root in updated or is_use(root, scope)):
            for origin in origins_of(root, scope, own_reads):
                yield Reference(root.id, attributes, origin, whole in called)


def is_use(node, scope):
    """A function that assigns a global relies on it. A top-level assignment just defines it."""
    return not isinstance(node.ctx, ast.Store) or (scope and node.id in scope.global_names)


def imports_handed_on(nodes):
    """Yields a reference for each import that may be used from another scope, as by `self.owed()`."""
    for name, source, scope in inner_imports(nodes):
        if name not in scope.global_names and (scope.is_class or name in scope.nonlocal_names):
            yield Reference(name, [], Origin.imported(source), False)
