"""Finds what may lead to a method: classes, and references to their members. Only --methods needs these."""
import ast

from stet import Class, Origin, Reference

from .scopes import origins_of, references_to, scopes_searched
from .syntax import methods_of, without_index


def classes_in(piece):
    for node, scope in piece.nodes:
        if isinstance(node, ast.ClassDef):
            bases = [reference for base in node.bases for reference in references_to(without_index(base), scope)]
            yield Class(node.name, node.lineno, scope is None, piece.is_split and node is piece.node, bases, methods_of(node))


def member_at(root, attributes, scope, is_called, own_reads):
    """Returns the reference that a node and its attributes make to a member, unless they begin at a global."""
    if isinstance(root, ast.Name):
        binder = next((outer for outer in scopes_searched(root.id, scope) if root.id in outer.local_names), None)
        class_ = class_around(binder)
        if class_ and (path := path_in_class(root.id, attributes, is_called, binder, class_)):
            return member(path, Origin.in_class(class_.node.lineno))
        if not attributes or origins_of(root, scope, own_reads):
            return None
    elif isinstance(root, ast.Call) and getattr(root.func, "id", None) == "super" and (class_ := class_around(scope)):
        return member(attributes, Origin.in_bases(class_.node.lineno))
    return member(attributes, Origin.in_unknown)


def path_in_class(name, attributes, is_called, binder, class_):
    """Returns the part of a dotted name that begins at one of the class's members, if any does."""
    if binder is class_:
        return [name, *attributes] if name in class_.methods and not class_.step.awaits_definition(name) else []
    if name not in ("self", "cls"):
        return []
    if name == first_parameter(binder.node):
        return ["__init__"] if name == "cls" and is_called and not attributes else attributes

    # The `cls` of `for cls in SCREENS` may be any class, unlike that of `cls = type(self)`.
    return attributes if class_.methods.intersection(attributes[:1]) else []


def member(path, origin):
    return Reference(path[0], path[1:], origin, False) if path else None


def is_member(origin):
    return origin == Origin.in_unknown or isinstance(origin, (Origin.in_class, Origin.in_bases))


def class_around(scope):
    while scope and not scope.is_class:
        scope = scope.parent
    return scope


def first_parameter(function):
    parameters = [*function.args.posonlyargs, *function.args.args] if function else []
    return parameters[0].arg if parameters else None
