"""Lists a statement's nodes, each with the scope in which Python evaluates it."""
import ast

from .bindings import names_in_target
from .scopes import Scope, scope_of
from .surely_bound import class_steps
from .syntax import COMPREHENSIONS, FUNCTIONS, annotation_of, outer_parts, quoted_types, split_dotted

CHILDLESS = (ast.Name, ast.Constant, ast.expr_context, ast.operator, ast.cmpop)


def nodes_in(statement, tables):
    """Returns each of a statement's nodes in order, with its scope. A dotted name such as `a.b.c` is one node.

    It keeps its own stack, since a long chain of `elif` or `+` is deeper than Python's.
    """
    nodes, pending = [], [(statement, None)]
    while pending:
        node, scope = entry = pending.pop()
        nodes.append(entry)
        if isinstance(node, ast.Attribute):
            root, _ = split_dotted(node)
            if not isinstance(root, ast.Name):
                pending.append((root, scope))
        elif not isinstance(node, CHILDLESS):
            pending.extend(reversed(list(parts_of(node, scope, tables))))
    return nodes


def parts_of(node, scope, tables):
    """Yields each of the node's children, with the scope in which Python evaluates it."""
    if isinstance(node, COMPREHENSIONS):
        yield from comprehension_parts(node, scope)
        return

    if getattr(node, "type_params", None):  # Python 3.12 added `def f[T]`.
        outer, names = scope, {parameter.name for parameter in node.type_params}
        scope = Scope(outer, names, sees_class=True, private_prefix=outer.private_prefix if outer else "")
        yield from generic_parts(node, outer, scope)
    else:
        yield from ((child, scope) for child in outer_parts(node))

    if annotation := annotation_of(node):
        yield from ((quoted, scope) for quoted in quoted_types(annotation))

    if isinstance(node, ast.Lambda):
        # symtable can't tell two lambdas or comprehensions on one line apart, so their names come from the tree.
        parameters = {child.arg for child in ast.iter_child_nodes(node.args) if isinstance(child, ast.arg)}
        yield node.body, Scope(scope, parameters | set(walrus_targets(node.body)), node=node)
    elif isinstance(node, ast.ClassDef):
        inner = scope_of(node, scope, tables)
        yield from ((child, inner.at(step)) for child, step in class_steps(node.body, inner.local_names))
    elif isinstance(node, FUNCTIONS):
        inner = scope_of(node, scope, tables)
        yield from ((child, inner) for child in node.body)


def generic_parts(node, outer, inner):
    """Only decorators and defaults can't see the type parameters."""
    for child in outer_parts(node):
        if isinstance(child, ast.arguments):
            yield from ((part, inner if isinstance(part, ast.arg) else outer) for part in ast.iter_child_nodes(child))
        else:
            yield child, outer if child in getattr(node, "decorator_list", ()) else inner


def walrus_targets(expression):
    pending = [expression]
    while pending:
        node = pending.pop()
        if isinstance(node, ast.NamedExpr):
            yield node.target.id
        pending += outer_parts(node)


def comprehension_parts(node, scope):
    inner = Scope(scope, {name for clause in node.generators for name in names_in_target(clause.target)})
    first, *rest = node.generators
    yield first.iter, scope
    results = [child for child in ast.iter_child_nodes(node) if not isinstance(child, ast.comprehension)]
    yield from ((child, inner) for child in (first.target, *first.ifs, *rest, *results))
