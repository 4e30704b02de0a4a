"""Small questions about a syntax tree, and ways to go through one."""
import ast

FUNCTIONS = (ast.FunctionDef, ast.AsyncFunctionDef)
SCOPES = (*FUNCTIONS, ast.ClassDef)
IMPORTS = (ast.Import, ast.ImportFrom)
COMPREHENSIONS = (ast.ListComp, ast.SetComp, ast.DictComp, ast.GeneratorExp)


def leaves(statement):
    """Yields the statements inside an `if`, a `try` or the like, in order, or else the statement itself."""
    pending = [statement]
    while pending:
        node = pending.pop()
        inner = [] if isinstance(node, SCOPES) else blocks_of(node)
        if inner:
            pending.extend(reversed(inner))
        else:
            yield node


def nested_statements(block):
    """Yields every statement in a block, even inside its functions and classes, in no particular order."""
    pending = list(block)
    while pending:
        node = pending.pop()
        yield node
        for part in ("body", "orelse", "finalbody", "handlers", "cases"):
            pending += getattr(node, part, ())


def blocks_of(node):
    return [child for child in ast.iter_child_nodes(node) if isinstance(child, (ast.stmt, ast.ExceptHandler, ast.match_case))]


def outer_parts(node):
    """Returns the node's children, apart from the body of a function, a class or a lambda."""
    body = {*node.body} if isinstance(node, SCOPES) else {node.body} if isinstance(node, ast.Lambda) else ()
    return [child for child in ast.iter_child_nodes(node) if child not in body]


def is_text(node):
    return isinstance(node, ast.Constant) and isinstance(node.value, str)


def is_string(node):
    return isinstance(node, ast.Expr) and is_text(node.value)


def is_call(node):
    return isinstance(node, ast.Expr) and isinstance(node.value, ast.Call)


def is_filler(node):
    return isinstance(node, (*IMPORTS, ast.Pass)) or is_string(node)


def is_main_block(node):
    return (
        isinstance(node, ast.If)
        and isinstance(node.test, ast.Compare)
        and isinstance(node.test.ops[0], ast.Eq)
        and {getattr(side, "id", None) or getattr(side, "value", None) for side in (node.test.left, *node.test.comparators)}
        == {"__name__", "__main__"}
    )


def split_dotted(node):
    """Returns the node of `a` and ["b", "c"] for `a.b.c`."""
    attributes = []
    while isinstance(node, ast.Attribute):
        attributes.insert(0, node.attr)
        node = node.value
    return node, attributes


def called_by(node):
    return [node.func] if isinstance(node, ast.Call) else getattr(node, "decorator_list", ())


def without_index(node):
    """`Box[int]` stands for the class Box."""
    return node.value if isinstance(node, ast.Subscript) else node


def methods_of(class_):
    return [child.name for child in class_.body if isinstance(child, FUNCTIONS)]


def targets_of(leaf):
    if isinstance(leaf, ast.Assign):
        return leaf.targets
    if isinstance(leaf, (ast.AnnAssign, ast.AugAssign)):
        return [leaf.target]
    if isinstance(leaf, getattr(ast, "TypeAlias", ())):  # Python 3.12 added `type X = ...`.
        return [leaf.name]
    return []


def unpacked(target):
    """Returns `a`, `b.c` and `d[k]` for `a, [b.c, *d[k]]`."""
    parts = [target]
    for part in parts:  # It grows as it goes.
        parts += [part.value] if isinstance(part, ast.Starred) else getattr(part, "elts", [])
    return [part for part in parts if isinstance(part, (ast.Name, ast.Attribute, ast.Subscript))]


def annotation_of(node):
    return getattr(node, "annotation", None) or getattr(node, "returns", None)


def quoted_types(annotation):
    """Yields the expressions that an annotation has in quotes, as in `list["Member"]`."""
    pending = [annotation] if annotation else []
    while pending:
        node = pending.pop()
        if is_text(node):
            try:
                # It's kept, so that each visit finds the same nodes.
                quoted = node.quoted = getattr(node, "quoted", None) or ast.parse(node.value, mode="eval")
            except (SyntaxError, ValueError, RecursionError, MemoryError):
                continue  # An annotation may be any text, and this one names no type.
            yield quoted
            pending.append(quoted.body)
        elif isinstance(node, ast.Subscript):
            generic = getattr(node.value, "id", None) or getattr(node.value, "attr", None)
            if generic == "Annotated" and isinstance(node.slice, ast.Tuple):
                pending.extend(node.slice.elts[:1])
            elif generic != "Literal":
                pending.append(node.slice)
        elif isinstance(node, (ast.Tuple, ast.List, ast.BinOp)):
            pending.extend(ast.iter_child_nodes(node))
