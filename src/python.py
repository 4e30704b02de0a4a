"""The Python side of python.stet."""
import ast
import importlib.util
import re
import warnings

from stet import Kind, Source, Span, Statement, Unparsable

# The parser warns of things like odd escapes, which aren't a tour's business.
warnings.simplefilter("ignore")

FUNCTIONS = (ast.FunctionDef, ast.AsyncFunctionDef)
SCOPES = (*FUNCTIONS, ast.ClassDef)
LOOPS = (ast.For, ast.AsyncFor, ast.While)
IMPORTS = (ast.Import, ast.ImportFrom)

# A comment explains something if it begins with a word. Banners, reminders and orders to tools don't.
PROSE = re.compile(r"#+[:\s]*[\"'`(]?\w")
NOT_PROSE = re.compile(r"#+\s*(todo\b|fixme\b|xxx\b|noqa\b|nosec\b|(type|pylint|pyright|mypy|fmt|ruff|pragma):)", re.I)
FILE_HEADER = re.compile(r"#!|#.*coding[:=]")


def parse(contents):
    try:
        text = importlib.util.decode_source(contents)
        tree = ast.parse(text)
    except SyntaxError as error:
        raise Unparsable(f"line {error.lineno}: {error.msg}" if error.lineno else error.msg)
    except (ValueError, LookupError):
        raise Unparsable("it isn't valid text in its encoding")
    except (RecursionError, MemoryError):
        raise Unparsable("it's nested too deeply")

    # splitlines() would also split at a form feed, which the parser doesn't count as a line's end.
    lines = text.split("\n")
    return Source(lines, list(statements_of(tree, lines)))


def statements_of(tree, lines):
    previous_end = 0
    for node, following in zip(tree.body, [*tree.body[1:], None]):
        if not all(is_filler(leaf) for leaf in leaves(node)):
            yield describe(node, following, lines, previous_end)
        previous_end = node.end_lineno


def describe(node, following, lines, previous_end):
    kind, names = definition_in(node)
    start = first_code_line(node, lines)
    first, last = start, node.end_lineno
    while first - 1 > previous_end and is_comment_line(lines, first - 1):
        first -= 1

    is_documented = (
        any(is_prose(line) for line in lines[first - 1 : start - 1])
        or any(isinstance(leaf, SCOPES) and ast.get_docstring(leaf) for leaf in leaves(node))
        or (kind == Kind.variable and is_prose(text_after(node, lines)))
    )
    if kind == Kind.variable and is_string(following) and following.lineno == last + 1:
        is_documented, last = True, following.end_lineno

    return Statement(kind, Span(first, last), names, changed_name(node), is_documented)


# What a statement defines


def leaves(statement):
    """Yields the statements inside an `if`, a `try` or the like, in order, or else the statement itself."""
    pending = [statement]
    while pending:
        node = pending.pop()
        inner = [] if isinstance(node, SCOPES) else blocks_of(node)
        if inner:
            pending.extend(reversed(inner))
        else:
            yield node


def blocks_of(node):
    return [child for child in ast.iter_child_nodes(node) if isinstance(child, (ast.stmt, ast.ExceptHandler, ast.match_case))]


def is_string(node):
    return isinstance(node, ast.Expr) and isinstance(node.value, ast.Constant) and isinstance(node.value.value, str)


def is_filler(node):
    return isinstance(node, (*IMPORTS, ast.Pass)) or is_string(node)


def is_main_guard(node):
    return (
        isinstance(node, ast.If)
        and isinstance(node.test, ast.Compare)
        and isinstance(node.test.ops[0], ast.Eq)
        and {getattr(side, "id", None) or getattr(side, "value", None) for side in (node.test.left, *node.test.comparators)}
        == {"__name__", "__main__"}
    )


def definition_in(node):
    """Returns the statement's kind and the names that it defines, with functions and classes first."""
    if isinstance(node, LOOPS) or is_main_guard(node):
        return Kind.script, []

    ordered = sorted(leaves(node), key=lambda leaf: not isinstance(leaf, SCOPES))
    names = list(dict.fromkeys(name for leaf in ordered for name in names_bound_by(leaf)))
    if isinstance(ordered[0], SCOPES):
        return Kind.class_ if isinstance(ordered[0], ast.ClassDef) else Kind.function, names
    return Kind.variable if names else Kind.script, names


def names_bound_by(leaf):
    if isinstance(leaf, SCOPES):
        return [leaf.name]
    return [
        node.id
        for target in targets_of(leaf)
        for node in ast.walk(target)
        if isinstance(node, ast.Name) and isinstance(node.ctx, ast.Store)
    ]


def targets_of(leaf):
    if isinstance(leaf, ast.Assign):
        return leaf.targets
    if isinstance(leaf, (ast.AnnAssign, ast.AugAssign)):
        return [leaf.target]
    if isinstance(leaf, getattr(ast, "TypeAlias", ())):  # Python 3.12 added `type X = ...`.
        return [leaf.name]
    return []


def changed_name(node):
    if is_main_guard(node):
        return None
    names = {owner_changed_by(leaf) for leaf in leaves(node)}
    return names.pop() if len(names) == 1 else None


def owner_changed_by(leaf):
    """Returns x for `x.a = 1`, `x[k] = 1` or `x.add(1)`."""
    if isinstance(leaf, ast.Expr) and isinstance(leaf.value, ast.Call):
        parts = [leaf.value.func]
    else:
        parts = targets_of(leaf)
    if len(parts) != 1 or isinstance(parts[0], ast.Name):
        return None

    owner = parts[0]
    while isinstance(owner, (ast.Attribute, ast.Subscript)):
        owner = owner.value
    return owner.id if isinstance(owner, ast.Name) else None


# Lines and comments


def first_code_line(node, lines):
    if not getattr(node, "decorator_list", None):
        return node.lineno

    # A decorator in parentheses may begin below its @.
    number = node.decorator_list[0].lineno
    while not lines[number - 1].lstrip().startswith("@"):
        number -= 1
    return number


def is_comment_line(lines, number):
    line = lines[number - 1]
    return line.startswith("#") and not (number <= 2 and FILE_HEADER.match(line))


def is_prose(comment):
    return bool(PROSE.match(comment)) and not NOT_PROSE.match(comment)


def text_after(node, lines):
    # Columns count bytes of UTF-8.
    return lines[node.end_lineno - 1].encode()[node.end_col_offset :].decode(errors="replace").strip()
