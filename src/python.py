"""The Python side of python.stet."""
import ast
import importlib.util
import symtable
import warnings
from collections import Counter, namedtuple

from stet import Kind, Source, Statement, Unparsable

from reader.bindings import names_defined_by, names_in_target
from reader.changes import changes_in
from reader.comments import extent_as_variable, extent_of
from reader.imports import imports_in, only_imports
from reader.loops import is_always_loop, is_loop_if_unused
from reader.members import classes_in
from reader.nodes import nodes_in
from reader.scopes import tables_by_place
from reader.stars import exports_of, main_block_lines, main_only_names, star_imports_in, sure_bindings_in
from reader.surely_bound import own_reads_in
from reader.syntax import (
    FUNCTIONS, SCOPES, is_call, is_filler, is_main_block, leaves, nested_statements, outer_parts, targets_of,
    unpacked,
)
from reader.uses import globals_imported_in, globals_set_in, references_in

# The parser warns of things like odd escapes, which aren't a tour's business.
warnings.simplefilter("ignore")

# A top-level statement, or a piece of a split class. `previous_end` is the last line of the code above it.
Piece = namedtuple("Piece", "node kind names previous_end nodes is_split", defaults=[False])


def parse(contents, splits_classes):
    try:
        text = importlib.util.decode_source(contents)
        tree = ast.parse(text)
        tables = tables_by_place(symtable.symtable(text, "<source>", "exec"))
    except SyntaxError as error:
        raise Unparsable(f"line {error.lineno}: {error.msg}" if error.lineno else error.msg)
    except (ValueError, LookupError):
        raise Unparsable("it isn't valid text in its encoding")
    except (RecursionError, MemoryError):
        raise Unparsable("it's nested too deeply")

    # splitlines() would also split at a form feed, which the parser doesn't count as a line's end.
    lines = text.split("\n")
    nodes = {statement: nodes_in(statement, tables) for statement in tree.body}
    statements = list(statements_of(tree, lines, nodes, splits_classes))
    imports = imports_in(tree.body)
    exports = exports_of(tree, statements, imports)
    main_lines = main_block_lines(tree)
    stars, main_only = star_imports_in(tree, main_lines), main_only_names(nodes, main_lines)
    return Source(lines, statements, imports, stars, sure_bindings_in(tree), main_only, exports)


def statements_of(tree, lines, nodes, splits_classes):
    previous_end = 0
    shared = {name for node in nested_statements(tree.body) if isinstance(node, ast.Global) for name in node.names}
    split = classes_to_split(tree) if splits_classes else set()
    for node, following in zip(tree.body, [*tree.body[1:], None]):
        if not is_filler(node) and not only_imports(node):
            whole = Piece(node, *definition_in(node), previous_end, nodes[node])
            for piece in pieces_of(whole) if node in split else [whole]:
                yield describe(piece, following, lines, shared, splits_classes)
        previous_end = node.end_lineno


def describe(piece, following, lines, shared, splits_classes):
    node, kind, nodes = piece.node, piece.kind, piece.nodes
    plain = extent_of(node, lines, piece.previous_end, node.col_offset if kind == Kind.method else 0)
    extent = extent_as_variable(plain, node, following, lines) if kind == Kind.variable else plain
    own_reads = own_reads_in(node, shared)
    return Statement(
        kind=kind,
        span=extent.span,
        defines=piece.names,
        works_out=worked_out_by(node),
        sets=globals_set_in(nodes),
        imports=globals_imported_in(nodes),
        references=references_in(nodes, own_reads, splits_classes),
        changes=changes_in(nodes, own_reads),
        classes=list(classes_in(piece)) if splits_classes else [],
        is_documented=extent.is_documented,
        as_loop=plain if kind == Kind.variable and is_loop_if_unused(node) else None,
    )


# Splitting classes


def classes_to_split(tree):
    counts = Counter(name for node in tree.body for name in definition_in(node)[1])
    return {node for node in tree.body if isinstance(node, ast.ClassDef) and counts[node.name] == 1}


def pieces_of(whole):
    """Shares out a class's nodes between the class and its methods."""
    body, header = whole.node.body, outer_parts(whole.node)
    header_end = max([whole.node.lineno, *(part.end_lineno for part in header)])
    rest, owners = whole._replace(nodes=[], is_split=True), {}
    for child, previous_end in zip(body, [header_end, *(child.end_lineno for child in body)]):
        is_method = isinstance(child, FUNCTIONS)
        owners[child] = Piece(child, Kind.method, [f"{whole.node.name}.{child.name}"], previous_end, []) if is_method else rest

    piece = rest
    for node, scope in whole.nodes:
        piece = owners.get(node, piece)
        piece.nodes.append((node, scope))
    return [rest, *(piece for piece in owners.values() if piece is not rest)]


# What a statement defines


def definition_in(node):
    """Returns the statement's kind and the names that it defines, with functions and classes first."""
    if is_always_loop(node) or is_main_block(node):
        return Kind.script, []

    ordered = sorted(leaves(node), key=lambda leaf: not isinstance(leaf, SCOPES))
    names = list(dict.fromkeys(name for leaf in ordered for name in names_defined_by(leaf)))
    if isinstance(ordered[0], SCOPES):
        return Kind.class_ if isinstance(ordered[0], ast.ClassDef) else Kind.function, names
    return Kind.variable if names else Kind.script, names


def worked_out_by(node):
    """Returns the names that a statement assigns or fills in, or none of them if it does anything else."""
    steps = [leaf for leaf in leaves(node) if not is_filler(leaf) and not isinstance(leaf, (ast.Break, ast.Continue))]
    names = [name for step in steps for name in names_filled_by(step) or [None]]
    return [] if None in names or is_main_block(node) else list(dict.fromkeys(names))


def names_filled_by(leaf):
    if is_call(leaf):
        return [owner_of(leaf.value)]
    if isinstance(leaf, ast.Delete):
        return [owner_of(target) for target in leaf.targets]
    targets = [part for target in targets_of(leaf) for part in unpacked(target)]
    return [name for target in targets for name in names_in_target(target) or [owner_of(target)]]


def owner_of(node):
    """Returns x for `x.a`, `x[k]` or `x.get(k).add(1)`, but not for `x` or `x().run()`."""
    outer = None
    while isinstance(node, (ast.Attribute, ast.Subscript, ast.Call)):
        outer, node = node, node.func if isinstance(node, ast.Call) else node.value
    return node.id if isinstance(node, ast.Name) and isinstance(outer, (ast.Attribute, ast.Subscript)) else None
