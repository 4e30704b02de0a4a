"""Describes a file's top-level statements. With --methods, it first splits classes into pieces."""
import ast
from collections import Counter, namedtuple

from stet import Kind, Statement

from .changes import changes_in
from .comments import extent_as_variable, extent_of
from .defining import definition_in, worked_out_by
from .imports import only_imports
from .loops import is_loop_if_unused
from .members import classes_in
from .surely_bound import own_reads_in
from .syntax import FUNCTIONS, is_filler, nested_statements, outer_parts
from .uses import globals_imported_in, globals_set_in, references_in

# A top-level statement, or a piece of a split class. `previous_end` is the last line of the code above it.
Piece = namedtuple("Piece", "node kind names previous_end nodes is_split", defaults=[False])


def statements_of(tree, lines, nodes, splits_classes):
    previous_end = 0
    shared = {name for node in nested_statements(tree.body) if isinstance(node, ast.Global) for name in node.names}
    split = classes_to_split(tree) if splits_classes else set()
    for node, following in zip(tree.body, [*tree.body[1:], None]):
        if not is_filler(node) and not only_imports(node):
            whole = Piece(node, *definition_in(node), previous_end, nodes[node])
            for piece in pieces_of(whole) if node in split else [whole]:
                yield describe(piece, following, lines, shared, splits_classes)
        previous_end = node.end_lineno


def describe(piece, following, lines, shared, splits_classes):
    node, kind, nodes = piece.node, piece.kind, piece.nodes
    plain = extent_of(node, lines, piece.previous_end, node.col_offset if kind == Kind.method else 0)
    extent = extent_as_variable(plain, node, following, lines) if kind == Kind.variable else plain
    own_reads = own_reads_in(node, shared)
    return Statement(
        kind=kind,
        span=extent.span,
        defines=piece.names,
        works_out=worked_out_by(node),
        sets=globals_set_in(nodes),
        imports=globals_imported_in(nodes),
        references=references_in(nodes, own_reads, splits_classes),
        changes=changes_in(nodes, own_reads),
        classes=list(classes_in(piece)) if splits_classes else [],
        is_documented=extent.is_documented,
        as_loop=plain if kind == Kind.variable and is_loop_if_unused(node) else None,
    )


def classes_to_split(tree):
    counts = Counter(name for node in tree.body for name in definition_in(node)[1])
    return {node for node in tree.body if isinstance(node, ast.ClassDef) and counts[node.name] == 1}


def pieces_of(whole):
    """Shares out a class's nodes between the class and its methods."""
    body, header = whole.node.body, outer_parts(whole.node)
    header_end = max([whole.node.lineno, *(part.end_lineno for part in header)])
    rest = whole._replace(nodes=[], is_split=True)
    by_statement = dict.fromkeys(body, rest)
    for child, previous_end in zip(body, [header_end, *(child.end_lineno for child in body)]):
        if isinstance(child, FUNCTIONS):
            by_statement[child] = Piece(child, Kind.method, [f"{whole.node.name}.{child.name}"], previous_end, [])

    piece = rest
    for node, scope in whole.nodes:
        piece = by_statement.get(node, piece)
        piece.nodes.append((node, scope))
    return [rest, *(piece for piece in by_statement.values() if piece is not rest)]
