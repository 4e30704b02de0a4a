"""The Python side of python.stet. The package in reader/ does most of the work."""
import ast
import importlib.util
import symtable
import warnings

from stet import Source, Unparsable

from reader.imports import imports_in
from reader.nodes import nodes_in
from reader.scopes import tables_by_place
from reader.stars import exports_of, main_block_lines, main_only_names, star_imports_in, sure_bindings_in
from reader.statements import statements_of

# The parser warns of things like odd escapes, which aren't a tour's business.
warnings.simplefilter("ignore")


def parse(contents, splits_classes):
    try:
        text = importlib.util.decode_source(contents)
        tree = ast.parse(text)
        tables = tables_by_place(symtable.symtable(text, "<source>", "exec"))
    except SyntaxError as error:
        raise Unparsable(f"line {error.lineno}: {error.msg}" if error.lineno else error.msg)
    except (ValueError, LookupError):
        raise Unparsable("it isn't valid text in its encoding")
    except (RecursionError, MemoryError):
        raise Unparsable("it's nested too deeply")

    # splitlines() would also split at a form feed, which the parser doesn't count as a line's end.
    lines = text.split("\n")
    nodes = {statement: nodes_in(statement, tables) for statement in tree.body}
    statements = list(statements_of(tree, lines, nodes, splits_classes))
    imports = imports_in(tree.body)
    exports = exports_of(tree, statements, imports)
    main_lines = main_block_lines(tree)
    stars, main_only = star_imports_in(tree, main_lines), main_only_names(nodes, main_lines)
    return Source(lines, statements, imports, stars, sure_bindings_in(tree), main_only, exports)
