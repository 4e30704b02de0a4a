"""Reads import statements."""
import ast
import sys

from stet import Import

from .syntax import IMPORTS, is_filler, leaves


def import_of(node, alias):
    if isinstance(node, ast.Import):
        level, module, member, tail = 0, alias.name.split("."), None, []
        if not alias.asname:
            module, tail = module[:1], module[1:]
        elif len(module) > 1:
            member = module.pop()  # `import a.b as c` gives whatever a has by the name b.
            tail = [member]
    else:
        level, module, tail = node.level, node.module.split(".") if node.module else [], []
        member = None if alias.name == "*" else alias.name

    is_standard = level == 0 and module[0] in sys.stdlib_module_names
    return alias.asname or alias.name.split(".")[0], Import(level, module, member, tail, is_standard)


def imports_in(block):
    """Returns the (name, Import) pairs that a block binds, apart from those in its functions and classes."""
    return [
        import_of(leaf, alias)
        for statement in block
        for leaf in leaves(statement)
        if isinstance(leaf, IMPORTS)
        for alias in leaf.names
        if alias.name != "*"
    ]


def only_imports(block):
    """A block with no import is there for its first line, as `while play(): pass` is."""
    inside = list(leaves(block))
    return all(is_filler(leaf) for leaf in inside) and any(isinstance(leaf, IMPORTS) for leaf in inside)
