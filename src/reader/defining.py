"""What a top-level statement defines, or else which names it fills in."""
import ast

from stet import Kind

from .bindings import names_defined_by, names_in_target
from .loops import is_always_loop
from .syntax import SCOPES, is_call, is_filler, is_main_block, leaves, targets_of, unpacked


def definition_in(node):
    """Returns the statement's kind and the names that it defines, with functions and classes first."""
    if is_always_loop(node) or is_main_block(node):
        return Kind.script, []

    ordered = sorted(leaves(node), key=lambda leaf: not isinstance(leaf, SCOPES))
    names = list(dict.fromkeys(name for leaf in ordered for name in names_defined_by(leaf)))
    if isinstance(ordered[0], SCOPES):
        return Kind.class_ if isinstance(ordered[0], ast.ClassDef) else Kind.function, names
    return Kind.variable if names else Kind.script, names


def worked_out_by(node):
    """Returns the names that a statement assigns or fills in, or none of them if it does anything else."""
    steps = [leaf for leaf in leaves(node) if not is_filler(leaf) and not isinstance(leaf, (ast.Break, ast.Continue))]
    names = [name for step in steps for name in names_filled_by(step) or [None]]
    return [] if None in names or is_main_block(node) else list(dict.fromkeys(names))


def names_filled_by(leaf):
    if is_call(leaf):
        return [receiver_of(leaf.value)]
    if isinstance(leaf, ast.Delete):
        return [receiver_of(target) for target in leaf.targets]
    targets = [part for target in targets_of(leaf) for part in unpacked(target)]
    return [name for target in targets for name in names_in_target(target) or [receiver_of(target)]]


def receiver_of(node):
    """Returns x for `x.a`, `x[k]` or `x.get(k).add(1)`, but not for `x` or `x().run()`."""
    outer = None
    while isinstance(node, (ast.Attribute, ast.Subscript, ast.Call)):
        outer, node = node, node.func if isinstance(node, ast.Call) else node.value
    return node.id if isinstance(node, ast.Name) and isinstance(outer, (ast.Attribute, ast.Subscript)) else None
