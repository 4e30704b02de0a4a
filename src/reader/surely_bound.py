"""Whether code has surely bound a name by the time that it uses it, so that it relies on no other code for it.

Two kinds of code need this. A class's body reads the global until it has bound a name itself (class_steps). And
a top-level block's variables are globals, which other code may assign too (own_reads_in). Their answers differ,
as the test reads_global in python.tests shows:

- What a class binds is its own, so it's sure wherever every path has bound it. What a block binds is the file's,
  so the block only claims it until the end of the body that binds it. After `with a as x: pass`, or an `if` and
  an `else` that both assign x, only a class is sure of x.
- A block sees a walrus only if it begins the test of an `if` or a `while`, and claims nothing in a `def`, a `class`
  or a lambda, not even in a default. Being unsure can add a reference, but never loses one.
- A comprehension can't see a class's names, and after `del x` a class reads the global again. A block's x is
  the global all along, so neither makes a block unsure.
"""
import ast
from collections import Counter

from .bindings import always_bound_by, names_defined_by, names_in_target, unbound_by
from .flow import ClassFlow
from .imports import import_of
from .syntax import IMPORTS, SCOPES, blocks_of, leaves


# A top-level block


def own_reads_in(statement, shared):
    """Returns the Name nodes that read what this same top-level block has surely just bound.

    `file` in `with open(a) as file` is a global, but it has nothing to do with another block's `file`.
    The block can't be sure of a name that it imports, or of a `shared` one, which a function may assign.
    """
    imports = [leaf for leaf in leaves(statement) if isinstance(leaf, IMPORTS)]
    imported = {import_of(leaf, alias)[0] for leaf in imports for alias in leaf.names}
    if not blocks_of(statement) or "*" in imported:
        return set()

    reads, bound, pending = set(), Counter(), [iter([statement])]
    while pending:
        node = next(pending[-1], None)
        if node is None:
            pending.pop()
        elif isinstance(node, ast.Name) and bound[node.id]:
            reads.add(node)
        elif not isinstance(node, (*SCOPES, ast.Lambda)):  # Their code may run later.
            pending.append(parts_in_order(node, bound))
    return {read for read in reads if read.id not in shared and read.id not in imported}


def parts_in_order(node, bound):
    """Yields the node's children. While each is visited, `bound` counts the names that it's sure to find bound."""
    for part, value in ast.iter_fields(node):
        added = bound_by_header(node) if part in ("body", "guard") else []
        bound.update(added)
        for child in value if isinstance(value, list) else [value]:
            if isinstance(child, ast.AST):
                yield child
                names = names_in_target(child.optional_vars) if isinstance(child, ast.withitem) else always_bound_by(child)
                bound.update(names)
                added += names
        bound.subtract(added)


def bound_by_header(block):
    """Returns the names that a block's first line binds before its body runs."""
    if isinstance(block, ast.For):
        return names_in_target(block.target)
    if isinstance(block, ast.With):
        return [name for item in block.items for name in names_in_target(item.optional_vars)]
    if isinstance(block, ast.ExceptHandler):
        return [block.name] if block.name else []
    if isinstance(block, ast.match_case):
        return [part.name for part in ast.walk(block.pattern) if getattr(part, "name", None)]
    if isinstance(block, (ast.If, ast.While)):
        test = block.test.left if isinstance(block.test, ast.Compare) else block.test
        return [test.target.id] if isinstance(test, ast.NamedExpr) else []
    return []


# A class's body


class ClassStep:
    """What a class has bound at one statement of its body.

    The sets have only names that the statement spells outside quotes, which keeps a class of many thousand
    constants quick. So a name that it has only in a quoted annotation is always taken for the class's own.
    """

    def __init__(self, undefined, unsettled, flow):
        self.undefined = undefined  # The body defines these directly, but no earlier statement has always bound them.
        self.unsettled = unsettled  # No earlier statement always binds these, or one may have unbound them since.
        self.flow = flow

    def may_be_unbound(self, node):
        """Whether this Name is one of the class's own, and yet may find no value there.

        The sets go by whole statements, so they're cheap, and they answer even for code that never runs, which
        the flow isn't sure of. The flow sees inside statements, and is only worked out if the sets leave a doubt.
        """
        return (node.id in self.undefined or node.id in self.unsettled) and node not in self.flow.sure_uses

    def awaits_definition(self, name):
        """Whether the name's `def` or assignment is still to come, even if a loop or the like has bound it."""
        return name in self.undefined


def class_steps(body, local_names):
    """Yields each statement of a class's body, with its ClassStep."""
    undefined = {name for statement in body for name in names_defined_by(statement)}
    unsettled, flow = set(local_names), ClassFlow(body)
    for statement in body:
        unsettled |= unbound_by(statement) & local_names
        used = {part.id for part in ast.walk(statement) if isinstance(part, ast.Name)}
        yield statement, ClassStep(used & undefined, used & unsettled, flow)
        bound = always_bound_by(statement)
        undefined.difference_update(bound)
        unsettled.difference_update(bound)
