"""Follows every path through a class's body, for surely_bound.py."""
import ast
from functools import cached_property
from itertools import chain

from .bindings import bound_or_deleted_at, unbound_by
from .syntax import COMPREHENSIONS, annotation_of, outer_parts, quoted_types


class ClassFlow:
    """Goes through a class's body in the order that it runs, and keeps track of what every path has bound.

    `bound` has a bit for each such name. Where no path leads, as after `raise`, it's negative, with all bits.
    steps_of and its helpers yield a node's parts, and each is gone through before they resume.
    """

    UNREACHED = -1

    def __init__(self, body):
        self.body, self.bound, self.places, self.uses = body, 0, {}, set()
        self.at_breaks = []  # For each loop that it's in, what all of that loop's `break`s have bound.

    @cached_property  # Few classes need it.
    def sure_uses(self):
        """The Name nodes that can't mean a global. Like nodes_in, it keeps its own stack."""
        pending = [iter(self.body)]
        while pending:
            node = next(pending[-1], None)
            if node is None:
                pending.pop()
            else:
                pending.append(self.steps_of(node))
        return self.uses

    def bits(self, names):
        return sum(1 << self.places.setdefault(name, len(self.places)) for name in set(names))

    def kept_by(self, block):
        """Returns the bits of the names that a block doesn't unbind."""
        return ~self.bits(name for statement in block for name in unbound_by(statement))

    def use(self, node):
        if self.bound > 0 and self.bound & self.bits([node.id]):  # Code that never runs is sure of nothing.
            self.uses.add(node)

    def steps_of(self, node):
        match node:
            case ast.Name(ctx=ast.Load()):
                self.use(node)
            case ast.Name(ctx=ast.Del()):  # Deleting never falls back on the global.
                self.uses.add(node)
                self.bound &= ~self.bits([node.id])
            case ast.AugAssign(target=ast.Name()):
                self.use(node.target)
                yield from (node.value, node.target)
            case ast.If():
                yield from self.either(node.test, node.body, node.orelse)
            case ast.IfExp():
                yield from self.either(node.test, [node.body], [node.orelse])
            case ast.For() | ast.While():
                yield from self.loop(node)
            case ast.With():
                yield node.items[0]
                yield from self.perhaps([*node.items[1:], *node.body])  # The manager may swallow an error.
            case ast.Try() | ast.TryStar():
                yield from self.attempt(node)
            case ast.Match():
                yield from self.cases(node)
            case ast.BoolOp():
                yield node.values[0]
                yield from self.perhaps(node.values[1:])
            case ast.Compare():
                yield from (node.left, node.comparators[0])
                yield from self.perhaps(node.comparators[1:])
            case ast.Assert():
                yield from self.perhaps(outer_parts(node))
            case ast.Break() | ast.Continue() | ast.Raise():
                yield from outer_parts(node)
                if isinstance(node, ast.Break) and self.at_breaks:
                    self.at_breaks[-1] &= self.bound
                self.bound = self.UNREACHED
            case _:
                yield from filter(None, parts_as_run(node))
                self.bound |= self.bits(bound_or_deleted_at(node))

    def perhaps(self, parts):
        """These may stop at any point."""
        before = self.bound
        yield from parts
        self.bound = before & self.kept_by(parts)

    def holding(self, test):
        """Goes on as if the test held, and returns what's bound if it didn't."""
        first, *rest = test.values if isinstance(test, ast.BoolOp) and isinstance(test.op, ast.And) else [test]
        yield first
        otherwise = self.bound
        yield from rest
        return otherwise

    def either(self, test, body, orelse):
        otherwise = yield from self.holding(test)
        yield from body
        after_body, self.bound = self.bound, otherwise
        yield from orelse
        self.bound &= after_body

    def loop(self, node):
        kept = self.kept_by(node.body)
        if isinstance(node, ast.For):
            yield node.iter
            finished = self.bound = self.bound & kept
            yield node.target
        else:
            self.bound &= kept
            finished = yield from self.holding(node.test)
            if isinstance(node.test, ast.Constant) and node.test.value:
                finished = self.UNREACHED

        self.at_breaks.append(self.UNREACHED)
        yield from node.body
        broken, self.bound = self.at_breaks.pop(), finished
        yield from node.orelse
        self.bound &= broken & kept  # A `finally` may unbind a name after its `break`.

    def attempt(self, node):
        before = self.bound
        yield from (*node.body, *node.orelse)
        after = self.bound

        # Several `except*` handlers may run in turn.
        failed = before & self.kept_by([*node.body, *(node.handlers if isinstance(node, ast.TryStar) else ())])
        for handler in node.handlers:
            self.bound = failed
            yield from filter(None, [handler.type])
            self.bound |= self.bits(bound_or_deleted_at(handler))
            yield from handler.body
            after &= self.bound & ~self.bits(bound_or_deleted_at(handler))

        self.bound = before & self.kept_by([*node.body, *node.handlers, *node.orelse])
        yield from node.finalbody
        self.bound |= after & self.kept_by(node.finalbody)

    def cases(self, node):
        yield node.subject
        unmatched, after = self.bound, self.UNREACHED
        for case in node.cases:
            # A pattern reads all that it names before it binds anything.
            self.bound, parts = unmatched, list(ast.walk(case.pattern))
            yield from (part for part in parts if isinstance(part, ast.Name))
            self.bound |= self.bits(name for part in parts for name in bound_or_deleted_at(part))
            if case.guard:
                yield from self.holding(case.guard)
            elif isinstance(case.pattern, ast.MatchAs) and not case.pattern.pattern:  # It matches anything.
                unmatched = self.UNREACHED
            yield from case.body
            after &= self.bound
        self.bound = after & unmatched


def parts_as_run(node):
    """Returns the children that run in the node's own scope, in order. Some may be None."""
    match node:
        case ast.Assign():
            return [node.value, *node.targets]
        case ast.NamedExpr():
            return [node.value, node.target]
        case ast.AnnAssign():  # The type in `date: date = None` is meant to be the global.
            is_target_run = node.value or not isinstance(node.target, ast.Name)
            return [node.value, node.annotation, *quoted_types(node.annotation), is_target_run and node.target]
        case ast.Dict():
            return chain(*zip(node.keys, node.values))
        case ast.arguments():
            return [*node.defaults, *node.kw_defaults, *(part for part in outer_parts(node) if isinstance(part, ast.arg))]
    if isinstance(node, COMPREHENSIONS):
        return [node.generators[0].iter]
    decorators = getattr(node, "decorator_list", [])
    others = [part for part in outer_parts(node) if part not in decorators]
    return [*decorators, *others, *quoted_types(annotation_of(node))]
