"""Recognizes the two shapes of block that may count as a loop. loops.stet gives the whole rule."""
import ast

from .syntax import SCOPES, is_call, nested_statements

LOOPS = (ast.For, ast.AsyncFor, ast.While)
BLOCKS = (ast.Try, ast.TryStar, ast.With, ast.AsyncWith, ast.If)


def is_always_loop(node):
    """Whether it's a loop, or a block that holds a `while` loop and defines no function or class."""
    inside = {type(part) for part in statements_in_block(node)}
    return isinstance(node, LOOPS) or (ast.While in inside and inside.isdisjoint(SCOPES))


def is_loop_if_unused(node):
    """Whether it's a block that holds a loop, or a statement that's only a call."""
    return any(isinstance(part, LOOPS) or is_call(part) for part in statements_in_block(node))


def statements_in_block(node):
    return nested_statements([node]) if isinstance(node, BLOCKS) else ()
