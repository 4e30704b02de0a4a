"""Finds the lines and comments that belong to a statement, and judges whether they document it."""
import ast
import re

from stet import Extent, Span

from .syntax import SCOPES, is_string, leaves

# A comment explains something if it begins with a word. Banners, reminders and orders to tools don't.
PROSE = re.compile(r"#+[:\s]*[\"'`(]?\w")
BANNER_ENDS = ("###", "---", "===", "***")
REMINDER = re.compile(r"#+\s*(todo|fixme|xxx)\b", re.I)
FOR_TOOLS = re.compile(r"#+\s*(noqa\b|nosec\b|noinspection|(type|pylint|pyright|mypy|fmt|ruff|pragma|flake8):)", re.I)
FILE_HEADER = re.compile(r"#!|#.*coding[:=]")


def extent_of(node, lines, previous_end, indent):
    """Returns a statement's Extent, with the comments directly above it that are indented no further than `indent`."""
    first = start = first_code_line(node, lines)
    while first - 1 > previous_end and is_comment_line(lines, first - 1, indent):
        first -= 1

    has_docstring = any(isinstance(leaf, SCOPES) and ast.get_docstring(leaf) for leaf in leaves(node))
    return Extent(Span(first, node.end_lineno), has_docstring or has_prose(lines[first - 1 : start - 1]))


def extent_as_variable(plain, node, following, lines):
    """A variable may also be documented by a string below it, or a comment after it."""
    if is_string(following) and following.lineno == node.end_lineno + 1:
        return Extent(Span(plain.span.first, following.end_lineno), True)
    return Extent(plain.span, plain.is_documented or has_prose([text_after(node, lines)]))


def first_code_line(node, lines):
    if not getattr(node, "decorator_list", None):
        return node.lineno

    # A decorator in parentheses may begin below its @.
    number = node.decorator_list[0].lineno
    while not lines[number - 1].lstrip().startswith("@"):
        number -= 1
    return number


def is_comment_line(lines, number, indent):
    """One that's indented any further is about the block above it."""
    line = lines[number - 1]
    return line[: indent + 1].lstrip().startswith("#") and not (number <= 2 and FILE_HEADER.match(line))


def has_prose(lines):
    """Whether any line in a run of comments explains something."""
    comments, is_reminder = [line.strip() for line in lines], False
    for above, comment, below in zip(["", *comments], comments, [*comments[1:], ""]):
        is_reminder = REMINDER.match(comment) or (is_reminder and not is_divider(comment))
        is_banner = comment.endswith(BANNER_ENDS) or (above == below and is_divider(above))
        if PROSE.match(comment) and not (is_reminder or is_banner or FOR_TOOLS.match(comment)):
            return True
    return False


def is_divider(line):
    return line.startswith("#") and not any(character.isalnum() for character in line)


def text_after(node, lines):
    # Columns count bytes of UTF-8.
    return lines[node.end_lineno - 1].encode()[node.end_col_offset :].decode(errors="replace")
