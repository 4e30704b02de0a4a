#!/usr/bin/env python3
"""Tours Python's standard library, and compares each stop with what Python itself makes of that code.

The program finds references with ast and symtable. This finds them in the compiled bytecode, and
follows imports by really importing, so the two share no mistakes. It checks the tour with --methods in the
same way, and then compares the two tours.
"""
import ast
import builtins
import dis
import importlib
import inspect
import re
import sys
import sysconfig
import tokenize
import warnings
from collections import Counter
from pathlib import Path

sys.dont_write_bytecode = True
import tours

LIBRARY = Path(sysconfig.get_path("stdlib"))
EXCLUDED = ["test", "tests", "idle_test", "site-packages"]

# Importing these does nothing but define things.
IMPORTED = """argparse asyncio collections concurrent configparser dataclasses email http importlib inspect json
    logging multiprocessing pathlib pydoc re shutil socket subprocess tarfile tomllib typing unittest urllib wsgiref
    xml xmlrpc zipfile zoneinfo""".split()

warnings.simplefilter("ignore")
problems, checked = [], Counter()


def expect(kind, holds, what):
    checked[kind] += 1
    if not holds:
        problems.append(f"{kind}: {what}")


def uses_in(code, is_module=True):
    """Yields ("reads", line, name, attributes) or ("binds", "imports" or "deletes", line, name, None) for each global."""
    steps = [step for step in dis.get_instructions(code) if step.opname != "EXTENDED_ARG"]
    in_class = set()
    for at, step in enumerate(steps):
        name, line = step.argval, step.positions.lineno
        if step.opname == "STORE_NAME" and not is_module:
            in_class.add(name)
        elif step.opname in ("STORE_NAME", "STORE_GLOBAL"):
            is_import = any(earlier.opname.startswith("IMPORT_") for earlier in steps[at - 1 : at])
            yield "imports" if is_import else "binds", line, name, None
        elif step.opname == "DELETE_GLOBAL" or (step.opname == "DELETE_NAME" and is_module):
            yield "deletes", line, name, None
        elif step.opname == "LOAD_GLOBAL" or (step.opname == "LOAD_NAME" and name not in in_class):
            attributes = []
            for later in steps[at + 1 : at + 9]:
                if later.opname not in ("LOAD_ATTR", "LOAD_METHOD") or later.is_jump_target:
                    break
                attributes.append(later.argval)
            yield "reads", line, name, attributes

    for inner in filter(inspect.iscode, code.co_consts):
        yield from uses_in(inner, is_module=False)


def real_module(file):
    parts = file.removesuffix(".py").removesuffix("/__init__").split("/")

    # importlib's _bootstrap files are handed their modules at run time, which no tour can see.
    if parts[0] not in IMPORTED or parts[-1] == "__main__" or parts[-1].startswith("_bootstrap"):
        return None
    try:
        return importlib.import_module(".".join(parts))
    except ImportError:
        return None  # It's for another system.


def real_definition(module, path):
    """Returns the stop of the function or class that Python finds at a dotted path, if it's one."""
    value = module
    for name in path:
        if inspect.ismodule(value):
            value = vars(value).get(name)
    if not (inspect.isfunction(value) or inspect.isclass(value)):
        return None
    home = Path(getattr(sys.modules.get(value.__module__), "__file__", None) or "/")
    stop = defining.get((str(home.relative_to(LIBRARY)), value.__qualname__)) if home.is_relative_to(LIBRARY) else None

    # A class may give as its home a module that only has an alias of it, as re.error does.
    return stop if stop and stop.kind != "Variable" else None


def with_aliases(stops):
    """Adds what the variables among them rely on, as after `load = json.loads`."""
    found, pending = set(stops), list(stops)
    while pending:
        stop = pending.pop()
        if stop.kind == "Variable" or len(stop.names) > 1:
            new = set(stop.needs) - found
            found |= new
            pending += new
    return found


def lines_of_import_blocks(text):
    return {
        line
        for statement in ast.parse(text).body
        if any(isinstance(node, (ast.Import, ast.ImportFrom)) for node in ast.walk(statement))
        for line in range(statement.lineno, statement.end_lineno + 1)
    }


def check_changes(file, uses):
    """Whatever stores or deletes a defined global must be listed at that global's stop."""
    for action, line, name, _ in uses:
        stop, users = defining.get((file, name)), showing.get((file, line))
        if action != "reads" and stop and users and stop not in users:
            expect("what binds a defined name", set(users) & set(stop.changers), f"{file}:{line} binds {name}")


def check_file(file, text, uses):
    check_changes(file, uses)
    imported = {name for action, _, name, _ in uses if action == "imports"}
    binders = {}
    for action, line, name, _ in uses:
        if action == "binds":
            binders.setdefault(name, set()).update(showing.get((file, line), []))

    module = real_module(file)
    for action, line, name, attributes in uses:
        users = showing.get((file, line))
        if action != "reads" or re.fullmatch("__.*__", name):
            continue
        if not users:
            expect("a block that imports", line in lines_of_import_blocks(text), f"no stop shows {file}:{line}")
            continue

        place = f"{file}:{line} reads {'.'.join([name, *attributes])}"
        needs = {*users, *(need for user in users for need in user.needs)}
        is_untraced = any(untraced.split(":")[-1] in (name, *attributes) for user in users for untraced in user.untraced)
        if (file, name) in defining:
            expect("its own file's definition", defining[file, name] in needs, place)
        elif binders.get(name) and name not in imported:
            expect("what assigns a global", binders[name] & needs or is_untraced, place)
        elif not hasattr(builtins, name) and name != "WindowsError":
            is_named = any(user.needs or user.outside or user.untraced for user in users)
            expect("anything at all", is_named, place)

        target = real_definition(module, [name, *attributes]) if module else None
        if target and target.file != file:
            is_found = target in needs or target in with_aliases(needs)
            expect("what Python imports", is_found or is_untraced, f"{place}, which is {target}")


def check_pieces(whole, split):
    """Between them, a definition's pieces have each of its lines once, and all of its facts."""
    pieces_of, home_of = {repr(stop): [] for stop in whole}, {}
    for piece in split:
        home_of[piece] = f"{piece.file}:{piece.names[0].split('.')[0]}"
        pieces_of[home_of[piece]].append(piece)

    def written(stops):
        return sorted(number for stop in stops for number, line in zip(stop.lines, stop.excerpt) if line.strip())

    for stop in whole:
        pieces = pieces_of[repr(stop)]
        expect("the pieces' lines", written(pieces) == written([stop]), stop)

        # A need of a method is new, unless that method assigns a global which nothing defines.
        needs = [need for piece in pieces for need in piece.needs if need not in pieces]
        kept = {home_of[need] for need in needs if need.kind != "Method"}
        setters = {home_of[need] for need in needs if any(line.lstrip().startswith("global ") for line in need.excerpt)}
        expect("the pieces' needs", kept <= set(map(repr, stop.needs)) <= kept | setters, stop)

        changers = {home_of[changer] for piece in pieces for changer in piece.changers}
        expect("the pieces' changers", changers - {repr(stop)} == set(map(repr, stop.changers)), stop)
        named = {name for piece in pieces for name in piece.outside}
        named |= {name for piece in pieces for name in piece.untraced if not name.startswith(".")}
        expect("what else the pieces name", named == {*stop.outside, *stop.untraced}, stop)
        for method in (piece for piece in pieces if piece.kind == "Method"):
            expect("a method's class", repr(stop) in map(repr, method.needs), method)


texts = {}
for path in sorted(LIBRARY.rglob("*.py")):
    name = path.relative_to(LIBRARY)
    if not set(name.parts) & set(EXCLUDED) and not path.is_symlink():
        with tokenize.open(path) as opened:
            texts[str(name)] = opened.read()

shown = {file: re.sub(r"[\x00-\x08\x0b-\x1f\x7f-\x9f]", "\ufffd", text).split("\n") for file, text in texts.items()}
uses_by_file = {file: list(uses_in(compile(text, file, "exec", dont_inherit=True))) for file, text in texts.items()}
exclusions = [f"{folder}/" for folder in EXCLUDED]
whole, split = (tours.whole_tour(LIBRARY, texts, exclusions, options) for options in ([], ["--methods"]))

for stops in (whole, split):
    showing = tours.by_line(stops)
    defining = {(stop.file, name): stop for stop in stops for name in stop.names}
    expect("one stop for each name", len(defining) == sum(len(stop.names) for stop in stops), "a name has two")
    for stop in stops:
        expect("an excerpt", stop.excerpt == [shown[stop.file][number - 1] for number in stop.lines], stop)
    for file, text in texts.items():
        check_file(file, text, uses_by_file[file])
check_pieces(whole, split)

print(*problems, dict(checked), sep="\n")
assert not problems, f"{len(problems)} differences"
assert checked["its own file's definition"] > 20_000 and checked["what Python imports"] > 2_000, "it compared too little"
assert checked["what binds a defined name"] > 200, "it compared too few changes"
assert checked["a method's class"] > 5_000, "it compared too few methods"
