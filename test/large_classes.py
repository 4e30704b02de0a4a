#!/usr/bin/env python3
"""Writes a project of classes, and checks its tours with --methods against a plain model of the rules.

The model never reads Python. Each line is written along with what it names and what it looks up.
"""
import os
import random
import re
import sys
from collections import Counter
from dataclasses import dataclass, field
from functools import cache
from pathlib import Path

sys.dont_write_bytecode = True
import tours

CLASSES, PER_FILE, BUDGET = 1_500, 10, 40
FEATURES = int(os.environ.get("FEATURES", 30))  # for the tour of everything. slow/many_features.sh asks for more.
METHOD_NAMES = ["__init__", "draw", "save", "load", "tick", "show", "pay", "book"]
rng, counts = random.Random(1), Counter()


@dataclass(eq=False, repr=False)
class Piece:
    module: str
    name: str
    kind: str
    owner: "Piece" = None  # a method's class
    bases: list = field(default_factory=list)
    methods: dict = field(default_factory=dict)
    named: set = field(default_factory=set)
    lookups: list = field(default_factory=list)  # the classes to try in turn, and a name
    attributes: set = field(default_factory=set)  # any other `.x`
    lines: list = field(default_factory=list)
    needs: set = field(default_factory=set)
    untraced: set = field(default_factory=set)

    def __repr__(self):
        return f"{self.module}.py:{self.name}"


# Writing the project


def spelled(piece, other):
    piece.named.add(other)
    return other.name if other.module == piece.module else f"{other.module}.{other.name}"


def expression(piece, number):
    """Most lead a little way back from the class with this number. A few lead forward, which makes cycles."""
    near = min(max(number + 1 - rng.randrange(30), 0), CLASSES - 1)
    other, name = classes[near], rng.choice([*METHOD_NAMES, "field"])
    match rng.choice(["class", "call", "variable", "local"] + ["self", "super"] * bool(piece.owner)):
        case "class":
            piece.lookups.append(([other], name))
            return f"{spelled(piece, other)}.{name}"
        case "call":
            piece.lookups.append(([other], "__init__"))
            return f"{spelled(piece, other)}()"
        case "variable":
            piece.attributes.add(name)
            return f"{spelled(piece, variables[near])}.{name}()"
        case "local":
            piece.attributes.add(name)
            return f"self.field.{name}()" if piece.owner else f"lambda it: it.{name}"
        case "self":
            piece.lookups.append(([piece.owner], name))
            return f"self.{name}()"
        case "super":
            piece.lookups.append((piece.owner.bases, name))
            return f"super().{name}()"


def source_of(number):
    """Returns the lines of a class and of the variable below it."""
    class_, variable, lines = classes[number], variables[number], []

    def write(piece, *new):
        piece.lines += new
        lines.extend([*new, *[""] * rng.randrange(3)])

    class_.bases = rng.sample(classes[max(number - 30, 0) : number], min(rng.randrange(3), number))
    write(class_, f"class {class_.name}({', '.join(spelled(class_, base) for base in class_.bases)}):", "    pass")
    for name in rng.choices(METHOD_NAMES, k=rng.randrange(16)):
        method = class_.methods.setdefault(name, Piece(class_.module, f"{class_.name}.{name}", "Method", class_))
        above = [line for line in ("    # Does its part.", "    @property") if rng.random() < 0.3]
        body = expression(method, number) if rng.random() < 0.6 else "pass"
        write(method, *above, f"    def {name}(self):", f"        {body}")
        if rng.random() < 0.03:
            write(class_, "    # A field.", f"    field = {expression(class_, number)}")
    write(variable, f"{variable.name} = {expression(variable, number)}")
    return lines


classes = [Piece(f"m{number // PER_FILE}", f"C{number}", "Class") for number in range(CLASSES)]
variables = [Piece(class_.module, f"v{number}", "Variable") for number, class_ in enumerate(classes)]
Path("classes").mkdir()
for first in range(0, CLASSES, PER_FILE):
    text = "\n".join(line for number in range(first, first + PER_FILE) for line in source_of(number))
    imports = "".join(f"import {module}\n" for module in sorted(set(re.findall(r"\bm\d+", text))))
    Path(f"classes/{classes[first].module}.py").write_text(imports + text)
methods = [method for class_ in classes for method in class_.methods.values()]
pieces = {repr(piece): piece for piece in classes + variables + methods}


# The model


def look_up(candidates, name):
    for class_ in candidates:
        if method := class_.methods.get(name) or look_up(class_.bases, name):
            return method
    return None


def view_of(piece):
    home = piece.owner or piece
    named = set().union(home.named, *(method.named for method in home.methods.values()))
    named = named.union(*(other.named for other in named if other.kind == "Variable"))
    return [other for other in named if other.kind == "Class"]


@cache
def reached_from(start):
    found, pending = {start}, [start]
    while pending:
        new = pending.pop().needs - found
        found |= new
        pending += new
    return found


for piece in pieces.values():
    piece.needs = {*piece.named, piece.owner, *(look_up(*lookup) for lookup in piece.lookups)}
    for name in piece.attributes & set(METHOD_NAMES):
        guessed = {look_up([class_], name) for class_ in view_of(piece)} - {None}
        piece.needs |= guessed
        piece.untraced |= set() if guessed else {f".{name}"}
        counts["guessed" if guessed else "untraced"] += 1
    piece.needs -= {None, piece}

initializers = {method: look_up([method.owner], "__init__") for method in methods}
followers = [method for method, found in initializers.items() if found and method not in reached_from(found)]
counts["after __init__"] = len(followers)
counts["before __init__"] = sum(found not in (None, method) for method, found in initializers.items()) - len(followers)
for method in followers:
    method.needs.add(initializers[method])
reached_from.cache_clear()


# Checking its tours


def pieces_of(entries):
    return [pieces[entry.address] for entry in entries]


def one_feature_each(starts):
    return {repr(start): [start] for start in starts}


def with_methods(starts):
    return [piece for start in starts for piece in (start, *start.methods.values())]


def check(starts_by_label, wanted):
    arguments = [f"{label}={start}" for label, starts in starts_by_label.items() for start in starts]
    options = ["--methods", "--stops", str(wanted), "--lines", str(BUDGET)]
    tour = tours.Tour(["classes", *arguments, *options]).with_starts_shown()
    stops = pieces_of(tour.stops)
    position = {stop: at for at, stop in enumerate(stops)}

    reaches = [set().union(*map(reached_from, with_methods(starts))) for starts in starts_by_label.values()]
    scores = Counter(piece for reach in reaches for piece in reach)
    assert len(stops) >= min(wanted, len(scores))
    assert min(scores[stop] for stop in stops) >= max((scores[p] for p in scores.keys() - position.keys()), default=1)

    for session in tour.sessions:
        members = set(pieces_of(session.stops))
        if sum(len(stop.excerpt) for stop in session.stops) > BUDGET:
            assert all(members <= reached_from(stop) for stop in members), "a long session could be divided"
        for stop in members:
            for later in (need for need in reached_from(stop) if position.get(need, -1) > position[stop]):
                assert later in members and stop in reached_from(later), f"{stop} precedes {later}"

    tours.check_references(tour, {address: set(map(repr, piece.needs)) for address, piece in pieces.items()})
    for piece, entry in zip(pieces_of(tour.entries), tour.entries):
        assert entry.kind == piece.kind and [line for line in entry.excerpt if line] == piece.lines, piece
        assert all(excerpt[0] and excerpt[-1] for excerpt in entry.excerpts), "an excerpt has a blank end"
        assert entry.untraced == sorted(piece.untraced), piece
        left_out = [repr(method) for method in piece.methods.values() if method not in position]
        assert entry.listed["Methods left out"] == left_out, piece
        if piece in position:
            counts["left out"] += len(left_out)

    first_feature = {}
    for label, starts in starts_by_label.items():
        for piece in with_methods(starts):
            first_feature.setdefault(piece, label)
    omitted = [piece for piece in first_feature if piece not in position]
    assert pieces_of(tour.shown_starts) == omitted
    for piece, entry in zip(omitted, tour.shown_starts):
        assert entry.heading == f"`{first_feature[piece]}` starts at `{piece.name}`"
    counts["shown starts"] += len(omitted)


features = rng.sample(list(pieces.values()), 40)
check(one_feature_each(features), wanted=200)
check(one_feature_each(features[:2]), wanted=30)
check(one_feature_each(methods[:50] + classes[:100]), wanted=30)  # Some methods start two features.
check({f"part{at}": (classes + variables)[at::FEATURES] for at in range(FEATURES)}, wanted=len(pieces))
print(len(pieces), "definitions:", dict(counts))
assert len(counts) == 6 and min(counts.values()) > 100, "it compared too little"
