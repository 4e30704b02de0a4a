#!/usr/bin/env python3
"""Generates classes that bind `x` in every way, runs each path through them, and sees whose `x` they read.

If any path reads the global, the class has to rely on it and be listed as changing it. If none does, it
mustn't be either, though the program may stay unsure where a name is unbound again or a `finally` cuts in.
"""
import contextlib
import itertools
import os
import random
import re
import sys
import textwrap
from collections import Counter
from pathlib import Path

sys.dont_write_bytecode = True
import tours

BODIES = 1500
FIRST = int(os.environ.get("BATCH", 0)) * BODIES  # Set BATCH to try other classes.
MOST_CHOICES = 10

# USE is a place where `x` may be read.
STATEMENTS = [
    "USE",
    "risk()",
    "x = USE",
    "y, [*x] = USE, ''",
    "x: int",
    "x: int = USE",
    "del x",
    "def x(y=USE): pass",
    "class x(metaclass=USE or type): pass",
    "[x for x in [USE]], lambda: (x := 0)",
    "USE, (x := USE), USE",
    "{USE: (x := 0), USE: 0}",
    "maybe() and [(x := 0), USE]",
    "[(x := 0), USE] if maybe() else USE",
    "0 < maybe() < (x := 2)",
    "raise Oops",
]

# A BLOCK is some statements, and a LOOP may also leave its loop. A RISKY block may fail at its start.
BLOCKS = [
    "if maybe():\nBLOCK",
    "if maybe():\nBLOCK\nelif (x := maybe()):\nBLOCK\nelse:\nBLOCK",
    "if maybe():\nBLOCK\nelse:\nBLOCK",
    "if maybe() and (x := maybe()):\nBLOCK\nelse:\nBLOCK",
    "for x in some(USE):\nLOOP",
    "for y in some():\nLOOP\nelse:\nBLOCK",
    "while again():\nLOOP",
    "while (x := again()):\nLOOP",
    "while True:\nLOOP\n    break",
    "with guard(USE) as x:\nRISKY",
    "with guard() as x, guard(USE):\nRISKY",
    "with guard(), guard() as x:\nRISKY",
    "try:\nRISKY\nexcept Oops:\nRISKY",
    "try:\nRISKY\nexcept Oops as x:\nRISKY\nelse:\nBLOCK",
    "try:\nRISKY\nexcept Oops:\nRISKY\nfinally:\nBLOCK",
    "try:\nRISKY\nfinally:\nBLOCK",
    "match [0] * maybe():\n  case [x] if USE or maybe():\nBLOCK",
    "match [0] * maybe():\n  case [_, *x]:\nBLOCK\n  case _:\nBLOCK",
]


def block(rng, depth, in_loop=False):
    def inner(found):
        text = block(rng, depth - 1, in_loop or found[0] == "LOOP")
        return textwrap.indent("risk()\n" * (found[0] == "RISKY") + text, "    ")

    simple = STATEMENTS + ["USE", "x = 0"] * 4 + ["break", "if maybe(): break", "if maybe(): continue"] * 2 * in_loop
    forms = [rng.choice(BLOCKS if depth and rng.random() < 0.6 else simple) for _ in range(rng.randint(1, 2))]
    return re.sub("BLOCK|LOOP|RISKY", inner, "\n".join(forms))


class Oops(Exception):
    pass


class TooLong(BaseException):
    pass


class Run:
    """One path. It follows `choices`, and says no to any after those."""

    def __init__(self, choices):
        self.choices, self.made, self.turns = choices, 0, 0

    def maybe(self):
        if self.made == MOST_CHOICES:
            raise TooLong
        self.made += 1
        return self.made <= len(self.choices) and self.choices[self.made - 1]

    def risk(self):
        if self.maybe():
            raise Oops

    def again(self):
        self.turns += 1
        return self.turns <= 4 and self.maybe()

    def some(self, _=None):
        return iter(self.again, False)

    @contextlib.contextmanager
    def guard(self, _=None):
        self.risk()
        try:
            yield
        except Oops:
            self.risk()


def class_of(name, body, use):
    places = itertools.count()
    return f"class {name}:\n" + textwrap.indent(re.sub("USE", lambda _: use(next(places)), body), "    ") + "\n"


def run_paths(body):
    """Returns whether each place that's reached ever reads the global, and whether every path was run."""
    code = compile(class_of("A", body, lambda place: f"see({place}, x)"), "<class>", "exec")
    reads_global, is_complete, pending = {}, True, [[]]

    def see(place, value):
        reads_global[place] = reads_global.get(place) or value == "global"

    while pending:
        run = Run(pending.pop())
        helpers = {name: getattr(run, name) for name in ("maybe", "risk", "again", "some", "guard")}
        try:
            exec(code, dict(helpers, x="global", see=see, Oops=Oops))
        except (Oops, NameError):  # `del x` may find none.
            pass
        except TooLong:
            is_complete = False
        rest = run.made - len(run.choices)
        pending += [run.choices + [False] * noes + [True] for noes in range(rest)]
        is_complete &= run.turns <= 4 and run.made < MOST_CHOICES
    return reads_global, is_complete


# Each place gets a class of its own, in which nothing else reads `x`.
texts, expected = {}, {}
for number in range(FIRST, FIRST + BODIES):
    body = block(random.Random(number), 2) + "\nUSE"
    reads_global, is_complete = run_paths(body)
    is_exact = is_complete and not re.search(r"del x|Oops as x", body) and not ("finally" in body and "break" in body)
    texts[f"b{number}.py"] = "x = []\n"
    for place, is_global in reads_global.items():
        text = class_of(f"A{place}", body, lambda other: "x.append(0)" if other == place else "None")
        texts[f"b{number}.py"] += text
        expected[f"b{number}.py", f"A{place}"] = text, is_global, is_exact

Path("project").mkdir()
for file, text in texts.items():
    Path("project", file).write_text(text)
stops = {(stop.file, stop.names[0]): stop for stop in tours.whole_tour("project", texts)}

problems, checked = [], Counter()
for (file, name), (text, is_global, is_exact) in expected.items():
    stop, x = stops[file, name], stops[file, "x"]
    if is_global or is_exact:
        checked["global" if is_global else "own"] += 1
        if (x in stop.needs, stop in x.changers) != (is_global, is_global):
            problems.append(f"{stop} {'may read the global' if is_global else 'only reads its own x'}:\n{text}")

print(*sorted(problems, key=len)[:5], dict(checked), sep="\n")
assert not problems, f"{len(problems)} differences"
assert min(checked["global"], checked["own"]) > BODIES / 2, "it compared too little"
