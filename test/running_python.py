#!/usr/bin/env python3
"""Generates projects, runs them, and checks that a tour has each reference that Python really followed.

In a project, `made` stamps a value with the line that defines it, and `see` notes which line used it.
In a tidy project no name has two meanings, so the tour must have just those references. In a crowded
one a few names hide each other in every way, and the tour may have more, but mustn't miss any.
A value that other code gave to a defined name may be named under that name's "Changed by" instead.

Changes are checked in the same way. Beside each, `touch` or `rebind` notes what Python takes it to mean.
And each name that a stop defines has to be a global that its file's bytecode assigns.
"""
import builtins
import dis
import importlib
import os
import random
import re
import sys
import textwrap
import traceback
import types
from collections import Counter
from pathlib import Path

sys.dont_write_bytecode = True
import tours

PROJECTS = 300
FIRST = int(os.environ.get("BATCH", 0)) * PROJECTS  # Set BATCH to try other projects.
FOLDER = Path("project").resolve()
GLOBAL_STORES = ("STORE_NAME", "STORE_GLOBAL")

# Each is an import, and how it makes the name usable. A module is written whole, or as parent and leaf.
IMPORTS = [
    ("from {module} import {name}", "{name}"),
    ("from {module} import {name} as {alias}", "{alias}"),
    ("from {module} import *", "{name}"),
    ("from {parent} import {leaf}", "{leaf}.{name}"),
    ("from {parent} import {leaf} as {alias}", "{alias}.{name}"),
    ("import {absolute}", "{absolute}.{name}"),
    ("import {absolute} as {alias}", "{alias}.{name}"),
]

# Importing a module makes it a global of its package, if that has an __init__.py.
FROM_PACKAGE = ("from {module} import {name} as {alias}\nfrom {parent} import *", "{leaf}.{name}")
IN_PACKAGE = ("from {module} import {name} as {alias}", "{leaf}.{name}")

# Each defines `new`, and evaluates `use`. `root` is the first name in that.
DEFINITIONS = [
    "{new} = made(see({use}))",
    "{new}: object = made([see({use}) for _ in [0]])",
    "{new}, _also{new} = made(), (lambda: see({use}))()",
    "{new} = made([{root} for {root} in [see({use})]])",
    "{new} = made(f'{{see({use})}}')",
    "{new} = made([0 for dict()[see({use})] in [0]])",
    "{new} = made((lambda: [(lambda: ({root} := 0))(), see({use})])())",
    "@made\ndef {new}():\n    see({use})",
    "@made\ndef {new}({root}=see({use})):\n    see({root})",
    "@made\ndef {new}() -> see({use}):\n    {root} = 0",
    "@made\ndef {new}():\n    def inner():\n        see({use})\n    inner()",
    "@made\ndef {new}({root}=0):\n    def inner():\n        global {root}\n        see({use})\n    inner()",
    "@made\ndef {new}():\n    [{root} for {root} in [0]], (lambda {root}: {root})(0)\n    see({use})",
    "@made\ndef {new}():\n    [{root} for {root} in [0]]\n    (lambda: see({use}))()",
    "@made\ndef {new}():\n    {{{root}: 0 for {root} in [0]}}\n    def inner():\n        see({use})\n    inner()",
    "@made\nclass {new}:\n    field = see({use})",
    "@made\nclass {new}:\n    {root} = see({use}) and 0",
    "@made\nclass {new}:\n    {root} = 0\n    def __init__(self):\n        see({use})",
    "@made\nclass {new}:\n    {root} = 0\n    field = [see({use}) for _ in [0]]",
    "@made\nclass {new}(see({use}) and object):\n    pass",
    "{new} = made()\n{new}.field = see({use})",
    "{new} = made()\n{new}[[{root} for {root} in [0]]] = see({use})",
    "{new}, dict()[lambda: ({root} := 0)] = made(), see({use})",
    "for _ in [0]:\n    see({use})",
    "for _ in [see({use})]:\n    pass",
    "while see({use}) is None:\n    'Waits.'",
    "with made(see({use})):\n    pass",
]

# Any number of blocks in a file may have variables of their own called `it` and `step`.
WITH_VARIABLES = [
    "with made() as it:\n    {new} = made([see(it), see({use})])",
    "with made() as it, see(it):\n    {new} = made([see(it) for _ in [see({use})]])",
    "{new} = made()\nfor it in [made()]:\n    {new}.field = see(it), see({use})",
    "for _ in [0]:\n    step = made()\n    step += made()\n    see(step), see({use})",
    "{new} = made()\nfor step in [made()]:\n    {new}.field = see(step), see({use})",
    "try:\n    {new} = made(see({use}))\nexcept OSError as it:\n    see(it)",
    "if (it := made()) is not None:\n    {new} = made([see(it), see({use})])",
    "match 0:\n    case it if not see(it):\n        {new} = made([see(it), see({use})])",
]

# These have the import inside them.
WITH_IMPORTS = [
    "@made\ndef {new}():\n    {statement}\n    see({use})",
    "@made\ndef {new}():\n    if 1 > 0:\n        {statement}\n    (lambda: see({use}))()",
    "@made\nclass {new}:\n    {statement}\n    see({use})",
    "@made\nclass {new}:\n    def __init__(self):\n        {statement}\n        see({use})",
]

# These import a name in one scope for the use of another.
HANDED_ON = [
    "@made\nclass {new}:\n    from {module} import {name}",
    "@made\nclass {new}:\n    if 1 > 0:\n        from {module} import {name} as method",
    "@made\ndef {new}(late=0):\n    def load():\n        nonlocal late\n        from {module} import {name} as late\n"
    "    load()\n    see(late)",
]

# These only seem to use the global `root`.
DECOYS = [
    "@made\ndef {new}({root}=0):\n    (lambda: see({root}))()",
    "@made\ndef {new}():\n    for {root} in [0]:\n        see({root})",
    "@made\ndef {new}():\n    match 0:\n        case {root}:\n            see({root})",
    "@made\ndef {new}():\n    [{root} for {root} in [0]]\n    {root} = 0\n    see({root})",
    "@made\ndef {new}({root}=0):\n    [{root} for {root} in [0]]\n    see({root})",
    "@made\nclass {new}:\n    {root} = 0\n    see({root})",
    "{new} = made((lambda: ({root} := 0) + see({root}))())",
]

# A change is written but never run, so that it can be made to a value of any kind.
CHANGES = [
    "@made\ndef {new}():\n    see(touch({use}))\n    if 1 < 0:\n        {use}.field.part += 1",
    "@made\ndef {new}():\n    see(touch({use}))\n    if 1 < 0:\n        del {use}[0].field",
    "@made\nclass {new}:\n    see(touch({use}))\n    for {use}[0] in []:\n        pass",
    "for {use}.field in [see(touch({use}))][:0]:\n    see(0)",
]
REBINDING = "@made\ndef {new}():\n    see({use}), rebind('{use}')\n    if 1 < 0:\n        {use} = 0"

# In any form, one of these may take the place of the `x` in `see(x)`. The last two change nothing.
CALLS = [
    "touch({0}) if 1 else {0}.append(0)",
    "touch({0}) if 1 else {0}[0][1].pop()",
    "{0} if 1 else {0}.field.append(0)",
    "{0} if 1 else {0}.get(0).append(0)",
]

if sys.version_info >= (3, 12):
    DEFINITIONS += [
        "@made\ndef {new}[T](field: see({use}) = 0):\n    pass",
        "@made\ndef {new}[{root}](field=see({use})):\n    see({root})",
        "@made\nclass {new}[T](see({use}) and object):\n    pass",
    ]
    DECOYS += [
        "@made\ndef {new}[{root}]():\n    see({root})",
        "@made\nclass {new}:\n    {root} = 0\n    def method[T](self, __own: see({root})):\n        __own",
    ]

# Only a run can tell what these use, so they're for crowded projects.
MURKY = [
    "del {root}",
    "{root} += made()",
    "@made\nclass {new}:\n    {root} += made()",
    "@made\nclass {new}:\n    if 1 < 0:\n        {root} = 0\n    see({use})",
    "@made\nclass {new}:\n    {root} = 0\n    del {root}\n    see({use})",
    "@made\ndef {new}({root}=0):\n    class Inner:\n        {root} = see({use})",
    "{new} = made(see(it))",
    "for {root} in [made()]:\n    see(0)",
    "for _ in [0]:\n    {root} += made()",
    "for _ in [0]:\n    {root} = made(see({use}))\n    see(0)",
    "with made() as {root}:\n    {new} = made()",
    "see({root} := made())",
    "for _ in [0]:\n    if 1 < 0:\n        step = 0\n    see(step)",
    "for it in []:\n    see(it)\nelse:\n    see(it)",
    "with made() as it:\n    @made\n    def {new}():\n        see(it)",
    "def reset():\n    global it\n    it = made()\nfor it in [0]:\n    reset()\n    see(it)",
]
MURKY_IMPORTS = [
    "with made() as it:\n    from {module} import {name} as it\n    {new} = made(see(it))",
    "with made() as it:\n    from {module} import *\n    {new} = made(see(it))",
]
LATE_EXPORTS = [
    "__all__ += {}",
    "__all__.extend({})",
    "if 1 > 0:\n    _late = 0\n    __all__.extend({})",
    "def _export():\n    __all__.extend({})\n_export()",
    "_exported = __all__\n_exported += {}",
]
TRIALS = ["{} = 0", "import os as {}", "def {}():\n    pass", "for {} in []:\n    pass"]
BLOCKS = ["if 1 > 0:\n{}", "if 1 < 0:\n{}", "try:\n{}\nexcept OSError:\n    pass"]


class Project:
    def __init__(self, number):
        self.rng, self.is_crowded, self.count = random.Random(number), number % 3 > 0, 0
        top = f"p{number}"

        # Most imports are from a module that's earlier here. `loose` has no __init__.py.
        self.packages = [f"{top}.sub", top]
        self.modules = [f"{top}.a", f"{top}.sub.b", f"{top}.loose.c", *self.packages, f"{top}.d", f"{top}_app"]
        self.statements = {module: [] for module in self.modules}
        self.names = {module: [] for module in self.modules}
        for module in self.modules:
            self.add(module, f"{self.new_name(module)} = made()")
        for module in self.modules:
            for _ in range(6):
                self.add_use(module)
            self.add_exports(module)
        for module in self.modules:
            self.add_trial(module)

    def new_name(self, module=None):
        """In a crowded project, it may be a builtin's name or a module's."""
        self.count += 1
        name = self.rng.choice(["X", "Y", "Z", "_W", "max", "a"]) if self.is_crowded else f"N{self.count}"
        if module:
            self.names[module].append(name)
        return name

    def add(self, module, statement):
        if self.is_crowded and self.rng.random() < 0.25:
            statement = self.rng.choice(BLOCKS).format(textwrap.indent(statement, "    "))
        self.statements[module].append(statement)

    def spelled(self, module, importer):
        """Returns the module's name, which is often relative."""
        package = importer.split(".")[: None if importer in self.packages else -1]
        parts = module.split(".")
        shared = len(os.path.commonprefix([package, parts]))
        if shared == 0 or self.rng.random() < 0.4:
            return module
        return "." * (len(package) - shared + 1) + ".".join(parts[shared:])

    def add_use(self, module):
        rng = self.rng
        earlier = self.modules[: self.modules.index(module) + 1]
        source = rng.choice(earlier if rng.random() < 0.9 else self.modules)
        name = rng.choice(self.names[source])
        parent, _, leaf = source.rpartition(".")
        imports = IMPORTS if parent else IMPORTS[:3]
        if parent in self.packages:
            imports = imports + [IN_PACKAGE if parent == module else FROM_PACKAGE]
        statement, use = ("", name) if source == module else rng.choice(imports)
        words = dict(name=name, alias=self.new_name(), absolute=source, leaf=leaf)
        words.update(module=self.spelled(source, module), parent=self.spelled(parent, module))
        statement, use = statement.format(**words), use.format(**words)

        forms = DEFINITIONS + WITH_VARIABLES + DECOYS + CHANGES + [REBINDING] * 4 * ("." in use)
        forms += MURKY * self.is_crowded
        if source != module:
            forms += HANDED_ON + MURKY_IMPORTS * self.is_crowded
        form = rng.choice(forms + WITH_IMPORTS * (statement != "" and "*" not in statement))
        if rng.random() < 0.4:
            target = "{root}" if form in DECOYS else "{use}"
            form = form.replace(f"see({target})", f"see({rng.choice(CALLS).format(target)})")
        if statement and "{statement}" not in form:
            self.add(module, statement)
            self.names[module] += [use] * ("." not in use)
        new = self.new_name(module if "{new}" in form else None)
        self.add(module, form.format(new=new, use=use, root=use.split(".")[0], statement=statement, **words))

    def add_exports(self, module):
        if self.rng.random() < 0.3:
            leaves = [other.rpartition(".")[2] for other in self.modules if other.rpartition(".")[0] == module]
            names = [name for name in dict.fromkeys(self.names[module] + leaves) if self.rng.random() < 0.7]
            late = [names.pop()] if names and self.is_crowded and self.rng.random() < 0.5 else []
            at = self.rng.choice([0, self.rng.randint(0, len(self.statements[module]))])
            self.statements[module].insert(at, f"__all__ = {names}")
            if late:
                self.statements[module].append(self.rng.choice(LATE_EXPORTS).format(late))

    def add_trial(self, module):
        """Importing the module doesn't run this block, so other modules' names keep their one meaning."""
        own = set(re.findall(r"\w+", " ".join(self.statements[module])))
        names = sorted({name for names in self.names.values() for name in names} - own)
        if names and self.rng.random() < 0.5:
            body = "\n".join(self.rng.choice(TRIALS).format(name) for name in self.rng.choices(names, k=8))
            self.statements[module].append(f"if __name__ == '__main__':\n{textwrap.indent(body, '    ')}")

    def file_of(self, module):
        return module.replace(".", "/") + ("/__init__.py" if module in self.packages else ".py")

    def texts(self):
        return {self.file_of(module): "".join(f"{text}\n" for text in texts) for module, texts in self.statements.items()}

    def run(self):
        """Drops the statements that fail until none does, and returns what that run noted."""
        written = {}
        while True:
            for file, text in self.texts().items() - written.items():
                (FOLDER / file).parent.mkdir(parents=True, exist_ok=True)
                (FOLDER / file).write_text(text)
                written[file] = text
            importlib.invalidate_caches()
            try:
                return run_modules(self.modules)
            except (NameError, ImportError, AttributeError, TypeError) as error:
                frames = [frame for frame, _ in traceback.walk_tb(error.__traceback__)]
                lines = [line for _, line in traceback.walk_tb(error.__traceback__)]
                at = max(at for at, frame in enumerate(frames) if frame.f_globals["__name__"] in self.modules)
                self.drop(frames[at].f_globals["__name__"], lines[at])

    def drop(self, module, line):
        for at, text in enumerate(self.statements[module]):
            line -= text.count("\n") + 1
            if line <= 0:
                return self.statements[module].pop(at)


# `seen` and `touched` have (use, definition) places, and `rebound` has each use with a (file, name).
seen, touched, rebound, callables = set(), set(), set(), []


def caller():
    frame = sys._getframe(2)
    return str(Path(frame.f_code.co_filename).relative_to(FOLDER)), frame.f_lineno


class Value:
    def __add__(self, other):
        """`x += made()` uses x. As in any program, it fails if x is a module."""
        seen.add((other.place, self.place))
        return other

    def __setitem__(self, *_):
        pass

    def __enter__(self):
        return self

    def __exit__(self, *_):
        pass


def made(what=None):
    value = what if callable(what) and not hasattr(what, "place") and what is not max else Value()
    if isinstance(value, type):
        # What's reached through a class's fields is that class's reference, and not its user's.
        for name in [name for name in vars(value) if not name.startswith("__")]:
            if hasattr(vars(value)[name], "place"):
                seen.add((caller(), vars(value)[name].place))
            delattr(value, name)
    value.place = caller()
    if callable(value):
        callables.append(value)
    return value


def see(value):
    if hasattr(value, "place"):
        seen.add((caller(), value.place))
    return value


def touch(value):
    if hasattr(value, "place"):
        touched.add((caller(), value.place))
    return value


def rebind(dotted):
    path, _, name = dotted.rpartition(".")
    owner = eval(path, sys._getframe(1).f_globals)
    if isinstance(owner, types.ModuleType) and owner.__file__:
        rebound.add((caller(), (str(Path(owner.__file__).relative_to(FOLDER)), name)))


def run_modules(modules):
    for notes in (seen, touched, rebound, callables):
        notes.clear()
    for name in [name for name in sys.modules if name.split(".")[0] in modules]:
        del sys.modules[name]
    for module in reversed(modules):
        importlib.import_module(module)
    for function in callables:
        function()
    return set(seen), set(touched), set(rebound)


HELPERS = {helper.__name__: helper for helper in (made, see, touch, rebind)}
vars(builtins).update(HELPERS)
FOLDER.mkdir()
sys.path.insert(0, str(FOLDER))
projects = [Project(number) for number in range(FIRST, FIRST + PROJECTS)]
followed, touches, rebindings = (set().union(*notes) for notes in zip(*(project.run() for project in projects)))
texts = {file: text for project in projects for file, text in project.texts().items()}
tidy = {file for project in projects if not project.is_crowded for file in project.texts()}

stops = tours.whole_tour(FOLDER, texts)
showing = tours.by_line(stops)

# A loop or a `with` may give a name its value without defining it.
named = [stop for stop in stops if stop.kind != "Top-level code"]
defining = {(stop.file, name): stop for stop in named for name in stop.names}
making = {
    (stop.file, number): stop
    for stop in named
    for number, line in zip(stop.lines, stop.excerpt)
    if not line.lstrip().startswith(("for ", "with "))
}

compiled = {file: dis.get_instructions(compile(text, file, "exec")) for file, text in texts.items()}
stored = {(file, step.argval) for file, steps in compiled.items() for step in steps if step.opname in GLOBAL_STORES}
problems = [f"{file} has no global {name}" for file, name in defining if (file, name) not in stored]

used = set()
for use, definition in sorted(followed):
    if use not in showing or definition not in showing:
        problems.append(f"{use} uses {definition}, but no stop shows one of those lines")
        continue
    [user], [need] = showing[use], showing[definition]
    used.add((user, need))
    is_changer = definition not in making and any(need in stop.changers for stop in (user, *user.needs))
    if need is not user and need not in user.needs and not is_changer:
        problems.append(f"{use[0]}:{use[1]} uses {need}, but the tour has only {user.needs} and {user.untraced}")
for stop in (stop for stop in stops if stop.file in tidy):
    extra = [need for need in stop.needs if (stop, need) not in used] + stop.outside
    extra += [name for name in stop.untraced if name not in HELPERS]
    if extra:
        problems.append(f"{stop} doesn't use {extra}")

changes = [(use, making.get(place)) for use, place in touches] + [(use, defining.get(name)) for use, name in rebindings]
changes = {(showing[use][0], stop) for use, stop in changes if stop and stop not in showing[use]}
problems += [f"{changer} changes {stop}, unlisted" for changer, stop in changes if changer not in stop.changers]
for stop in stops:
    places = [(changer.file, changer.lines[0]) for changer in stop.changers]
    if stop in stop.changers or places != sorted(set(places)):
        problems.append(f"{stop} lists its changers as {stop.changers}")
    if stop.file in tidy:
        problems += [f"{changer} doesn't change {stop}" for changer in stop.changers if (changer, stop) not in changes]

across = Counter(use[0] in tidy for use, definition in followed if use[0] != definition[0])
print(*problems, f"across files: {across[True]} references in tidy projects, and {across[False]} in crowded", sep="\n")
changes_across = Counter(stop.file in tidy for changer, stop in changes if changer.file != stop.file)
print(f"and {changes_across[True]} changes in tidy projects, and {changes_across[False]} in crowded")
assert not problems, f"{len(problems)} differences"
assert min(across[True], across[False]) > 3 * PROJECTS, "it compared too little"
assert min(changes_across[True], changes_across[False]) > PROJECTS, "it compared too few changes"
