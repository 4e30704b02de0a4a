# Reviews

## 2027-01-07, at 751d6c9
Everything here was seen in the built program, with Python 3.11.

**Tried, with no fault found:**
- `starts` and `tour --show-starts` on 16 real libraries, with and without `--methods`. Nothing crashed, and the largest, sympy, took 36 s. On six, the tour was the same without `--show-starts`, apart from its section.
- A 40 MB literal, a list of 370,000 lines, 60,000 exported names, a cycle of 20,000 methods and 400 files of star imports. Each took under 20 s.
- Five encodings, CRLF, file names that aren't UTF-8, a file cut short, a null byte, a pipe, links, and the least and greatest `--stops` and `--lines`.
- Shared starts, shadowed names, each kind of change, and the order of "Changed by". No tour broke its order or its budget for the references that it had found.

### Bugs, worst first
**1. Common banners, TODOs and comments for tools count as documentation, so the authors are never asked.** Run `handover tour P fee`, where P/a.py is:

    # ----------
    # Helpers
    # ----------
    def fee(): return 25

- Right: a question about `fee`. NOTES.md says that "Banners, TODOs and comments for tools don't" document a definition.
- It printed "There are none, since every stop is documented.", and exited with 0.
- It does the same with each of these above a function: `### Helpers ###`; `# noinspection PyBroadException`; `# flake8: noqa`; and a TODO of two lines, `# TODO: this is wrong for juniors, and` then `# has to be rewritten`.

**2. A name that a class's own `with` or `for` has just bound is taken for the global, which makes a false cycle or a false changer.** Run `handover tour P Config -s 1 -l 4`, where P/a.py is:

    class Config:
        with open("club.txt") as f:
            name = f.read()

    if __name__ == "__main__":
        with open("out.txt", "w") as f:
            f.write(Config.name)

- Right: one stop, `Config`, of 3 lines. By NOTES.md, a name in a class's body doesn't lead to the global once "the class has surely bound it".
- It said that `Config` builds on `__main__` and that they form a cycle. It put `__main__` first, went over the budget with 6 lines, and asked why each is part of a cycle.
- Likewise, `handover tour P row` on the file below says "Changed by: `a.py:Grid`", against rule 8. Python leaves `row` empty.

      row = []
      class Grid:
          for row in ([], []):
              row.append(0)

**3. Some real comments don't count as documentation.** Run `handover tour P a.py`, where P/a.py is:

    FEE = 5  # $ per hour
    # ¿Cuánto debe el socio?
    def debe(): pass
    # Todo items that are still open
    def open_items(): pass

- Right: no questions. Each has a comment where NOTES.md says that one counts, and none is a banner, a TODO or a comment for a tool.
- It asked about all three, under "These stops have no docstring or comment."

**4. A global that a top-level `match` binds isn't traced.** Run `handover tour P serve`, where P/a.py is:

    match {"port": 80}:
        case {"port": PORT}:
            print("ok")
    def serve(): return PORT

- Right: `serve` builds on `__main__`. By NOTES.md, a global that no statement defines leads to the top-level code that assigns it.
- The tour had only `serve`, with "Couldn't be traced: `PORT`".

### For the owner to decide
These follow README.md or NOTES.md, but could mislead a reader. All exit with 0.
- **A linked folder is dropped without a warning,** though a linked file is reported. With `shared` a link to a folder, `from shared.fees import fee` is listed under "From other packages". So is the project's own code in a folder where someone ran `python -m venv .`.
- **Any top-level call of a variable's method becomes part of that variable.** After `log = logging.getLogger()`, the line `log.info(total())` makes `log` rely on `total`. If `total` logs, they're a cycle, and every feature that logs needs `total`.
- **A script that's run from inside a package can get the wrong file.** With game/\_\_init\_\_.py, game/utils.py and utils.py, `import utils` in game/main.py leads to the outer one, with no sign of a guess. In a project folder snake/ that has an \_\_init\_\_.py, `from snake import Snake` misses snake.py, and `Snake` is only listed as untraced.
- **With `--methods`, a diamond leads to a method that Python doesn't call.** If `Left` and `Right` extend `Base`, and only `Right` overrides `draw`, then `self.draw()` in `Both(Left, Right)` leads to `Base.draw`. Python calls `Right.draw`, which is only under "Methods left out".
- **With `--methods`, a method that's really called may not be named by its caller at all,** even as untraced. That happens to `self.save()` when it's inherited through a class that's read whole, or through an alias such as `Alias = Board`, and to `__enter__` in `with P():`. The method is under its class's "Methods left out", but what it needs isn't under "Left out".
- **Code that sets up a global isn't needed by its readers.** After `fees = None`, a `setup` that assigns `fees = helper()` is only under "Changed by", and `helper` is nowhere in the tour of a function that reads `fees`.
- **A start that two features share is shown only under the first,** as the open question in NOTES.md says. The second may then have no heading in "Where the features start".

## 2027-01-07, second review, at 010e5fe
Everything here was seen in the built program, with Python 3.11 unless it says otherwise. No code has changed since the review above, so its bugs are still open.

**Tried, with no fault found:**
- Builds with Python 3.12 and 3.13. On seven real libraries, with and without `--methods`, their tours were the same as 3.11's. Each ran `starts --methods` on its own standard library in about 40 s, and got a file of type parameters and `type` statements right.
- The output of `starts` fed back as features. 2,000 features of sympy took 25 s, hardly longer than 100.
- Chains of 3,000 base classes and of 3,000 re-exports, 100,000 statements that fill in one name, a block that defines 30,000 names, and 1,500 files that star-import their own package. Each took under 10 s.
- A copy of a project inside itself, odd project paths, labels and `--exclude` patterns, a `pyvenv.cfg` that's a link, and functions named `top`, `listcomp` and `genexpr`.

### Bugs, worst first
All exit with 0, and give no warning.

**1. A statement that fills in a variable is left out of it, if there's a comprehension in its subscript.** Run `handover tour P report`, where P/a.py is:

    import pandas
    def clean(x): return x
    df = pandas.read_csv("dues.csv")
    df[[c for c in df if c != "name"]] = clean(0)
    def report(): return df.sum()

- Right: the stops `clean`, `df` with lines 3-4, and `report`, as it gives for `df[["fee"]] = clean(0)`. By NOTES.md, a statement that only fills in a name is part of that name's definition.
- `df` had only line 3, and `clean` was nowhere in the tour, not even under "Left out". It said "Changed by: `a.py:c` (line 4)", though the file has no global `c`, and `starts` put `a.py:c` first.
- If the file does define the comprehension's name, the statement joins that definition. After `seats[tuple(b for b in BOATS)] = count()`, an unrelated `def b()` had that line in its excerpt, and built on `seats`, `BOATS` and `count`.

**2. A star import is taken to give the names that a file binds only under `if __name__ == "__main__"`.** Run `handover tour P draw -l 4`, with these two files:

    # game.py
    from utils import *
    def draw(): show(board)
    board = []

    # utils.py
    def show(b): print(b)
    if __name__ == "__main__":
        from game import draw
        board = [1]
        draw()

- Right: the stops `show`, `board` and `draw`, with no cycle. By NOTES.md, a name leads to a star import "that could give it". That block never runs when utils.py is imported, so the import can't give `board`.
- It said that `draw` builds on the `__main__` of utils.py and that they form a cycle, and went over the budget for it.
- If the block is just `board = [1]` and `show(board)`, there's no cycle, but it's still a stop that `draw` builds on, and `starts` doesn't list `utils.py:__main__`.

**3. Two kinds of quoted annotation are missed, and aren't listed as untraced.** By NOTES.md, "annotations, even quoted ones, count as references". Run `handover tour P Outing`, where P/a.py is:

    class date: pass
    class Outing:
        def ends(self) -> "date": pass
        def date(self): pass

- Right: `Outing` builds on `date`, as it does without the quotes. The class hasn't bound `date` by then, so the name leads to the global.
- `Outing` had no references. With `--methods`, `Outing.ends` built on the method `Outing.date` instead.
- The other kind is in triple quotes, with the type indented on a line of its own, as Python's typing specification allows. Here `book` should build on `Member`, and had no references:

      class Member: pass
      def book(crew: """
          list[Member]
      """): pass

### For the owner to decide
These follow README.md or NOTES.md, but could mislead a reader.
- **A file can hide another of its name, or a whole package, with no sign of a guess.** In a bot whose cogs/ folder has no \_\_init\_\_.py, `from config import load` in cogs/fun.py leads to cogs/config.py, though the bot is run from the top and gets config.py. `time.time()` there leads to a function in cogs/time.py, though Python's `time` is built in. In a project folder named flask/, `Flask` is listed as the untraced `.:Flask`.
- **A table that's loaded in a `with` block doesn't need its loader.** After `FEES = {}`, take `with open(...) as f:` around a `for` that does `key, value = parse(line)` and `FEES[key] = value`. The block is a variable named `key`, and is only under "Changed by", so `parse` is nowhere in the tour of a reader of `FEES`. A second such block, for another table, joins that definition if it uses `key` too.
- **The throwaway name `_` joins unrelated statements.** `low, _ = read()` and `_, high = scale()` are one definition, which forms a cycle with `scale` if that reads `low`. A `def _` that's registered with `singledispatch` joins such a statement too.
- **"These stops have no docstring or comment" is said of stops whose excerpts show one.** That happens to a comment directly above a `def` inside an `if`, one between a decorator and its `def`, and one on the first line of `FEES = {  # yearly fee by age`. Commented-out code above a function, such as `# print(FEES)`, does count, so nobody is asked about that function.
- **A comment that ends a function's body isn't in its excerpt,** even a warning such as `# never call twice`.
- **With `--methods`, an override that isn't a plain `def` in the class's body is passed over.** After `draw = fast`, or a `def draw` inside an `if`, `self.draw()` leads to the base's `draw`, which Python doesn't call.
- **An `--exclude` that matches nothing is silent.** `-x ./old` and `-x P/old`, as a shell completes them, exclude nothing. A file that is excluded, but imported, is listed under "From other packages".
- **A conda environment inside the project is read as the project's code,** since it has no `pyvenv.cfg`. With env/conda-meta/ and env/lib/python3.11/, a feature `main` was refused as ambiguous.
