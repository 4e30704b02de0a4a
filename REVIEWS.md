# Reviews

## 2027-01-07, at 751d6c9
Everything here was seen in the built program, with Python 3.11.

**Tried, with no fault found:**
- `starts` and `tour --show-starts` on 16 real libraries, with and without `--methods`. Nothing crashed, and the largest, sympy, took 36 s. On six, the tour was the same without `--show-starts`, apart from its section.
- A 40 MB literal, a list of 370,000 lines, 60,000 exported names, a cycle of 20,000 methods and 400 files of star imports. Each took under 20 s.
- Five encodings, CRLF, file names that aren't UTF-8, a file cut short, a null byte, a pipe, links, and the least and greatest `--stops` and `--lines`.
- Shared starts, shadowed names, each kind of change, and the order of "Changed by". No tour broke its order or its budget for the references that it had found.

### Bugs, worst first
**1. Common banners, TODOs and comments for tools count as documentation, so the authors are never asked.** Run `handover tour P fee`, where P/a.py is:

    # ----------
    # Helpers
    # ----------
    def fee(): return 25

- Right: a question about `fee`. NOTES.md says that "Banners, TODOs and comments for tools don't" document a definition.
- It printed "There are none, since every stop is documented.", and exited with 0.
- It does the same with each of these above a function: `### Helpers ###`; `# noinspection PyBroadException`; `# flake8: noqa`; and a TODO of two lines, `# TODO: this is wrong for juniors, and` then `# has to be rewritten`.

**2. A name that a class's own `with` or `for` has just bound is taken for the global, which makes a false cycle or a false changer.** Run `handover tour P Config -s 1 -l 4`, where P/a.py is:

    class Config:
        with open("club.txt") as f:
            name = f.read()

    if __name__ == "__main__":
        with open("out.txt", "w") as f:
            f.write(Config.name)

- Right: one stop, `Config`, of 3 lines. By NOTES.md, a name in a class's body doesn't lead to the global once "the class has surely bound it".
- It said that `Config` builds on `__main__` and that they form a cycle. It put `__main__` first, went over the budget with 6 lines, and asked why each is part of a cycle.
- Likewise, `handover tour P row` on the file below says "Changed by: `a.py:Grid`", against rule 8. Python leaves `row` empty.

      row = []
      class Grid:
          for row in ([], []):
              row.append(0)

**3. Some real comments don't count as documentation.** Run `handover tour P a.py`, where P/a.py is:

    FEE = 5  # $ per hour
    # ¿Cuánto debe el socio?
    def debe(): pass
    # Todo items that are still open
    def open_items(): pass

- Right: no questions. Each has a comment where NOTES.md says that one counts, and none is a banner, a TODO or a comment for a tool.
- It asked about all three, under "These stops have no docstring or comment."

**4. A global that a top-level `match` binds isn't traced.** Run `handover tour P serve`, where P/a.py is:

    match {"port": 80}:
        case {"port": PORT}:
            print("ok")
    def serve(): return PORT

- Right: `serve` builds on `__main__`. By NOTES.md, a global that no statement defines leads to the top-level code that assigns it.
- The tour had only `serve`, with "Couldn't be traced: `PORT`".

### For the owner to decide
These follow README.md or NOTES.md, but could mislead a reader. All exit with 0.
- **A linked folder is dropped without a warning,** though a linked file is reported. With `shared` a link to a folder, `from shared.fees import fee` is listed under "From other packages". So is the project's own code in a folder where someone ran `python -m venv .`.
- **Any top-level call of a variable's method becomes part of that variable.** After `log = logging.getLogger()`, the line `log.info(total())` makes `log` rely on `total`. If `total` logs, they're a cycle, and every feature that logs needs `total`.
- **A script that's run from inside a package can get the wrong file.** With game/\_\_init\_\_.py, game/utils.py and utils.py, `import utils` in game/main.py leads to the outer one, with no sign of a guess. In a project folder snake/ that has an \_\_init\_\_.py, `from snake import Snake` misses snake.py, and `Snake` is only listed as untraced.
- **With `--methods`, a diamond leads to a method that Python doesn't call.** If `Left` and `Right` extend `Base`, and only `Right` overrides `draw`, then `self.draw()` in `Both(Left, Right)` leads to `Base.draw`. Python calls `Right.draw`, which is only under "Methods left out".
- **With `--methods`, a method that's really called may not be named by its caller at all,** even as untraced. That happens to `self.save()` when it's inherited through a class that's read whole, or through an alias such as `Alias = Board`, and to `__enter__` in `with P():`. The method is under its class's "Methods left out", but what it needs isn't under "Left out".
- **Code that sets up a global isn't needed by its readers.** After `fees = None`, a `setup` that assigns `fees = helper()` is only under "Changed by", and `helper` is nowhere in the tour of a function that reads `fees`.
- **A start that two features share is shown only under the first,** as the open question in NOTES.md says. The second may then have no heading in "Where the features start".
