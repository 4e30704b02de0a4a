# Handover Reading Tour

`handover` helps new maintainers learn a Python project, as when the students who wrote a club's software are graduating. You choose the features that matter. It finds the definitions that most of them need, puts each one after those that it relies on, and packs them into short reading sessions.

The tour is Markdown. Each definition in it is a *stop*, with an excerpt of its code, and the undocumented stops get questions for the departing authors. The project is parsed with Python's `ast` and `symtable`, and is never run or changed.

## Making a tour
To build the program, you need Stet, Python 3.11 or later and a C compiler. If you move it, keep the out/ folder together.

    stet release -o out/handover

If you don't know where a project's features begin, ask for its `starts`. This runs on the small project in example/:

    out/handover starts example

It lists the definitions that nothing else relies on, and how many definitions each one reaches. If a project's tests crowd that list, add `--exclude tests/`.

    reach  start
        9  club/boats.py:book
        6  club/dues.py:send_reminders

Then give `tour` one or more features. This makes a tour of both, with a budget of 16 lines for each session:

    out/handover tour example booking=book reminders=send_reminders --lines 16 > out/tour.md

That tour has ten stops in three sessions. Here is its third stop:

    ### 3. `owed`

    Function in `club/dues.py`, lines 8-9.

    - Needed by: `booking`, `reminders`
    - Builds on: `Member` (stop 1), `FEES` (stop 2)
    - Used by: `book` (stop 9), `send_reminders` (stop 10)

    ```python
    def owed(member: Member):
        return FEES[member.year] - member.paid
    ```

Since `owed` has no docstring or comment, the tour's last section asks about it:

    - **Stop 3** (`club/dues.py`, lines 8-9): What is `owed` for, and what does it take for granted when it's called? What could go wrong in `book` or `send_reminders` if it changed?

If the features need more definitions than the tour has stops, it lists the rest under "Left out", and each stop names those that it refers to.

The program exits with 0 if all went well, 1 if the output lacks files that couldn't be read or parsed, and 2 if there's no usable output.

### Features and options
| Feature | Starts at |
|-|-|
| `book` | the one top-level function, class or variable with that name |
| `club/boats.py:book` | the one in that file. A file's top-level code is named `__main__` |
| `Game.draw`, `game.py:Game.draw` | that method, with `--methods`. A class or a file then includes its methods |
| `club/boats.py` | everything in the file |
| `booking=book` | the same, with a label. Repeat a label to give one feature several starts |

| Option | Meaning |
|-|-|
| `-s`, `--stops N` | How many definitions to include, 30 by default. A cycle is never cut, so there may be more |
| `-l`, `--lines N` | The line budget of a session, 120 by default |
| `-x`, `--exclude PATTERN` | Skip what matches this gitignore pattern. It can be repeated |
| `-m`, `--methods` | Read classes method by method, in `tour` or `starts` |
| `--show-starts` | Also show the features' starts that aren't stops, in `tour` only |

### What changes a stop
To help with state that's kept in globals, a stop's last fact names the other definitions that change it, in any file, even if no feature needs them. That doesn't affect which stops are chosen, or their order.

    - Changed by: `connect` (stop 2), `tools/reset.py:wipe` (line 4)

### Reading classes method by method
With `--methods`, each method of a top-level class is a definition of its own, named like `Game.draw`, and the class keeps its other lines. A method relies on its class, and on its `__init__` unless that relies on the method. `self.draw`, `cls.draw`, `super().draw` and `Game.draw` lead to the method that the class has or inherits, and `Game()` leads to `__init__`. NOTES.md has the exact rules. A class's stop names each of its methods that isn't a stop:

    - Methods left out: `game.py:Game.save` (line 30)

### Showing where the features start
A tour favors shared helpers, so it may leave out the code that you asked about. `--show-starts` adds "Where the features start" between the last session and the questions. It goes feature by feature, and shows each start that isn't a stop, with the place, facts and excerpts that a stop would have. A start that several features share is shown once, under the first.

    ### `booking` starts at `book`

Showing a start doesn't make it a stop. It has no number, session or question, counts toward neither `--stops` nor `--lines`, and is still listed under "Left out". The rest of the tour doesn't change, and if every start is a stop, there's no section.

## Limits
### The tour
- A cycle may take the tour past `--stops`.
- A line of the budget is a line of an excerpt, blank lines and comments included.
- A feature's start is ranked like the rest, so a short tour may leave it out. The tour then says so, and `--show-starts` shows it.
- Starts that are shown come in the order that "Features" names them, so one may come before another that it relies on. A file as a feature shows all of its definitions that aren't stops, however many there are.

### Comments
- Whether a stop is documented is a guess from the shape of its comments. Banners, TODOs and comments for tools don't count, as NOTES.md details.
- Commented-out code counts as documentation, and so does `# ______`, so a stop with only that above it gets no question.
- Some real comments don't count, such as `# $ per hour` and `# Todo items`. Nor does a comment inside a block or after a decorator.
- A comment that ends a body isn't in its excerpt.

### References
- What only happens at run time isn't seen, such as `getattr` with a computed name, a plugin that registers itself or a method of an object that's passed in.
- A name that only a run could resolve, as with a fallback or an import for each platform, leads to all its bindings.
- An import's condition isn't a reference. After `if USE_SQLITE: from lite import Db`, a user of `Db` doesn't rely on `USE_SQLITE`.
- Nor is a quoted name outside an annotation, as in `ForeignKey("Member")`.
- Two kinds of quoted annotation are missed. One names a global that its class only hides further down, as `-> "date"` does above a method `date`. The other is in triple quotes, with the type indented on a line of its own.
- A global that a top-level `match` binds in a pattern is listed under "Couldn't be traced".
- References aren't followed to a name that a top-level comprehension's walrus assigns, to a mangled private global such as `_Club__fee`, or through a script's import of itself.
- A reader of an imported name relies on code in its file that rebinds it. After `from state import score`, a main loop that adds to `score` forms a cycle with the functions that it calls to show it.
- Only a test of exactly `__name__ == "__main__"`, either way round, marks a main block. A star import may still lead into that block for a name that's bound outside it too. It can also lead to a bare `X: int`, when only a star import in the main block binds `X`.
- "Changed by" sees a name, its items or its attributes being assigned or deleted, and the methods that change a list, a dict or a set, such as `append`, which NOTES.md lists. A change made through another variable, a parameter or any other method isn't seen, and nor is a call on an attribute, such as `db.session.add(row)`.

### What makes one definition
- A top-level call of a variable's method joins that variable. So `log.info(total())` makes `log` rely on `total`, and they form a cycle if `total` logs.
- The throwaway name `_` joins statements as any other name does, so `low, _ = read()` and `_, high = scale()` are one definition.
- A top-level `with`, `try` or `if` block that assigns a name, and also loops or makes a bare call, is read as a loop unless another definition refers to its variable. So a setting that only code outside the project reads may be part of `__main__`. And a script's block stays a variable if a function reads one of its names.

### Files
- Files are parsed by the Python that the program was built with, so one with newer syntax is reported and skipped.
- A linked folder is passed over without a warning. What's imported from it, or from an excluded file, may be listed under "From other packages".
- A conda environment has no `pyvenv.cfg`, so it's read as the project's own code unless you exclude it.
- An `--exclude` that matches nothing gives no warning. Write `old/`, since `./old` matches nothing.
- A file can hide its namesake, with no sign of a guess. If cogs/ has no \_\_init\_\_.py, `import config` in cogs/fun.py leads to cogs/config.py, even if the program really gets the config.py above it.

### Classes and `--methods`
- Without `--methods`, a class is read whole. Even with it, so is one that's inside a block, or whose name another statement also defines. A lookup doesn't search such a base, or pass through it.
- With `--methods`, a call such as `self.board.draw()` is a guess. It leads to `draw` in every class that's named by the definition, by another piece of its class, or by a variable that those name. So it may lead to a method that's never called, or miss the one that is. If it finds none, though some split class has a `draw`, the stop lists `.draw` under "Couldn't be traced".
- Overrides aren't followed, so `self.run()` in a base doesn't lead to a subclass's `run`. Nor are special methods other than `__init__`, such as `__enter__` or `__post_init__`, unless the code spells out their names.
- Bases are searched depth first, which in a diamond isn't Python's order. If `Left` and `Right` extend `Base`, and only `Right` overrides `draw`, then `self.draw()` in `Both(Left, Right)` leads to `Base.draw`.
- A method isn't found through an aliased base, as after `Alias = Board`, and its caller doesn't list it as untraced.
- An override that isn't a plain `def` in the class's body, such as `draw = fast` or a `def` inside an `if`, is passed over for the base's method.

## What's proved
The proofs are about what the program does with the facts that it has found. Finding them in the project is only tested, and so is writing the Markdown. So the rules below hold for the references, changes, methods, lines and starts that were found. A reference that's missed can put a stop too early, and a false one can make a cycle that the code doesn't have.

One definition *relies on* another if references lead from it to the other, directly or not. A feature *needs* its starts, and what they rely on. A *group* is one whole cycle, or one definition that's in no cycle.

**Checked on every run.** A library finds the cycles and proposes the order. A check that's proved then decides, and if it failed, the program would stop without a tour. That it never refuses is only tested, on generated maps and on every map of four definitions.
- No definition appears twice.
- A stop comes after every stop that it relies on, even through definitions that are left out, unless they form a cycle.
- The stops are arranged in such groups, so a cycle is never cut, or joined to anything else.

**Proved for every tour that passes that check:**
- A group is never split between sessions. A session is over the budget only if it holds one group, and ends only when the next group wouldn't fit.
- The features that the plan lists for a definition are exactly those that need it. Nothing is left out in favor of a definition that fewer of them need.
- Every stop is needed by a feature. There are as many stops as you asked for, or else all that the features need, and only a cycle takes the tour past that number.
- The plan's stops are exactly the definitions that were chosen, and it lists as left out exactly the other needed ones.
- Each stop's number is its place in the tour. Given a stop's references, or a class's methods, the list of those left out has exactly the ones that aren't stops.
- The list of starts to show has exactly the features' starts that aren't stops, once each, and gives each to the first feature that starts there. Their order is only tested.
- Given what each definition changes, a definition's list of changers has exactly the others that change it, once each. That they're in order of file and line is only tested.
- A split class keeps each non-blank line that isn't a method's, once, and no line that is, in runs with no blank line at either end. That the methods are inside the class and don't overlap is checked on every run. Copying the lines into excerpts is only tested.
- A method is picked to come after its `__init__` exactly when that `__init__` doesn't already rely on it. Finding the `__init__`, and adding the reference to it, are only tested.
- A question is worded exactly when a definition was found to be undocumented. Deciding what counts as documented is only tested.

The compiler checks that the Stet code changes no file and starts no other program. At run time it may only read paths that its command line names. The Python code that parses your files isn't proved, but runs in a sandbox, with no network. It's handed each file's contents, and can read only its own files and the system's, such as /usr. Setting `STET_SANDBOX=platform` can lift that limit on files.

## What's only tested
Everything else is tested with examples. For finding files and features, guessing at sys.path, deciding what's documented and listing `starts`, that's the only check. The rest have more:
- **References** are compared with Python itself. test/bytecode.py checks a tour of the standard library against its bytecode and against real imports. test/running_python.py runs 300 generated projects, and checks that their tours miss no reference that Python followed, and add none where each name has one meaning. A star import mustn't lead to their main blocks, and each name that a stop defines has to be a real global.
- **Changes** are checked by both of those scripts too, and by examples that cross each kind of change with each form of import.
- **Which names a class has surely bound** is checked by test/class_bodies.py, which runs the paths through 1,500 generated classes. No read of a global may be missed. None may be added either, unless a name is unbound again, a `break` meets a `finally`, or a path was too long to run.
- **Which blocks count as loops** is checked by crossing each kind of block with each kind of work, and with each way to use its variable.
- **Splitting classes** is checked by test/bytecode.py, which requires each class's pieces to have its lines once each, and all of its references and changers. For what leads to a method, test/large_classes.py compares 9,700 generated definitions with a plain model.
- **Ties in the ranking,** and the order of shown starts, are compared with plain models on generated maps.
- **The Markdown** is read back by test/large_project.py and test/large_classes.py. Between them they check the order, budget, facts, questions and shown starts in tours of up to 10,000 definitions, and that neither "Changed by" nor `--show-starts` alters the rest of a tour. Every excerpt of the standard library is compared with its file.

The tests use the `python3` that's first on the PATH, and have passed with 3.11, 3.12 and 3.13. Only 3.12 or later tests type parameters, and the way that those versions treat comprehensions.

## Changing the program
Run `stet prove --thorough` and then `stet test --thorough --scripts` to check a change. slow/many_features.sh is a longer check, which those don't run. NOTES.md has the rules that must always hold, and the code's comments refer to them by number.

A run goes through the files in src/ in this order:
1. folder.stet reads the project's files, and python.py parses each one, with the modules in reader/.
2. project.stet builds the map. For that, definitions.stet and loops.stet gather statements into definitions, and tracer.stet follows names. Then links.stet finds what each definition relies on, and changes.stet what it changes.
3. features.stet finds the starts, and tour.stet plans the tour, with ranking.stet, order.stet and sessions.stet.
4. document.stet writes the Markdown.
