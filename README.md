# Handover Reading Tour

`handover` turns a Python project into short reading sessions for its new maintainers. You choose the features that matter. It finds the definitions that most of them need, and puts each one after those that it relies on. The tour is Markdown, with an excerpt for each stop, and questions about the undocumented ones for the departing authors.

## Running it
Build it with `stet release -o out/handover`, which needs Python 3.11 or later and a C compiler. Keep the out/ folder together. Then, on the small project in example/:

    out/handover starts example
    out/handover tour example booking=book reminders=send_reminders --lines 16 > out/tour.md

`starts` is for when you don't know where to begin. It lists the definitions that nothing else relies on, and how many definitions each reaches. If a project's tests crowd that list, add `--exclude tests/`.

    reach  start
        9  club/boats.py:book
        6  club/dues.py:send_reminders

`tour` takes one or more features:

| Feature | Starts at |
|-|-|
| `book` | the one top-level function, class or variable with that name |
| `club/boats.py:book` | the one in that file. A file's top-level code is named `__main__` |
| `club/boats.py` | everything in the file |
| `booking=book` | the same, with a label. Repeat a label to give one feature several starts |

| Option | Meaning |
|-|-|
| `-s`, `--stops N` | How many definitions to include, 30 by default. A cycle is never cut, so there may be more |
| `-l`, `--lines N` | The line budget of a session, 120 by default |
| `-x`, `--exclude PATTERN` | Skip what matches this gitignore pattern. It can be repeated |

It exits with 0 if all went well, 1 if the output lacks files that couldn't be read or parsed, and 2 if there's no usable output.

References come from Python's `ast` and `symtable`, so the project is parsed and never run. What only happens at run time, such as `getattr` with a computed name, a plugin that registers itself or a method of an object that's passed in, isn't seen.

## What's proved
These hold for the planned tour, given the map of references and each definition's length.
- Packing into sessions loses, repeats, moves and splits no group. A session is over the budget only if it holds one group, and ends only when the next group wouldn't fit.
- No group is left out in favor of one with a lower count of features. Groups are taken until there are enough stops, and no further.
- Each definition that a stop refers to is in the tour, or in that stop's list of omissions.
- A stop gets a question exactly when it was found to be undocumented.

**Checked on every run,** by a check that's proved: no definition appears twice, none refers to one in a later group, and a group is one definition or several that all rely on each other. If that failed, the program would stop without a tour.

**Only tested:** reading Python, following imports, counting lines and the features that need a definition, that ordering keeps all the chosen groups, and writing the Markdown. The tests compare plans with a plain model on generated graphs, and check the rules on the printed tours of a project with 10,000 definitions.

The program may only read the folder that you name. Python runs in a sandbox, with no access to your files or the network.
