# Notes

## Open questions about the spec
- **Is a method a definition?** Here it isn't: a class is read whole. Without types, `thing.save()` can't be traced to a method, so a tour of separate methods would silently miss dependencies. The price is that a long class makes a long session.
- **How many definitions are "most important"?** The user says, with `--stops`. Mutually dependent definitions are taken all or none, so the last group may take the tour past that number.
- **Must a feature's own starting point be in the tour?** Here it's ranked like the rest, so a short tour may leave it out. The tour then says so.
- **What is a line of the budget?** A line of an excerpt, blank lines and comments included. An excerpt is the whole definition.
- **Which binding of a name does a stop rely on, when only a run could tell?** Here, all of them, as with a fallback or a star import for each platform. An extra stop costs some reading, while a missed one breaks rules 2 and 5 unnoticed.
- **Does a reader of a variable rely on the code that changes it later?** Here it doesn't, and that code isn't named. After `db = None`, a tour shows that line, and not the `connect()` or the main block that assigns `db`. Nor does it follow a change from another file, or a block that fills in a table while doing other things. Counting these would often make a whole program one cycle. A main loop with no `if __name__` guard does count, since it runs on import, so it forms a cycle with the functions that it calls if they read what it assigns. A middle way is to list them at the variable's stop, without ordering by them.
- **Does a name rely on the condition that chose its import?** Here it doesn't. After `if USE_SQLITE: from lite import Db`, a user of `Db` relies on it but not on `USE_SQLITE`, since a block that only imports is no definition.
- **Is a name in quotes a reference, outside an annotation?** Here it isn't, as in `Crew = list["Member"]`, `cast("Member", x)` or `ForeignKey("Member")`. Following these means knowing each library that does it.

## Rules that must always hold
1. I never read the same definition twice.
2. I meet a definition after every included one that it relies on, even by way of one that's left out, unless they form a cycle.
3. Definitions that depend on each other are in one session.
4. A session is over my line budget only when it holds one indivisible group.
5. If a stop refers to something that the tour leaves out, the stop names it. What that needs in turn is listed at the tour's end.
6. Nothing is left out in favor of a definition that fewer of my features need.
7. Making a tour never runs or changes my project.

## Other rules
- Top-level statements that define the same name are one definition. So is a whole `if`, `try` or `with` block that defines names.
- A statement that only fills in a name of its own file, such as `FEES[3] = 25` or `app.register(views)`, is part of that name's definition. So is a loop that only fills in or assigns one such name, apart from its own variables.
- The rest of a file's top-level code, including its other loops and its `if __name__ == "__main__"` block, is the definition `__main__`. Imports aren't definitions.
- Decorators, base classes, defaults and annotations, even quoted ones, count as references. So does assigning a global, and so do `X += 1` and an import in a class's body.
- A global leads to its definition, to any other code that assigns it when the file is imported, and to whatever is imported under its name. If no statement defines it, it also leads to the functions or main block that assign or import it.
- A top-level block that reads what it has surely just bound, such as its loop variable or the `file` of `with open(...) as file`, doesn't rely on other code that uses that name.
- A name leads to every star import that could give it. For a file's own code, a star import is hidden if, before the name is first used, the file always binds it again, or always star-imports a module whose plain `__all__` lists it. An `__all__` that's computed, or that other code in its file mentions, may give any name. One that's below an import from the project hides nothing and may give any public name too, since a circle of imports could get there first.
- In a class's body, a name leads to the global too, unless the class has surely bound it by then.
- A submodule counts as a global of its package, in its `__init__.py` and in a star import of that. If a package has a global and a submodule of one name, `club.dues.owed` leads to the global, and also to the submodule's `owed` if it has one.
- A line that two definitions share, as in `A = 1; B = 2`, is in both of their excerpts.
- A stop also names what it uses from other packages, and what couldn't be traced: an unknown name, a name in a skipped file, or a whole module used as a value.
- Among definitions that equally many features need, the one nearer a feature's start ranks higher, then the one with more users, then the earlier by file and line.
- A definition that no chosen feature needs is never a stop.
- A definition is documented if it has a docstring or a comment directly above it. For a variable, a comment after it or a string below it also counts. Banners, TODOs and comments for tools don't.
- An absolute import is looked for in the folders above the importing file that aren't packages, nearest first. Unless it's a name of the standard library's, it's then looked for in their src/ folders and in the packages above the file. The project's folder can be imported by its own name. A file or plain folder that lacks the module that's asked for gives way to one that has it. In redis.py, `import redis` is taken to mean another package.
- Only `.py` files are read. Hidden files and folders, virtual environments, `__pycache__`, `node_modules` and `site-packages` are passed over, and the project's .gitignore isn't read.
- Links aren't followed. A `.py` file that's a link, or that the bundled Python can't parse, is reported and skipped.
- `starts` leaves out variables that neither use nor are used by any definition.
- In excerpts and names, control characters are shown as U+FFFD, apart from an excerpt's tabs.
