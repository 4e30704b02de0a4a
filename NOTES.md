# Notes

## Rules that must always hold
1. I never read the same definition twice.
2. I meet a definition after every included one that it relies on, even by way of one that's left out, unless they form a cycle.
3. Definitions that depend on each other are in one session.
4. A session is over my line budget only when it holds one indivisible group.
5. If a stop refers to something that the tour leaves out, the stop names it. What that needs in turn is listed at the tour's end.
6. Nothing is left out in favor of a definition that fewer of my features need.
7. Making a tour never runs or changes my project.
8. Under "Changed by", a stop names exactly the other definitions that do one of these to a name that it defines:
   1. It assigns or deletes the name, by any binding of that global in the stop's file, or from anywhere through its module, as in `store.db = None`.
   2. It assigns or deletes an item or attribute, at any depth.
   3. It calls `append`, `extend`, `insert`, `add`, `update`, `setdefault`, `pop`, `popitem`, `remove`, `discard`, `clear`, `sort` or `reverse` on the name itself, or on an item of it at any depth.
9. Being listed under "Changed by" never adds a stop, moves one, makes a cycle or affects `starts`.
10. Splitting loses and repeats nothing: each non-blank line of a split class is in exactly one of its pieces.
11. If a class is a stop, each of its methods is a stop or is named there as left out.
12. With `--show-starts`, the code of every start of every feature is somewhere in the tour.
13. Apart from the section that `--show-starts` adds, the tour is exactly what it is without that option.
14. A tour never names a variable that its file doesn't have.
15. A star import never leads me to a name that's bound only under `if __name__ == "__main__"`, whether by assignment, import or definition. That block's `else` isn't under it. The file's own code does lead there, and so does an import that spells out the name. README.md's limits have the one exception, a bare `X: int`.
16. In a class's body, a name leads to the global, and can change it, unless the class has surely bound it by then: on every path to that point, by any kind of binding. A loop may not run, and a `try` or a `with` may stop partway. So the `f` of `with open(...) as f` is sure both inside and after that block, but what its body assigns is sure only inside.

Rules 1 to 9 and 12 to 16 hold with and without `--methods`. A start that's shown but isn't a stop counts for rule 1, and is left out as far as rules 2 to 6 go.

## Other rules
These add to SPEC.md and README.md, whose limits also say where a rule falls short.

### Definitions
- Top-level statements that define the same name are one definition. So is a whole `if`, `try` or `with` block that defines names.
- A statement that only fills in a name of its own file, such as `FEES[3] = 25` or `app.register(views)`, is part of that name's definition, whatever is in its index. So is a loop that only fills in or assigns one such name, apart from its own variables.
- A top-level `try`, `with` or `if` block counts as a loop if it holds a `while` loop at any depth, and defines no function or class. It also does if all of these hold:
  1. It defines no function or class, and wouldn't be part of one.
  2. It holds, at any depth, a `for` loop or a statement that's only a call.
  3. No other definition, in any file, refers to the variable that it would otherwise be part of. That's decided for all blocks at once, so one that becomes a loop still counts as referring to another's variable.
- The rest of a file's top-level code, including its other loops and its `if __name__ == "__main__"` block, is the definition `__main__`. Imports aren't definitions.
- A line that two definitions share, as in `A = 1; B = 2`, is in both of their excerpts.

### References
- Decorators, base classes, defaults and annotations, even quoted ones, count as references. So does assigning a global, and so do `X += 1` and an import in a class's body.
- A global leads to its definition, and to whatever is imported under its name. Other code that assigns it is only listed under "Changed by". If no statement defines it, it leads to the functions or top-level code that assign or import it.
- A top-level block that reads what it has surely just bound, such as its loop variable or the `file` of `with open(...) as file`, doesn't rely on other code that uses that name.
- A name leads to every star import that could give it. For a file's own code, a star import is hidden if, before the name is first used, the file always binds it again, or always star-imports a module whose plain `__all__` lists it. An `__all__` that's computed, or that other code in its file mentions, may give any name. One that's below an import from the project hides nothing and may give any public name too, since a circle of imports could get there first.
- A submodule counts as a global of its package, in its `__init__.py` and in a star import of that. If a package has a global and a submodule of one name, `club.dues.owed` leads to the global, and also to the submodule's `owed` if it has one.

### Changes
- The name in a change is traced as a reference is. Rebinding an imported name changes nothing at its source, even through the module that imported it. A global that no statement defines belongs to no stop, so its changes aren't listed.
- A slice counts as an item, and a decorator such as `@HANDLERS.append` as a call. An import in a definition is a binding, and a star import there binds what a file of the project could give. An annotation with no value assigns nothing.

### What's printed
- A stop also names what it uses from other packages, and what couldn't be traced: an unknown name, a name in a skipped file, or a whole module used as a value.
- Among definitions that equally many features need, the one nearer a feature's start ranks higher, then the one with more users, then the earlier by file and line.
- `starts` leaves out variables that neither use nor are used by any definition.
- In excerpts and names, control characters are shown as U+FFFD, apart from an excerpt's tabs.
- A definition is documented if it has a docstring or a comment directly above it. For a variable, a comment after it or a string below it also counts. One line that counts is enough. A line counts if it begins with a word, unless it:
  1. ends with three of the same mark, out of `#`, `-`, `=` and `*`
  2. is alone between two identical comment lines that have no letter or digit
  3. begins with TODO, FIXME or XXX, or is below such a line and above the next that has no letter or digit
  4. is for a tool, and begins with `noqa`, `nosec`, `noinspection`, `type:`, `pylint:`, `pyright:`, `mypy:`, `fmt:`, `ruff:`, `pragma:` or `flake8:`

### Files and modules
- An absolute import is looked for in the folders above the importing file that aren't packages, nearest first. Unless it's a name of the standard library's, it's then looked for in their src/ folders and in the packages above the file. The project's folder can be imported by its own name. A file or plain folder that lacks the module that's asked for gives way to one that has it. So `from club import dues` leads to club/dues.py unless club.py has a `dues` of its own, and `import club.dues as dues` always does. In redis.py, `import redis` is taken to mean another package.
- Only `.py` files are read. Hidden files and folders, virtual environments, `__pycache__`, `node_modules` and `site-packages` are passed over, and the project's .gitignore isn't read.
- A `.py` file that's a link is reported and skipped.

### With `--methods`
- An import of a class's name, or a loop that assigns it, doesn't keep the class from being split.
- The functions of one name directly in a split class's body are a method, with their decorators and the comments directly above them. A comment that's indented deeper than the `def` isn't one of those. The class keeps its other lines, in excerpts with no blank line at either end, and the statements that fill it in.
- An inherited method is named by the class that has it, and isn't included when a subclass is a start.
- "Methods left out" has only a class's own methods, by line, whether or not a feature needs them.
- Each piece refers to what its own lines name. To look up a name in a class is to take its method of that name, or else the first in its split bases, depth first and left to right. A global that nothing defines leads to a method that assigns it. Otherwise only these lead to a method:
  1. `self.x`, `cls.x` and `Game.x` look up `x` in that class, and `super().x` in its bases. A method's bare name leads to it in the class's body, once it may be bound.
  2. Calling a class looks up `__init__`. `cls()`, `Box[int]()` and `@Game` are calls too.
  3. Any other `.x` is looked up in every class in view, unless it's a module's member or comes by a dotted name from another package or a builtin. A definition has in view the classes that it names, and those named by the variables that it names. A class's pieces share their views, and it's in its own view only if one of them names it. If that finds nothing, but some split class has a method `x`, then `.x` is listed as untraced.
  4. A method refers to the `__init__` that's looked up in its class, unless that one relies on it without this rule.
- An attribute counts whether it's read, assigned or deleted. `Base[T]` is the base `Base`, and `super(Game, self)` is `super()`.
- `self` and `cls` stand for the nearest class around the function that binds them. One that isn't a first parameter, as in `for cls in SCREENS`, is like any other variable unless that class itself has the method.
- Names are looked up in a class that's read whole too. Its own methods lead nowhere new, and those of its split bases are references.
- Assigning to `Game.draw` changes `Game`, and not the method. `self` and `cls` are parameters, so nothing is changed through them.

### With `--show-starts`
- A shown start has the facts of a stop that followed the last one. Only real stops count for "Builds on" and "Used by". Whatever else it refers to, even another shown start, is under "Relies on, but left out".
- If several features share a shown start, "Features" says that each starts there, and all are under its "Needed by".
