import ./samples { above_work, described, indented, project_of, relied_on }

test "a definition relies on its file's globals, but not on itself or on builtins" {
  expect relied_on("A, B = 1, 2\ndef max(): pass\ndef f(): return f(len(B), A, max(), gone)")
    == ["main.py:A", "main.py:max", "?gone"]
}

test "every way to import a definition leads to it" {
  main = each(
    "from club.dues import owed\ndef f(): owed()",
    "from club.dues import owed as debt\ndef f(): debt.cache.clear()",
    "from club import dues\ndef f(): dues.owed()",
    "import club.dues\ndef f(): club.dues.owed()",
    "import club.dues as d\ndef f(): d.owed()",
    "from club import owed\ndef f(): owed()",
    "from club.dues import *\ndef f(): owed()",
    "from club import *\ndef f(): owed()",
    "def f():\n  from club.dues import owed\n  owed()",
  )
  package = each(
    "from .dues import owed",
    "from .dues import *",
    "from . import dues\nfrom club.dues import *",
  )
  expect relied_on(main, [("club/__init__.py", package), ("club/dues.py", "def owed(): pass")])
    == ["club/dues.py:owed"]
}

test "a star import gives only exported names, and the last one wins" {
  others = [("a.py", "X = 1\nY = 1\n_Z = 1"), ("b.py", "__all__ = ['X']\nX = 2\nY = 2")]
  expect relied_on("from a import *\nfrom b import *\ndef f(): X, Y, _Z", others)
    == ["b.py:X", "a.py:Y", "?_Z"]
}

test "a name with a fallback relies on both" {
  main = "try:\n  from a import X\nexcept ImportError:\n  X = None\ndef f(): X"
  expect relied_on(main, [("a.py", "X = 1")]) == ["main.py:X", "a.py:X"]
}

test "a global that nothing defines leads to whatever sets it" {
  setter = "def connect():\n  global db\n  db = 1\n"
  expect relied_on(setter + "def f(): db") == ["main.py:connect"]
  expect relied_on(setter + "db = None\ndef f(): db") == ["main.py:db"]
}

test "what comes from other packages is named" {
  main = "import os.path\nfrom a import Flask\ndef f(): Flask(os.path.join())"
  expect relied_on(main, [("a.py", "from flask import Flask")]) == ["+flask.Flask", "+os.path.join"]
}

test "what can't be traced is named" {
  main = "import a, broken\nfrom tkinter import *\ndef f(): a.gone, broken.g, vars(a), Tk"
  expect relied_on(main, [("a.py", ""), ("broken.py", "print 'hello'")])
    == ["?Tk", "?a.py", "?a.py:gone", "?broken.py:g"]
}

test "imports that go in circles end" {
  expect relied_on("from a import X\ndef f(): X", [("a.py", "from main import X")])
    == ["?main.py:X"]
  expect relied_on("from a import *\ndef f(): X", [("a.py", "from main import *")]) == ["?X"]
}

test "a name that comes back by a circle of imports is still traced" {
  expect relied_on("X = 1\nfrom a import X\ndef f(): X", [("a.py", "from main import *")])
    == ["main.py:X"]
}

test "adding to an imported name relies on it" {
  expect relied_on("from a import f\nf += [2]", [("a.py", "f = [1]")]) == ["a.py:f"]
}

test "a class relies on a global that it may not have hidden yet" {
  body = each(
    "fee += 1",
    "if DEBUG: fee = 0\n  total = fee",
    "for _ in (): fee = fee",
    "fee = 0\n  del fee\n  total = fee",
    "total = fee\n  def fee(self): pass",
    "fee = 0 if True else fee",
    "raise NotImplementedError\n  fee = fee",
  )
  expect relied_on("fee = 1\nclass f:\n  {body}").has("main.py:fee")
  expect relied_on("fee = 1\ndef f(fee):\n class A:\n  {body}").has("main.py:fee")
}

test "a name that a class has surely bound neither leads to the global nor changes it" {
  use = each("print(X)", "X.append(1)", "X[0] = 1", "X += 1", "del X", "y: 'X' = [k for k in X]")
  body = each(
    "X = 0\n{use}",
    "for k, X in (): {use}",
    "with open('a') as X: {use}",
    "with open('a') as X: pass\n{use}",
    "try: pass\nexcept OSError as X: {use}",
    "try: pass\nexcept* OSError as X: {use}",
    "match input():\n  case \{**X}: {use}",
    "if input() and (X := input()): {use}",
    "if input(): X = 0\nelse: X = 1\n{use}",
    "if input():\n  def X(): pass\n  {use}",
    "for k in ():\n  X = 0\n  {use}\n  del X",
  )
  class = "class A:\n{indented(body)}\n{each("", "  X = 2")}"
  code = each(class, "def f(X):\n{indented(class)}", "class B:\n{indented(class)}")
  project = project_of([("a.py", "X = []\n{code}")], each(false, true))
  expect project.links.all(links => links.needs.is_empty() and links.untraced.is_empty())
  expect project.changers[0].is_empty()
}

test "what a class's block binds is hidden from its functions, and a global may be bound there" {
  body = each(
    "for X in ():\n  def g(self): X.append(1)",
    "for X in (): g = lambda: X.append(1)",
    "for X in (): [X.append(1) for _ in ()]",
    "for X in ():\n  class Inner: X.append(1)",
    "global X\nfor X in (): X.append(1)",
  )
  project = project_of([("a.py", "X = []\nclass A:\n{indented(body)}")])
  expect project.needs() == [[], [0]] and project.changers == [[1], []]
}

test "a class's own loop variable isn't untraced" {
  expect relied_on("class f:\n  for fee in (): print(fee)").is_empty()
}

test "a global that a function imports leads to that function, and to what it imports" {
  main = each(
    "def load():\n  global X\n  from a import X\ndef f(): X",
    "def load():\n  global a\n  import a\ndef f(): a.X",
    "from a import X\ndef load():\n  global X\n  X = 2\ndef f(): X",
  )
  expect relied_on(main, [("a.py", "X = 1")]) == ["main.py:load", "a.py:X"]
}

test "a star import counts wherever Python might use its name" {
  main = each(
    "X = None\nfrom a import *\ndef f(): X",
    "X = None\ntry: from a import *\nexcept ImportError: pass\ndef f(): X",
    "from b import X\nfrom a import *\ndef f(): X",
    "from a import *\nif DEBUG: X = 2\ndef f(): X",
    "from a import *\nX += 1\ndef f(): X",
    "from a import *\nf = X\nX = 2",
    "if DEBUG: from a import *\nelse: from b import *\ndef f(): X",
    "from a import *\nf = X\nfrom b import *",
    "from a import *\nfrom sometimes import *\ndef f(): X",
    "from a import *\nfrom computed import *\ndef f(): X",
    "from a import *\nfrom deleted import *\ndef f(): X",
  )
  others = [
    ("a.py", "X = 1"),
    ("b.py", "__all__ = ['X']\nX = 2"),
    ("sometimes.py", "if DEBUG: X = 2"),
    ("computed.py", "__all__ = names()\nX = 2"),
    ("deleted.py", "X = 2\ndel X"),
  ]
  expect relied_on(main, others).has("a.py:X")
}

test "a star import doesn't count for a name that's always replaced before it's used" {
  others = [("a.py", "X = 1"), ("b.py", "__all__ = ['X']\nX = 2")]
  expect relied_on("from a import *\ndef X(): pass\ndef f(): X", others) == ["main.py:X"]
  expect relied_on("from a import *\nfrom b import X\ndef f(): X", others) == ["b.py:X"]
  expect relied_on("from a import *\nfrom b import *\ndef f(): X", others) == ["b.py:X"]
}

test "a computed __all__ may export a private name" {
  expect relied_on("from a import *\ndef f(): _X", [("a.py", "__all__ = names()\n_X = 1")])
    == ["a.py:_X"]
}

test "importing a module replaces its package's global of the same name" {
  others = [("club/__init__.py", "dues = None"), ("club/dues.py", "def owed(): pass")]
  expect relied_on("import club.dues\ndef f(): club.dues.owed()", others)
    == ["club/__init__.py:dues", "club/dues.py:owed"]
  expect relied_on("import club\ndef f(): club.dues.clear()", others) == ["club/__init__.py:dues"]
}

test "a circle of imports may see a file before it has replaced or bound a name" {
  package = "from a import *\nimport main\nX = 2"
  expect relied_on("from b import X\ndef f(): X", [("a.py", "X = 1"), ("b.py", package)])
    == ["b.py:X", "a.py:X"]
  expect relied_on("from a import *\nfrom b import *\ndef f(): X", [
    ("a.py", "X = 1"),
    ("b.py", "import main\nX = 2"),
  ]) == ["b.py:X", "a.py:X"]
}

test "a block's own variable doesn't tie it to other code that uses that name" {
  block = each(
    "with open('a') as it: f = it.read()",
    "with open('a') as it, open(it.name) as other: f = [it.tell() for _ in other]",
    "f = dict()\nfor it in 'ab': f[it] = 1",
    "try: f = 1\nexcept OSError as it: print(it)",
    "if (it := input()) != '': f = it",
    "match input():\n  case [it] if it: f = it",
  )
  expect relied_on("{block}\nif __name__ == '__main__':\n  for it in f: print(it)").is_empty()
}

test "what a scope hands on, or uses in an odd place, is a reference" {
  main = each(
    "class f:\n  from a import X\n  def pay(self): self.X()",
    "def f():\n  X = None\n  def load():\n    nonlocal X\n    from a import X\n  load()\n  X()",
    "from a import X\ndef f(): [0 for X['k'] in 'ab']",
    "from a import X\nf = lambda: ((lambda: (X := 1)), X)",
    "from a import X\ndef f(a: 'list[\"X\"]'): pass",
  )
  expect relied_on(main, [("a.py", "X = 1")]) == ["a.py:X"]
}

test "a namesake of its package doesn't hide a module" {
  main = each(
    "from club.dues import owed\ndef f(): owed()",
    "import club.dues\ndef f(): club.dues.owed()",
  )
  (user, namesake) = each(("club/boats.py", "club/club.py"), ("tests/a.py", "tests/club/b.py"))
  project = project_of([(user, main), (namesake, ""), ("club/dues.py", "def owed(): pass")])
  expect project.needs() == [[1], []]
}

test "a submodule is one of its package's globals" {
  (main, package) = each(
    ("from club import *\ndef f(): dues.owed()", "__all__ = ['dues']"),
    ("from club import *\ndef f(): dues.owed()", "from .dues import owed"),
    ("from b import dues\ndef f(): dues.owed()", "__all__ = ['dues']"),
    ("from club import *\nf = X", "from .dues import owed\nX = dues.owed"),
  )
  project = project_of([
    ("club/dues.py", "def owed(): pass"),
    ("club/__init__.py", package),
    ("b.py", "from club import *"),
    ("main.py", main),
  ])
  expect project.links.any(links => links.needs.has(0))
  expect project.links.all(links => links.untraced.is_empty())
}

test "a submodule doesn't hide a builtin that's called" {
  expect relied_on("from club import *\nf = input()", [
    ("club/__init__.py", ""),
    ("club/input.py", ""),
  ]).is_empty()
}

test "`import a.b as c` gives whatever the package has by that name" {
  others = [("club/__init__.py", "from .book import book"), ("club/book.py", "def book(): pass")]
  expect relied_on("import club.book as b\ndef f(): b()", others) == ["club/book.py:book"]
}

test "an __all__ that's added to may export more than it lists" {
  exporter = each(
    "__all__ = []\nif POSIX:\n  def open(): pass\n  __all__.append('open')",
    "__all__ = []\ndef export(g): __all__.append(g.__name__)\n@export\ndef open(): pass",
  )
  expect relied_on("from a import *\ndef f(): open()", [("a.py", exporter)]) == ["a.py:open"]
}

test "a circle of imports may see a file before it has set its __all__" {
  expect relied_on("from a import *\ndef f(): X", [("a.py", "X = 1\nimport main\n__all__ = []")])
    == ["a.py:X"]
  expect relied_on("from a import *\nfrom b import *\ndef f(): X", [
    ("a.py", "X = 1"),
    ("b.py", "import main\n__all__ = ['X']\nX = 2"),
  ]) == ["b.py:X", "a.py:X"]
}

test "importing other packages above __all__ doesn't make it unsure" {
  exporter = "import os, flask\n__all__ = []\ndef open(): pass"
  expect relied_on("from a import *\ndef f(): open()", [("a.py", exporter)]).is_empty()
}

// Only a build with Python 3.12 or later can fail these.
test "a comprehension's variable doesn't hide a global from the functions beside it" {
  expect relied_on("x = 1\ndef f():\n  [x for x in 'ab']\n  return lambda: x") == ["main.py:x"]
}

test "type parameters hide no other names" {
  (main, expected) = each(
    ("T = 1\n@T\ndef f[T](): pass", "main.py:T"),
    ("T = 1\ndef f[T](a=T): pass", "main.py:T"),
    ("Id = 1\nclass f:\n  Id = int\n  def get[T](self, a: Id): pass", ""),
    ("class f:\n  def get[T](self, __a: T): return __a", ""),
  )
  is_too_new = project_of([("main.py", "def f[T](): pass")]).definitions.is_empty()
  expect is_too_new or relied_on(main).join(" ") == expected
}

test "the module __main__ isn't the file's own top-level code" {
  expect relied_on("import __main__\ndef f(): __main__.db\nprint(f())") == ["+__main__.db"]
}

test "renaming a module's alias changes no reference" {
  alias = each("other", "__main__", "main", "max")
  code = each("", "print(f())", "for _ in 'ab': f()", "if __name__ == '__main__': f()")
  expect relied_on("import a as {alias}\ndef f(): {alias}.X\n{code}", [("a.py", "X = 1")])
    == ["a.py:X"]
}

test "a namesake that lacks a module's name changes no reference to that module" {
  user = each(
    "from club import dues\ndef f(): dues.owed()",
    "from club import dues as d\ndef f(): d.owed()",
    "from club.dues import owed\ndef f(): owed()",
    "from club.dues import *\ndef f(): owed()",
    "import club.dues\ndef f(): club.dues.owed()",
    "import club.dues as dues\ndef f(): dues.owed()",
    "import club as c\ndef f(): c.dues.owed()",
    "def f():\n  from club import dues\n  dues.owed()",
    "from club import mail\ndef f(): mail.send.owed()",
    "import club.mail as mail\ndef f(): mail.send.owed()",
    "from club.mail import send\ndef f(): send.owed()",
  )
  namesake = each(
    "def main(): pass",
    "from tkinter import *",
    "from club import dues",
    "from .user import *",
    "def unparsable(:",
  )
  (near, club) =
    each(("", ""), ("club/", "club/"), ("club/admin/", "club/"), ("tests/", "src/club/"))
  files: List<(Str, Str)> = [
    ("{near}user.py", user),
    ("{club}dues.py", "def owed(): pass"),
    ("{club}mail/send.py", "def owed(): pass"),
  ]
  alone = project_of(files).links[0]
  expect alone.needs.size == 1
  expect project_of(files + [("{near}club.py", namesake)]).links[0] == alone
}

test "a namesake that has the name keeps it, unless the import asks for a module" {
  others = [
    ("club.py", each("dues = 1", "def dues(): pass", "from a import *")),
    ("a.py", "dues = 1"),
    ("dues.py", "def owed(): pass"),
  ]
  found = relied_on("from club import dues\ndef f(): dues.owed()", others)
  expect found.size == 1 and found[0].ends_with(":dues")
  expect relied_on("import club.dues as d\ndef f(): d.owed()", others) == ["dues.py:owed"]
}

test "a name that neither a namesake nor its folder has is untraced" {
  expect relied_on("from club import gone\ndef f(): gone()", [("club.py", "")]) == ["?club.py:gone"]
}

test "a global that nothing defines leads to the top-level code that assigns it" {
  code = each("while True:", "if __name__ == '__main__':")
  expect relied_on("def f(): T\n{code}\n  T = 1\n  f()") == ["main.py:__main__"]
}

test "a variable that's local to a target's index has no bearing on the map" {
  target = each("T[INDEX]", "T[0, INDEX:].b", "T.get(INDEX).b")
  statement = each(
    "{target} = load()",
    "{target} += load()",
    "{target}: int = load()",
    "T.b, [*{target}] = load()",
    "v, {target} = load()",
    "for k in a: {target} = load()",
    "for {target} in a: print(c)",
    "with a as {target}: print(c)",
    "v = [c for {target} in a]",
    "class A:\n  {target} = load()\n  v = c",
    "def f():\n  [0 for {target} in a]\n  return lambda: c",
  )
  index = each("[c for c in a]", "\{c: d for c, d in a}", "(lambda: [c for (*c,) in a])")
  text = each("", "c = 0\n") + above_work + statement
  expect described(project_of([("a.py", text.replace("INDEX", index))]))
    == described(project_of([("a.py", text.replace("INDEX", "a"))]))
}
