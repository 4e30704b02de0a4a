import ./samples { project_of, relied_on }

test "a definition relies on its file's globals, but not on itself or on builtins" {
  expect relied_on("A, B = 1, 2\ndef max(): pass\ndef f(): return f(len(B), A, max(), gone)")
    == ["main.py:A", "main.py:max", "?gone"]
}

test "every way to import a definition leads to it" {
  main = each(
    "from club.dues import owed\ndef f(): owed()",
    "from club.dues import owed as debt\ndef f(): debt.cache.clear()",
    "from club import dues\ndef f(): dues.owed()",
    "import club.dues\ndef f(): club.dues.owed()",
    "import club.dues as d\ndef f(): d.owed()",
    "from club import owed\ndef f(): owed()",
    "from club.dues import *\ndef f(): owed()",
    "from club import *\ndef f(): owed()",
    "def f():\n  from club.dues import owed\n  owed()",
  )
  package = each(
    "from .dues import owed",
    "from .dues import *",
    "from . import dues\nfrom club.dues import *",
  )
  expect relied_on(main, [("club/__init__.py", package), ("club/dues.py", "def owed(): pass")])
    == ["club/dues.py:owed"]
}

test "what comes from other packages is named" {
  main = "import os.path\nfrom a import Flask\ndef f(): Flask(os.path.join())"
  expect relied_on(main, [("a.py", "from flask import Flask")]) == ["+flask.Flask", "+os.path.join"]
}

test "what can't be traced is named" {
  main = "import a, broken\nfrom tkinter import *\ndef f(): a.gone, broken.g, vars(a), Tk"
  expect relied_on(main, [("a.py", ""), ("broken.py", "print 'hello'")])
    == ["?Tk", "?a.py", "?a.py:gone", "?broken.py:g"]
}

test "imports that go in circles end" {
  expect relied_on("from a import X\ndef f(): X", [("a.py", "from main import X")])
    == ["?main.py:X"]
  expect relied_on("from a import *\ndef f(): X", [("a.py", "from main import *")]) == ["?X"]
}

test "a name that comes back by a circle of imports is still traced" {
  expect relied_on("X = 1\nfrom a import X\ndef f(): X", [("a.py", "from main import *")])
    == ["main.py:X"]
}

test "importing a module replaces its package's global of the same name" {
  others = [("club/__init__.py", "dues = None"), ("club/dues.py", "def owed(): pass")]
  expect relied_on("import club.dues\ndef f(): club.dues.owed()", others)
    == ["club/__init__.py:dues", "club/dues.py:owed"]
  expect relied_on("import club\ndef f(): club.dues.clear()", others) == ["club/__init__.py:dues"]
}

test "a submodule is one of its package's globals" {
  (main, package) = each(
    ("from club import *\ndef f(): dues.owed()", "__all__ = ['dues']"),
    ("from club import *\ndef f(): dues.owed()", "from .dues import owed"),
    ("from b import dues\ndef f(): dues.owed()", "__all__ = ['dues']"),
    ("from club import *\nf = X", "from .dues import owed\nX = dues.owed"),
  )
  project = project_of([
    ("club/dues.py", "def owed(): pass"),
    ("club/__init__.py", package),
    ("b.py", "from club import *"),
    ("main.py", main),
  ])
  expect project.links.any(links => links.needs.has(0))
  expect project.links.all(links => links.untraced.is_empty())
}

test "a submodule doesn't hide a builtin that's called" {
  expect relied_on("from club import *\nf = input()", [
    ("club/__init__.py", ""),
    ("club/input.py", ""),
  ]).is_empty()
}

test "`import a.b as c` gives whatever the package has by that name" {
  others = [("club/__init__.py", "from .book import book"), ("club/book.py", "def book(): pass")]
  expect relied_on("import club.book as b\ndef f(): b()", others) == ["club/book.py:book"]
}

test "the module __main__ isn't the file's own top-level code" {
  expect relied_on("import __main__\ndef f(): __main__.db\nprint(f())") == ["+__main__.db"]
}

test "renaming a module's alias changes no reference" {
  alias = each("other", "__main__", "main", "max")
  code = each("", "print(f())", "for _ in 'ab': f()", "if __name__ == '__main__': f()")
  expect relied_on("import a as {alias}\ndef f(): {alias}.X\n{code}", [("a.py", "X = 1")])
    == ["a.py:X"]
}

test "a namesake of its package doesn't hide a module" {
  main = each(
    "from club.dues import owed\ndef f(): owed()",
    "import club.dues\ndef f(): club.dues.owed()",
  )
  (user, namesake) = each(("club/boats.py", "club/club.py"), ("tests/a.py", "tests/club/b.py"))
  project = project_of([(user, main), (namesake, ""), ("club/dues.py", "def owed(): pass")])
  expect project.needs() == [[1], []]
}

test "a namesake that lacks a module's name changes no reference to that module" {
  user = each(
    "from club import dues\ndef f(): dues.owed()",
    "from club import dues as d\ndef f(): d.owed()",
    "from club.dues import owed\ndef f(): owed()",
    "from club.dues import *\ndef f(): owed()",
    "import club.dues\ndef f(): club.dues.owed()",
    "import club.dues as dues\ndef f(): dues.owed()",
    "import club as c\ndef f(): c.dues.owed()",
    "def f():\n  from club import dues\n  dues.owed()",
    "from club import mail\ndef f(): mail.send.owed()",
    "import club.mail as mail\ndef f(): mail.send.owed()",
    "from club.mail import send\ndef f(): send.owed()",
  )
  namesake = each(
    "def main(): pass",
    "from tkinter import *",
    "from club import dues",
    "from .user import *",
    "def unparsable(:",
  )
  (near, club) =
    each(("", ""), ("club/", "club/"), ("club/admin/", "club/"), ("tests/", "src/club/"))
  files: List<(Str, Str)> = [
    ("{near}user.py", user),
    ("{club}dues.py", "def owed(): pass"),
    ("{club}mail/send.py", "def owed(): pass"),
  ]
  alone = project_of(files).links[0]
  expect alone.needs.size == 1
  expect project_of(files + [("{near}club.py", namesake)]).links[0] == alone
}

test "a namesake that has the name keeps it, unless the import asks for a module" {
  others = [
    ("club.py", each("dues = 1", "def dues(): pass", "from a import *")),
    ("a.py", "dues = 1"),
    ("dues.py", "def owed(): pass"),
  ]
  found = relied_on("from club import dues\ndef f(): dues.owed()", others)
  expect found.size == 1 and found[0].ends_with(":dues")
  expect relied_on("import club.dues as d\ndef f(): d.owed()", others) == ["dues.py:owed"]
}

test "a name that neither a namesake nor its folder has is untraced" {
  expect relied_on("from club import gone\ndef f(): gone()", [("club.py", "")]) == ["?club.py:gone"]
}
