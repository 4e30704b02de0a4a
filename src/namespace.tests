// Which of a global's bindings count, and what a star import gives or hides.
import ./samples { relied_on }

test "a name with a fallback relies on both" {
  main = "try:\n  from a import X\nexcept ImportError:\n  X = None\ndef f(): X"
  expect relied_on(main, [("a.py", "X = 1")]) == ["main.py:X", "a.py:X"]
}

test "a global that nothing defines leads to whatever sets it" {
  setter = "def connect():\n  global db\n  db = 1\n"
  expect relied_on(setter + "def f(): db") == ["main.py:connect"]
  expect relied_on(setter + "db = None\ndef f(): db") == ["main.py:db"]
}

test "a global that nothing defines leads to the top-level code that assigns it" {
  code = each("while True:", "if __name__ == '__main__':")
  expect relied_on("def f(): T\n{code}\n  T = 1\n  f()") == ["main.py:__main__"]
}

test "a global that a function imports leads to that function, and to what it imports" {
  main = each(
    "def load():\n  global X\n  from a import X\ndef f(): X",
    "def load():\n  global a\n  import a\ndef f(): a.X",
    "from a import X\ndef load():\n  global X\n  X = 2\ndef f(): X",
  )
  expect relied_on(main, [("a.py", "X = 1")]) == ["main.py:load", "a.py:X"]
}

test "adding to an imported name relies on it" {
  expect relied_on("from a import f\nf += [2]", [("a.py", "f = [1]")]) == ["a.py:f"]
}

test "a star import gives only exported names, and the last one wins" {
  others = [("a.py", "X = 1\nY = 1\n_Z = 1"), ("b.py", "__all__ = ['X']\nX = 2\nY = 2")]
  expect relied_on("from a import *\nfrom b import *\ndef f(): X, Y, _Z", others)
    == ["b.py:X", "a.py:Y", "?_Z"]
}

test "a star import counts wherever Python might use its name" {
  main = each(
    "X = None\nfrom a import *\ndef f(): X",
    "X = None\ntry: from a import *\nexcept ImportError: pass\ndef f(): X",
    "from b import X\nfrom a import *\ndef f(): X",
    "from a import *\nif DEBUG: X = 2\ndef f(): X",
    "from a import *\nX += 1\ndef f(): X",
    "from a import *\nf = X\nX = 2",
    "if DEBUG: from a import *\nelse: from b import *\ndef f(): X",
    "from a import *\nf = X\nfrom b import *",
    "from a import *\nfrom sometimes import *\ndef f(): X",
    "from a import *\nfrom computed import *\ndef f(): X",
    "from a import *\nfrom deleted import *\ndef f(): X",
  )
  others = [
    ("a.py", "X = 1"),
    ("b.py", "__all__ = ['X']\nX = 2"),
    ("sometimes.py", "if DEBUG: X = 2"),
    ("computed.py", "__all__ = names()\nX = 2"),
    ("deleted.py", "X = 2\ndel X"),
  ]
  expect relied_on(main, others).has("a.py:X")
}

test "a star import doesn't count for a name that's always replaced before it's used" {
  others = [("a.py", "X = 1"), ("b.py", "__all__ = ['X']\nX = 2")]
  expect relied_on("from a import *\ndef X(): pass\ndef f(): X", others) == ["main.py:X"]
  expect relied_on("from a import *\nfrom b import X\ndef f(): X", others) == ["b.py:X"]
  expect relied_on("from a import *\nfrom b import *\ndef f(): X", others) == ["b.py:X"]
}

test "a computed __all__ may export a private name" {
  expect relied_on("from a import *\ndef f(): _X", [("a.py", "__all__ = names()\n_X = 1")])
    == ["a.py:_X"]
}

test "an __all__ that's added to may export more than it lists" {
  exporter = each(
    "__all__ = []\nif POSIX:\n  def open(): pass\n  __all__.append('open')",
    "__all__ = []\ndef export(g): __all__.append(g.__name__)\n@export\ndef open(): pass",
  )
  expect relied_on("from a import *\ndef f(): open()", [("a.py", exporter)]) == ["a.py:open"]
}

test "a circle of imports may see a file before it has replaced or bound a name" {
  package = "from a import *\nimport main\nX = 2"
  expect relied_on("from b import X\ndef f(): X", [("a.py", "X = 1"), ("b.py", package)])
    == ["b.py:X", "a.py:X"]
  expect relied_on("from a import *\nfrom b import *\ndef f(): X", [
    ("a.py", "X = 1"),
    ("b.py", "import main\nX = 2"),
  ]) == ["b.py:X", "a.py:X"]
}

test "a circle of imports may see a file before it has set its __all__" {
  expect relied_on("from a import *\ndef f(): X", [("a.py", "X = 1\nimport main\n__all__ = []")])
    == ["a.py:X"]
  expect relied_on("from a import *\nfrom b import *\ndef f(): X", [
    ("a.py", "X = 1"),
    ("b.py", "import main\n__all__ = ['X']\nX = 2"),
  ]) == ["b.py:X", "a.py:X"]
}

test "importing other packages above __all__ doesn't make it unsure" {
  exporter = "import os, flask\n__all__ = []\ndef open(): pass"
  expect relied_on("from a import *\ndef f(): open()", [("a.py", exporter)]).is_empty()
}
