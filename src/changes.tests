import ./samples { bindings, changers_of_x, indented, project_of }

// Each is an import, and what it lets another file call store.py's X. hub.py passes names on.
const spellings: List<(Text, Text)> = [
  ("from store import X", "X"),
  ("from store import X as Y", "Y"),
  ("from store import *", "X"),
  ("from hub import X", "X"),
  ("import hub", "hub.X"),
  ("import star", "star.X"),
  ("import store", "store.X"),
  ("import store as s", "s.X"),
  ("from . import store", "store.X"),
  ("import club.store", "club.store.X"),
  ("import hub", "hub.store.X"),
]

// Whether `f` in another file changes X, with the import above `f` or inside it.
fn is_changed_by(statement: Str, code: Str) -> Bool {
  is_inside = each(false, true) and not statement.ends_with("*")
  text = if is_inside {
    "def f():\n  {statement}\n  {code}"
  } else {
    "{statement}\ndef f():\n  {code}"
  }

  found = changers_of_x("", [
    ("a.py", text),
    ("hub.py", "import store\nfrom store import X"),
    ("star.py", "from store import *"),
  ])
  expect found.all(address => address == "a.py:f")
  found.size == 1
}

test "any binding of a global changes its definition" {
  binding = indented(each(bindings))
  expect changers_of_x("def f():\n  global X\n{binding}") == ["store.py:f"]
  expect changers_of_x("class f:\n def g(self):\n  global X\n{binding}") == ["store.py:f"]
  expect changers_of_x("if __name__ == '__main__':\n{binding}\n  run()") == ["store.py:__main__"]
}

test "a binding of a local, or of another file's global, changes nothing" {
  binding = indented(each(bindings))
  expect changers_of_x("def f():\n{binding}").is_empty()
  expect changers_of_x("def f(X):\n def g():\n  nonlocal X\n{binding}").is_empty()
  expect changers_of_x("def f():\n global X\n def g():\n{binding}").is_empty()

  statement = each("from store import X", "from store import *", "")
  expect changers_of_x("", [("a.py", "{statement}\ndef f():\n  global X\n{binding}")]).is_empty()
}

test "what only looks like a binding of the global changes nothing" {
  code = each(
    "def f():\n  global X\n  return X",
    "def f():\n  global X\n  return [X for X in a], lambda: (X := 1)",
    "class f:\n  X = 1\n  X += 1\n  del X",
    "class f:\n  def X(self): pass",
    "print(X=1)",
    "if __name__ == '__main__': X: int",
    "def f(a: '(X := 1)'): pass",
  )
  expect changers_of_x(code).is_empty()
}

test "a definition that binds a name in passing changes it, and its own statements don't" {
  expect changers_of_x("with a as X: Y = 1\nX += 1") == ["store.py:Y"]
  expect changers_of_x("X, Y = 1, 2\ndef f():\n  global Y\n  Y = 3") == ["store.py:f"]
}

test "a star import in a definition changes the names that it gives" {
  rest = "try: from local import *\nexcept ImportError: print('none')"
  expect changers_of_x(rest, [("local.py", each("X = 1", "from a import *")), ("a.py", "X = 1")])
    == ["store.py:__main__"]
  expect changers_of_x(rest, [("local.py", each("Y = 1", "__all__ = []\nX = 1"))]).is_empty()
  expect changers_of_x(rest).is_empty()
}

test "assigning or deleting a part of a name changes it, however it's imported" {
  (statement, name) = each(spellings)
  part = name + each("[k]", ".a", ".a.b[k].c[1:]")
  expect is_changed_by(statement, each("{part} = 1", "del {part}"))
}

test "assigning a name changes it only through its own module" {
  (statement, name) = each(spellings)
  is_own_module = name.ends_with("store.X") or name == "s.X"
  expect is_changed_by(statement, each("{name} = 1", "{name} += 1", "del {name}")) == is_own_module
}

test "assigning through a name that's both a global and a submodule changes each" {
  project = project_of([
    ("club/__init__.py", "store = None"),
    ("club/store.py", "X = 1"),
    ("main.py", "import club.store\ndef f(): club.store.X = 2"),
  ])
  expect project.changers == [[2], [2], []]
}

test "assigning through a namesake changes the package, unless the namesake has that name" {
  has_name = each(false, true)
  project = project_of([
    ("club/__init__.py", "dues = None"),
    ("club/dues.py", ""),
    ("tests/club.py", if has_name { "dues = 1" } else { "other = 1" }),
    ("tests/main.py", "import club\ndef f(): club.dues = 2"),
  ])
  expect project.changers == if has_name { [[], [2], []] } else { [[2], [], []] }
}

test "a part can be assigned by any kind of target" {
  code = each(
    "a, *X.a = b",
    "X[k] += 1",
    "X.a: int = 1",
    "for X[k] in a: pass",
    "with a as X.a: pass",
    "[0 for X[k] in a]",
  )
  expect changers_of_x("def f():\n  {code}") == ["store.py:f"]
}

test "a part that's only read, or is reached some other way, isn't a change" {
  code = each(
    "a[X[k]] = X.a",
    "X.a: int",
    "X.get(k).a = 1",
    "X()[k] = 1",
    "alias = X\n  alias[k] = 1",
    "X = []\n  X[k] = 1",
    "setattr(X, 'a', 1)",
  )
  expect changers_of_x("def f():\n  {code}").is_empty()
  expect changers_of_x("", [("a.py", "from store import X\nfor X in a: X[k] = 1")]).is_empty()
}

test "a change is made to what defines the name, and not to what that relies on" {
  project = project_of([
    (
      "a.py",
      "X = []\nY = X\ndef load():\n  global Z\n  Z = X\ndef f(): Y[0] = Z[0] = load.cache = 1",
    ),
  ])
  expect project.changers == [[], [3], [3], []]
}

test "a method changes a name or its items, however it's imported, but not its attributes" {
  (statement, name) = each(spellings)
  part = each("", "[k]", "[k][0]", ".a", "[k].a", ".a[k]", ".get(k)", "()")
  expect is_changed_by(statement, "{name}{part}.add(1)") == ["", "[k]", "[k][0]"].has(part)
}

test "only calls of the listed methods are changes" {
  listed = each(
    "append extend insert add update setdefault pop popitem remove discard clear sort reverse".words()
      .list()
  )
  call = each("X.{listed}()", "print(X.{listed}(k).a)", "@X.{listed}\n  def g(): pass")
  expect changers_of_x("def f():\n  {call}") == ["store.py:f"]
  expect changers_of_x("def f(): X.get(k), X.popleft(), X.{listed}, {listed}(X)").is_empty()
  expect changers_of_x("def f(a: 'X.{listed}()'): pass").is_empty()
}

test "a module's own function isn't a method of its globals" {
  project = project_of([("a.py", "def add(): pass"), ("b.py", "import a\ndef f(): a.add()")])
  expect project.changers == [[], []]
}

test "a name that only a run could resolve is changed at each of its definitions" {
  main = "try: from a import X\nexcept ImportError: X = []\ndef f(): X.clear()"
  expect project_of([("a.py", "X = []"), ("b.py", main)]).changers == [[2], [2], []]
}

test "top-level code that assigns a defined name is listed, and adds nothing to what readers need" {
  body = indented(each(bindings) + "\nshow()")
  code = each(
    "while True:\n{body}",
    "for k in a:\n{body}",
    "if __name__ == '__main__':\n{body}",
    "with a as X: show()",
    "with a as X: Y = show()",
    "print(X := show())",
  )
  definition = each("X = 0", "def X(): pass", "class X: pass", "W, X = 0, 0")
  game = "{definition}\ndef show(): print(X)"
  reader = ("a.py", "import game\ndef report(): game.X")
  before = project_of([reader, ("game.py", game)])
  after = project_of([reader, ("game.py", "{game}\n{code}")])
  expect after.needs()[..3] == before.needs()
  expect after.changers[1] == [3]
}
