// Whether a name means the global, or something that a class, a block or a function has bound.
import ./samples { above_work, described, indented, project_of, relied_on }

test "a class relies on a global that it may not have hidden yet" {
  body = each(
    "fee += 1",
    "if DEBUG: fee = 0\n  total = fee",
    "for _ in (): fee = fee",
    "fee = 0\n  del fee\n  total = fee",
    "total = fee\n  def fee(self): pass",
    "fee = 0 if True else fee",
    "raise NotImplementedError\n  fee = fee",
  )
  expect relied_on("fee = 1\nclass f:\n  {body}").has("main.py:fee")
  expect relied_on("fee = 1\ndef f(fee):\n class A:\n  {body}").has("main.py:fee")
}

test "a name that a class has surely bound neither leads to the global nor changes it" {
  use = each("print(X)", "X.append(1)", "X[0] = 1", "X += 1", "del X", "y: 'X' = [k for k in X]")
  body = each(
    "X = 0\n{use}",
    "for k, X in (): {use}",
    "with open('a') as X: {use}",
    "with open('a') as X: pass\n{use}",
    "try: pass\nexcept OSError as X: {use}",
    "try: pass\nexcept* OSError as X: {use}",
    "match input():\n  case \{**X}: {use}",
    "if input() and (X := input()): {use}",
    "if input(): X = 0\nelse: X = 1\n{use}",
    "if input():\n  def X(): pass\n  {use}",
    "for k in ():\n  X = 0\n  {use}\n  del X",
  )
  class = "class A:\n{indented(body)}\n{each("", "  X = 2")}"
  code = each(class, "def f(X):\n{indented(class)}", "class B:\n{indented(class)}")
  project = project_of([("a.py", "X = []\n{code}")], each(false, true))
  expect project.links.all(links => links.needs.is_empty() and links.untraced.is_empty())
  expect project.changers[0].is_empty()
}

test "what a class's block binds is hidden from its functions, and a global may be bound there" {
  body = each(
    "for X in ():\n  def g(self): X.append(1)",
    "for X in (): g = lambda: X.append(1)",
    "for X in (): [X.append(1) for _ in ()]",
    "for X in ():\n  class Inner: X.append(1)",
    "global X\nfor X in (): X.append(1)",
  )
  project = project_of([("a.py", "X = []\nclass A:\n{indented(body)}")])
  expect project.needs() == [[], [0]] and project.changers == [[1], []]
}

test "a class's own loop variable isn't untraced" {
  expect relied_on("class f:\n  for fee in (): print(fee)").is_empty()
}

test "a block's own variable doesn't tie it to other code that uses that name" {
  block = each(
    "with open('a') as it: f = it.read()",
    "with open('a') as it, open(it.name) as other: f = [it.tell() for _ in other]",
    "f = dict()\nfor it in 'ab': f[it] = 1",
    "try: f = 1\nexcept OSError as it: print(it)",
    "if (it := input()) != '': f = it",
    "match input():\n  case [it] if it: f = it",
  )
  expect relied_on("{block}\nif __name__ == '__main__':\n  for it in f: print(it)").is_empty()
}

test "what a scope hands on, or uses in an odd place, is a reference" {
  main = each(
    "class f:\n  from a import X\n  def pay(self): self.X()",
    "def f():\n  X = None\n  def load():\n    nonlocal X\n    from a import X\n  load()\n  X()",
    "from a import X\ndef f(): [0 for X['k'] in 'ab']",
    "from a import X\nf = lambda: ((lambda: (X := 1)), X)",
    "from a import X\ndef f(a: 'list[\"X\"]'): pass",
  )
  expect relied_on(main, [("a.py", "X = 1")]) == ["a.py:X"]
}

test "a variable that's local to a target's index has no bearing on the map" {
  target = each("T[INDEX]", "T[0, INDEX:].b", "T.get(INDEX).b")
  statement = each(
    "{target} = load()",
    "{target} += load()",
    "{target}: int = load()",
    "T.b, [*{target}] = load()",
    "v, {target} = load()",
    "for k in a: {target} = load()",
    "for {target} in a: print(c)",
    "with a as {target}: print(c)",
    "v = [c for {target} in a]",
    "class A:\n  {target} = load()\n  v = c",
    "def f():\n  [0 for {target} in a]\n  return lambda: c",
  )
  index = each("[c for c in a]", "\{c: d for c, d in a}", "(lambda: [c for (*c,) in a])")
  text = each("", "c = 0\n") + above_work + statement
  expect described(project_of([("a.py", text.replace("INDEX", index))]))
    == described(project_of([("a.py", text.replace("INDEX", "a"))]))
}

// Only a build with Python 3.12 or later can fail these.
test "a comprehension's variable doesn't hide a global from the functions beside it" {
  expect relied_on("x = 1\ndef f():\n  [x for x in 'ab']\n  return lambda: x") == ["main.py:x"]
}

test "type parameters hide no other names" {
  (main, expected) = each(
    ("T = 1\n@T\ndef f[T](): pass", "main.py:T"),
    ("T = 1\ndef f[T](a=T): pass", "main.py:T"),
    ("Id = 1\nclass f:\n  Id = int\n  def get[T](self, a: Id): pass", ""),
    ("class f:\n  def get[T](self, __a: T): return __a", ""),
  )
  is_too_new = project_of([("main.py", "def f[T](): pass")]).definitions.is_empty()
  expect is_too_new or relied_on(main).join(" ") == expected
}
