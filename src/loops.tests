import graph
import ./samples { above_work, described, indented, project_of, relied_on }

// Every way for a `with`, a `try` or an `if` to hold this code.
fn blocks_around(code: Str) -> List<Text> {
  body = indented(code)
  [
    "with a as db:\n{body}",
    "try:\n{body}\nexcept OSError: pass",
    "try: pass\nexcept* OSError:\n{body}",
    "try: pass\nfinally:\n{body}",
    "if a:\n{body}",
    "if a: pass\nelse:\n{body}",
    "if a:\n  with a:\n{indented(body)}",
    "with a:\n  match a:\n    case 1:\n{indented(indented(indented(code)))}",
  ]
}

// Each assigns `v`, and holds a `for` loop or a statement that's only a call.
const work: List<Text> = [
  "v = load()\nprint(v)",
  "v = load()\nv.sort()",
  "v, w = load()\nfor k in v: pass",
  "for k in a: v = load()",
  "v: int = load()\nif v: load(v)",
  "v = load()\nT.add(v)",
  "for k in a:\n  v = load()\n  T[k] = v",
  "for k in a:\n  v = load()\n  T[k] = U[k] = v",
]

test "a variable relies on the top-level code that works out its value" {
  change = each(
    "for k in 'ab': T += fee(k)",
    "for k in 'ab':\n  v = fee(k)\n  T[k] = v",
    "T.setdefault('a', []).append(fee)",
  )
  project = project_of([("a.py", "def fee(k): pass\nT = dict()\n{change}\nprint(T)")])
  expect project.definitions.map(definition => definition.name) == ["fee", "T", "__main__"]
  expect project.needs() == [[], [0], [1]]
}

test "a defined name doesn't lead to a loop that assigns it and does more" {
  expect relied_on("T = 0\nfor k in 'ab':\n  T += 1\n  print(k)\ndef f(): T") == ["main.py:T"]
}

test "a loop that does all its work in its condition is top-level code" {
  project = project_of([("game.py", "def play(): pass\nwhile play(): pass")])
  expect project.definitions.map(definition => definition.name) == ["play", "__main__"]
  expect project.needs() == [[], [0]]
}

test "a block that does work is read as a loop around it would be, if nothing uses its variable" {
  block = each(blocks_around(each(work)))
  (above, below) = each(
    ("", ""),
    ("# Does the work.\n", "\nprint(T)"),
    ("", "  # Not about a variable.\n'Nor is this.'"),
    ("v = None\n", "\ndef f(v): return v"),
  )
  as_loop = "for _ in ():\n{indented(block)}"
  expect described(project_of([("a.py", above_work + above + block + below)]))
    == described(project_of([("a.py", above_work + above + as_loop + below)]))
}

test "a script relies on all that its blocks call, even by way of each other's variables" {
  first = each(blocks_around(each("v = load()\nprint(v)", "for k in a: v = load()")))
  second = each(blocks_around(each("w = save()\nprint(w)", "for k in v: w = save()")))
  project = project_of([("a.py", "def load(): pass\ndef save(): pass\n{first}\n{second}\nprint()")])
  script = project.definitions.find_where(found => found.kind is :script) else panic("no script")
  expect graph.Graph.of_lists(project.needs()).reachable([script]).size == project.definitions.size
}

test "a block stays a variable if any other definition refers to that" {
  block = each(blocks_around(each("v, w = load()\nprint(v)", "for k in a: v = w = load()")))
  (below, other) = each(
    ("def f(): return v", ""),
    ("def f(): return w", ""),
    ("class A:\n  def f(self): return v", ""),
    ("X = v", ""),
    ("print(v)", ""),
    ("", "from a import v as x\ndef f(): return x"),
    ("", "from a import *\nprint(w)"),
    ("", "import a\na.v = None"),
  )
  project = project_of([("a.py", "{block}\n{below}"), ("b.py", other)], each(false, true))
  expect project.definitions[0].names() == ["v", "w"]
}

test "a block that does no work, or that's part of a function or a class, stays as it is" {
  (above, code) = each(
    ("", "v = load()"),
    ("", "v = [load(k) for k in a]\nv[0] = 1\ndel v[1]"),
    ("", "v = load()\nassert load(v)\nload(v).size\nraise load(v)"),
    ("", "print()\ndef v(): pass"),
    ("", "for k in a:\n  class v: pass"),
    ("def v(): pass\n", "v = load(v)\nprint()"),
    ("class v: pass\n", "v = load(v)\nprint()"),
  )
  block = each(blocks_around(code) + ["match a:\n  case 1: v = 1; print(v)"])
  expect project_of([("a.py", above + block)]).definitions.map(found => found.name) == ["v"]
}
