fn parsed(contents: [u8]) -> Source { Python.parse(contents, splits_classes: false) }

fn statements(text: Str) -> List<Statement> { parsed(text).statements }

// Describes each statement as in "function f 1-2".
fn outline(text: Str) -> List<Text> {
  statements(text).map(s => "{s.kind.name} {s.defines.join(",")} {s.span.first}-{s.span.last}")
}

test "each top-level statement has a kind, names and lines" {
  text = """
    '''The module's docstring.'''
    import os
    LOW, (MID, *REST) = 1, (2, 3)

    # Comments and decorators belong to what follows.
    @(
      cached)
    async def load():
        def inner(): pass
        # This one is part of load's body.
    class Member:
        fee = 5
    for name in os.environ: last = name
    if __name__ == '__main__':
        result = load()
    """
  expect outline(text) == [
    "variable LOW,MID,REST 3-3",
    "function load 5-9",
    "class Member 11-12",
    "script  13-13",
    "script  14-15",
  ]
}

test "a block that defines names is one statement, and one that only imports is none" {
  text = """
    try:
        import fast
    except ImportError:
        pass
    if WINDOWS:
        SEPARATOR = ';'
        def split(): pass
    with open('fees') as file:
        FEES = file.read()
    """
  expect outline(text) == ["function split,SEPARATOR 5-7", "variable FEES 8-9"]
}

fn worked_out(text: Str) -> Text { statements(text)[0].works_out.join(" ") }

test worked_out {
  "FEES['tea'] = 2"                      => "FEES"
  "app.config.update(a=1)"               => "app"
  "for k in KEYS: FEES[k] = 0"           => "FEES"
  "for k in KEYS: FEES[k] = 0; print(k)" => ""
  "FEES = 2"                             => "FEES"
  "main()"                               => ""
  "if __name__ == '__main__': app.run()" => ""
}

fn is_documented(text: Str) -> Bool { statements(text).last()?.is_documented == true }

test is_documented {
  "def f():\n  'Adds up.'"              => true
  "def f():\n  ' '"                     => false
  "# Adds up.\n@cached\ndef f(): pass"  => true
  "# Far above.\n\ndef f(): pass"       => false
  "# ---- Helpers ----\ndef f(): pass"  => false
  "# TODO: explain\ndef f(): pass"      => false
  "# coding: utf-8\ndef f(): pass"      => false
  "class A:\n  def f(self): 'Adds up.'" => false
  "FEE = 'é'  # in euros"               => true
  "FEE = '# in euros'"                  => false
  "FEE = 5  # noqa"                     => false
  "FEE = 5\n'In euros.'"                => true
  "A = '''\n# text'''\nB = 1"           => false
}

// These explain nothing, and have no bearing on the lines around them.
const noise: List<Text> = [
  "### Payments ###",
  "# Payments ---  ",
  "# Payments===",
  "## Payments *****",
  "# noinspection PyBroadException",
  "#flake8: noqa",
  "# pylint: disable=all",
  "# ~~~~~~\n# Helpers\n# ~~~~~~ ",
  "#\n# Helpers\n#",
  "# TODO(ann): this is wrong,\n# and has to be\n# rewritten\n#",
  "# fixme\n# für Anfänger\n# 2027\n# 修正\n# ...",
  "# XXX too slow,\n# noqa\n# by far\n# ======",
]

// These only resemble some of those.
const explanations: List<Text> = [
  "# Adds up the fees.",
  "# Counts down, as in i--",
  "# The marks are -=*",
  "# Adds --- and then rounds...",
  "# Passes flake8: noinspection isn't needed.",
  "# +++\n# Adds up the fees.\n# ++++",
  "# +++\n# Adds up the fees\n# and rounds them.\n# +++",
  "# noqa\n# Adds up the fees.\n# noqa",
]

// Whether these comments document a function, a variable and a method that's below them.
fn documents(comments: Str) -> List<Bool> {
  method = "class A:\n  {comments.replace("\n", "\n  ")}\n  def f(self): pass"
  all = Python.parse("{comments}\ndef f(): pass\n{comments}\nX = 1\n{method}", true).statements
  [0, 1, 3].map(at => all[at].is_documented)
}

test "no run of banners, TODOs and comments for tools documents anything" {
  last = each("", "\n# TODO: explain this,\n# some day")
  expect documents("{each(noise)}\n{each(noise)}{last}") == [false, false, false]
}

test "one explanation documents a definition, whatever noise is above or below it" {
  (explanation, other) = (each(explanations), each(noise))
  comments = each("{explanation}\n{other}", "{other}\n{explanation}", "{explanation}\n# TODO\n# it")
  expect documents(comments) == [true, true, true]
}

test "a comment of one line is judged the same after a variable as above it" {
  comment = each((noise + explanations).filter(text => not text.contains("\n")))
  expect is_documented("X = 1  {comment}") == explanations.has(comment)
}

test "lines are decoded and counted as Python does it" {
  source = parsed(concat(["# coding: latin-1\r\n", [12], "\rFEE = '", [0xa3], "'\r\n"]))
  expect source.statements.map(s => source.lines[s.span.first - 1]) == ["FEE = '£'"]
}

test "a file that Python refuses gives a reason" {
  expect parsed("\ndef f(:") fails Unparsable { reason: "line 2: invalid syntax" }
  expect parsed(concat(["\n\nA = '", [0xff], "'"])) fails Unparsable { .. }
  expect parsed(concat(["A = 1", [0]])) fails Unparsable { .. }
  expect parsed("# coding: hex\nA = 1") fails Unparsable { .. }
  expect parsed("A = " + "-".repeat(100_000) + "1") fails Unparsable { .. }
}

fn Import.spelled(self) -> Text {
  member = if @member is some(name) { ":{name}" } else { "" }
  ".".repeat(@level) + @module.join(".") + member
}

// The first statement's references, apart from those to builtins. A ? marks one that may be to
// the class's own name.
fn references(text: Str) -> Text {
  statements(text)[0].references
    .filter_map(reference => {
      attributes = reference.attributes.map(name => ".{name}").join("")
      match reference.origin {
        :global => some(reference.name + attributes)
        :global_or_builtin => none
        :in_class(_) | :in_bases(_) | :in_unknown => panic("no class was split")
        :global_or_own => some("{reference.name}{attributes}?")
        :imported(source) => some("({source.spelled()}){attributes}")
      }
    })
    .sorted()
    .join(" ")
}

test references {
  "def f(a): b = a; return len(c.d.e(b).g)"        => "c.d.e"
  "@d\ndef f(a: T = a) -> R: return a"             => "R T a d"
  "def f(a):\n  def g(): return a + b"             => "b"
  "def f(a):\n  def g():\n    global a\n    a = 1" => "a"
  "def top():\n  a = 1\n  return a + b"            => "b"
  "def f():\n  try: pass\n  except E as e: return e" => "E"
  "def f(v):\n  match v:\n    case P(x=a): return a" => "P"
  "def f(): return f'\{a.b}'"                      => "a.b"
  "X = [a for a in a if b]"                        => "a b"
  "X = [c for a in b for c in a]"                  => "b"
  "X = (lambda a: a + b), (lambda b, *c: b + c + d)" => "b d"
  "class A(B):\n  a = 1\n  b = a"                  => "B"
  "class A:\n  a = 1\n  def f(self): return a"     => "a"
  "class A:\n  __a = 1\n  def f(self, __b=__a): return __b" => ""
  "class A:\n  fee = fee\n  date: date\n  end: date" => "date fee"
  "class A:\n  if b: a = 1\n  c = a"               => "a? b"
  "class A:\n  import a\n  b = a"                  => "(a)"
  "X += Y"                                         => "X Y"
  "def f(a: 'list[A]', b: list['B'], c: Literal['C'], d: 'no type'): pass" => "A B Literal"
  "def f():\n  from ..a import b as c\n  return c.d" => "(..a:b).d"
  "def f():\n  import a.b\n  return lambda: a.b.c" => "(a).b.c"
}

// Whether this code may read a global `x` that other code gave its value: first as a top-level
// block, and then in a class's body.
fn reads_global(code: Str) -> (Bool, Bool) {
  body = code.replace("\n", "\n  ")
  (references("if a:\n  {body}").contains("x"), references("class A:\n  {body}").contains("x"))
}

test reads_global {
  "x = 1\nprint(x)"                    => (false, false)
  "for x in a: print(x)"               => (false, false)
  "if a: x = 1\nprint(x)"              => (true, true)
  "if a: x = 1\nelse: x = 2\nprint(x)" => (true, false)
  "with a as x: pass\nprint(x)"        => (true, false)
  "print(x := 1, x)"                   => (true, false)
  "x = 1\ndef f(b=x): pass"            => (true, false)
  "x = 1\ndel x\nprint(x)"             => (false, true)
  "x = 1\n[x for _ in a]"              => (false, true)
}

test "in code that never runs, a class is sure only of what its earlier statements always bind" {
  expect references("class A:\n  raise a\n  x = 1\n  print(x)") == "a"
  expect references("class A:\n  raise a\n  for x in a: print(x)") == "a x?"
}

test "a chain that's deeper than Python's stack is followed" {
  expect references("X = a" + " + b".repeat(1500)) == "a b"
}

test "a block of many thousand constants is read in good time" {
  var text = "if a:\n  C0 = 0\n"
  for n in 1..20_000 { text.add("  C{n} = C{n - 1}\n") }
  expect references(text) == "a"
}

test "a class of many thousand names, or with a long chain of elif, is read in good time" {
  var text = "class A:\n  if a: C0 = 0\n"
  for _ in 0..900 { text.add("  elif a: C0 = 0\n") }
  text.add("  else: C0 = a{" + a".repeat(1500)}\n")
  for n in 1..10_000 { text.add("  with a as C{n}: b = C{n - 1}, C{n}\n") }
  expect references(text) == "a"
}

test "a statement says which globals it sets" {
  expect statements("def f():\n  global a\n  a = b = 1")[0].sets == ["f", "a"]
  expect statements("def f():\n  global a\n  import a, b")[0].sets == ["f", "a"]
  expect statements("for a in [b for b in c]: d = a")[0].sets == ["a", "d"]
}

test "top-level imports are listed by the name that they bind" {
  text = """
    import os.path, club.dues as dues
    try:
        from . import a as b
    except ImportError:
        from .c.d import *
    def f():
        import hidden
    """
  imports = parsed(text).imports
  expect imports.map(((name, source)) => "{name}={source.spelled()}")
    == ["os=os", "dues=club:dues", "b=.:a"]
  expect imports.map(((_, source)) => source.is_standard_library) == [true, false, false]
  expect parsed(text).star_imports
      .map(star => (star.source.spelled(), star.line, star.is_conditional))
    == [(".c.d", 5, true)]
}

test "a binding is sure if nothing can skip it" {
  text = "import a\nb = c = 1\nd: int\nif a: e = 1\ndef f(): pass"
  expect parsed(text).sure_bindings == [("a", 1), ("b", 2), ("c", 2), ("f", 5)]
}

fn exports(text: Str) -> Text { parsed(text).exports?.names.join(" ") else "unknown" }

test exports {
  "__all__ = ['a', '_b']"                => "a _b"
  "__all__ = ['a']\n__all__.append('b')" => "unknown"
  "__all__ = a.__all__"                  => "unknown"
  "a = 1"                                => "unknown"
}
