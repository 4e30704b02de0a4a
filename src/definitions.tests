import ./python { Python }

fn definitions(text: Str, splits_classes: Bool = false) -> List<Definition> {
  definitions_in("a.py", Python.parse(text, splits_classes))
}

// Describes each definition as in "function f 1-2,5-6".
fn outline(text: Str, splits_classes: Bool = false) -> List<Text> {
  definitions(text, splits_classes).map(definition => {
    spans = definition.excerpts.map(excerpt => "{excerpt.first_line}-{excerpt.last_line()}")
    "{definition.kind.name} {definition.names().join(",")} {spans.join(",")}"
  })
}

test "statements that define or fill in one name make one definition" {
  text = """
    FEES = dict()

    FEES['tea'] = 2
    load = None
    def load(): pass
    FEES.update(cake=3)
    """
  expect outline(text) == ["variable FEES 1-3,6-6", "function load 4-5"]
  expect definitions(text).map(definition => definition.line_count()) == [4, 2]
}

test "names that are defined together stay together" {
  expect outline("A = 1\nB = 2\nC = 3\nA, C = C, A") == ["variable A,C 1-1,3-4", "variable B 2-2"]
}

test "the rest of a file's top-level code is one definition" {
  text = "import sys\nsys.path.append('..')\ndef main(): pass\nmain()"
  expect outline(text) == ["script __main__ 2-2,4-4", "function main 3-3"]
}

test "a line that two of its statements share is shown once" {
  expect outline("A = 1; A = (\n  2); A += 1") == ["variable A 1-2"]
}

test "a comment on a later change doesn't document the definition" {
  expect not definitions("FEES = dict()\n# Tea went up.\nFEES['tea'] = 2")[0].is_documented
}

test "an empty file has no definitions" { expect outline("").is_empty() }

test "however a statement fills in one name, it's part of that name's definition" {
  change = each(
    "T[k] = 1",
    "T.a.b += 1",
    "T[k] = T.a = 1",
    "T.a, T.b = 1, 2",
    "T.a, [T.b, *T.c] = k",
    "T[[c for c in k]] = 1",
    "T[lambda: (c := k)] = 1",
    "T[c := k] = 1",
    "T.add(k)",
    "T.get(k).add(1)",
    "T.route(k)(1)",
    "del T[k]",
  )
  statement = each(
    change,
    "for k in K: {change}",
    "for k in K:\n  v, w = k\n  v.sort()\n  {change}",
    "for k in K:\n  if k: continue\n  {change}\n  break",
    "while T:\n  T = T.next\n  {change}",
    "try:\n  import k\n  {change}\nexcept ImportError: pass",
  )
  expect outline("T = dict()\n{statement}") == ["variable T 1-{1 + statement.lines().size}"]
}

test "a statement that does more than fill in one name is top-level code" {
  statement = each(
    "T()",
    "T().run()",
    "del T",
    "T.a = U.a = 1",
    "T.a = sys.a = 1",
    "for k in K:\n  T[k] = 1\n  print(k)",
    "while True:\n  T.draw()\n  U.tick()",
    "if __name__ == '__main__': T = 1",
  )
  expect definitions("T = 1\nU = 2\n{statement}").map(definition => definition.name)
    == ["T", "U", "__main__"]
}

// Each is a block with a `while` loop, whose body is STEP.
const blocks_with_while: List<Text> = [
  "try:\n  while a: STEP\nexcept KeyboardInterrupt: pass",
  "try: pass\nexcept* OSError:\n  while a: STEP",
  "with a:\n  while a: STEP",
  "if a: pass\nelse:\n  while a: STEP",
  "if a:\n  for k in a:\n    with k:\n      while a: STEP",
]

test "a block that holds a while loop is divided as that loop would be" {
  (step, expected) = each(
    ("T += 1; show()", "T __main__"),
    ("U = 1", "T __main__"),
    ("T += 1", "T"),
    ("v = 1; T[v] = 2", "T"),
  )
  block = each(blocks_with_while + ["while a: STEP"]).replace("STEP", step)
  expect definitions("T = 0\n{block}").flat_map(found => found.names()).join(" ") == expected
}

test "any other block still defines its names" {
  block = each(
    "if a:\n  for k in a: T = show()",
    "if a:\n  while a: T = show()\n  def f(): pass",
    "with a:\n  while a:\n    T = show()\n    class C: pass",
    "if a:\n  T = 1\n  def f():\n    while a: pass",
    "match a:\n  case 1:\n    while a: T = 1; show()",
  )
  expect definitions("T = 0\n{block}").size == 1
}

fn pieces(text: Str) -> List<Text> { outline(text, splits_classes: true) }

test "a split class keeps what its methods don't take, and the statements that fill it in" {
  text = """
    # A boat.
    @cached
    class Boat:

        # The price.
        @property
        def fee(self): pass

        seats = 4

        oars = 8
        @fee.setter
        def fee(self, amount): pass

        # ---- Booking ----

        async def book(self):
            def inner(): pass
        if DEBUG:
            def dump(self): pass
        class Meta:
            def order(self): pass
        def sink(self): pass

    def f(): pass
    Boat.oars = 2
    """
  expect pieces(text) == [
    "class Boat 1-3,9-11,15-15,19-22,26-26",
    "method Boat.fee 5-7,12-13",
    "method Boat.book 17-18",
    "method Boat.sink 23-23",
    "function f 25-25",
  ]
  expect outline(text) == ["class Boat 1-23,26-26", "function f 25-25"]
}

test "a class that's in a block, or whose name is defined again, stays whole" {
  class = "class A:\n  def f(self): pass"
  text = each(
    "if a:\n {class}",
    "try:\n {class}\nfinally: pass",
    "for k in a:\n {class}",
    "def g():\n {class}",
    "A = None\n{class}",
    "{class}\nA = wrap(A)",
    "{class}\nif a: A, B = a",
    "{class}\n{class}",
  )
  expect pieces(text) == outline(text)
}

test "other bindings of its name don't keep a class whole" {
  other = each("from a import A", "def g():\n  global A\n  A = 1", "for k in a: A = k(A)")
  expect pieces("class A:\n  def f(self): pass\n{other}").has("method A.f 2-2")
}

// Describes the method that's below these lines.
fn method_below(above: Str) -> Text {
  method = definitions("{above}\n  def f(self): pass", splits_classes: true).last() else return ""
  "{method.excerpts[0].first_line}{if method.is_documented { " documented" } else { "" }}"
}

test method_below {
  "class A:\n  # Draws it,\n  # all of it."                    => "2 documented"
  "class A:\n# Draws it."                                      => "2 documented"
  "class A:\n  # TODO: explain"                                => "2"
  "class A:\n  # Far above.\n"                                 => "4"
  "# A game.\nclass A:  # A game.\n  'A game.'"                => "4"
  "class A:\n  def g(self):\n    pass\n    # This is about g." => "5"
  "class A:\n  a = '''\n  # text'''"                           => "4"
  "class A(a='''\n  # text'''):"                               => "3"
}

test "a docstring documents only its own piece" {
  text = "class A:\n  def f(self): pass\n  def g(self): pass\n  def f(self): 'Draws it.'"
  expect definitions(text, splits_classes: true).map(piece => piece.is_documented)
    == [false, true, false]
}
