import ./python { Python }

fn definitions(text: Str) -> List<Definition> { definitions_in("a.py", Python.parse(text)) }

// Describes each definition as in "function f 1-2,5-6".
fn outline(text: Str) -> List<Text> {
  definitions(text).map(definition => {
    spans = definition.excerpts.map(excerpt => "{excerpt.first_line}-{excerpt.last_line()}")
    "{definition.kind.name} {definition.names().join(",")} {spans.join(",")}"
  })
}

test "statements that define or fill in one name make one definition" {
  text = """
    FEES = dict()

    FEES['tea'] = 2
    load = None
    def load(): pass
    FEES.update(cake=3)
    """
  expect outline(text) == ["variable FEES 1-3,6-6", "function load 4-5"]
  expect definitions(text).map(definition => definition.line_count()) == [4, 2]
}

test "names that are defined together stay together" {
  expect outline("A = 1\nB = 2\nC = 3\nA, C = C, A") == ["variable A,C 1-1,3-4", "variable B 2-2"]
}

test "the rest of a file's top-level code is one definition" {
  text = "import sys\nsys.path.append('..')\ndef main(): pass\nmain()"
  expect outline(text) == ["script __main__ 2-2,4-4", "function main 3-3"]
}

test "a line that two of its statements share is shown once" {
  expect outline("A = 1; A = (\n  2); A += 1") == ["variable A 1-2"]
}

test "a comment on a later change doesn't document the definition" {
  expect not definitions("FEES = dict()\n# Tea went up.\nFEES['tea'] = 2")[0].is_documented
}

test "an empty file has no definitions" { expect outline("").is_empty() }

test "however a statement fills in one name, it's part of that name's definition" {
  change = each(
    "T[k] = 1",
    "T.a.b += 1",
    "T[k] = T.a = 1",
    "T.a, T.b = 1, 2",
    "T.add(k)",
    "T.get(k).add(1)",
    "T.route(k)(1)",
    "del T[k]",
  )
  statement = each(
    change,
    "for k in K: {change}",
    "for k in K:\n  v, w = k\n  v.sort()\n  {change}",
    "for k in K:\n  if k: continue\n  {change}\n  break",
    "while T:\n  T = T.next\n  {change}",
    "try:\n  import k\n  {change}\nexcept ImportError: pass",
  )
  expect outline("T = dict()\n{statement}") == ["variable T 1-{1 + statement.lines().size}"]
}

test "a statement that does more than fill in one name is top-level code" {
  statement = each(
    "T()",
    "T().run()",
    "del T",
    "T.a = U.a = 1",
    "T.a = sys.a = 1",
    "for k in K:\n  T[k] = 1\n  print(k)",
    "while True:\n  T.draw()\n  U.tick()",
    "if __name__ == '__main__': T = 1",
  )
  expect definitions("T = 1\nU = 2\n{statement}").map(definition => definition.name)
    == ["T", "U", "__main__"]
}

// Each is a block with a `while` loop, whose body is STEP.
const guarded_loops: List<Text> = [
  "try:\n  while a: STEP\nexcept KeyboardInterrupt: pass",
  "try: pass\nexcept* OSError:\n  while a: STEP",
  "with a:\n  while a: STEP",
  "if a: pass\nelse:\n  while a: STEP",
  "if a:\n  for k in a:\n    with k:\n      while a: STEP",
]

test "a block that holds a while loop is divided as that loop would be" {
  (step, expected) = each(
    ("T += 1; show()", "T __main__"),
    ("U = 1", "T __main__"),
    ("T += 1", "T"),
    ("v = 1; T[v] = 2", "T"),
  )
  block = each(guarded_loops + ["while a: STEP"]).replace("STEP", step)
  expect definitions("T = 0\n{block}").flat_map(found => found.names()).join(" ") == expected
}

test "any other block still defines its names" {
  block = each(
    "if a:\n  for k in a: T = show()",
    "if a:\n  while a: T = show()\n  def f(): pass",
    "with a:\n  while a:\n    T = show()\n    class C: pass",
    "if a:\n  T = 1\n  def f():\n    while a: pass",
    "match a:\n  case 1:\n    while a: T = 1; show()",
  )
  expect definitions("T = 0\n{block}").size == 1
}
