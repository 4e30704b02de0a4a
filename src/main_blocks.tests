// Who can see the names that are bound under `if __name__ == "__main__"`.
import ./samples { bindings, changers_of_x, indented, relied_on }

// Every way to give X a value. The file `other` has an X.
fn ways_to_bind() -> List<Text> {
  bindings.filter(binding => not binding.starts_with("del")) + [
    "from other import X",
    "from other import *",
    "def load():\n  global X\n  X = 1",
    "def load():\n  global X\n  from other import X",
  ]
}

fn under_main(code: Str) -> Text { "if __name__ == '__main__':\n{indented(code)}" }

// All that `f` relies on, where trial.py has this text and middle.py passes on its names.
fn relied_on_with_trial(main: Str, trial: Str) -> List<Text> {
  others = [("middle.py", "from trial import *"), ("other.py", "X = 1"), ("base.py", "X = 2")]
  relied_on(main, [("trial.py", trial)] + others)
}

test "a star import gives just what it would if its file had no main block" {
  block = under_main(each(ways_to_bind()))
  (place, rest) = each(
    (block, ""),
    ("try:\n{indented(block)}\nfinally: pass", ""),
    ("if a: pass\nel{block.replace("__name__ == '__main__'", "'__main__' == __name__")}", ""),
    (block, "from base import *"),
    (block, "def show():\n  global X\n  print(X)\nclass A: X = [X for X in a]"),
    (block, "del X"),
  )
  main = each(
    "from trial import *\ndef f(): X",
    "from middle import *\ndef f(): X\nX = 3",
    "import middle\ndef f(): middle.X",
  )
  expect relied_on_with_trial(main, "{place}\n{rest}") == relied_on_with_trial(main, rest)
}

test "an annotation outside the main block isn't a binding" {
  binding = each(ways_to_bind())
  found = relied_on_with_trial("from trial import *\ndef f(): X", "X: int\n{under_main(binding)}")

  // A star import there doesn't say which names it binds, so X is taken for one that's only
  // declared.
  expect found == [if binding == "from other import *" { "trial.py:X" } else { "?X" }]
}

test "a star import still gives a name that's also bound outside the main block" {
  binding = each(ways_to_bind())
  trial =
    each("{under_main("X = 0")}\nelse:\n{indented(binding)}", "{under_main("X = 0")}\n{binding}")
  main = "from {each("trial", "middle")} import *\ndef f(): X"
  expect relied_on_with_trial(main, trial) is [first, ..] and first != "?X"
}

test "a main block's names are still there for its own file, and for an import that names them" {
  (binding, expected) = each(
    ("X = 1", "main.py:__main__"),
    ("from other import X", "other.py:X"),
    ("from other import *", "other.py:X"),
  )
  expect relied_on_with_trial("def f(): X\n{under_main(binding)}", "") == [expected]

  main = each("from trial import X\ndef f(): X", "import trial\ndef f(): trial.X")
  expect relied_on_with_trial(main, under_main(binding))
    == [expected.replace("main.py", "trial.py")]
}

test "a star import in a definition doesn't change a name that only a main block binds" {
  rest = "try: from trial import *\nexcept ImportError: print('none')"
  trial = under_main(each(ways_to_bind()))
  expect changers_of_x(rest, [("trial.py", trial), ("other.py", "X = 1")]).is_empty()
}
