fn statements(text: Str) -> List<Statement> { Python.parse(text).statements }

// Describes each statement as in "function f 1-2".
fn outline(text: Str) -> List<Text> {
  statements(text).map(s => "{s.kind.name} {s.defines.join(",")} {s.span.first}-{s.span.last}")
}

test "each top-level statement has a kind, names and lines" {
  text = """
    '''The module's docstring.'''
    import os
    LOW, (MID, *REST) = 1, (2, 3)

    # Comments and decorators belong to what follows.
    @(
      cached)
    async def load():
        def inner(): pass
        # This one is part of load's body.
    class Member:
        fee = 5
    for name in os.environ: last = name
    if __name__ == '__main__':
        result = load()
    """
  expect outline(text) == [
    "variable LOW,MID,REST 3-3",
    "function load 5-9",
    "class Member 11-12",
    "script  13-13",
    "script  14-15",
  ]
}

test "a block that defines names is one statement, and one that only imports is none" {
  text = """
    try:
        import fast
    except ImportError:
        pass
    if WINDOWS:
        SEPARATOR = ';'
        def split(): pass
    with open('fees') as file:
        FEES = file.read()
    """
  expect outline(text) == ["function split,SEPARATOR 5-7", "variable FEES 8-9"]
}

fn changed(text: Str) -> Text { statements(text)[0].changes else "nothing" }

test changed {
  "FEES['tea'] = 2"                      => "FEES"
  "app.config.update(a=1)"               => "app"
  "for k in KEYS: FEES[k] = 0"           => "FEES"
  "for k in KEYS: FEES[k] = 0; print(k)" => "nothing"
  "FEES = 2"                             => "nothing"
  "main()"                               => "nothing"
  "if __name__ == '__main__': app.run()" => "nothing"
}

fn is_documented(text: Str) -> Bool { statements(text).last()?.is_documented == true }

test is_documented {
  "def f():\n  'Adds up.'"              => true
  "def f():\n  ' '"                     => false
  "# Adds up.\n@cached\ndef f(): pass"  => true
  "# Far above.\n\ndef f(): pass"       => false
  "# ---- Helpers ----\ndef f(): pass"  => false
  "# TODO: explain\ndef f(): pass"      => false
  "# coding: utf-8\ndef f(): pass"      => false
  "class A:\n  def f(self): 'Adds up.'" => false
  "FEE = 'é'  # in euros"               => true
  "FEE = '# in euros'"                  => false
  "FEE = 5  # noqa"                     => false
  "FEE = 5\n'In euros.'"                => true
  "A = '''\n# text'''\nB = 1"           => false
}

test "lines are decoded and counted as Python does it" {
  source = Python.parse(concat(["# coding: latin-1\r\n", [12], "\rFEE = '", [0xa3], "'\r\n"]))
  expect source.statements.map(s => source.lines[s.span.first - 1]) == ["FEE = '£'"]
}

test "a file that Python refuses gives a reason" {
  expect Python.parse("\ndef f(:") fails Unparsable { reason: "line 2: invalid syntax" }
  expect Python.parse(concat(["\n\nA = '", [0xff], "'"])) fails Unparsable { .. }
  expect Python.parse(concat(["A = 1", [0]])) fails Unparsable { .. }
  expect Python.parse("# coding: hex\nA = 1") fails Unparsable { .. }
  expect Python.parse("A = " + "-".repeat(100_000) + "1") fails Unparsable { .. }
}
