import ./samples { project_of }

// Describes each feature as in "label: a.py:f".
fn chosen(arguments: Str) -> List<Text> {
  definitions = project_of([
    ("a.py", "def main(): pass\nLOW, HIGH = 1, 9"),
    ("web/b.py", "def main(): pass\nclass Member:\n  def pay(self): pass"),
  ]).definitions

  choose(definitions, arguments.words().map(word => Text(word))).map(feature => {
    "{feature.label}: {feature.starts.map(index => definitions[index].address()).join(" ")}"
  })
}

test "a start is a name, an address or a file" {
  expect chosen("Member HIGH web/b.py:main a.py") == [
    "Member: web/b.py:Member",
    "HIGH: a.py:LOW",
    "web/b.py:main: web/b.py:main",
    "a.py: a.py:main a.py:LOW",
  ]
}

test "arguments with one label make one feature" {
  expect chosen("dues=Member dues=a.py:main dues=Member") == ["dues: web/b.py:Member a.py:main"]
  expect chosen("Member =Member") == ["Member: web/b.py:Member"]
}

test "a start that isn't exactly one thing is refused" {
  expect chosen("main") fails :ambiguous("main", ["a.py:main", "web/b.py:main"])
  expect chosen("Member.pay") fails :method("Member.pay", "Member")
  expect chosen("a.py:Member") fails :unknown("a.py:Member")
  expect chosen("dues=") fails :unknown("")
}
