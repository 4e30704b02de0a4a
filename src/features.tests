import ./samples { project_of }

// Describes each feature as in "label: a.py:f".
fn chosen(arguments: Str, splits_classes: Bool = false) -> List<Text> {
  project = project_of(
    [
      ("a.py", "def main(): pass\nLOW, HIGH = 1, 9"),
      ("web/b.py", "def main(): pass\nclass Member:\n  def pay(self): pass"),
      ("c.py", "class Boat:\n  def book(self): pass\nclass Eight(Boat):\n  def row(self): pass"),
      ("d.py", "class Boat:\n  def book(self): pass\nif a:\n class Trace:\n  def dump(self): pass"),
    ],
    splits_classes,
  )

  choose(project, arguments.words().map(word => Text(word))).map(feature => {
    starts = feature.starts.map(index => project.definitions[index].address())
    "{feature.label}: {starts.join(" ")}"
  })
}

test "a start is a name, an address or a file" {
  expect chosen("Member HIGH web/b.py:main a.py") == [
    "Member: web/b.py:Member",
    "HIGH: a.py:LOW",
    "web/b.py:main: web/b.py:main",
    "a.py: a.py:main a.py:LOW",
  ]
}

test "arguments with one label make one feature" {
  expect chosen("dues=Member dues=a.py:main dues=Member") == ["dues: web/b.py:Member a.py:main"]
  expect chosen("Member =Member") == ["Member: web/b.py:Member"]
}

test "a start that isn't exactly one thing is refused" {
  expect chosen("main") fails :ambiguous("main", ["a.py:main", "web/b.py:main"])
  expect chosen("Member.pay") fails :in_whole_class("Member.pay", "Member")
  expect chosen("a.py:Member") fails :unknown("a.py:Member")
  expect chosen("dues=") fails :unknown("")
}

test "a method is a start, and a class or a file includes its own methods" {
  expect chosen("Member.pay c.py:Boat.book Eight web/b.py", splits_classes: true) == [
    "Member.pay: web/b.py:Member.pay",
    "c.py:Boat.book: c.py:Boat.book",
    "Eight: c.py:Eight c.py:Eight.row",
    "web/b.py: web/b.py:main web/b.py:Member web/b.py:Member.pay",
  ]
}

test "a method that isn't exactly one piece is refused" {
  expect chosen("Boat.book", splits_classes: true) fails :ambiguous("Boat.book", [
    "c.py:Boat.book", "d.py:Boat.book",
  ])
  expect chosen(each("pay", "Member.gone", "Eight.book"), splits_classes: true) fails :unknown(_)
  expect chosen("Trace.dump", splits_classes: true) fails :in_whole_class("Trace.dump", "Trace")
}
