import ./samples { project_of }

// The methods that a definition of main.py refers to, and then the attributes that are untraced.
fn led_to(name: Str, main: Str, others: [(Str, Str)] = []) -> Text {
  project = project_of([("main.py", main)] + others, splits_classes: true)
  at = project.definitions.find_where(definition => definition.address() == "main.py:{name}")
  links = project.links[at else panic("the sample has no such definition")]
  methods = links.needs
    .filter(need => project.definitions[need].kind is :method)
    .map(need => project.definitions[need].address().replace("main.py:", ""))
  (methods + links.untraced.filter(untraced => untraced.starts_with("."))).join(" ")
}

const game = "class Game:\n  def draw(self): pass\n"

test "self and cls look a name up in their own class" {
  method = each(
    "def f(self): self.draw()",
    "def f(cls, /): return cls.draw.cache",
    "def f(self): self.draw = 1",
    "def f(self): del self.draw",
    "def f(self): return [lambda: self.draw() for _ in a]",
    "def f(cls):\n    self = new(cls)\n    self.draw()",
    "def f(self):\n    class Inner:\n      def g(inner): self.draw()",
  )
  other = "class Other:\n  def draw(self): pass\n"
  expect led_to("Game.f", "{other}{game}  a = Other\n  {method}") == "Game.draw"
}

test "a field, or another class's self, leads to no method" {
  expect led_to("A.f", "{game}class A:\n  def f(self): return Game, self.draw") == ""
  inner = "    class Inner:\n      def g(self): self.draw()"
  expect led_to("Game.f", "{game}  def f(self):\n{inner}") == ""
}

test "a class's name leads to its method, or to __init__ if it's called, however it's imported" {
  (statement, name) = each(
    ("from a import Game", "Game"),
    ("from a import Game as G", "G"),
    ("from hub import *", "Game"),
    ("import a", "a.Game"),
    ("import club.hub", "club.hub.a.Game"),
  )
  (code, expected) = each(
    ("{name}.draw(g)", "a.py:Game.draw"),
    ("{name}()", "a.py:Game.__init__"),
    ("{name}, {name}[int]()", "a.py:Game.__init__"),
    ("@{name}\n  def g(): pass", "a.py:Game.__init__"),
    ("isinstance(g, {name}), {name}.make()", ""),
  )
  is_inside = each(false, true) and not statement.ends_with("*")
  head = if is_inside { "def f():\n  {statement}" } else { "{statement}\ndef f():" }
  others: List<(Str, Str)> = [
    ("a.py", "{game}  def __init__(self): pass"),
    ("hub.py", "import a\nfrom a import Game"),
  ]
  expect led_to("f", "{head}\n  {code}", others) == expected
}

test "cls() calls the class" {
  expect led_to("A.f", "class A:\n  def __init__(self): self.f()\n  def f(cls): cls()")
    == "A.__init__"
}

test "a bare name leads to a method only in the class's body, once it's bound" {
  expect led_to("Game", "{game}  paint = draw") == "Game.draw"
  expect led_to("Game.f", "{game}  @draw.error\n  def f(self): pass") == "Game.draw"
  expect led_to("Game.f", "{game}  def f(self, how=draw): pass") == "Game.draw"
  expect led_to("Game.f", "{game}  def f(self): draw()") == ""
  expect led_to("Game", "{game}  a = [draw for _ in b]") == ""
  expect led_to("A", "class A:\n  paint = draw\n  def draw(self): pass") == ""
  expect led_to("A", "class A:\n  for draw in a: draw()\n  def draw(self): pass") == ""
}

const family = """
  class Top:
    def run(self): pass
  class Left(Top): pass
  class Right(Top):
    def run(self): pass
  if a:
    class Whole(Right): pass

  """

// What `self.run` and `super().run` lead to, in a class that has these bases and no `run`.
fn inherited(bases: Str) -> Text {
  receiver = each("self", "super()", "super(A, self)", "A")
  led_to("A.f", "{family}class A({bases}):\n  def f(self): {receiver}.run()")
}

test inherited {
  "Left, Right"      => "Top.run"
  "Right, Left"      => "Right.run"
  "dict, Right[int]" => "Right.run"
  "Whole, Left"      => "Top.run"
  "metaclass=Top"    => ""
}

test "an override hides its base's method from all but super(), and isn't followed from the base" {
  expect led_to("f", "{family}def f(): Right.run") == "Right.run"
  expect led_to("f", "{family}def f(): Top.run") == "Top.run"
  expect led_to("A.run", "{family}class A(Left):\n  def run(self): super().run()") == "Top.run"
}

test "a class that's read whole inherits from its split bases" {
  expect led_to("f", "{family}def f(): Whole.run") == "Right.run"
  class = "\n  class A(Left):\n    def g(self): self.run()"
  (name, block) = each(("A", "if a:"), ("f", "def f():"))
  expect led_to(name, "{family}{block}{class}") == "Top.run"
  expect led_to(name, "{family}{block}{class}\n    def run(self): pass") == ""
}

test "a base that only a run could resolve is searched under each meaning" {
  main = "try: from a import Game\nexcept ImportError: from b import Game\n"
    + "class Game(Game):\n  def draw(self): pass\n  def f(self): super().draw()"
  expect led_to("Game.f", main, [("a.py", game), ("b.py", game)]) == "a.py:Game.draw b.py:Game.draw"
}

test "a lookup ends even if bases go in a circle, or through many diamonds" {
  expect led_to("f", "class A(B): pass\nclass B(A): pass\ndef f(): A.run") == ""
  var text = "class C0: pass\n"
  for n in 1..100 {
    text.add("class D{n}(C{n - 1}): pass\nclass C{n}(D{n}, C{n - 1}): pass\n")
  }

  expect led_to("f", "{text}def f(): C99.run") == ""
}

test "a member isn't a use of the global of that name" {
  main =
    "from a import *\nclass A:\n  def g(self): self.Game, self.__all__\n{game}def f(): Game.draw"
  expect led_to("f", main, [("a.py", game)]) == "Game.draw"
  expect led_to("f", "from b import *\ndef f(): Game()", [
    ("b.py", "__all__ = []\nclass Game:\n  def __init__(self): self.__all__"),
  ]) == ""
}

test "any other attribute is looked up in the classes in view, or else is untraced" {
  object = each(
    "local",
    "local.a[0].b",
    "make()",
    "make.cache",
    "'text'",
    "STATE",
    "assigned_later",
    "unknown",
    "a.STATE",
    "a.gone",
    "Other.field",
    "self",
    "super()",
  )
  (annotation, expected) =
    each(("Game", "Game.draw"), ("'list[Game]'", "Game.draw"), ("int", ".draw"))
  main = "import a\n{game}class Other: pass\nSTATE = 1\n"
    + "def make():\n  global assigned_later\n  assigned_later = Game()\n"
    + "def f(self, local: {annotation}): {object}.draw(), {object}.no_such_method()"
  expect led_to("f", main, [("a.py", "STATE = 1")]) == expected
}

test "a module's member, or another package's, isn't guessed at" {
  code = each("a.draw()", "a.draw.x", "pygame.draw", "pygame.a.draw()", "screen.draw()", "str.draw")
  main = "import a, pygame\nfrom pygame import screen\n{game}def f(): {each("Game", "1")}, {code}"
  expect led_to("f", main, [("a.py", each("def draw(): pass", "", "from pygame import draw"))])
    == ""
}

const scenes = """
  class Game:
    def draw(self): pass
  class Menu:
    def draw(self): pass
  class Demo(Game): pass
  if a:
    class Whole:
      def draw(self): pass
  SCENES = [Game(), Menu()]
  FIRST = SCENES[0]
  def make(): return Game()

  """

fn guessed(code: Str) -> Text { led_to("f", "{scenes}def f(it): {code}") }

test guessed {
  "Game().draw()"       => "Game.draw"
  "Demo().draw()"       => "Game.draw"
  "Game, Demo, it.draw" => "Game.draw"
  "Game.draw, it.draw"  => "Game.draw"
  "SCENES, it.draw()"   => "Game.draw Menu.draw"
  "Menu, Game.draw(it)" => "Game.draw"
  "Whole().draw()"      => ""
  "FIRST.draw()"        => ".draw"
  "make().draw()"       => ".draw"
}

test "a block's own variable is guessed at" {
  expect led_to("__main__", "{scenes}if __name__ == '__main__':\n  it = Menu()\n  it.draw()")
    == "Menu.draw"
}

test "a class's pieces share their views" {
  piece =
    each("  def g(self): self.it = Menu()", "  it: Menu", "A.it = Menu()", "  def g(self): MENU")
  object = each("self.it", "super().it", "other")
  main = "{scenes}MENU = Menu()\nclass A:\n  def f(self, other): {object}.draw()\n{piece}"
  expect led_to("A.f", main) == "Menu.draw"
}

test "a class has in view neither itself nor what its base names" {
  expect led_to("Game.f", "{game}  def f(self): self.it.draw()") == ".draw"
  expect led_to("Game.f", "{game}  def f(self, it: 'Game'): it.draw()") == "Game.draw"
  expect led_to("B.f", "{game}class A: it = Game()\nclass B(A):\n  def f(self): self.it.draw()")
    == ".draw"
}

test "a method refers to the __init__ that its class has or inherits" {
  base = "class Base:\n  def __init__(self): pass\n"
  class = "{base}class A(Base):\n  def f(self): pass\n"
  expect led_to("A.f", class) == "Base.__init__"
  expect led_to("A", class) == ""
  expect led_to("A.f", "{class}  def __init__(self): pass") == "A.__init__"
  expect led_to("A.__init__", "{class}  def __init__(self): pass") == ""
}

test "a window whose __init__ wires up its buttons isn't a cycle" {
  window = """
    class Window:
      def __init__(self): Button(self.click), wire(self)
      def click(self): self.save()
      def save(self): pass
      def close(self): pass
      def show(self): self.save()
    def wire(window: Window): window.close
    """
  expect project_of([("a.py", window)], splits_classes: true).needs()
    == [[], [2, 6, 0], [3, 0], [0], [0], [3, 0, 1], [0, 4]]
}

test "what __init__ relies on is judged without the references to any __init__ that this adds" {
  pair = """
    class A:
      def __init__(self): B.f
      def f(self): pass
    class B:
      def __init__(self): A.f
      def f(self): pass
    """
  expect led_to("A.f", pair) == "A.__init__" and led_to("B.f", pair) == "B.__init__"
}

test "a loop's cls isn't the class around it" {
  expect led_to("A.f", "{scenes}class A:\n  def f(self):\n    for cls in SCENES: cls.draw()")
    == "Game.draw Menu.draw"
}

test "a global that only a method assigns leads to that method, as it would to a function" {
  main = "class A:\n  def connect(self):\n    global db\n    db = 1\ndef f(): db\n"
  expect led_to("f", main) == "A.connect"
  expect led_to("f", "{main}db = None") == ""
}

test "replacing a method changes its class, and nothing changes the method" {
  main =
    "{game}  def reset(cls): cls.draw = 1\ndef f(): Game.draw = 1\nif a:\n  from a import *\n  f()"
  project = project_of([("a.py", game), ("main.py", main)], splits_classes: true)

  // The star import may rebind Game, so `f` may change either file's.
  expect project.changers == [[5], [], [5, 6], [], [], [], []]
}
