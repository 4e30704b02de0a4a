// Helpers that several modules' tests share.
import ./project { Project }
import ./python { File, Python }

// Each file is a name and its text.
pub fn project_of(files: [(Str, Str)], splits_classes: Bool = false) -> Project {
  Project("club", files.map(((name, text)) => {
    File { name, source: some(Python.parse(text, splits_classes)) catch _ { none } }
  }))
}

// All that `f` in main.py relies on. What's outside begins with +, and what's untraced with ?.
pub fn relied_on(main: Str, others: [(Str, Str)] = []) -> List<Text> {
  project = project_of([("main.py", main)] + others)
  at = project.definitions.find_where(definition => definition.address() == "main.py:f")
  links = project.links[at else panic("the sample has no f")]
  links.needs.map(need => project.definitions[need].address())
    + links.outside.map(name => "+{name}")
    + links.untraced.map(name => "?{name}")
}

// What changes `X`, which is on the first line of store.py. `rest` is the rest of that file.
pub fn changers_of_x(rest: Str, others: [(Str, Str)] = []) -> List<Text> {
  project = project_of([("store.py", "X = dict()\n{rest}")] + others)
  project.changers[0].map(changer => project.definitions[changer].address())
}

pub fn indented(block: Str) -> Text { block.lines().map(line => "  {line}").join("\n") }

// Every way to assign or delete the name X.
pub const bindings: List<Text> = [
  "X = 1",
  "a, [b, *X] = c",
  "X += 1",
  "del a, X",
  "for X in a: pass",
  "with a as X: pass",
  "try: pass\nexcept a as X: pass",
  "print(X := 1)",
  "[[(X := b) for b in c] for c in a]",
  "def X(): pass",
  "class X: pass",
  "import X.a",
  "from a import b as X",
  "match a:\n  case X: pass",
  "match a:\n  case [*X]: pass",
  "match a:\n  case \{**X}: pass",
]

// All that's known of each definition, apart from its lines.
pub fn described(project: Project) -> List<Text> {
  var lines = List<Text>()
  for at, found in project.definitions {
    facts = "{project.links[at]} {project.changers[at]} {found.is_documented}"
    lines.push("{found.kind.name} {found.names()} {facts}")
  }

  lines
}

// A function and two tables, for the code below them to call and fill in.
pub const above_work = "def load(): pass\nT = dict()\nU = dict()\n"
