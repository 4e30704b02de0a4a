// Gathers a file's statements into definitions, which are what a tour stops at.
import graph
import ./python { Change, Class, Kind, Reference, Source, Span, Statement }
import ./remainder { remainder_of }

// The name of the definition that holds a file's top-level code.
const script_name = "__main__"

// A run of lines from a file.
pub data Excerpt { first_line: Size, lines: List<Text> }

pub fn Excerpt.last_line(self) -> Int { @first_line + @lines.size - 1 }

pub data Definition {
  file: Text,
  name: Text,
  other_names: List<Text>,  // such as HIGH, after `LOW, HIGH = 1, 9`
  kind: Kind,
  excerpts: List<Excerpt>,
  is_documented: Bool,
  sets: List<Text>,
  references: List<Reference>,
  changes: List<Change>,
  classes: List<Class>,
}

// No two definitions in a project have the same address.
pub fn Definition.address(self) -> Text { "{@file}:{@name}" }

pub fn Definition.names(self) -> List<Text> { [@name] + @other_names }

pub fn Definition.line_count(self) -> Size { @excerpts.sum(excerpt => excerpt.lines.size) }

// Each statement goes into one definition, along with all the others that share a name with it.
pub fn definitions_in(file: Str, source: Source) -> List<Definition> {
  defined = Set.of(source.statements.flat_map(statement => statement.defines))
  var sets = graph.UnionFind.new(), first_with_name = Map<Text, Size>()
  for at, statement in source.statements {
    for name in names_joined_by(statement, defined) {
      _ = sets.union(at, first_with_name.get_or_insert(name, at))
    }
  }

  var gathered = Map<Size, List<Statement>>(), spans = Map<Size, List<Span>>()
  for at, statement in source.statements {
    set = sets.find(at)
    gathered.get_or_insert(set, []).push(statement)
    spans.get_or_insert(set, []).append(own_spans(source, at))
  }

  gathered.map((set, statements) => {
    definition_of(file, statements, excerpts_of(source.lines, spans[set]), defined)
  })
}

// A statement's lines, without those of any methods that were split from it.
fn own_spans(source: Source, at: Size) -> List<Span> {
  statement = source.statements[at]
  if statement.kind is not :class { return [statement.span] }
  later = source.statements[at + 1..]
  methods = later[..later.find_where(next => next.kind is not :method) else later.size]
  remainder_of(source.lines, statement.span, methods.map(method => method.span))
}

// The names whose definition this statement is part of.
fn names_joined_by(statement: Statement, defined: Set<Text>) -> List<Text> {
  if not statement.defines.is_empty() { return statement.defines }

  // It may fill in one name, with the help of variables of its own.
  match statement.works_out.filter(name => defined.has(name) or not statement.sets.has(name)) {
    [name] if defined.has(name) => [name]
    else => [script_name]
  }
}

// Which kind names a definition that has several, as after `load = None` and then `def load()`.
table precedence(kind: Kind) -> Int {
  :class or :function or :method => 0
  :variable                      => 1
  :script                        => 2
}

fn definition_of(
  file: Str,
  statements: [Statement],
  take excerpts: List<Excerpt>,
  defined: Set<Text>,
) -> Definition {
  by_precedence = statements.sorted_by(statement => precedence(statement.kind))
  kind = by_precedence[0].kind
  names = Set.of(by_precedence.flat_map(statement => names_joined_by(statement, defined))).keys()
  Definition {
    file,
    name: names[0],
    other_names: names[1..],
    kind,
    excerpts,
    is_documented: statements.any(statement => statement.kind == kind and statement.is_documented),
    sets: statements.flat_map(statement => statement.sets),
    references: statements.flat_map(statement => statement.references),
    changes: statements.flat_map(statement => statement.changes),
    classes: statements.flat_map(statement => statement.classes),
  }
}

// Spans share an excerpt if they share a line, or have only blank lines between them.
fn excerpts_of(lines: [Text], spans: [Span]) -> List<Excerpt> {
  var excerpts = List<Excerpt>()
  for span in spans {
    if edit excerpts.last() is some(previous) {
      end = previous.last_line()
      if span.first <= end or lines[end..span.first - 1].all(line => line.is_blank()) {
        previous.lines.extend(lines[end..span.last])
        continue
      }
    }

    excerpts.push(Excerpt { first_line: span.first, lines: lines[span.first - 1..span.last] })
  }

  excerpts
}
