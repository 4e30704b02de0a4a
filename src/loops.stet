// Decides which top-level `try`, `with` and `if` blocks count as loops. A block defines the names
// that it assigns, but a loop doesn't: it's top-level code, or part of the one name that it fills
// in. There are two ways to count as one, and reader/loops.py recognizes the shape of each.
//
// 1. A block that holds a `while` loop, and defines no function or class, always does. That's how a
//    main loop is often written, and Python reports it just as it does a bare loop.
// 2. A block that holds a `for` loop or a bare call may be a script's work, or may load a setting.
//    Python reports it as a variable, with `as_loop`. It becomes a loop here, unless it's part of a
//    function or a class, or another definition refers to its variable.
import ./definitions { Definition }
import ./python { File, Source, Statement }

// Returns none if no block becomes a loop. `definitions` and `needs` are from a map of these files,
// so all are decided at once, and one that becomes a loop still counts as using another's variable.
pub fn with_unused_blocks_as_loops(
  files: [File],
  definitions: [Definition],
  needs: [List<Int>],
) -> List<File>? {
  unused = unused_variables(definitions, needs)
  has_new_loop = files.any(file => {
    file.source is some(source)
      and source.statements.any(statement => loop_from(statement, file.name, unused) is not none)
  })

  if not has_new_loop { return none }
  files.map(file => {
    source = file.source else return file
    statements =
      source.statements.map(statement => loop_from(statement, file.name, unused) else statement)
    File { name: file.name, source: some(Source { ..source, statements }) }
  })
}

// Each name of each variable that no other definition refers to, with its file.
fn unused_variables(definitions: [Definition], needs: [List<Int>]) -> Set<(Text, Text)> {
  used = Set.of(needs.flat_map(needed => needed))
  var unused = Set<(Text, Text)>()
  for index, definition in definitions {
    if definition.kind is :variable and not used.has(index) {
      for name in definition.names() { unused.add((definition.file, name)) }
    }
  }

  unused
}

// Returns the loop that a statement becomes, if it does.
fn loop_from(statement: Statement, file: Str, unused: Set<(Text, Text)>) -> Statement? {
  extent = try statement.as_loop
  if not statement.defines.any(name => unused.has((Text(file), name))) { return none }
  Statement {
    ..statement,
    kind: :script,
    defines: [],
    span: extent.span,
    is_documented: extent.is_documented,
  }
}
