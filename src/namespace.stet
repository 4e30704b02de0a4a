// A file's global names, and where each may get its value. When only a run could tell which of
// several bindings is used, they all count, since a missed reference would break a tour silently.
import ./definitions { Definition }
import ./python { Import, Source, StarImport }

pub type Namespace {
  pub readonly defined: Map<Text, Int>,
  set_by: Map<Text, List<Int>>,
  imports: Map<Text, List<Import>>,
  pub readonly star_imports: List<StarImport>,
  main_only: Set<Text>,
  exports: List<Text>?,
  is_exports_late: Bool,  // a circle of imports may read the file before its `__all__` is set
  sure_lines: Map<Text, List<Size>>,  // the lines that always bind it
  first_uses: Map<Text, Size>,  // where the first statement that refers to it begins
}

// `first_index` is the index in the project of the file's first definition.
pub fn Namespace.new(
  source: Source,
  definitions: [Definition],
  first_index: Size,
  is_in_project: fn(Import) -> Bool,
) -> Namespace {
  var defined = Map<Text, Int>(), set_by = Map<Text, List<Int>>()
  for at, definition in definitions {
    if definition.kind is not (:script | :method) {  // Their names aren't globals.
      for name in definition.names() { defined[name] = first_index + at }
    }

    for name in definition.sets { set_by.get_or_insert(name, []).push(first_index + at) }
  }

  var imports = Map<Text, List<Import>>(), sure_lines = Map<Text, List<Size>>()
  for (name, from) in source.imports + source.statements.flat_map(statement => statement.imports) {
    imports.get_or_insert(name, []).push(from)
  }

  for (name, line) in source.sure_bindings { sure_lines.get_or_insert(name, []).push(line) }

  var first_uses = Map<Text, Size>()
  for statement in source.statements {
    for reference in statement.references {
      if reference.origin.is_member() { continue }
      _ = first_uses.get_or_insert(reference.name, statement.span.first)
    }
  }

  Namespace {
    defined,
    set_by,
    imports,
    star_imports: source.star_imports,
    main_only: Set.of(source.main_only),
    exports: source.exports?.names,
    is_exports_late: source.exports?.imports_above.any(is_in_project) == true,
    sure_lines,
    first_uses,
  }
}

// This leaves out what its star imports bind.
pub fn Namespace.binds(self, name: Str) -> Bool {
  @defined.has(name) or @imports.has(name) or @set_by.has(name)
}

// Importing a file doesn't run what's under its `if __name__ == "__main__"`.
pub fn Namespace.binds_on_import(self, name: Str) -> Bool {
  @binds(name) and not @main_only.has(name)
}

// Other code that assigns a name only counts if nothing defines it.
pub fn Namespace.definitions_of(self, name: Str) -> List<Int> {
  if @defined.get(name) is some(index) { [index] } else { @set_by.get(name) else [] }
}

pub fn Namespace.imports_of(self, name: Str) -> List<Import> { @imports.get(name) else [] }

// Whether a star import of this file would give the name, if the file has it. A computed `__all__`
// may list any name.
pub fn Namespace.may_export(self, name: Str) -> Bool {
  is_public = not name.starts_with("_")
  if @exports is some(names) {
    names.has(name) or (@is_exports_late and is_public)
  } else {
    @binds("__all__") or is_public
  }
}

// A star import fails unless it gets all that `__all__` lists.
pub fn Namespace.always_exports(self, name: Str) -> Bool {
  not @is_exports_late and @exports?.has(name) == true
}

fn Namespace.is_unused_until(self, name: Str, line: Size) -> Bool {
  if @first_uses.get(name) is some(first) { line < first } else { true }
}

// Whether the file always binds the name anew after this import, before anything can use it.
pub fn Namespace.replaces(self, name: Str, star: StarImport) -> Bool {
  @sure_lines.get(name) is some(lines)
    and lines.any(line => star.line < line and @is_unused_until(name, line))
}

// Whether this import, if it gives the name, leaves no use for the star imports above it.
pub fn Namespace.hides_earlier(self, name: Str, star: StarImport) -> Bool {
  not star.is_conditional and @is_unused_until(name, star.line)
}
