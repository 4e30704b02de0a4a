// The map of a project: its definitions, and what each relies on.
import ./definitions { Definition, definitions_in }
import ./layout { Layout }
import ./python { Import, Reference, Source }

// The source is none if the file couldn't be read.
pub data File { name: Text, source: Source? }

// What one definition relies on. Each reference ends up in one of these, unless it's to a builtin
// or to the definition itself.
pub data Links {
  needs: List<Int>,      // definitions, by their index
  outside: List<Text>,   // what it imports from other packages, such as json.loads
  untraced: List<Text>,  // names that lead to no definition
}

// The definitions are in order of their files, and then of their lines.
pub data Project { definitions: List<Definition>, links: List<Links> }
  where definitions.size == links.size

pub fn Project.needs(self) -> List<List<Int>> { @links.map(links => links.needs) }

pub fn Project.new(folder_name: Str, files: [File]) -> Project {
  var definitions = List<Definition>(), namespaces = Map<Text, Namespace>()
  for file in files {
    source = file.source else continue
    in_file = definitions_in(file.name, source)
    namespaces[file.name] = Namespace(source, in_file, definitions.size)
    definitions.append(in_file)
  }

  linker = Linker { layout: Layout(folder_name, files.map(file => file.name)), namespaces }
  var links = List<Links>()
  for index, definition in definitions { links.push(linker.links_of(index, definition)) }
  Project { definitions, links }
}

// A file's global names.
type Namespace {
  defined: Map<Text, Int>,
  set_by: Map<Text, List<Int>>,  // definitions that assign it, which only count if none defines it
  imports: Map<Text, List<Import>>,
  star_imports: List<Import>,
  exports: List<Text>?,
}

fn Namespace.new(source: Source, definitions: [Definition], first_index: Size) -> Namespace {
  var defined = Map<Text, Int>(), set_by = Map<Text, List<Int>>()
  for at, definition in definitions {
    for name in definition.names() { defined[name] = first_index + at }
    for name in definition.sets { set_by.get_or_insert(name, []).push(first_index + at) }
  }

  var imports = Map<Text, List<Import>>(), star_imports = List<Import>()
  for (name, from) in source.imports + source.statements.flat_map(statement => statement.imports) {
    if name == "*" { star_imports.push(from) } else { imports.get_or_insert(name, []).push(from) }
  }

  Namespace { defined, set_by, imports, star_imports, exports: source.exports }
}

fn Namespace.binds(self, name: Str) -> Bool {
  @defined.has(name) or @imports.has(name) or @set_by.has(name)
}

fn Namespace.is_exported(self, name: Str) -> Bool {
  if @exports is some(names) { names.has(name) } else { not name.starts_with("_") }
}

type Linker { layout: Layout, namespaces: Map<Text, Namespace> }

// What has been found for one reference so far.
type Trace {
  needs: List<Int> = [],
  outside: List<Text> = [],
  untraced: List<Text> = [],
  circles: List<Text> = [],  // names whose lookups led back to them

  // The lookups that have begun, by file and dotted name, since imports may go in circles.
  is_finished: Map<(Text, Text), Bool> = Map(),
}

// A circle does no harm if the reference led somewhere else too.
fn Trace.dead_ends(self) -> [Text] {
  if @needs.is_empty() and @outside.is_empty() and @untraced.is_empty() {
    @circles
  } else {
    @untraced
  }
}

fn Linker.links_of(self, index: Int, definition: Definition) -> Links {
  var needs = Set<Int>(), outside = Set<Text>(), untraced = Set<Text>()
  for reference in definition.references {
    var trace = Trace {}
    @follow_reference(edit trace, definition.file, reference)
    needs.extend(trace.needs)
    outside.extend(trace.outside)
    untraced.extend(trace.dead_ends())
  }

  Links {
    needs: needs.keys().filter(need => need != index),
    outside: outside.keys().sorted(),
    untraced: untraced.keys().sorted(),
  }
}

fn Linker.follow_reference(self, edit trace: Trace, file: Str, reference: Reference) {
  if reference.origin is :imported(source) {
    return @follow_import(edit trace, file, source, reference.attributes)
  }

  lookup = @follow_global(edit trace, file, reference.name, reference.attributes)
  if lookup is :missing and reference.origin is :global { trace.untraced.push(reference.name) }
}

type Lookup = found | missing | circular

fn Linker.follow_global(
  self,
  edit trace: Trace,
  file: Str,
  name: Str,
  attributes: [Text],
) -> Lookup {
  var searched = Set<Text>()
  home = @file_that_binds(file, name, edit searched) else return :missing
  key = (home, ([Text(name)] + attributes).join("."))
  if trace.is_finished.get(key) is some(is_finished) {
    return if is_finished { :found } else { :circular }
  }

  trace.is_finished[key] = false

  // A name may be both defined and imported, as when one is a fallback for the other.
  namespace = @namespaces[home]
  if namespace.defined.get(name) is some(index) {
    trace.needs.push(index)
  } else if namespace.set_by.get(name) is some(setters) {
    trace.needs.extend(setters)
  }

  if namespace.imports.get(name) is some(sources) {
    for source in sources { @follow_import(edit trace, home, source, attributes) }
  }

  trace.is_finished[key] = true
  :found
}

// This file, or else the one that its star imports get the name from. A later import wins.
fn Linker.file_that_binds(self, file: Str, name: Str, edit searched: Set<Text>) -> Text? {
  namespace = try @namespaces.get(file)
  if namespace.binds(name) { return file }
  searched.add(file)
  for _, source in reverse namespace.star_imports {
    module = @layout.locate(file, source) else continue
    other = @layout.file_of(module) else continue
    if searched.has(other) or @namespaces.get(other)?.is_exported(name) != true { continue }
    if @file_that_binds(other, name, edit searched) is some(home) { return home }
  }

  none
}

fn Linker.follow_import(self, edit trace: Trace, file: Str, source: Import, attributes: [Text]) {
  path: List<Text> = if source.member is some(member) { [member] + attributes } else { attributes }
  if @layout.locate(file, source) is some(module) {
    @follow_in_module(edit trace, module, path)
  } else {
    trace.outside.push(".".repeat(source.level) + (source.module + path).join("."))
  }
}

// The path is empty if the module itself is used as a value, as in `getattr(views, name)`.
fn Linker.follow_in_module(self, edit trace: Trace, module: Str, path: [Text]) {
  file = @layout.file_of(module)
  place = file else if module.is_empty() { "." } else { module }
  name = path.first() else {
    trace.untraced.push(place)
    return
  }

  lookup: Lookup = if file is some(home) {
    @follow_global(edit trace, home, name, path[1..])
  } else {
    :missing
  }

  if lookup is :found { return }
  if @layout.submodule(module, name) is some(inner) {
    @follow_in_module(edit trace, inner, path[1..])
  } else if lookup is :circular {
    trace.circles.push("{place}:{name}")
  } else {
    trace.untraced.push("{place}:{name}")
  }
}
