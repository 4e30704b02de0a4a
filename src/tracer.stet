// Traces a name through a project's files and imports, to the definitions that it may mean.
import ./layout { Layout }
import ./namespace { Namespace }
import ./python { Import, Reference, StarImport }

pub type Tracer {
  layout: Layout,
  namespaces: Map<Text, Namespace>,

  // Each file's star imports of files in the map, with the last first. Every name is looked for
  // in these, so they're located just once.
  exporters: Map<Text, List<(StarImport, Text)>>,
}

pub fn Tracer.new(take layout: Layout, take namespaces: Map<Text, Namespace>) -> Tracer {
  var exporters = Map<Text, List<(StarImport, Text)>>()
  for file, namespace in namespaces {
    exporters[file] = namespace.star_imports.reversed().filter_map(star => {
      exporter = try layout.file_of(try layout.locate(file, star.source))
      if namespaces.has(exporter) { some((star, exporter)) } else { none }
    })
  }

  Tracer { layout, namespaces, exporters }
}

// A defined name that a reference leads to, and the attributes that follow it there.
pub data Referent { index: Int, name: Text, attributes: List<Text> }

// An import is kept as it's written, since which module it means may depend on what's asked of it.
pub type Module = submodule(Text) | imported(file: Text, source: Import)

// What has been found for one reference so far.
pub type Trace {
  pub readonly needs: List<Int> = [],
  pub readonly referents: List<Referent> = [],
  pub readonly modules: List<Module> = [],         // those that it may mean as a whole
  pub readonly loose_attributes: List<Text> = [],  // those of a value with no definition
  pub readonly outside: List<Text> = [],
  untraced: List<Text> = [],
  circles: List<Text> = [],  // names whose lookups led back to them

  // The lookups that have begun, by file and dotted name, since imports may go in circles.
  is_finished: Map<(Text, Text), Bool> = Map(),
}

// A circle does no harm if the reference led somewhere else too.
pub fn Trace.dead_ends(self) -> [Text] {
  if @needs.is_empty() and @outside.is_empty() and @untraced.is_empty() {
    @circles
  } else {
    @untraced
  }
}

pub fn Tracer.trace_of(self, file: Str, reference: Reference) -> Trace {
  if reference.origin is :in_unknown {
    return Trace { loose_attributes: [reference.name] + reference.attributes }
  }

  if reference.origin.is_member() { return Trace { loose_attributes: reference.attributes } }
  var trace = Trace {}
  @follow_reference(edit trace, file, reference)
  trace
}

// The file's own definition of a name, whatever else it imports under that name.
pub fn Tracer.definition_in(self, file: Str, name: Str) -> Int? {
  @namespaces.get(file)?.defined.get(name)
}

// The file in which a module would have a global of this name. As in follow_import, club.py gives
// way to a package that has a submodule of that name, unless it has the name itself.
pub fn Tracer.file_for(self, module: Module, name: Str) -> Text? {
  match module {
    :submodule(path) => @layout.file_of(path)
    :imported(file, source) => {
      located = try @layout.locate(file, source)
      folder = @layout.locate_with(file, source, name) else located
      @layout.file_of(
        if folder == located or @has_member(located, name) { located } else { folder }
      )
    }
  }
}

// The file's definitions of the names that one of its star imports may give too.
pub fn Tracer.defined_and_given_by(self, file: Str, star: Import) -> List<Int> {
  exporter = @layout.file_of(@layout.locate(file, star) else return []) else return []
  if not @namespaces.has(exporter) { return [] }
  @namespaces[file].defined.filter_map((name, index) => {
    var searched = Set<Text>()
    @search_star_import(exporter, name, edit searched)
    suppliers = @suppliers_among(searched.keys(), name, own: none)
    if suppliers.is_empty() { none } else { some(index) }
  })
}

fn Tracer.follow_reference(self, edit trace: Trace, file: Str, reference: Reference) {
  if reference.origin is :imported(source) {
    return @follow_import(edit trace, file, source, reference.attributes)
  }

  suppliers = @suppliers_from_inside(file, reference.name)
  has_default = reference.origin is not :global
  lookup = @follow_name(edit trace, suppliers, reference.name, reference.attributes, has_default)
  if lookup is :missing and not has_default { trace.untraced.push(reference.name) }
  if lookup is :missing and reference.origin is not :global_or_builtin {
    trace.loose_attributes.extend(reference.attributes)
  }
}

type Lookup = found | missing | circular

// Where a name may get its value: the files that bind it, and the submodules that it may mean.
type Suppliers { files: List<Text>, submodules: List<Text> }

fn Suppliers.is_empty(self) -> Bool { @files.is_empty() and @submodules.is_empty() }

// `own` is the file whose global is wanted. The others were reached by star imports.
fn Tracer.suppliers_among(self, files: [Text], name: Str, own: Text?) -> Suppliers {
  Suppliers {
    files: files.filter(file => {
      if own == file {
        @namespaces[file].binds(name)
      } else {
        @namespaces[file].binds_on_import(name)
      }
    }),
    submodules: files.filter_map(file => @layout.submodule_in(file, name)),
  }
}

// `has_default` is true if the name has a value even when no supplier gives it one, as a builtin
// does.
fn Tracer.follow_name(
  self,
  edit trace: Trace,
  suppliers: Suppliers,
  name: Str,
  attributes: [Text],
  has_default: Bool = false,
) -> Lookup {
  lookup = @follow_global(edit trace, suppliers.files, name, attributes)
  has_other_value = has_default or lookup is :found
  for module in suppliers.submodules {
    if attributes.is_empty() { trace.modules.push(:submodule(module)) }

    // Importing a submodule replaces any global of its name, so the path may mean either.
    if not has_other_value or (attributes.first() is some(next) and @has_member(module, next)) {
      @follow_in_module(edit trace, module, attributes)
    }
  }

  if suppliers.submodules.is_empty() { lookup } else { :found }
}

fn Tracer.follow_global(
  self,
  edit trace: Trace,
  files: [Text],
  name: Str,
  attributes: [Text],
) -> Lookup {
  var lookup = Lookup.missing
  dotted = ([Text(name)] + attributes).join(".")
  for file in files {
    key = (file, dotted)
    if not trace.is_finished.has(key) {
      trace.is_finished[key] = false
      @follow_bindings(edit trace, file, name, attributes)
      trace.is_finished[key] = true
    }

    if lookup is not :found {
      lookup = if trace.is_finished[key] { :found } else { :circular }
    }
  }

  lookup
}

// A name may be both defined and imported, as when one is a fallback for the other.
fn Tracer.follow_bindings(self, edit trace: Trace, file: Str, name: Str, attributes: [Text]) {
  namespace = @namespaces[file]
  trace.needs.extend(namespace.definitions_of(name))
  if namespace.defined.get(name) is some(index) {
    trace.referents.push(Referent { index, name, attributes })
  } else if namespace.imports_of(name).is_empty() {
    trace.loose_attributes.extend(attributes)
  }

  for source in namespace.imports_of(name) { @follow_import(edit trace, file, source, attributes) }
}

// The file's own code can't see a star import's name if something else always replaces it first.
fn Tracer.suppliers_from_inside(self, file: Str, name: Str) -> Suppliers {
  namespace = @namespaces[file]
  var searched = Set<Text>()
  for (star, exporter) in @exporters[file] {
    if namespace.replaces(name, star) { break }
    @search_star_import(exporter, name, edit searched)
    if @namespaces[exporter].always_exports(name) and namespace.hides_earlier(name, star) { break }
  }

  @suppliers_among([Text(file)] + searched.keys(), name, own: file)
}

// An importer may see any of them, since in a circle of imports the file has only partly run.
fn Tracer.suppliers_from_outside(self, module: Str, name: Str) -> Suppliers {
  var searched = Set<Text>()
  own = @layout.file_of(module)
  if own is some(file) and @exporters.get(file) is some(exporters) {
    searched.add(file)
    for (_, exporter) in exporters { @search_star_import(exporter, name, edit searched) }
  }

  var suppliers = @suppliers_among(searched.keys(), name, own)

  // The package may have no __init__.py, or one that couldn't be read.
  if @layout.submodule(module, name) is some(inner) { suppliers.submodules.push_unique(inner) }
  suppliers
}

// Adds the files from which a star import of this one may get the name.
fn Tracer.search_star_import(self, file: Str, name: Str, edit searched: Set<Text>) {
  if searched.has(file) or not @namespaces[file].may_export(name) { return }
  searched.add(file)
  for (star, exporter) in @exporters[file] {
    if not star.is_main_only { @search_star_import(exporter, name, edit searched) }
  }
}

fn Tracer.follow_import(self, edit trace: Trace, file: Str, source: Import, attributes: [Text]) {
  path: List<Text> = if source.member is some(member) { [member] + attributes } else { attributes }
  module = @layout.locate(file, source) else {
    trace.outside.push(".".repeat(source.level) + (source.module + path).join("."))
    return
  }

  if path.is_empty() { trace.modules.push(:imported(file, source)) }
  if path.first() is some(name)
      and @layout.locate_with(file, source, name) is some(folder)
      and folder != module {
    // club.py gives way to club/dues.py if it has no `dues`, or gets that by a circle of imports.
    circles = trace.circles.size
    has_name = @has_member(module, name)
    if has_name { @follow_in_module(edit trace, module, path) }
    if not has_name or trace.circles.size > circles { @follow_in_module(edit trace, folder, path) }
  } else {
    @follow_in_module(edit trace, module, path)
  }
}

// The path is empty if the module itself is used as a value, as in `getattr(views, name)`.
fn Tracer.follow_in_module(self, edit trace: Trace, module: Str, path: [Text]) {
  place = @layout.file_of(module) else if module.is_empty() { "." } else { module }
  name = path.first() else {
    trace.untraced.push(place)
    return
  }

  match @follow_name(edit trace, @suppliers_from_outside(module, name), name, path[1..]) {
    :found => {}
    :circular => trace.circles.push("{place}:{name}")
    :missing => {
      trace.untraced.push("{place}:{name}")
      trace.loose_attributes.extend(path[1..])
    }
  }
}

fn Tracer.has_member(self, module: Str, name: Str) -> Bool {
  not @suppliers_from_outside(module, name).is_empty()
}
