// The map of a project: its definitions, and what each relies on.
import ./changers { changers_of }
import ./classes { Classes, pieces_among }
import ./definitions { Definition, definitions_in }
import ./initializers { followers_of }
import ./layout { Layout }
import ./loops { with_unused_blocks_as_loops }
import ./namespace { Namespace }
import ./python { Change, File, Reference }
import ./tracer { Trace, Tracer }
import ./views { Views }

// What one definition relies on. Each reference ends up in one of these, unless it's to a builtin
// or to the definition itself.
pub data Links {
  needs: List<Int>,      // definitions, by their index
  outside: List<Text>,   // what it imports from other packages, such as json.loads
  untraced: List<Text>,  // names that lead to no definition
}

// The definitions are in order of their files, and then of their lines.
pub data Project {
  definitions: List<Definition>,
  links: List<Links>,
  changers: List<List<Int>>,  // for each, the others that change it. That isn't a need
  methods: List<List<Int>>,   // for each, those that were split from it
} where definitions.size == links.size == changers.size == methods.size

pub fn Project.needs(self) -> List<List<Int>> { @links.map(links => links.needs) }

// Some blocks can only be told to be loops from a map, which then has to be made again.
pub fn Project.new(folder_name: Str, files: [File]) -> Project {
  draft = map_of(folder_name, files)
  settled = with_unused_blocks_as_loops(files, draft.definitions, draft.needs()) else return draft
  map_of(folder_name, settled)
}

fn map_of(folder_name: Str, files: [File]) -> Project {
  layout = Layout(folder_name, files.map(file => file.name))
  var definitions = List<Definition>(), namespaces = Map<Text, Namespace>()
  for file in files {
    source = file.source else continue
    in_file = definitions_in(file.name, source)
    namespaces[file.name] = Namespace(
      source,
      in_file,
      definitions.size,
      from => layout.locate(file.name, from) is not none,
    )
    definitions.append(in_file)
  }

  tracer = Tracer(layout, namespaces)
  classes = Classes(definitions, (file, base) => tracer.trace_of(file, base).referents)
  var links = link_all(tracer, definitions, classes)
  add_initializers(edit links, classes)
  changed = definitions.map(definition => {
    definition.changes.flat_map(change => changed_by(tracer, definition.file, change))
  })

  Project {
    definitions,
    links,
    changers: changers_of(changed),
    methods: classes.methods(definitions.size),
  }
}

// Each is decided on the map as it was before any was added.
fn add_initializers(edit links: List<Links>, classes: Classes) {
  needs = links.map(found => found.needs)
  for initializer, methods in classes.initializers() {
    for method in followers_of(needs, initializer, methods) {
      links[method].needs.push_unique(initializer)
    }
  }
}

fn link_all(tracer: Tracer, definitions: [Definition], classes: Classes) -> List<Links> {
  var all = List<Links>(), views = Views(definitions, classes)
  for index, definition in definitions {
    all.push(links_of(tracer, classes, edit views, index, definition))
  }

  for index, edit links in all {
    for (name, methods) in views.guesses(index) {
      if methods.is_empty() { links.untraced.push(".{name}") }
      links.needs.append(pieces_among(methods).filter(method => method != index))
    }

    links.needs = Set.of(links.needs).keys()
    links.untraced.sort()
  }

  all
}

// This leaves its guesses with `views`, since they depend on what other definitions name.
fn links_of(
  tracer: Tracer,
  classes: Classes,
  edit views: Views,
  index: Int,
  definition: Definition,
) -> Links {
  var needs = Set<Int>(), outside = Set<Text>(), untraced = Set<Text>()
  for reference in definition.references {
    trace = tracer.trace_of(definition.file, reference)
    needs.extend(trace.needs)
    needs.extend(pieces_among(classes.methods_named(definition.file, reference, trace.referents)))
    outside.extend(trace.outside)
    untraced.extend(trace.dead_ends())
    for referent in trace.referents { views.note_referent(index, referent) }
    for name in other_attributes(trace, classes) { views.note_attribute(index, name) }
  }

  needs.add(classes.class_or_self(index))
  Links {
    needs: needs.keys().filter(need => need != index),
    outside: outside.keys().sorted(),
    untraced: untraced.keys(),
  }
}

// The attributes that aren't known to belong to a module, a class or another package.
fn other_attributes(trace: Trace, classes: Classes) -> List<Text> {
  if not trace.outside.is_empty() { return [] }
  trace.loose_attributes + trace.referents.flat_map(referent => {
    is_of_class = not referent.attributes.is_empty() and not classes.named_by(referent).is_empty()
    copy referent.attributes[if is_of_class { 1 } else { 0 }..]
  })
}

// The definitions that a change in this file is made to.
fn changed_by(tracer: Tracer, file: Str, change: Change) -> List<Int> {
  match change {
    :binding(name) => if tracer.definition_in(file, name) is some(index) { [index] } else { [] }
    :star_import(source) => tracer.defined_and_given_by(file, source)
    :attribute(target) => changed_by_assigning(tracer, file, target)
    :item(target) => tracer.trace_of(file, target).referents.map(referent => referent.index)
    :method(target) => tracer.trace_of(file, target).referents
      .filter(referent => referent.attributes.is_empty())
      .map(referent => referent.index)
  }
}

// Only what holds the last attribute is traced, since `store.db = None` rebinds store's own global,
// and leaves alone whatever store imported as db.
fn changed_by_assigning(tracer: Tracer, file: Str, target: Reference) -> List<Int> {
  var holder = copy target
  name = holder.attributes.pop() else panic("the change has no attribute")
  trace = tracer.trace_of(file, holder)
  trace.referents.map(referent => referent.index) + trace.modules.filter_map(
    module => tracer.definition_in(try tracer.file_for(module, name), name)
  )
}
