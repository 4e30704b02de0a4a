// Works out what each definition relies on: where its references lead, and the methods it may use.
import ./classes { Classes, pieces_among }
import ./definitions { Definition }
import ./initializers { followers_of }
import ./tracer { Trace, Tracer }
import ./views { Views }

// What one definition relies on. Each reference ends up in one of these, unless it's to a builtin
// or to the definition itself.
pub data Links {
  needs: List<Int>,      // definitions, by their index
  outside: List<Text>,   // what it imports from other packages, such as json.loads
  untraced: List<Text>,  // names that lead to no definition
}

pub fn link_all(tracer: Tracer, definitions: [Definition], classes: Classes) -> List<Links> {
  var all = List<Links>(), views = Views(definitions, classes)
  for index, definition in definitions {
    all.push(links_of(tracer, classes, edit views, index, definition))
  }

  for index, edit links in all {
    for (name, methods) in views.guesses(index) {
      if methods.is_empty() { links.untraced.push(".{name}") }
      links.needs.append(pieces_among(methods).filter(method => method != index))
    }

    links.needs = Set.of(links.needs).keys()
    links.untraced.sort()
  }

  add_initializers(edit all, classes)
  all
}

// This leaves its guesses with `views`, since they depend on what other definitions name.
fn links_of(
  tracer: Tracer,
  classes: Classes,
  edit views: Views,
  index: Int,
  definition: Definition,
) -> Links {
  var needs = Set<Int>(), outside = Set<Text>(), untraced = Set<Text>()
  for reference in definition.references {
    trace = tracer.trace_of(definition.file, reference)
    needs.extend(trace.needs)
    needs.extend(pieces_among(classes.methods_named(definition.file, reference, trace.referents)))
    outside.extend(trace.outside)
    untraced.extend(trace.dead_ends())
    for referent in trace.referents { views.note_referent(index, referent) }
    for name in other_attributes(trace, classes) { views.note_attribute(index, name) }
  }

  needs.add(classes.class_or_self(index))
  Links {
    needs: needs.keys().filter(need => need != index),
    outside: outside.keys().sorted(),
    untraced: untraced.keys(),
  }
}

// The attributes that aren't known to belong to a module, a class or another package.
fn other_attributes(trace: Trace, classes: Classes) -> List<Text> {
  if not trace.outside.is_empty() { return [] }
  trace.loose_attributes + trace.referents.flat_map(referent => {
    is_of_class = not referent.attributes.is_empty() and not classes.named_by(referent).is_empty()
    copy referent.attributes[if is_of_class { 1 } else { 0 }..]
  })
}

// Each is decided on the map as it was before any was added.
fn add_initializers(edit links: List<Links>, classes: Classes) {
  needs = links.map(found => found.needs)
  for initializer, methods in classes.initializers() {
    for method in followers_of(needs, initializer, methods) {
      links[method].needs.push_unique(initializer)
    }
  }
}
