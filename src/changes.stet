// Finds the definitions that a definition changes, for "Changed by".
import ./definitions { Definition }
import ./python { Change, Reference }
import ./tracer { Tracer }

// The list may have repeats, and the definition itself.
pub fn all_changed_by(tracer: Tracer, definition: Definition) -> List<Int> {
  definition.changes.flat_map(change => changed_by(tracer, definition.file, change))
}

// The definitions that a change in this file is made to.
fn changed_by(tracer: Tracer, file: Str, change: Change) -> List<Int> {
  match change {
    :binding(name) => if tracer.definition_in(file, name) is some(index) { [index] } else { [] }
    :star_import(source) => tracer.defined_and_given_by(file, source)
    :attribute(target) => changed_by_assigning(tracer, file, target)
    :item(target) => tracer.trace_of(file, target).referents.map(referent => referent.index)
    :method(target) => tracer.trace_of(file, target).referents
      .filter(referent => referent.attributes.is_empty())
      .map(referent => referent.index)
  }
}

// Only what holds the last attribute is traced, since `store.db = None` rebinds store's own global,
// and leaves alone whatever store imported as db.
fn changed_by_assigning(tracer: Tracer, file: Str, target: Reference) -> List<Int> {
  var holder = copy target
  name = holder.attributes.pop() else panic("the change has no attribute")
  trace = tracer.trace_of(file, holder)
  rebound = trace.modules
    .filter_map(module => tracer.file_for(module, name))
    .filter_map(module_file => tracer.definition_in(module_file, name))
  trace.referents.map(referent => referent.index) + rebound
}
