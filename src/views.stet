// Guesses at the method that an attribute means, when nothing says what class its object is.
import ./classes { ClassId, Classes, Method }
import ./definitions { Definition }
import ./tracer { Referent }

// What a definition names. A class's pieces share one.
type View { classes: Set<ClassId> = Set(), variables: Set<Int> = Set() }

pub type Views {
  definitions: [Definition],
  classes: read Classes,
  by_definition: Map<Int, View>,    // a method's is under its class
  attributes: Map<Int, Set<Text>>,  // for each definition, those to guess at
}

pub fn Views.new(definitions: [Definition], classes: Classes) -> Views {
  Views { definitions, classes, by_definition: Map(), attributes: Map() }
}

pub fn Views.note_referent(edit self, user: Int, referent: Referent) {
  if @classes.method_names.is_empty() { return }
  edit view = @by_definition.get_or_insert(@classes.class_or_self(user), View {})
  view.classes.extend(@classes.named_by(referent))
  if @definitions[referent.index].kind is :variable { view.variables.add(referent.index) }
}

// An attribute that no split class has as a method is neither followed nor reported.
pub fn Views.note_attribute(edit self, user: Int, name: Str) {
  if @classes.method_names.has(name) { @attributes.get_or_insert(user, Set()).add(name) }
}

// Returns each of a definition's attributes, with its methods in the classes that are in view.
// Every definition has to have been noted first.
pub fn Views.guesses(self, user: Int) -> List<(Text, List<Method>)> {
  attributes = @attributes.get(user) else return []
  in_view = @in_view(user)
  attributes.map(name => (name, @classes.look_up(in_view, name)))
}

fn Views.in_view(self, user: Int) -> List<ClassId> {
  view = @by_definition.get(@classes.class_or_self(user)) else return []
  var found = copy view.classes
  for variable in view.variables {
    if @by_definition.get(variable) is some(named) { found.add_all(named.classes) }
  }

  found.keys()
}
