// Guesses at the method that an attribute means, when nothing says what class its object is.
import ./classes { ClassId, Classes, Method, Owner }
import ./definitions { Definition }

// What a definition names. A class's pieces share one.
type View { classes: Set<ClassId> = Set(), variables: Set<Int> = Set() }

pub type Views {
  definitions: [Definition],
  classes: read Classes,
  by_home: Map<Int, View>,
  attributes: Map<Int, Set<Text>>,  // for each definition, those to guess at
}

pub fn Views.new(definitions: [Definition], classes: Classes) -> Views {
  Views { definitions, classes, by_home: Map(), attributes: Map() }
}

pub fn Views.note_owner(edit self, user: Int, owner: Owner) {
  if @classes.method_names.is_empty() { return }
  edit view = @by_home.get_or_insert(@classes.home_of(user), View {})
  view.classes.extend(@classes.named_by(owner))
  if @definitions[owner.index].kind is :variable { view.variables.add(owner.index) }
}

// An attribute that no split class has as a method is neither followed nor reported.
pub fn Views.note_attribute(edit self, user: Int, name: Str) {
  if @classes.method_names.has(name) { @attributes.get_or_insert(user, Set()).add(name) }
}

// Returns each of a definition's attributes, with its methods in the classes that are in view.
// Every definition has to have been noted first.
pub fn Views.guesses(self, user: Int) -> List<(Text, List<Method>)> {
  attributes = @attributes.get(user) else return []
  in_view = @in_view(user)
  attributes.map(name => (name, @classes.look_up(in_view, name)))
}

fn Views.in_view(self, user: Int) -> List<ClassId> {
  view = @by_home.get(@classes.home_of(user)) else return []
  var found = copy view.classes
  for variable in view.variables {
    if @by_home.get(variable) is some(named) { found.add_all(named.classes) }
  }

  found.keys()
}
