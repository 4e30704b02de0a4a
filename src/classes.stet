// A project's classes, and which of their methods a name leads to.
import ./definitions { Definition }
import ./python { Class, Reference }
import ./tracer { Referent }

// A definition may hold several classes, so they have numbers of their own.
pub type ClassId { number: Size }

// A method of a class that's read whole isn't a definition.
pub type Method = piece(Int) | in_whole_class

pub fn pieces_among(methods: [Method]) -> List<Int> {
  methods.filter_map(method => if method is :piece(index) { some(index) } else { none })
}

type Outline {
  is_split: Bool,
  methods: Map<Text, Method>,
  bases: List<List<ClassId>> = [],  // for each base, the split classes that its name may mean
}

pub type Classes {
  outlines: List<Outline> = [],
  by_line: Map<(Text, Size), ClassId> = Map(),       // with the file
  by_name: Map<(Int, Text), List<ClassId>> = Map(),  // the global ones, with their definition
  split_from: Map<Int, Int> = Map(),                 // for each method, its class's definition
  pub readonly method_names: Set<Text> = Set(),      // of all the split classes
}

// `referents_of` traces a reference that's made in a file.
pub fn Classes.new(
  definitions: [Definition],
  referents_of: fn(Str, Reference) -> List<Referent>,
) -> Classes {
  var by_address = Map<Text, Int>()
  for index, definition in definitions {
    if definition.kind is :method { by_address[definition.address()] = index }
  }

  var classes = Classes {}
  for index, definition in definitions {
    for class in definition.classes { classes.add(class, definition.file, index, by_address) }
  }

  for definition in definitions {
    for class in definition.classes {
      // After `from base import Game`, `class Game(Game)` extends only the other one.
      id = classes.at(definition.file, class.line)
      classes.outlines[id.number].bases = class.bases.map(base => {
        referents_of(definition.file, base)
          .flat_map(referent => classes.named_by(referent))
          .filter(other => other != id and classes.outlines[other.number].is_split)
      })
    }
  }

  classes
}

fn Classes.add(edit self, class: Class, file: Str, index: Int, by_address: Map<Text, Int>) {
  var methods = Map<Text, Method>()
  for name in class.methods {
    if class.is_split {
      piece = by_address["{file}:{class.name}.{name}"]
      methods[name] = :piece(piece)
      @split_from[piece] = index
      @method_names.add(name)
    } else {
      methods[name] = :in_whole_class
    }
  }

  id = ClassId { number: @outlines.size }
  @outlines.push(Outline { is_split: class.is_split, methods })
  @by_line[(Text(file), class.line)] = id
  if class.is_global { @by_name.get_or_insert((index, class.name), []).push(id) }
}

fn Classes.at(self, file: Str, line: Size) -> ClassId { @by_line[(Text(file), line)] }

pub fn Classes.named_by(self, referent: Referent) -> List<ClassId> {
  @by_name.get((referent.index, referent.name)) else []
}

// Returns a method's class, or else the definition itself.
pub fn Classes.class_or_self(self, index: Int) -> Int { @split_from.get(index) else index }

// For each of `count` definitions, the methods that were split from it, by line.
pub fn Classes.methods(self, count: Size) -> List<List<Int>> {
  var methods = List.filled(count, List<Int>())
  for method, class in @split_from { methods[class].push(method) }
  methods
}

// Each `__init__`, with the methods of the classes in which it's the one that's looked up.
pub fn Classes.initializers(self) -> Map<Int, List<Int>> {
  var methods = Map<Int, List<Int>>()
  for number, outline in @outlines {
    for initializer in pieces_among(@look_up([ClassId { number }], "__init__")) {
      methods.get_or_insert(initializer, []).append(pieces_among(outline.methods.values()))
    }
  }

  methods
}

// The methods that a reference leads to because it says which class it means, or calls one.
pub fn Classes.methods_named(
  self,
  file: Str,
  reference: Reference,
  referents: [Referent],
) -> List<Method> {
  var searched = Set<ClassId>()
  match reference.origin {
    :in_class(line) => @look_up([@at(file, line)], reference.name)
    :in_bases(line) => @search_bases(@at(file, line), reference.name, edit searched)
    else => referents.flat_map(referent => match referent.attributes {
      [name, ..] => @look_up(@named_by(referent), name)
      [] if reference.is_called => @look_up(@named_by(referent), "__init__")
      [] => []
    })
  }
}

// Returns each class's own method of that name, or else the one that it inherits.
pub fn Classes.look_up(self, classes: [ClassId], name: Str) -> List<Method> {
  classes.flat_map(class => {
    var searched = Set<ClassId>()
    @search(class, name, edit searched)
  })
}

fn Classes.search(self, class: ClassId, name: Str, edit searched: Set<ClassId>) -> List<Method> {
  if @outlines[class.number].methods.get(name) is some(method) { return [method] }
  @search_bases(class, name, edit searched)
}

// Bases may meet again in a diamond, or seem to go in a circle.
fn Classes.search_bases(
  self,
  class: ClassId,
  name: Str,
  edit searched: Set<ClassId>,
) -> List<Method> {
  if searched.has(class) { return [] }
  searched.add(class)
  for meanings in @outlines[class.number].bases {
    var found = List<Method>()
    for base in meanings { found.append(@search(base, name, edit searched)) }
    if not found.is_empty() { return found }
  }

  []
}
