// A project's classes, and which of their methods a name leads to.
import ./definitions { Definition }

pub type Classes {
  homes: Map<Int, Int>,  // for each method, its class's definition
}

pub fn Classes.new(definitions: [Definition]) -> Classes {
  var by_name = Map<(Text, Text), Int>(), homes = Map<Int, Int>()
  for index, definition in definitions {
    if definition.kind is :class { by_name[(definition.file, definition.name)] = index }
    if definition.class_and_name() is some((class, _)) {
      homes[index] = by_name[(definition.file, Text(class))]
    }
  }

  Classes { homes }
}

// Returns a method's class, or else the definition itself.
pub fn Classes.home_of(self, index: Int) -> Int { @homes.get(index) else index }

// For each of `count` definitions, the methods that were split from it, by line.
pub fn Classes.methods(self, count: Size) -> List<List<Int>> {
  var methods = List.filled(count, List<Int>())
  for method, home in @homes { methods[home].push(method) }
  methods
}
