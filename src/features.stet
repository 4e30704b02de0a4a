// Finds the definitions that the features on the command line start from.
import ./definitions { Definition }
import ./project { Project }

pub data Feature { label: Text, starts: List<Int> }

pub type FeatureError =
  | unknown(Text)
  | ambiguous(Text, List<Text>)
  | in_whole_class(start: Text, class: Text)  // it's a member of a class that isn't split

pub fn FeatureError.message(self, splits_classes: Bool) -> Text {
  match self {
    :unknown(start) => "found no definitions for {start}. `handover starts` lists some"
    :ambiguous(start, addresses) => "{start} could be any of {addresses.join(", ")}"
    :in_whole_class(start, class) => {
      advice = if splits_classes { "" } else { ", or add --methods" }
      "{start} is part of a class, which is read whole. Choose {class}{advice}"
    }
  }
}

// Each argument is START or LABEL=START, and those with the same label make one feature.
pub fn choose(project: Project, arguments: [Text]) -> List<Feature> {
  var starts_by_label = Map<Text, Set<Int>>()
  for argument in arguments {
    (label, rest) = argument.cut('=')
    start = rest else argument
    starts_by_label.get_or_insert(if label.is_empty() { start } else { label }, Set())
      .extend(find_starts(project, start))
  }

  starts_by_label.map((label, starts) => Feature { label, starts: starts.keys() })
}

fn find_starts(project: Project, start: Str) -> List<Int> {
  definitions = project.definitions
  in_file = indexes_where(definitions, definition => definition.file == start)
  if not in_file.is_empty() { return in_file }

  named = indexes_where(definitions, definition => is_named(definition, start))
  if named.size == 1 { return named + project.methods[named[0]] }
  if named.size > 1 {
    fail FeatureError.ambiguous(start, named.map(index => definitions[index].address()))
  }

  (class_name, _) = start.cut_last('.')
  classes = indexes_where(
    definitions,
    definition => definition.kind is :class and is_named(definition, class_name),
  )
  if not classes.any(class => project.methods[class].is_empty()) {
    fail FeatureError.unknown(start)
  }

  fail FeatureError.in_whole_class(start, class_name)
}

// The start is NAME or FILE:NAME.
fn is_named(definition: Definition, start: Str) -> Bool {
  definition.names().any(name => start == name or start == "{definition.file}:{name}")
}

fn indexes_where(definitions: [Definition], is_wanted: fn(Definition) -> Bool) -> List<Int> {
  var indexes = List<Int>()
  for index, definition in definitions {
    if is_wanted(definition) { indexes.push(index) }
  }

  indexes
}
