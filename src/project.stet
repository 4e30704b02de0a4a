// The map of a project: its definitions, and what each relies on.
import ./changers { changers_of }
import ./changes { all_changed_by }
import ./classes { Classes }
import ./definitions { Definition, definitions_in }
import ./layout { Layout }
import ./links { Links, link_all }
import ./loops { with_unused_blocks_as_loops }
import ./namespace { Namespace }
import ./python { File }
import ./tracer { Tracer }

// The definitions are in order of their files, and then of their lines.
pub data Project {
  definitions: List<Definition>,
  links: List<Links>,
  changers: List<List<Int>>,  // for each, the others that change it. That isn't a need
  methods: List<List<Int>>,   // for each, those that were split from it
} where definitions.size == links.size == changers.size == methods.size

pub fn Project.needs(self) -> List<List<Int>> { @links.map(links => links.needs) }

// It takes a map to tell that some blocks are loops, and then the map has to be made again.
pub fn Project.new(folder_name: Str, files: [File]) -> Project {
  draft = map_of(folder_name, files)
  settled = with_unused_blocks_as_loops(files, draft.definitions, draft.needs()) else return draft
  map_of(folder_name, settled)
}

fn map_of(folder_name: Str, files: [File]) -> Project {
  layout = Layout(folder_name, files.map(file => file.name))
  var definitions = List<Definition>(), namespaces = Map<Text, Namespace>()
  for file in files {
    source = file.source else continue
    in_file = definitions_in(file.name, source)
    namespaces[file.name] = Namespace(
      source,
      in_file,
      definitions.size,
      from => layout.locate(file.name, from) is not none,
    )
    definitions.append(in_file)
  }

  tracer = Tracer(layout, namespaces)
  classes = Classes(definitions, (file, base) => tracer.trace_of(file, base).referents)
  links = link_all(tracer, definitions, classes)
  changers = changers_of(definitions.map(definition => all_changed_by(tracer, definition)))
  methods = classes.methods(definitions.size)
  Project { definitions, links, changers, methods }
}
