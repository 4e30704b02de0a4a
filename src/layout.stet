// Works out which of the project's modules an import means, from the names of its files alone.
//
// A module is written as a path with no extension, such as club/dues. The project's own folder is
// the module "".
import ./python { Import }

pub type Layout {
  top_name: Text,          // the name of the project's folder, which may itself be a package
  files: Map<Text, Text>,  // by module
  folders: Set<Text>,      // all that have a Python file somewhere below
}

pub fn Layout.new(top_name: Str, file_names: [Text]) -> Layout {
  var files = Map<Text, Text>(), folders = Set<Text>()
  for file in file_names {
    // Python prefers club/__init__.py to club.py.
    if is_package_file(file) or not files.has(module_of(file)) { files[module_of(file)] = file }
    folders.extend(folders_above(file))
  }

  Layout { top_name, files, folders }
}

fn is_package_file(file: Str) -> Bool { file == "__init__.py" or file.ends_with("/__init__.py") }

fn module_of(file: Str) -> Str {
  if is_package_file(file) { parent(file) } else { file.trim_suffix(".py") }
}

fn parent(path: Str) -> Str { path[..path.find_last('/') else 0] }

fn below(folder: Str, path: Str) -> Text {
  if folder.is_empty() or path.is_empty() { folder + path } else { "{folder}/{path}" }
}

// The nearest comes first, and the last is "".
fn folders_above(path: Str) -> List<Text> {
  var folders = List<Text>(), rest = path
  while not rest.is_empty() {
    rest = parent(rest)
    folders.push(rest)
  }

  folders
}

// A folder with no __init__.py is a module that has no file.
pub fn Layout.file_of(self, module: Str) -> Text? { @files.get(module) }

fn Layout.has(self, module: Str) -> Bool { @files.has(module) or @folders.has(module) }

fn Layout.is_package(self, folder: Str) -> Bool {
  @files.get(folder) is some(file) and is_package_file(file)
}

pub fn Layout.submodule(self, module: Str, name: Str) -> Text? {
  path = below(module, name)
  if @has(path) { path } else { none }
}

// Importing a submodule makes it a global of its package's __init__.py.
pub fn Layout.submodule_in(self, file: Str, name: Str) -> Text? {
  if is_package_file(file) { @submodule(parent(file), name) } else { none }
}

// Returns the module that an import in the file `importer` names, or none if it's from outside the
// project. It may be one that's missing from a package of the project's.
pub fn Layout.locate(self, importer: Str, source: Import) -> Text? {
  if source.level > 0 {
    above = folders_above(importer)
    return below(try above.get(source.level - 1), source.module.join("/"))
  }

  rest = source.module[1..].join("/")
  namesakes = @candidates(importer, source)
  able = namesakes.filter(top => @can_satisfy(top, source))
  candidates = if able.is_empty() { namesakes } else { able }
  if candidates.first_where(module => @files.has(module)) is some(top) { return below(top, rest) }

  // A mere folder is the last thing that Python tries.
  if source.is_standard_library { return none }
  candidates.map(top => below(top, rest)).first_where(module => @has(module))
}

// Returns what the import would name if it also asked for the submodule `name`, if that's there.
pub fn Layout.locate_with(self, importer: Str, source: Import, name: Str) -> Text? {
  module = try @locate(importer, Import { ..source, tail: [name] })
  if @has(below(module, name)) { module } else { none }
}

// Whether the import could succeed if its first name meant `top`. A package may give any name,
// but a plain file has no modules inside it, and a mere folder has nothing else.
fn Layout.can_satisfy(self, top: Str, source: Import) -> Bool {
  module = below(top, (source.module[1..] + source.tail).join("/"))
  member = if source.tail.is_empty() { source.member else "" } else { "" }
  @is_package(top) or @files.has(module) or @has(below(module, member))
}

// The modules that the first name of an absolute import could mean, likeliest first. Nothing
// records how the project is started, so this guesses at sys.path.
fn Layout.candidates(self, importer: Str, source: Import) -> List<Text> {
  name = source.module[0]
  above = folders_above(importer)
  roots = above.filter(folder => not @is_package(folder))
  var modules = roots.map(root => below(root, name))
  if name == @top_name and @is_package("") { modules.push("") }

  // These guesses are weaker, so they never hide the standard library.
  if not source.is_standard_library {
    modules.append(roots.map(root => below(root, "src/{name}")))
    if name == @top_name { modules.push("") }

    // A script may be run from inside a package.
    modules.append(above.filter(folder => @is_package(folder)).map(folder => below(folder, name)))
  }

  // In redis.py, `import redis` is meant for another one.
  modules.filter(module => "{module}.py" != importer)
}
