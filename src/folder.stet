// Reads a project's Python files from its folder.
import glob
import io
import ./project { Project }
import ./python { File, Python, Unparsable }

// A file or folder that should have been part of the map.
pub data Skipped { name: Text, reason: Text }

pub data Loaded { folder_name: Text, project: Project, skipped: List<Skipped> }

// What's excluded unless one of the user's patterns, which come later, says otherwise.
const usual_exclusions: List<Text> = [".*", "__pycache__/", "node_modules/", "site-packages/"]

// `exclusions` are lines of a gitignore file. It fails only if the folder itself can't be read.
pub fn load(path: Path, exclusions: [Text], splits_classes: Bool) -> Loaded {
  folder = io.Folder.open_to_read(path)
  (_, folder_name) = io.real_path(path).cut_last('/')
  rules = glob.parse_gitignore((usual_exclusions + exclusions).join("\n"))

  var skipped = List<Skipped>()
  entries = folder.walk(
    enter: below => not rules.ignores(below, true) and not is_virtual_environment(folder, below),
    on_failure: (name, e) => skipped.push(Skipped { name, reason: "{e.reason}" }),
  )

  var files = List<File>()
  for entry in entries {
    name = entry.name
    if not name.ends_with(".py") or entry.stat.kind is :folder or rules.ignores(name, false) {
      continue
    }

    source = some(Python.parse(folder.read(name), splits_classes)) catch e {
      reason = match e {
        Unparsable(refusal) => refusal.reason
        io.Error(error) => "{error.reason}"
      }

      skipped.push(Skipped { name, reason })
      none
    }

    files.push(File { name, source })
  }

  Loaded { folder_name: folder_name else "", project: Project(folder_name else "", files), skipped }
}

fn is_virtual_environment(folder: io.Folder, below: Str) -> Bool {
  // The walk goes on to report a folder that can't be looked into.
  folder.exists("{below}/pyvenv.cfg") catch io.Error { reason: :denied, .. } { false }
}
