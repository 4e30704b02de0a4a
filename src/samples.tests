// Helpers that several modules' tests share.
import ./project { File, Project }
import ./python { Python }

// Each file is a name and its text.
pub fn project_of(files: [(Str, Str)]) -> Project {
  Project("club", files.map(((name, text)) => {
    File { name, source: some(Python.parse(text, splits_classes: false)) catch _ { none } }
  }))
}
