// Helpers that several modules' tests share.
import ./project { Project }
import ./python { File, Python }

// Each file is a name and its text.
pub fn project_of(files: [(Str, Str)], splits_classes: Bool = false) -> Project {
  Project("club", files.map(((name, text)) => {
    File { name, source: some(Python.parse(text, splits_classes)) catch _ { none } }
  }))
}
