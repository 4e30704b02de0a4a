// Asks Python's own parser what a source file holds. python.py answers the port. It only parses the
// bytes that it's given, and never imports or runs them.

// `script` is top-level code that's there to be run, and not to define a name.
pub type Kind = function | class | method | variable | script

// Lines are counted from 1, and both ends are included.
pub data Span { first: Size, last: Size } where 1 <= first <= last

// `from ..club.dues import owed` has level 2, the module club.dues and the member owed.
// `import club.dues` binds only the module club, and has dues as its tail, which must be a module.
// `import club.dues as d` has dues as both its member and its tail.
pub data Import {
  level: Size,
  module: List<Text>,
  member: Text?,
  tail: List<Text>,
  is_standard_library: Bool,
}

// Where a name that isn't a local variable gets its value.
pub type Origin =
  | global
  | global_or_builtin  // Python has this name too, so the file needn't define it
  | global_or_own      // the class may have bound this name itself by then
  | imported(Import)   // by an import inside the function or class
  | in_class(Size)     // it's looked up in the class on this line, as `self.draw` is
  | in_bases(Size)     // or in that class's bases, as `super().draw` is
  | in_unknown         // it's an attribute of a local variable or an expression

// A member's name has nothing to do with a global of that name.
pub fn Origin.is_member(self) -> Bool { self is :in_class(_) | :in_bases(_) | :in_unknown }

// `dues.owed.cache` has the name dues, and two attributes.
pub data Reference { name: Text, attributes: List<Text>, origin: Origin, is_called: Bool }

// A class statement at any depth, whether or not it's split. No two in a file have the same line.
pub data Class {
  name: Text,
  line: Size,
  is_global: Bool,
  is_split: Bool,
  bases: List<Reference>,
  methods: List<Text>,
}

// Something that a statement does, which may change a definition.
pub type Change =
  | binding(Text)         // it assigns or deletes this global of its own file
  | star_import(Import)   // it assigns whichever globals this gives
  | attribute(Reference)  // it assigns or deletes the last attribute, perhaps a module's global
  | item(Reference)       // it assigns or deletes an item of this, or some part of one
  | method(Reference)     // it calls `append` or the like on this, or on an item of it

// One top-level statement, with any comment that's directly above it. A split class is followed by
// its methods, which define names such as Game.draw. Its span includes their lines, but its other
// fields leave them out.
pub data Statement {
  kind: Kind,
  span: Span,
  defines: List<Text>,
  // what it assigns or fills in, as by `PRICES["tea"] = 2`, if that's all it does
  works_out: List<Text>,
  sets: List<Text>,               // the globals that it assigns, even in a loop or by `global x`
  imports: List<(Text, Import)>,  // those that a function imports, after `global x`
  references: List<Reference>,
  changes: List<Change>,
  classes: List<Class>,
  is_documented: Bool,
  as_loop: Extent?,  // for a block that loops.stet may yet make a loop
}

// A statement's lines, and whether they explain it. Those depend on its kind, since only a variable
// is documented by a comment after it or a string below it.
pub data Extent { span: Span, is_documented: Bool }

pub data StarImport {
  source: Import,
  line: Size,
  is_conditional: Bool,  // it's inside an `if`, a `try` or the like
  is_main_only: Bool,    // it's under `if __name__ == "__main__"`
}

// An `__all__` that's one plain list. The imports above it include those in functions.
pub data Exports { names: List<Text>, imports_above: List<Import> }

pub data Source {
  lines: List<Text>,
  statements: List<Statement>,
  imports: List<(Text, Import)>,  // with the global that each binds
  star_imports: List<StarImport>,
  sure_bindings: List<(Text, Size)>,  // the lines that always bind a global
  main_only: List<Text>,  // the globals that are bound only under `if __name__ == "__main__"`
  exports: Exports?,
} where statements.all(statement => statement.span.last <= lines.size)

// The source is none if the file couldn't be read.
pub data File { name: Text, source: Source? }

pub data Unparsable { reason: Text }

pub port Python {
  // Classes, members and calls only lead to methods, so they're only reported if it splits classes.
  parse(contents: [u8], splits_classes: Bool) readonly -> Source fails Unparsable
}
