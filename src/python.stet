// Asks Python's own parser what a source file holds. python.py answers the port. It only parses the
// bytes that it's given, and never imports or runs them.

// `script` is top-level code that's there to be run, and not to define a name.
pub type Kind = function | class | variable | script

// Lines are counted from 1, and both ends are included.
pub data Span { first: Size, last: Size } where 1 <= first <= last

// One top-level statement, with any comment that's directly above it.
pub data Statement {
  kind: Kind,
  span: Span,
  defines: List<Text>,
  changes: Text?,  // the name, if all that it does is fill one in, as `PRICES["tea"] = 2` does
  is_documented: Bool,
}

pub data Source { lines: List<Text>, statements: List<Statement> }
  where statements.all(statement => statement.span.last <= lines.size)

pub data Unparsable { reason: Text }

pub port Python {
  parse(contents: [u8]) readonly -> Source fails Unparsable
}
