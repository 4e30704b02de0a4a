// Words what the successors should ask the departing authors about an undocumented stop.
import ./definitions { Definition }
import ./markdown { code }
import ./python { Kind }

// Returns none if the definition has a docstring or a comment. `users` names the stops that refer
// to it, in Markdown.
pub fn question_about(definition: Definition, users: [Text], is_in_cycle: Bool) -> Text? {
  claim (result is none) == definition.is_documented

  if definition.is_documented { return none }
  var question = opening(definition.kind, code(definition.name))
  if not users.is_empty() {
    question.add(" What could go wrong in {some_of(users)} if it changed?")
  }

  if is_in_cycle { question.add(" Why is it part of a cycle?") }

  question
}

fn opening(kind: Kind, name: Str) -> Text {
  match kind {
    :function | :method => "What is {name} for, and what does it take for granted when it's called?"
    :class => "What does {name} stand for, and what must always be true of its instances?"
    :variable => "Where does the value of {name} come from, and when should it change?"
    :script => "Who runs this file, when, and what has to be set up first?"
  }
}

// A question stays short. The stop itself has the whole list.
fn some_of(names: [Text]) -> Text {
  match names {
    [only] => only
    [first, second] => "{first} or {second}"
    [first, second, third] => "{first}, {second} or {third}"
    else => "{names[0]}, {names[1]} or {names.size - 2} other stops"
  }
}

expect some_of(["a"]) == "a" and some_of(["a", "b"]) == "a or b"
expect some_of(["a", "b", "c"]) == "a, b or c"
expect some_of(["a", "b", "c", "d"]) == "a, b or 2 other stops"
