// Writes a planned tour as Markdown.
import ./definitions { Definition, Excerpt }
import ./features { Feature }
import ./folder { Loaded }
import ./markdown { code, python_block }
import ./python { Kind }
import ./questions { question_about }
import ./ranking { Group }
import ./sessions { Session }
import ./tour { Limits, Tour }

pub fn write(
  loaded: Loaded,
  features: [Feature],
  limits: Limits,
  tour: Tour,
  shows_starts: Bool,
) -> Text {
  var features_of = Map<Int, [Int]>(), users = Map<Int, List<Int>>()
  for group in tour.selection.chosen {
    for member in group.members { features_of[member] = group.features }
  }

  for group in tour.selection.left_out {
    for member in group.members { features_of[member] = group.features }
  }

  for stop in tour.stops() {
    for need in loaded.project.links[stop].needs { users.get_or_insert(need, []).push(stop) }
  }

  document = Document { loaded, features, budget: limits.session_lines, tour, features_of, users }
  var blocks = document.introduction()
  for at, session in tour.sessions { blocks.append(document.session(at + 1, session)) }
  if shows_starts { blocks.append(document.omitted_starts()) }
  blocks.append(document.questions())
  blocks.append(document.left_out())
  blocks.append(document.skipped())
  blocks.join("\n\n") + "\n"
}

// Its methods return blocks, which are headings, paragraphs, lists and excerpts.
type Document {
  loaded: read Loaded,
  features: [Feature],
  budget: Int,
  tour: read Tour,
  features_of: Map<Int, [Int]>,  // for each needed definition, the features that need it
  users: Map<Int, List<Int>>,    // for each definition, the stops that refer to it
}

fn Document.definition(self, index: Int) -> read Definition { @loaded.project.definitions[index] }

fn Document.number(self, stop: Int) -> Size { @tour.number_of(stop) else panic("it isn't a stop") }

// Names a definition, and says where to find it.
fn Document.mention(self, index: Int) -> Text {
  definition = @definition(index)
  if @tour.number_of(index) is some(number) { return "{code(definition.name)} (stop {number})" }
  "{code(definition.address())} (line {definition.excerpts[0].first_line})"
}

fn Document.mentions(self, indexes: [Int]) -> List<Text> { indexes.map(index => @mention(index)) }

fn Document.line_count(self, session: Session) -> Int {
  stops_of(session).sum(stop => @definition(stop).line_count())
}

fn stops_of(session: Session) -> List<Int> { session.groups.flat_map(group => group) }

fn lines(count: Int) -> Text { count.with_noun("line", "lines") }

fn bullets(items: [Text]) -> Text { items.map(item => "- {item}").join("\n") }

fn labeled(label: Str, items: [Text]) -> List<Text> {
  if items.is_empty() { [] } else { ["{label}: {items.join(", ")}"] }
}

fn Document.introduction(self) -> List<Text> {
  var features = List<Text>(), contents = List<Text>()
  for index, feature in @features { features.push(@feature_summary(index, feature)) }
  for at, session in @tour.sessions {
    names = stops_of(session).map(stop => code(@definition(stop).name))
    contents.push("Session {at + 1} ({lines(@line_count(session))}): {names.join(", ")}")
  }

  stops = @tour.stops().size.with_noun("stop", "stops")
  sessions = @tour.sessions.size.with_noun("session", "sessions")
  [
    "# A reading tour of {code(@loaded.folder_name)}",
    "This tour has {stops} in {sessions}, with a budget of {lines(@budget)} for each session. "
      + "Read it in order: a stop comes after the stops that it relies on, unless they form a cycle.",
    "## Features",
    bullets(features),
    "## Contents",
    bullets(contents),
  ]
}

fn Document.feature_summary(self, index: Int, feature: Feature) -> Text {
  included = members_needed(@tour.selection.chosen, index)
  needed = included + members_needed(@tour.selection.left_out, index)
  omitted = @tour.omitted(feature.starts)
  starts = labeled("Starts at", @mentions(feature.starts.filter(start => not omitted.has(start))))
    + labeled("Starts outside the tour at", @mentions(omitted))
  "{code(feature.label)} needs {needed.with_noun("definition", "definitions")}, "
    + "and the tour has {included.with_commas()}. {starts.join(". ")}."
}

fn members_needed(groups: [Group], feature: Int) -> Int {
  groups.sum(group => if group.features.has(feature) { group.members.size } else { 0 })
}

fn Document.session(self, number: Int, session: Session) -> List<Text> {
  line_count = @line_count(session)
  var blocks: List<Text> = ["## Session {number} ({lines(line_count)})"]
  if line_count > @budget {
    reason = if stops_of(session).size == 1 { "definition" } else { "cycle" }
    blocks.push(
      "> This session is over the budget, because it's one {reason} and can't be divided."
    )
  }

  for group in session.groups {
    if group.size > 1 {
      first = @number(group[0])
      blocks.push(
        "> Stops {first} to {first + group.size - 1} form a cycle, so read them together."
      )
    }

    for stop in group { blocks.append(@stop(stop)) }
  }

  blocks
}

table title(kind: Kind) -> Str {
  :function => "Function"
  :class    => "Class"
  :method   => "Method"
  :variable => "Variable"
  :script   => "Top-level code"
}

fn line_range(excerpt: Excerpt) -> Text {
  if excerpt.lines.size == 1 { return "line {excerpt.first_line}" }
  "lines {excerpt.first_line}-{excerpt.last_line()}"
}

fn place(definition: Definition) -> Text {
  "{code(definition.file)}, {definition.excerpts.map(excerpt => line_range(excerpt)).join(", ")}"
}

fn Document.stop(self, stop: Int) -> List<Text> {
  number = @number(stop)
  ["### {number}. {code(@definition(stop).name)}"] + @description(stop, number)
}

// A definition's place, facts and excerpts, as they're written for the stop with this number.
fn Document.description(self, index: Int, number: Int) -> List<Text> {
  definition = @definition(index)
  links = @loaded.project.links[index]
  included =
    links.needs.filter(need => @tour.number_of(need) is not none).sorted_by(need => @number(need))
  facts = labeled("Also defines", definition.other_names.map(name => code(name)))
    + labeled("Needed by", @features_of[index].map(feature => code(@features[feature].label)))
    + labeled("Builds on", @mentions(included.filter(need => @number(need) < number)))
    + labeled("Looks ahead to", @mentions(included.filter(need => @number(need) > number)))
    + labeled("Relies on, but left out", @mentions(@tour.omitted(links.needs)))
    + labeled("From other packages", links.outside.map(name => code(name)))
    + labeled("Couldn't be traced", links.untraced.map(name => code(name)))
    + labeled("Used by", @mentions(@users.get(index) else []))
    + labeled("Methods left out", @mentions(@tour.omitted(@loaded.project.methods[index])))
    + labeled("Changed by", @mentions(@loaded.project.changers[index]))

  prose: List<Text> = ["{title(definition.kind)} in {place(definition)}.", bullets(facts)]
  prose + definition.excerpts.map(excerpt => python_block(excerpt.lines))
}

fn Document.omitted_starts(self) -> List<Text> {
  starts = @tour.omitted_starts(@features)
  if starts.is_empty() { return [] }

  after_last = @tour.stops().size + 1
  var blocks: List<Text> = [
    "## Where the features start",
    "These starts aren't stops. Read them after the last session.",
  ]
  for start in starts {
    label = code(@features[start.feature].label)
    blocks.push("### {label} starts at {code(@definition(start.definition).name)}")
    blocks.append(@description(start.definition, after_last))
  }

  blocks
}

fn Document.questions(self) -> List<Text> {
  var items = List<Text>()
  for group in @tour.sessions.flat_map(session => session.groups) {
    for stop in group {
      definition = @definition(stop)
      users = (@users.get(stop) else []).map(user => code(@definition(user).name))
      question = question_about(definition, users, group.size > 1) else continue
      items.push("**Stop {@number(stop)}** ({place(definition)}): {question}")
    }
  }

  heading = "## Questions for the authors"
  if items.is_empty() {
    return [heading, "There are none, since every stop is documented."]
  }

  [
    heading,
    "These stops have no docstring or comment. Ask before the authors leave.",
    bullets(items),
  ]
}

fn Document.left_out(self) -> List<Text> {
  items = @tour.selection.left_out.flat_map(group => {
    count = group.features.size.with_noun("feature", "features")
    group.members.map(member => "{@mention(member)}, needed by {count}")
  })

  if items.is_empty() { return [] }
  ["## Left out", "The features need these too. The most important come first.", bullets(items)]
}

fn Document.skipped(self) -> List<Text> {
  items = @loaded.skipped.map(skipped => "{code(skipped.name)}: {code(skipped.reason)}")
  if items.is_empty() { return [] }
  ["## Files that couldn't be read", "The tour knows nothing of what's in these.", bullets(items)]
}
