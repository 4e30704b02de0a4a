// Suggests where a project's features may start, for someone who doesn't know it yet.
import graph
import printf
import ./project { Project }

// `reach` counts the definition, and all that it needs directly or not.
data Start { address: Text, reach: Size }

// The definitions that nothing outside their own cycle relies on, with the farthest-reaching first.
fn starts_of(project: Project) -> List<Start> {
  needs = graph.Graph.of_lists(project.needs())
  groups = needs.strongly_connected_components()
  var is_needed = List.filled(groups.count, false)
  for user, links in project.links {
    for need in links.needs {
      if groups.labels[need] != groups.labels[user] { is_needed[groups.labels[need]] = true }
    }
  }

  var starts = List<Start>()
  for index, definition in project.definitions {
    if is_needed[groups.labels[index]] { continue }

    // An unused constant, such as __version__, isn't a feature.
    if definition.kind is :variable and project.links[index].needs.is_empty() { continue }
    starts.push(Start { address: definition.address(), reach: needs.reachable([index]).size })
  }

  starts.sorted_by(start => -start.reach)
}

pub fn report(project: Project) -> Text {
  var text = "reach  start\n"
  for start in starts_of(project) {
    text.add("{"{start.reach}".pad_start(5)}  {printf.replace_control_chars(start.address)}\n")
  }

  text
}
