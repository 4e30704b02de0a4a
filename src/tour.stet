// Plans a tour from the map of references alone. Definitions are just indexes here.
import ./features { Feature }
import ./order { arrange, is_reading_order }
import ./ranking { Selection, needed_groups, select }
import ./sessions { Session, keeps_budget, pack }

pub data Limits { stops: Int, session_lines: Int }

pub type Tour {
  pub readonly sessions: List<Session>,
  pub readonly selection: Selection,
  numbers: Map<Int, Size>,
}
  claim every definition, number in @numbers { stops_in(@sessions).get(number - 1) == definition }
  claim every stop in stops_in(@sessions) { @numbers.has(stop) }

  // The stops are exactly the members of the chosen groups.
  claim every stop in stops_in(@sessions) {
    any group in @selection.chosen { group.members.has(stop) }
  }
  claim every group in @selection.chosen {
    every member in group.members { stops_in(@sessions).has(member) }
  }

spec fn groups_in(sessions: [Session]) -> [List<Int>] {
  sessions.flat_map(session => session.groups)
}

spec fn stops_in(sessions: [Session]) -> [Int] { groups_in(sessions).flat_map(group => group) }

// `needs` and `line_counts` have an item for each definition.
pub fn plan(needs: [List<Int>], line_counts: [Size], features: [Feature], limits: Limits) -> Tour {
  claim is_reading_order(needs, groups_in(result.sessions))
  claim every session in result.sessions {
    keeps_budget(line_counts, limits.session_lines, session)
  }

  selection = select(needed_groups(needs, features), limits.stops)
  groups = arrange(needs, selection.chosen.map(group => group.members))
  sessions = pack(groups, line_counts, limits.session_lines)
  Tour { sessions, selection, numbers: numbered(groups.flat_map(group => group)) }
}

fn numbered(stops: [Int]) -> Map<Int, Size> {
  claim every definition, number in result { stops.get(number - 1) == definition }
  claim every stop in stops { result.has(stop) }

  var numbers = Map<Int, Size>()
  for at, definition in stops { numbers[definition] = at + 1 }
  numbers
}

// The definitions in reading order.
pub fn Tour.stops(self) -> List<Int> {
  claim result == stops_in(@sessions)

  @sessions.flat_map(session => session.groups).flat_map(group => group)
}

// Stops are numbered from 1, across all the sessions.
pub fn Tour.number_of(self, definition: Int) -> Size? {
  claim (result is not none) == stops_in(@sessions).has(definition)
  claim if result is some(number) { stops_in(@sessions).get(number - 1) == definition }

  @numbers.get(definition)
}

// Returns those of a stop's needs that the tour leaves out.
pub fn Tour.omitted(self, needs: [Int]) -> List<Int> {
  claim every need in needs { stops_in(@sessions).has(need) or result.has(need) }
  claim result == needs.filter(need => not stops_in(@sessions).has(need))

  needs.filter(need => not @numbers.has(need))
}
