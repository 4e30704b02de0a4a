// Plans a tour from the map of references alone. Definitions are just indexes here.
part proofs/tour

import ./features { Feature }
import ./order { arrange, has_same_groups, is_reading_order, is_whole_cycle }
import ./ranking {
  Group, Selection, divides_needed, feature_count, has_member, is_needed_group, member_count,
  most_needed,
}
import ./reliance { relies_on }
import ./sessions { Session, are_full, keeps_budget, pack }

pub data Limits { stops: Int, session_lines: Int }

pub type Tour {
  pub readonly sessions: List<Session>,
  pub readonly selection: Selection,
  numbers: Map<Int, Size>,
}
  claim every definition, number in @numbers { stops_in(@sessions).get(number - 1) == definition }
  claim every stop in stops_in(@sessions) { @numbers.has(stop) }

  // The stops are exactly the members of the chosen groups.
  claim every stop in stops_in(@sessions) {
    any group in @selection.chosen { group.members.has(stop) }
  }
  claim every group in @selection.chosen {
    every member in group.members { stops_in(@sessions).has(member) }
  }

spec fn groups_in(sessions: [Session]) -> [List<Int>] {
  sessions.flat_map(session => session.groups)
}

spec fn stops_in(sessions: [Session]) -> [Int] { groups_in(sessions).flat_map(group => group) }

// `needs` and `line_counts` have an item for each definition. The rules are those in NOTES.md.
pub fn plan(needs: [List<Int>], line_counts: [Size], features: [Feature], limits: Limits) -> Tour {
  claim is_reading_order(needs, groups_in(result.sessions))

  spec stops = stops_in(result.sessions)

  // Rule 1: no definition appears twice.
  claim stops.all_distinct(stop => stop)

  // Rule 2: a stop relies on a later one only if they form a cycle.
  claim every later in 0..stops.size {
    every earlier in 0..later {
      if relies_on(needs, stops[earlier], stops[later]) {
        relies_on(needs, stops[later], stops[earlier])
      }
    }
  }

  // Rule 3: each group is a whole cycle, so a session has all of one or none of it.
  claim every session in result.sessions {
    every group in session.groups { is_whole_cycle(needs, group) }
  }

  // Rule 4: only a session of one group is over the budget. None ends while it has room for more.
  claim every session in result.sessions {
    keeps_budget(line_counts, limits.session_lines, session)
  }

  claim are_full(line_counts, limits.session_lines, result.sessions)

  // Rule 6: nothing is left out in favor of a definition that fewer features need.
  claim every stop in stops {
    every other in 0..needs.size {
      stops.has(other)
        or feature_count(needs, features, other) <= feature_count(needs, features, stop)
    }
  }

  // Every stop is needed, and there are as many as were asked for, if the features need that many.
  claim every stop in stops {
    0 <= stop < needs.size and feature_count(needs, features, stop) > 0
  }

  claim stops.size >= limits.stops or every other in 0..needs.size {
    stops.has(other) or feature_count(needs, features, other) == 0
  }

  // Only a cycle takes it past that number.
  claim stops.size == 0
    or any group in groups_in(result.sessions) { stops.size - group.size < limits.stops }

  // The selection says truly which features need each stop, and what else they need.
  claim divides_needed(needs, features, result.selection)

  selection = most_needed(needs, features, limits.stops)
  groups = arrange(needs, selection.chosen.map(group => group.members))
  proof stops_are_the_chosen(needs, selection.chosen, groups)
  proof chosen_are_needed(needs, features, selection.chosen)
  proof reads_in_order(needs, groups)
  sessions = pack(groups, line_counts, limits.session_lines)
  Tour { sessions, selection, numbers: numbered(groups.flat_map(group => group)) }
}

fn numbered(stops: [Int]) -> Map<Int, Size> {
  claim every definition, number in result { stops.get(number - 1) == definition }
  claim every stop in stops { result.has(stop) }

  var numbers = Map<Int, Size>()
  for at, definition in stops { numbers[definition] = at + 1 }
  numbers
}

// The definitions in reading order.
pub fn Tour.stops(self) -> List<Int> {
  claim result == stops_in(@sessions)

  @sessions.flat_map(session => session.groups).flat_map(group => group)
}

// Stops are numbered from 1, across all the sessions.
pub fn Tour.number_of(self, definition: Int) -> Size? {
  claim (result is not none) == stops_in(@sessions).has(definition)
  claim if result is some(number) { stops_in(@sessions).get(number - 1) == definition }

  @numbers.get(definition)
}

// Returns those of the definitions that aren't stops. They may be what a stop or a shown start
// refers to (rule 5), a class's methods (rule 11), or a feature's starts.
pub fn Tour.omitted(self, definitions: [Int]) -> List<Int> {
  claim every index in definitions { stops_in(@sessions).has(index) or result.has(index) }
  claim result == definitions.filter(index => not stops_in(@sessions).has(index))

  definitions.filter(index => not @numbers.has(index))
}

// A start that isn't a stop, and the index of the first feature that starts there.
pub data OmittedStart { feature: Int, definition: Int }

// These go feature by feature. By rule 1, a start that several features share is listed once.
pub fn Tour.omitted_starts(self, features: [Feature]) -> List<OmittedStart> {
  // Rule 12: every start of every feature is a stop or is listed.
  claim every feature in features {
    every start in feature.starts {
      stops_in(@sessions).has(start) or any omitted in result { omitted.definition == start }
    }
  }

  // Rule 1: no stop is listed, and nothing is listed twice.
  claim every omitted in result { not stops_in(@sessions).has(omitted.definition) }
  claim result.all_distinct(omitted => omitted.definition)

  // Each is a start of its feature, and of no earlier one.
  claim every omitted in result {
    0 <= omitted.feature < features.size
      and features[omitted.feature].starts.has(omitted.definition)
      and every earlier in features[..omitted.feature] {
        not earlier.starts.has(omitted.definition)
      }
  }

  var listed = List<OmittedStart>(), seen = Set<Int>()
  for index, feature in features {
    for start in feature.starts {
      if not @numbers.has(start) and seen.add(start) {
        listed.push(OmittedStart { feature: index, definition: start })
      }
    }
  }

  listed
}
