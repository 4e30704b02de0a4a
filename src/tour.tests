// Checks whole plans against the spec's words, on small generated projects.

const size = 7

type Index = Int where 0 <= it < size
type Length = Int where 1 <= it <= 6
type Small = Int where 1 <= it <= 12

fn needs_from(references: [(Index, Index)]) -> List<List<Int>> {
  var needs = List.filled(size, List<Int>())
  for (user, need) in references { needs[user].push(need) }
  needs
}

fn features_from(starts: [List<Index>]) -> List<Feature> {
  starts.map(each => Feature { label: "", starts: each.map(start => Int(start)) })
}

fn planned(
  references: [(Index, Index)],
  starts: [List<Index>],
  wanted: Small,
  lengths: [Length; 7] = [1; 7],
  budget: Small = 1,
) -> Tour {
  limits = Limits { stops: wanted, session_lines: budget }
  plan(needs_from(references), lengths.map(length => Size(length)), features_from(starts), limits)
}

// Whether one definition is, or leads to, another. This is Warshall's algorithm.
fn closure(references: [(Index, Index)]) -> List<List<Bool>> {
  var leads = List.filled_by(size, a => List.filled_by(size, b => a == b))
  for (user, need) in references { leads[user][need] = true }
  for through in 0..size {
    for a in 0..size {
      for b in 0..size {
        if leads[a][through] and leads[through][b] { leads[a][b] = true }
      }
    }
  }

  leads
}

test "a plan keeps every rule" (
  references: List<(Index, Index)>,
  lengths: [Length; 7],
  starts: List<List<Index>>,
  wanted: Small,
  budget: Small,
) {
  tour = planned(references, starts, wanted, lengths, budget)

  needs = needs_from(references)
  leads = closure(references)
  scores = List.filled_by(size, d => starts.count(each => each.any(start => leads[start][d])))
  sessions = tour.sessions.map(session => session.groups.flat_map(group => group))
  stops = sessions.flat_map(session => session)
  expect tour.stops() == stops and Set.of(stops).size == stops.size
  expect stops.size >= min(wanted, scores.count(score => score > 0))

  for at, stop in stops {
    expect scores[stop] > 0 and tour.number_of(stop) == at + 1
    expect tour.omitted(needs[stop]) == needs[stop].filter(need => not stops.has(need))
    for later in stops[at + 1..] { expect not leads[stop][later] or leads[later][stop] }
    for other in 0..size { expect stops.has(other) or scores[other] <= scores[stop] }
  }

  for session in sessions {
    is_one_cycle = session.all(a => session.all(b => leads[a][b]))
    expect session.sum(stop => Int(lengths[stop])) <= budget or is_one_cycle
    for stop in session {
      for other in 0..size {
        if leads[stop][other] and leads[other][stop] { expect session.has(other) }
      }
    }
  }
}

// The fewest references from any start to each definition, or `size` if none leads to it.
fn distances(references: [(Index, Index)], starts: [Index]) -> List<Int> {
  var fewest = List.filled_by(size, d => if starts.any(start => start == d) { 0 } else { size })
  for _ in 0..size {
    for (user, need) in references { fewest[need] = min(fewest[need], fewest[user] + 1) }
  }

  fewest
}

// The claims leave ties open, so only this test holds them to NOTES.md.
test "groups rank by features, then nearness, then users, then position" (
  references: List<(Index, Index)>,
  starts: List<List<Index>>,
  wanted: Small,
) {
  selection = planned(references, starts, wanted).selection

  leads = closure(references)
  fewest = distances(references, starts.flat_map(each => each))
  needed = List.filled_by(size, d => d).filter(d => fewest[d] < size)
  cycles = Set.of(needed.map(a => needed.filter(b => leads[a][b] and leads[b][a]))).keys()
  ranked = cycles.sorted_by(cycle => {
    score = starts.count(each => each.any(start => leads[start][cycle[0]]))
    users = references.count(((user, need)) => {
      needed.has(user) and not cycle.has(user) and cycle.has(need)
    })

    (-score, cycle.map(member => fewest[member]).sorted()[0], -users, cycle[0])
  })

  expect (selection.chosen + selection.left_out).map(group => group.members) == ranked
}

// The claims only cover the plans that pass their checks, so a check mustn't refuse a good one.
test "every project of four definitions has a plan" {
  features = List.filled_by(4, start => Feature { label: "", starts: [start] })
  for bits in 0..(1 << 12) {
    needs = List.filled_by(4, user => {
      [1, 2, 3]
        .filter(step => ((bits >> (user * 3 + step - 1)) & 1) == 1)
        .map(step => (user + step) % 4)
    })

    for wanted in [2, 4] {
      limits = Limits { stops: wanted, session_lines: 2 }
      expect plan(needs, [1, 1, 1, 1], features, limits).stops().size >= wanted
    }
  }
}

test "the omitted starts are in the features' order, each where it's first named" (
  references: List<(Index, Index)>,
  starts: List<List<Index>>,
  wanted: Small,
) {
  tour = planned(references, starts, wanted)

  features = features_from(starts)
  listed = tour.omitted_starts(features)
  named = Set.of(features.flat_map(feature => feature.starts)).keys()
  expect listed.map(start => start.definition) == named.filter(start => not tour.stops().has(start))
  for start in listed {
    expect features.find_where(feature => feature.starts.has(start.definition)) == start.feature
  }
}
