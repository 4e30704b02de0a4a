// Checks whole plans against the spec's words, on small generated projects.

const size = 7

type Index = Int where 0 <= it < size
type Length = Int where 1 <= it <= 6
type Small = Int where 1 <= it <= 12

// Whether one definition is, or leads to, another. This is Warshall's algorithm.
fn closure(references: [(Index, Index)]) -> List<List<Bool>> {
  var leads = List.filled_by(size, a => List.filled_by(size, b => a == b))
  for (user, need) in references { leads[user][need] = true }
  for through in 0..size {
    for a in 0..size {
      for b in 0..size {
        if leads[a][through] and leads[through][b] { leads[a][b] = true }
      }
    }
  }

  leads
}

test "a plan keeps every rule" (
  references: List<(Index, Index)>,
  lengths: [Length; 7],
  starts: List<List<Index>>,
  wanted: Small,
  budget: Small,
) {
  var needs = List.filled(size, List<Int>())
  for (user, need) in references { needs[user].push(need) }
  features = starts.map(each => Feature { label: "", starts: each.map(start => Int(start)) })
  limits = Limits { stops: wanted, session_lines: budget }
  tour = plan(needs, lengths.map(length => Size(length)), features, limits)

  leads = closure(references)
  scores = List.filled_by(size, d => starts.count(each => each.any(start => leads[start][d])))
  sessions = tour.sessions.map(session => session.groups.flat_map(group => group))
  stops = sessions.flat_map(session => session)
  expect tour.stops() == stops and Set.of(stops).size == stops.size
  expect stops.size >= min(wanted, scores.count(score => score > 0))

  for at, stop in stops {
    expect scores[stop] > 0 and tour.number_of(stop) == at + 1
    expect tour.omitted(needs[stop]) == needs[stop].filter(need => not stops.has(need))
    for later in stops[at + 1..] { expect not leads[stop][later] or leads[later][stop] }
    for other in 0..size { expect stops.has(other) or scores[other] <= scores[stop] }
  }

  for session in sessions {
    is_one_cycle = session.all(a => session.all(b => leads[a][b]))
    expect session.sum(stop => Int(lengths[stop])) <= budget or is_one_cycle
    for stop in session {
      for other in 0..size {
        if leads[stop][other] and leads[other][stop] { expect session.has(other) }
      }
    }
  }
}
