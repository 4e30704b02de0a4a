// Cuts the reading order into sessions that fit the line budget.
//
// `line_counts[definition]` is the length of a definition's excerpts.

pub data Session { groups: List<List<Int>> }

spec fn group_length(line_counts: [Size], group: [Int]) -> Int {
  group.sum(definition => line_counts.get(definition) else 0)
}

spec fn session_length(line_counts: [Size], groups: [List<Int>]) -> Int {
  groups.sum(group => group_length(line_counts, group))
}

pub spec fn keeps_budget(line_counts: [Size], budget: Int, session: Session) -> Bool {
  session.groups.size == 1
    or (session.groups.size > 1 and session_length(line_counts, session.groups) <= budget)
}

// A session ends only when the next group wouldn't fit.
pub spec fn are_full(line_counts: [Size], budget: Int, sessions: [Session]) -> Bool {
  every at in 1..sessions.size {
    sessions[at].groups.first() is some(next)
      and session_length(line_counts, sessions[at - 1].groups) + group_length(line_counts, next)
        > budget
  }
}

pub fn pack(groups: [List<Int>], line_counts: [Size], budget: Int) -> List<Session> {
  // No group is lost, repeated, moved or split.
  claim result.flat_map(session => session.groups) == groups
  claim every session in result { keeps_budget(line_counts, budget, session) }
  claim are_full(line_counts, budget, result)

  var sessions = List<Session>(), start: Size = 0
  while start < groups.size {
    // The sessions so far hold exactly the groups before `start`.
    invariant sessions.flat_map(session => session.groups) == groups[..start]

    // Each is full, and the last had no room for the group at `start`.
    invariant are_full(line_counts, budget, sessions)
    invariant if sessions.last() is some(last) and start < groups.size {
      session_length(line_counts, last.groups) + group_length(line_counts, groups[start]) > budget
    }

    end = start + count_that_fit(groups[start..], line_counts, budget)
    sessions.push(Session { groups: groups[start..end] })
    start = end
  }

  sessions
}

// The first group is always taken, however long it is.
fn count_that_fit(groups: [List<Int>], line_counts: [Size], budget: Int) -> Size {
  require not groups.is_empty()
  claim 1 <= result <= groups.size
  claim result == 1 or session_length(line_counts, groups[..result]) <= budget
  claim result == groups.size
    or session_length(line_counts, groups[..result]) + group_length(line_counts, groups[result])
      > budget

  var lines = 0
  for at, group in groups {
    invariant lines == session_length(line_counts, groups[..at])

    lines += lines_in(group, line_counts)
    if at > 0 and lines > budget { return at }
  }

  groups.size
}

fn lines_in(group: [Int], line_counts: [Size]) -> Int {
  claim result == group_length(line_counts, group)

  var lines = 0
  for definition in group { lines += line_counts[definition] }

  lines
}
