// What it means for one definition to rely on another, and a search that's proved to find just
// that.
//
// `needs[user]` lists the definitions that `user` refers to.

// Nothing in the set refers to anything outside it.
spec fn is_closed(needs: [List<Int>], set: SpecSet<Int>) -> Bool {
  every user in 0..needs.size {
    every need in needs[user] {
      if set.has(user) { set.has(need) }
    }
  }
}

// Following references from `user` leads to `target`. Every definition relies on itself.
pub spec fn relies_on(needs: [List<Int>], user: Int, target: Int) -> Bool {
  every set: SpecSet<Int> {
    if set.has(user) and is_closed(needs, set) { set.has(target) }
  }
}

pub spec fn is_reached(needs: [List<Int>], starts: [Int], target: Int) -> Bool {
  any start in starts { relies_on(needs, start, target) }
}

// There's a mark for each definition, and whatever a marked one refers to is marked too.
pub spec fn is_fully_marked(needs: [List<Int>], is_marked: [Bool]) -> Bool {
  is_marked.size == needs.size and every user in 0..needs.size {
    every need in needs[user] {
      if is_marked[user] { 0 <= need < needs.size and is_marked[need] }
    }
  }
}

// Marks all that the starts rely on. It takes time only for what wasn't marked yet.
pub fn mark_reached(needs: [List<Int>], edit is_marked: List<Bool>, starts: [Int]) {
  proved require is_fully_marked(needs, is_marked)
  claim is_fully_marked(needs, is_marked)
  claim every start in starts { 0 <= start < needs.size }
  claim every target in 0..needs.size {
    is_marked[target] == ((old is_marked)[target] or is_reached(needs, starts, target))
  }

  var pending = copy starts
  while pending.pop() is some(user) {
    invariant is_marked.size == needs.size

    // The search stays within what the starts rely on.
    invariant every next in pending { is_reached(needs, starts, next) }

    // No mark is removed.
    invariant every d in 0..needs.size {
      if (old is_marked)[d] { is_marked[d] }
    }

    // A new mark is on something that the starts rely on.
    invariant every d in 0..needs.size {
      if is_marked[d] { (old is_marked)[d] or is_reached(needs, starts, d) }
    }

    // Each start, and each need of a marked definition, is marked or pending.
    invariant every start in starts {
      pending.has(start) or (0 <= start < needs.size and is_marked[start])
    }

    invariant every d in 0..needs.size {
      every need in needs[d] {
        if is_marked[d] {
          pending.has(need) or (0 <= need < needs.size and is_marked[need])
        }
      }
    }

    if is_marked[user] { continue }
    is_marked[user] = true
    pending.extend(needs[user])
  }

  proof marks_follow_reliance(needs, is_marked)
}

// The marked definitions are a closed set, so nothing that one relies on can be outside it.
proof fn marks_follow_reliance(needs: [List<Int>], is_marked: [Bool]) {
  require is_fully_marked(needs, is_marked)
  claim every user in 0..needs.size {
    every target in 0..needs.size {
      if is_marked[user] and relies_on(needs, user, target) { is_marked[target] }
    }
  }

  set = SpecSet.of(range_list(0, needs.size).filter(d => is_marked[d]))
  prove every d in 0..needs.size { set.has(d) == is_marked[d] }
  prove is_closed(needs, set)
}
