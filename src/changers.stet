// Turns what each definition changes into what changes each. Definitions are just indexes here.

// `changed[changer]` lists the definitions that it changes, with repeats, and perhaps itself.
pub fn changers_of(changed: [List<Int>]) -> List<List<Int>> {
  claim result.size == changed.size

  // Rule 8: each list has exactly the others that change that definition, once each and in order.
  claim every target in 0..changed.size {
    every other in 0..changed.size {
      if other != target and changed[other].has(target) { result[target].has(other) }
    }
  }

  claim every target in 0..changed.size { are_changers(changed, target, result[target]) }

  var changers = List.filled(changed.size, List<Int>())
  for changer, targets in changed {
    invariant every target in 0..changed.size {
      every other in 0..changer {
        if other != target and changed[other].has(target) { changers[target].has(other) }
      }
    }

    for target in targets {
      invariant every d in 0..changed.size {
        are_changers(changed, d, changers[d]) and every other in changers[d] { other <= changer }
      }

      if target != changer and changers[target].last() != changer { changers[target].push(changer) }
    }
  }

  changers
}

// Each of the listed changes the target, and comes after the one before it.
spec fn are_changers(changed: [List<Int>], target: Int, listed: [Int]) -> Bool {
  every at in 0..listed.size {
    other = listed[at]
    other != target
      and changed.get(other)?.has(target) == true
      and every earlier in listed[..at] { earlier < other }
  }
}

expect changers_of([[1, 0, 1], [], [1, 0]]) == [[2], [0, 2], []]
