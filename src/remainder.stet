// Works out which lines a split class keeps, once its methods have taken theirs.
import ./python { Span }

// The methods are inside the class, and each ends before the next begins.
fn are_in_order(class: Span, methods: [Span]) -> Bool {
  methods.all(method => class.first <= method.first and method.last <= class.last)
    and every at in 1..methods.size { methods[at - 1].last < methods[at].first }
}

pub fn remainder_of(lines: [Text], class: Span, methods: [Span]) -> List<Span> {
  require class.last <= lines.size, are_in_order(class, methods)

  var kept = List<Span>(), next = class.first
  for method in methods {
    if trimmed(lines, next, method.first - 1) is some(span) { kept.push(span) }
    next = method.last + 1
  }

  if trimmed(lines, next, class.last) is some(span) { kept.push(span) }
  kept
}

// Returns those lines without the blank ones at either end, or none if that leaves nothing.
fn trimmed(lines: [Text], from: Int, to: Int) -> Span? {
  var first = from, last = to
  while first <= last and lines[first - 1].is_blank() { first += 1 }
  while first <= last and lines[last - 1].is_blank() { last -= 1 }
  if first <= last { Span { first, last } } else { none }
}
