// Works out which lines a split class keeps, once its methods have taken theirs.
import ./python { Span }

// The methods are inside the class, and each ends before the next begins.
fn are_in_order(class: Span, methods: [Span]) -> Bool {
  methods.all(method => class.first <= method.first and method.last <= class.last)
    and every at in 1..methods.size { methods[at - 1].last < methods[at].first }
}

spec fn has_line(span: Span, line: Int) -> Bool { span.first <= line <= span.last }

pub fn remainder_of(lines: [Text], class: Span, methods: [Span]) -> List<Span> {
  require class.last <= lines.size, are_in_order(class, methods)

  // Rule 10: no line is lost, unless it's blank.
  claim every line in class.first..=class.last {
    lines[line - 1].is_blank()
      or (any method in methods { has_line(method, line) })
      or any span in result { has_line(span, line) }
  }

  // None is kept twice, or kept and also in a method.
  claim every later in 0..result.size {
    every earlier in 0..later { result[earlier].last < result[later].first }
  }

  claim every span in result {
    every method in methods { span.last < method.first or method.last < span.first }
  }

  // Each span is inside the class, and has no blank line at either end.
  claim every span in result {
    class.first <= span.first
      and span.last <= class.last
      and not lines[span.first - 1].is_blank()
      and not lines[span.last - 1].is_blank()
  }

  var kept = List<Span>(), next = class.first
  for at, method in methods {
    invariant next == if at == 0 { class.first } else { methods[at - 1].last + 1 }
    invariant every earlier in 0..at { methods[earlier].last < next }
    invariant every span in kept { class.first <= span.first and span.last < next }

    if trimmed(lines, next, method.first - 1) is some(span) { kept.push(span) }
    next = method.last + 1
  }

  if trimmed(lines, next, class.last) is some(span) { kept.push(span) }
  kept
}

// Returns those lines without the blank ones at either end, or none if that leaves nothing.
fn trimmed(lines: [Text], from: Int, to: Int) -> Span? {
  var first = from, last = to
  while first <= last and lines[first - 1].is_blank() { first += 1 }
  while first <= last and lines[last - 1].is_blank() { last -= 1 }
  if first <= last { Span { first, last } } else { none }
}
