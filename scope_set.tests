type Start = Int where 0 <= it < 24
type Extra = Int where 0 <= it < 6

test "it agrees with a plain set of numbers" (added: List<(Start, Extra)>) {
  var set = ScopeSet(), model = Set<Int>()
  for (first, extra) in added {
    span = Span { first, last: first + extra }
    expect (set.find_in(span) is not none) == model.any(scope => span.first <= scope <= span.last)
    set.add(span)
    for scope in span.first..=span.last { model.add(scope) }
  }

  for scope in 0..30 {
    expect (set.find_in(Span { first: scope, last: scope }) == scope) == model.has(scope)
  }
}
