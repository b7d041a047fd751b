// A set of scopes, kept as ranges of their numbers, so that adding a scope with all those inside it
// takes the same time however many there are.

import sorted { SortedMap }

// The scopes whose numbers are from `first` to `last`.
pub data Span { first: Int, last: Int } where first <= last

// Each entry is a span's `first` and `last`.
pub type ScopeSet { spans: SortedMap<Int, Int> }
  claim @spans.is_valid()
  claim every entry in @spans.entries() { entry.key <= entry.value }
  claim every a in @spans.entries() {
    every b in @spans.entries() {
      if a.key < b.key { a.value < b.key }
    }
  }

pub spec fn ScopeSet.has(self, scope: Int) -> Bool {
  any entry in @spans.entries() { entry.key <= scope <= entry.value }
}

pub fn ScopeSet.new() -> ScopeSet {
  claim every scope: Int { not result.has(scope) }

  ScopeSet { spans: SortedMap.new() }
}

// Returns a scope that's both in the set and in the span, if there is one.
pub fn ScopeSet.find_in(self, span: Span) -> Int? {
  claim if result is some(scope) { span.first <= scope <= span.last and @has(scope) }
  claim if result is none {
    every scope in span.first..=span.last { not @has(scope) }
  }

  max((try @find_overlap(span)).first, span.first)
}

pub fn ScopeSet.add(edit self, span: Span) {
  claim every scope: Int {
    @has(scope) == ((old self).has(scope) or span.first <= scope <= span.last)
  }

  var merged = span
  while @find_overlap(merged) is some(other) {
    decreases @spans.size
    invariant every scope: Int {
      (@has(scope) or merged.first <= scope <= merged.last)
        == ((old self).has(scope) or span.first <= scope <= span.last)
    }

    _ = @spans.remove(other.first)
    merged = Span { first: min(merged.first, other.first), last: max(merged.last, other.last) }
  }

  _ = @spans.put(merged.first, merged.last)
}

// The stored spans never overlap, so only the last one that starts early enough can reach `span`.
fn ScopeSet.find_overlap(self, span: Span) -> Span? {
  claim if result is some(found) {
    found.first <= span.last
      and span.first <= found.last
      and any entry in @spans.entries() { entry.key == found.first and entry.value == found.last }
  }

  claim if result is none {
    every entry in @spans.entries() { entry.value < span.first or span.last < entry.key }
  }

  var earlier = @spans.iter().at_most(span.last).descending()
  entry = try earlier.next()
  if entry.value >= span.first { Span { first: entry.key, last: entry.value } } else { none }
}
