// A set of scopes, kept as ranges of their numbers, so that adding a scope with all those inside it
// takes the same time however many there are.

import sorted { SortedMap }

// The scopes whose numbers are from `first` to `last`.
pub data Span { first: Int, last: Int } where first <= last

// Each entry is a span's `first` and `last`.
pub type ScopeSet { spans: SortedMap<Int, Int> }

pub fn ScopeSet.new() -> ScopeSet { ScopeSet { spans: SortedMap.new() } }

// Returns whether the set has any scope in the span.
pub fn ScopeSet.has_any(self, span: Span) -> Bool { @find_overlap(span) is not none }

pub fn ScopeSet.add(edit self, span: Span) {
  var merged = span
  while @find_overlap(merged) is some(other) {
    decreases @spans.size

    _ = @spans.remove(other.first)
    merged = Span { first: min(merged.first, other.first), last: max(merged.last, other.last) }
  }

  _ = @spans.put(merged.first, merged.last)
}

// The stored spans never overlap, so only the last one that starts early enough can reach `span`.
fn ScopeSet.find_overlap(self, span: Span) -> Span? {
  var earlier = @spans.iter().at_most(span.last).descending()
  entry = try earlier.next()
  if entry.value >= span.first { Span { first: entry.key, last: entry.value } } else { none }
}
