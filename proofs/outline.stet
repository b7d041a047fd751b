// Why `find_scopes` gives a true list. An outline is that list partway through, when the scopes
// that are open have no end yet. Its spans, declarations and references are followed separately.

part of emitter

spec fn Outline.is_of(self, pieces: [Piece], count: Int) -> Bool {
  opaque
  @has_spans_of(pieces, count)
    and @has_declarations_of(pieces, count)
    and has_true_references(@scopes, pieces, count)
}

spec fn Outline.has_spans_of(self, pieces: [Piece], count: Int) -> Bool {
  opaque
  0 <= count <= pieces.size
    and @open == scopes_around(pieces, count)
    and @scopes.size == pieces[..count].count(piece => piece is :begin_scope) + 1
    and are_nested_so_far(@scopes, @open)
    and has_true_spans_so_far(@scopes, @open, pieces, count)
}

spec fn Outline.has_declarations_of(self, pieces: [Piece], count: Int) -> Bool {
  opaque
  has_declarations_so_far(@scopes, pieces, count)
    and lists_a_symbol_twice(@scopes) == repeats_a_declaration(pieces, count)
}

spec fn are_nested_so_far(scopes: [Scope], open: [Int]) -> Bool {
  open.size > 0
    and open[0] == 0
    and is_ascending(open)
    and (every scope in open { 0 <= scope < scopes.size })
    and every outer, each in scopes {
      open.has(outer)
        or (outer <= each.last_inside < scopes.size and every inner in outer..=each.last_inside {
          not open.has(inner) and scopes[inner].last_inside <= each.last_inside
        })
    }
}

spec fn has_true_spans_so_far(scopes: [Scope], open: [Int], pieces: [Piece], count: Int) -> Bool {
  (every at in 0..=count {
    nearest = nearest_scope(pieces, at)
    0 <= nearest < scopes.size and every scope: Int {
      scopes_around(pieces, at).has(scope)
        == if open.has(scope) { scope <= nearest } else { encloses(scopes, scope, nearest) }
    }
  })
    and every scope in 0..scopes.size {
      any at in 0..=count { nearest_scope(pieces, at) == scope }
    }
}

spec fn has_declarations_so_far(scopes: [Scope], pieces: [Piece], count: Int) -> Bool {
  every symbol: Symbol {
    every scope: Int {
      (any at in 0..count { declares(pieces, at, symbol, scope) })
        == (0 <= scope < scopes.size and scopes[scope].declared.has(symbol))
    }
  }
}

// These three say what one piece does to an outline.

spec fn Outline.has_next_spans(self, before: Outline, piece: Piece) -> Bool {
  opaque
  before.open.last() is some(current)
    and @scopes.size == before.scopes.size + Int(piece is :begin_scope)
    and (every number, each in before.scopes {
      @scopes[number].last_inside
        == if piece is :end_scope and number == current {
          @scopes.size - 1
        } else {
          each.last_inside
        }
    })
    and match piece {
      :begin_scope => @open == before.open + [before.scopes.size]
      :end_scope => before.open.size > 1 and @open == before.open[..before.open.size - 1]
      else => @open == before.open
    }
}

spec fn Outline.has_next_declarations(self, before: Outline, piece: Piece, position: Int) -> Bool {
  opaque
  home = before.open.get(before.open.size - if piece is :outer_declaration(_) { 2 } else { 1 })
    else return false
  is_declaration = piece is :declaration(_) | :outer_declaration(_) | :raw_declaration(_)
  before.scopes.size <= @scopes.size
    and (not is_declaration or 0 <= home < @scopes.size)
    and every number, each in @scopes {
      earlier = (before.scopes.get(number) else Scope {}).declared
      if is_declaration and number == home {
        each.declared.last() is some(symbol)
          and each.declared == earlier + [symbol]
          and is_declared_by(symbol, piece, position)
      } else {
        each.declared == earlier
      }
    }
}

spec fn is_declared_by(symbol: Symbol, piece: Piece, position: Int) -> Bool {
  match piece {
    :declaration(declared) | :outer_declaration(declared) => symbol == declared
    :raw_declaration(name) => symbol.identity.origin is :raw_text(at)
      and at == position
      and symbol.identity.spelling == name
      and symbol.identity.is_fixed
    else => false
  }
}

spec fn Outline.has_next_references(self, before: Outline, piece: Piece) -> Bool {
  opaque
  before.open.last() is some(current)
    and before.scopes.size <= @scopes.size
    and every number, each in @scopes {
      earlier = before.scopes.get(number) else Scope {}
      is_here = number == current
      each.referenced
          == (if is_here and piece is :reference(symbol) {
            earlier.referenced + [symbol]
          } else {
            earlier.referenced
          })
        and each.raw_references
          == (if is_here and piece is :raw_reference(name) {
            earlier.raw_references + [name]
          } else {
            earlier.raw_references
          })
        and each.global_references
          == (if is_here and piece is :global_reference(name) {
            earlier.global_references + [name]
          } else {
            earlier.global_references
          })
    }
}

proof fn outline_grows(before: Outline, after: Outline, pieces: [Piece], at: Int) {
  require 0 <= at < pieces.size, before.is_of(pieces, at)
  require after.has_next_spans(before, pieces[at]),
    after.has_next_declarations(before, pieces[at], at),
    after.has_next_references(before, pieces[at])
  claim after.is_of(pieces, at + 1) and after.open == scopes_around(pieces, at + 1)

  spans_grow(before, after, pieces, at)
  declarations_grow(before, after, pieces, at)
  references_grow(before, after, pieces, at)
}

proof fn spans_grow(before: Outline, after: Outline, pieces: [Piece], at: Int) {
  require 0 <= at < pieces.size,
    before.has_spans_of(pieces, at),
    after.has_next_spans(before, pieces[at])
  claim after.has_spans_of(pieces, at + 1) and after.open == scopes_around(pieces, at + 1)
  claim before.open == scopes_around(pieces, at)
    and 0 <= nearest_scope(pieces, at) < before.scopes.size

  unfold before.has_spans_of(pieces, at)
  unfold after.has_next_spans(before, pieces[at])
  prove after.open == scopes_around(pieces, at + 1)
  prove are_nested_so_far(after.scopes, after.open)
  prove every scope: Int {
    if after.open.has(scope) { scope <= nearest_scope(pieces, at + 1) }
  }

  prove every scope: Int {
    if encloses(after.scopes, scope, nearest_scope(pieces, at + 1)) { after.open.has(scope) }
  } by {
    prove after.open.has(nearest_scope(pieces, at + 1))
  }

  prove if pieces[at] is :end_scope {
    every scope: Int {
      after.open.has(scope) == (before.open.has(scope) and scope != nearest_scope(pieces, at))
    }
  }

  prove has_true_spans_so_far(after.scopes, after.open, pieces, at + 1)
}

proof fn declarations_grow(before: Outline, after: Outline, pieces: [Piece], at: Int) {
  require 0 <= at < pieces.size,
    before.open == scopes_around(pieces, at),
    before.has_declarations_of(pieces, at),
    after.has_next_declarations(before, pieces[at], at)
  claim after.has_declarations_of(pieces, at + 1)

  home = before.open[before.open.size - if pieces[at] is :outer_declaration(_) { 2 } else { 1 }]

  if pieces[at] is :declaration(_) | :outer_declaration(_) | :raw_declaration(_)
      and after.scopes[home].declared.last() is some(added) {
    earlier = (before.scopes.get(home) else Scope {}).declared
    prove declares(pieces, at, added, home)

    duplicates_of_joined(earlier, [added])
  }

  prove has_declarations_so_far(after.scopes, pieces, at + 1)
}

proof fn duplicates_of_joined(first: [Symbol], second: [Symbol]) {
  claim has_duplicate(first + second)
    == (has_duplicate(first) or has_duplicate(second) or any symbol in second { first.has(symbol) })
}

proof fn references_grow(before: Outline, after: Outline, pieces: [Piece], at: Int) {
  require 0 <= at < pieces.size,
    before.open == scopes_around(pieces, at),
    0 <= nearest_scope(pieces, at) < before.scopes.size
  require has_true_references(before.scopes, pieces, at),
    after.has_next_references(before, pieces[at])
  claim lists_each_reference(after.scopes, pieces, at + 1)
  claim lists_only_references(after.scopes, pieces)
}

// Whether `scopes` is the outline's, with an end for the file's scope and with the imports added.
spec fn Outline.ends_as(self, scopes: [Scope], used: [Symbol], import_scope: Int) -> Bool {
  scopes.size == @scopes.size
    and 0 <= import_scope < scopes.size
    and every number, each in @scopes {
      scopes[number].last_inside == (if number == 0 { scopes.size - 1 } else { each.last_inside })
        and scopes[number].declared
          == (if number == import_scope { each.declared + used } else { each.declared })
        and scopes[number].referenced == each.referenced
        and scopes[number].raw_references == each.raw_references
        and scopes[number].global_references == each.global_references
    }
}

proof fn outline_ends(
  outline: Outline,
  scopes: [Scope],
  pieces: [Piece],
  files: [List<Piece>],
  used: [Symbol],
) {
  require outline.is_of(pieces, pieces.size),
    outline.open.size == 1,
    outline.ends_as(scopes, used, import_scope_of(pieces))
  require lists_imports(used, pieces, files), not declares_an_import(pieces)
  claim are_nested(scopes) and has_true_spans(scopes, pieces) by {
    unfold outline.has_spans_of(pieces, pieces.size)
  }

  claim has_true_references(scopes, pieces, pieces.size)
  claim has_true_declarations(scopes, pieces, files) by {
    unfold outline.has_declarations_of(pieces, pieces.size)
  }

  claim lists_a_symbol_twice(scopes) == repeats_a_declaration(pieces, pieces.size) by {
    own = outline.scopes[import_scope_of(pieces)].declared
    prove every symbol in used { not own.has(symbol) }

    duplicates_of_joined(own, used)
  }
}
