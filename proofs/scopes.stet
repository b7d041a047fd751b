// Ties the list that `find_scopes` makes to the scopes that meaning.stet reads from the pieces.

part of emitter

spec fn encloses(scopes: [Scope], outer: Int, inner: Int) -> Bool {
  0 <= outer < scopes.size and outer <= inner <= scopes[outer].last_inside
}

// A scope ends no later than those around it.
spec fn are_nested(scopes: [Scope]) -> Bool {
  every outer, each in scopes {
    outer <= each.last_inside < scopes.size
      and every inner in outer..=each.last_inside { scopes[inner].last_inside <= each.last_inside }
  }
}

spec fn describes(scopes: [Scope], pieces: [Piece], files: [List<Piece>]) -> Bool {
  opaque
  are_nested(scopes)
    and has_true_spans(scopes, pieces)
    and has_true_declarations(scopes, pieces, files)
    and has_true_references(scopes, pieces, pieces.size)
}

// Whether these are the scopes of these pieces, with the same ones around each position.
spec fn has_true_spans(scopes: [Scope], pieces: [Piece]) -> Bool {
  opaque
  (every at in 0..=pieces.size {
    every scope: Int {
      scopes_around(pieces, at).has(scope) == encloses(scopes, scope, nearest_scope(pieces, at))
    }
  })
    and every scope in 0..scopes.size {
      any at in 0..=pieces.size { nearest_scope(pieces, at) == scope }
    }
}

spec fn has_true_declarations(scopes: [Scope], pieces: [Piece], files: [List<Piece>]) -> Bool {
  opaque
  every symbol: Symbol {
    every scope: Int {
      is_declared_in(pieces, files, symbol, scope)
        == (0 <= scope < scopes.size and scopes[scope].declared.has(symbol))
    }
  }
}

// Whether the scopes list the references among the first `count` pieces, and invent none.
spec fn has_true_references(scopes: [Scope], pieces: [Piece], count: Int) -> Bool {
  lists_each_reference(scopes, pieces, count) and lists_only_references(scopes, pieces)
}

spec fn lists_each_reference(scopes: [Scope], pieces: [Piece], count: Int) -> Bool {
  opaque
  every at, piece in pieces {
    at >= count or (scopes.get(nearest_scope(pieces, at)) is some(scope) and scope.lists(piece))
  }
}

spec fn Scope.lists(self, piece: Piece) -> Bool {
  match piece {
    :reference(symbol) => @referenced.has(symbol)
    :raw_reference(name) => @raw_references.has(name)
    :global_reference(name) => @global_references.has(name)
    else => true
  }
}

spec fn lists_only_references(scopes: [Scope], pieces: [Piece]) -> Bool {
  opaque
  every number, each in scopes {
    (every symbol in each.referenced {
      any at, piece in pieces {
        piece is :reference(used) and used == symbol and nearest_scope(pieces, at) == number
      }
    })
      and (every name in each.raw_references {
        any at, piece in pieces {
          piece is :raw_reference(used) and used == name and nearest_scope(pieces, at) == number
        }
      })
      and every name in each.global_references {
        any at, piece in pieces {
          piece is :global_reference(used) and used == name and nearest_scope(pieces, at) == number
        }
      }
  }
}

spec fn is_ascending(numbers: [Int]) -> Bool {
  every i, a in numbers {
    every j, b in numbers { i >= j or a < b }
  }
}
