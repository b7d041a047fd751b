// The mistakes that `render` and `render_all` are proved to refuse, in the terms of meaning.stet.

part of emitter

spec fn has_mistake(pieces: [Piece], files: [List<Piece>], language: Language) -> Bool {
  opaque
  has_section(pieces)
    or declares_an_import(pieces)
    or has_misplaced_piece(pieces)
    or has_scope_mistake(pieces, files, language)
    or (any symbol: Symbol {
      is_declared(pieces, files, symbol) and has_bad_fixed_name(symbol, language)
    })
    or has_ambiguous_import(pieces, files)
    or has_unknown_name(pieces, files)
}

spec fn has_ambiguous_import(pieces: [Piece], files: [List<Piece>]) -> Bool {
  any symbol: Symbol {
    is_borrowed(pieces, files, symbol) and is_exported_twice(files, symbol)
  }
}

spec fn is_exported_twice(files: [List<Piece>], symbol: Symbol) -> Bool {
  any i, first in files {
    any j, second in files {
      i != j and is_exported(first, symbol) and is_exported(second, symbol)
    }
  }
}

// A member may be declared in any of the files.
spec fn has_unknown_name(pieces: [Piece], files: [List<Piece>]) -> Bool {
  any piece in pieces {
    piece is :name(symbol) | :member(symbol)
      and not is_declared(pieces, files, symbol)
      and (piece is :name(_) or not any file in files { is_own(file, symbol) })
  }
}

spec fn declares_an_import(pieces: [Piece]) -> Bool {
  any piece in pieces {
    piece is :declaration(symbol) | :outer_declaration(symbol)
      and symbol.identity.origin is :imported(_, _)
  }
}

spec fn has_misplaced_piece(pieces: [Piece]) -> Bool {
  any at in 0..pieces.size { is_misplaced(pieces, at) }
}

spec fn is_misplaced(pieces: [Piece], at: Int) -> Bool {
  0 <= at < pieces.size and match pieces[at] {
    :outer_declaration(_) => scopes_around(pieces, at).size == 1
    :imports => any earlier in 0..at { pieces[earlier] is :imports }
    else => false
  }
}

spec fn has_scope_mistake(pieces: [Piece], files: [List<Piece>], language: Language) -> Bool {
  repeats_a_declaration(pieces, pieces.size) or any at in 0..=pieces.size {
    has_conflict(pieces, files, at, language) or is_bad_reference(pieces, files, at, language)
  }
}

// Whether two of the first `count` pieces declare one symbol in one scope.
spec fn repeats_a_declaration(pieces: [Piece], count: Int) -> Bool {
  opaque
  any second in 0..count {
    any first in 0..second {
      any symbol: Symbol {
        any home: Int {
          declares(pieces, first, symbol, home) and declares(pieces, second, symbol, home)
        }
      }
    }
  }
}

// Whether the nearest scope declares a symbol that's in scope already, or two clashing names.
spec fn has_conflict(pieces: [Piece], files: [List<Piece>], at: Int, language: Language) -> Bool {
  opaque
  home = nearest_scope(pieces, at)
  any symbol: Symbol {
    is_seen(pieces, files, at, symbol, home)
      and ((any outer: Int { outer != home and is_seen(pieces, files, at, symbol, outer) })
        or any other: Symbol {
          other != symbol
            and is_seen(pieces, files, at, other, home)
            and clash(symbol, other, language)
        })
  }
}

// Whether what's referred to here is out of scope, or is hidden by a fixed name.
spec fn is_bad_reference(
  pieces: [Piece],
  files: [List<Piece>],
  at: Int,
  language: Language,
) -> Bool {
  opaque
  0 <= at < pieces.size and match pieces[at] {
    :reference(symbol) => not is_reachable(pieces, files, at, symbol, language)
    :global_reference(name) =>
      has_fixed_in_scope(pieces, files, at, language.name_key(name), language)
    else => false
  }
}

spec fn is_reachable(
  pieces: [Piece],
  files: [List<Piece>],
  at: Int,
  symbol: Symbol,
  language: Language,
) -> Bool {
  any home: Int {
    is_seen(pieces, files, at, symbol, home)
      and not is_hidden_at(pieces, files, at, symbol, home, language)
  }
}

spec fn is_hidden_at(
  pieces: [Piece],
  files: [List<Piece>],
  at: Int,
  symbol: Symbol,
  home: Int,
  language: Language,
) -> Bool {
  opaque
  any other: Symbol {
    any inner: Int {
      inner > home and is_seen(pieces, files, at, other, inner) and clash(symbol, other, language)
    }
  }
}
