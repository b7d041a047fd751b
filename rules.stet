// The rules that `render` is proved to keep, in the terms of meaning.stet.

part of emitter

spec fn is_same_name(a: Str, b: Str, language: Language) -> Bool {
  language.name_key(a) == language.name_key(b)
}

// Each declared symbol has a name, which is legal and not reserved unless raw text spelled it.
spec fn are_names_legal(pieces: [Piece], names: Map<Symbol, Text>, language: Language) -> Bool {
  (every symbol: Symbol { names.has(symbol) == is_declared(pieces, symbol) })
    and every symbol, name in names {
      (not symbol.identity.is_fixed or name == symbol.identity.spelling)
        and (is_raw(symbol) or (is_legal(name, language) and not is_reserved(name, language)))
    }
}

// Nowhere are two symbols with one name both in scope, unless both names are fixed.
spec fn is_nothing_shadowed(pieces: [Piece], names: Map<Symbol, Text>, language: Language) -> Bool {
  every a, first in names {
    every b, second in names {
      if a != b and is_same_name(first, second, language) and are_in_scope_together(pieces, a, b) {
        a.identity.is_fixed and b.identity.is_fixed
      }
    }
  }
}

// Reading the output as its compiler would, each name that's used means what its author meant.
spec fn is_nothing_captured(pieces: [Piece], names: Map<Symbol, Text>, language: Language) -> Bool {
  every at, piece in pieces {
    match piece {
      :reference(symbol) => any home: Int {
        is_found_first(pieces, at, symbol, home, names, language)
      }
      :raw_reference(used) => every symbol, name in names {
        if is_in_scope(pieces, at, symbol) and is_same_name(name, used, language) {
          symbol.identity.is_fixed
        }
      }
      :global_reference(used) => every symbol, name in names {
        not (is_in_scope(pieces, at, symbol) and is_same_name(name, used, language))
      }
      else => true
    }
  }
}

// Anything else with the symbol's name is declared further out than its `home`.
spec fn is_found_first(
  pieces: [Piece],
  at: Int,
  symbol: Symbol,
  home: Int,
  names: Map<Symbol, Text>,
  language: Language,
) -> Bool {
  opaque
  is_seen(pieces, at, symbol, home)
    and names.get(symbol) is some(own)
    and every other, name in names {
      every scope: Int {
        if other != symbol
            and is_same_name(name, own, language)
            and is_seen(pieces, at, other, scope) {
          scope < home
        }
      }
    }
}

// A symbol is renamed only if its spelling is illegal, reserved, global or the name of a rival.
spec fn are_spellings_kept(pieces: [Piece], names: Map<Symbol, Text>, language: Language) -> Bool {
  every symbol, name in names {
    spelling = symbol.identity.spelling
    name == spelling
      or not is_spelled_legally(symbol, language)
      or is_reserved(spelling, language)
      or is_global(pieces, language.name_key(spelling), language)
      or any other, taken in names {
        other != symbol
          and is_same_name(taken, spelling, language)
          and are_in_scope_together(pieces, symbol, other)
      }
  }
}
