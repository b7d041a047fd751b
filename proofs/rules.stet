// Carries what's proved of the list of scopes over to the pieces, which the rules are stated on.

part of emitter

proof fn seen_is_reached(scopes: [Scope], pieces: [Piece], files: [List<Piece>], at: Int) {
  require describes(scopes, pieces, files), 0 <= at <= pieces.size
  claim 0 <= nearest_scope(pieces, at) < scopes.size by {
    prove scopes_around(pieces, at).has(nearest_scope(pieces, at))
  }

  claim every symbol: Symbol {
    every home: Int {
      is_seen(pieces, files, at, symbol, home)
        == reaches(scopes, symbol, home, nearest_scope(pieces, at))
    }
  }

  claim every symbol: Symbol {
    is_in_scope(pieces, files, at, symbol) == sees(scopes, nearest_scope(pieces, at), symbol)
  }
}

proof fn piece_is_listed(scopes: [Scope], pieces: [Piece], files: [List<Piece>], at: Int) {
  require describes(scopes, pieces, files), 0 <= at < pieces.size
  claim scopes.get(nearest_scope(pieces, at)) is some(scope) and scope.lists(pieces[at])
}

proof fn declared_is_listed(scopes: [Scope], pieces: [Piece], files: [List<Piece>]) {
  require describes(scopes, pieces, files)
  claim every symbol: Symbol {
    is_declared(pieces, files, symbol) == is_listed(scopes, symbol)
  }
}

proof fn together_alike(
  scopes: [Scope],
  pieces: [Piece],
  files: [List<Piece>],
  a: Symbol,
  b: Symbol,
) {
  require describes(scopes, pieces, files)
  claim are_in_scope_together(pieces, files, a, b) == are_seen_together(scopes, a, b)

  prove every at in 0..=pieces.size {
    (is_in_scope(pieces, files, at, a) and is_in_scope(pieces, files, at, b))
        == (sees(scopes, nearest_scope(pieces, at), a)
          and sees(scopes, nearest_scope(pieces, at), b))
      and 0 <= nearest_scope(pieces, at) < scopes.size
  } by {
    seen_is_reached(scopes, pieces, files, at)
  }
}

proof fn fixed_alike(
  scopes: [Scope],
  pieces: [Piece],
  files: [List<Piece>],
  at: Int,
  key: Str,
  language: Language,
) {
  require describes(scopes, pieces, files), 0 <= at <= pieces.size
  claim has_fixed_in_scope(pieces, files, at, key, language)
    == sees_fixed(scopes, nearest_scope(pieces, at), key, language)
}

proof fn globals_alike(
  scopes: [Scope],
  pieces: [Piece],
  files: [List<Piece>],
  globals: Set<Text>,
  key: Text,
  language: Language,
) {
  require describes(scopes, pieces, files), lists_globals(globals, scopes, scopes.size, language)
  claim globals.has(key) == is_global(pieces, files, key, language)

  prove every at, piece in pieces {
    if piece is :raw_reference(name) | :global_reference(name)
        and language.name_key(name) == key
        and not has_fixed_in_scope(pieces, files, at, key, language) {
      globals.has(key)
    }
  } by {
    fixed_alike(scopes, pieces, files, at, key, language)
  }

  prove every number in 0..scopes.size {
    if uses_global(scopes, number, key, language) { is_global(pieces, files, key, language) }
  } by {
    global_is_written(scopes, pieces, files, number, key, language)
  }
}

proof fn global_is_written(
  scopes: [Scope],
  pieces: [Piece],
  files: [List<Piece>],
  number: Int,
  key: Text,
  language: Language,
) {
  require describes(scopes, pieces, files), uses_global(scopes, number, key, language)
  claim is_global(pieces, files, key, language)
}

// All that `check_scopes` and `choose_names` claim, apart from which spellings are kept.
spec fn is_well_named(
  scopes: [Scope],
  globals: Set<Text>,
  names: Map<Symbol, Text>,
  language: Language,
) -> Bool {
  (every number in 0..scopes.size { is_sound(scopes, number, language) })
    and lists_globals(globals, scopes, scopes.size, language)
    and gives_good_names(names, scopes, globals, language)
    and shadows_nothing(names, scopes, language)
}

proof fn rules_are_kept(
  pieces: [Piece],
  files: [List<Piece>],
  scopes: [Scope],
  globals: Set<Text>,
  names: Map<Symbol, Text>,
  language: Language,
) {
  require describes(scopes, pieces, files), is_well_named(scopes, globals, names, language)
  claim are_names_legal(pieces, files, names, language)

  claim is_nothing_shadowed(pieces, files, names, language)
  claim is_nothing_captured(pieces, files, names, language) by {
    prove every at, piece in pieces {
      if piece is :reference(symbol) {
        any home: Int {
          is_found_first(pieces, files, at, symbol, home, names, language)
        }
      }
    } by {
      if piece is :reference(symbol) {
        reference_is_found(pieces, files, scopes, globals, names, at, symbol, language)
      }
    }

    prove every at, piece in pieces {
      every symbol, name in names {
        if piece is :raw_reference(used) | :global_reference(used)
            and is_in_scope(pieces, files, at, symbol)
            and is_same_name(name, used, language) {
          symbol.identity.is_fixed and piece is :raw_reference(_)
        }
      }
    } by {
      if piece is :raw_reference(used) | :global_reference(used) {
        text_is_not_captured(pieces, files, scopes, globals, names, at, used, symbol, language)
      }
    }
  }

  claim every symbol: Symbol {
    if is_barred(symbol, names, scopes, globals, language) {
      is_spelling_unavailable(pieces, files, symbol, names, language)
    }
  } by {
    prove every key: Text { globals.has(key) == is_global(pieces, files, key, language) } by {
      globals_alike(scopes, pieces, files, globals, key, language)
    }
  }

  prove every a: Symbol {
    every b: Symbol {
      are_in_scope_together(pieces, files, a, b) == are_seen_together(scopes, a, b)
    }
  } by {
    together_alike(scopes, pieces, files, a, b)
  }
}

proof fn reference_is_found(
  pieces: [Piece],
  files: [List<Piece>],
  scopes: [Scope],
  globals: Set<Text>,
  names: Map<Symbol, Text>,
  at: Int,
  symbol: Symbol,
  language: Language,
) {
  require describes(scopes, pieces, files), is_well_named(scopes, globals, names, language)
  require 0 <= at < pieces.size, pieces[at] is :reference(used) and used == symbol
  claim any home: Int {
    is_found_first(pieces, files, at, symbol, home, names, language)
  }

  seen_is_reached(scopes, pieces, files, at)
  piece_is_listed(scopes, pieces, files, at)
  here = nearest_scope(pieces, at)
  prove is_sound(scopes, here, language) and scopes[here].referenced.has(symbol)
  prove is_innermost(scopes, symbol, here, language)
  prove every home: Int {
    if reaches(scopes, symbol, home, here) and not is_hidden(scopes, symbol, home, here, language) {
      is_found_first(pieces, files, at, symbol, home, names, language)
    }
  } by {
    prove is_listed(scopes, symbol) and is_sound(scopes, home, language)
    prove every other, name in names {
      every scope: Int {
        if other != symbol
            and is_same_name(name, names[symbol], language)
            and reaches(scopes, other, scope, here) {
          scope < home
        }
      }
    } by {
      prove sees(scopes, here, symbol)
        and sees(scopes, here, other)
        and are_seen_together(scopes, symbol, other)
      prove clash(symbol, other, language)
    }
  }
}

proof fn text_is_not_captured(
  pieces: [Piece],
  files: [List<Piece>],
  scopes: [Scope],
  globals: Set<Text>,
  names: Map<Symbol, Text>,
  at: Int,
  used: Text,
  symbol: Symbol,
  language: Language,
) {
  require describes(scopes, pieces, files), is_well_named(scopes, globals, names, language)
  require 0 <= at < pieces.size,
    pieces[at] is :raw_reference(name) | :global_reference(name) and name == used
  require is_in_scope(pieces, files, at, symbol),
    names.get(symbol) is some(own) and is_same_name(own, used, language)
  claim symbol.identity.is_fixed and pieces[at] is :raw_reference(_)

  seen_is_reached(scopes, pieces, files, at)
  piece_is_listed(scopes, pieces, files, at)
  here = nearest_scope(pieces, at)
  key = language.name_key(used)
  prove is_sound(scopes, here, language)
  prove every other: Symbol {
    if sees(scopes, here, other) and is_fixed_as(other, key, language) { symbol.identity.is_fixed }
  } by {
    prove is_listed(scopes, other) and are_seen_together(scopes, symbol, other)
  }

  prove sees_fixed(scopes, here, key, language) or uses_global(scopes, here, key, language)
  prove symbol.identity.is_fixed
  prove sees_fixed(scopes, here, key, language)
}
