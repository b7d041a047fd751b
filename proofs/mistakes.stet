// Why `check_scopes` refuses a list of scopes exactly when the pieces have a mistake of scope.

part of emitter

spec fn lists_a_symbol_twice(scopes: [Scope]) -> Bool {
  opaque
  any each in scopes { has_duplicate(each.declared) }
}

proof fn conflicts_alike(
  scopes: [Scope],
  pieces: [Piece],
  files: [List<Piece>],
  at: Int,
  language: Language,
) {
  require describes(scopes, pieces, files), 0 <= at <= pieces.size

  spec here = nearest_scope(pieces, at)
  claim 0 <= here < scopes.size
  claim has_sound_declarations(scopes, here, language)
    == not (has_conflict(pieces, files, at, language) or has_duplicate(scopes[here].declared))

  seen_is_reached(scopes, pieces, files, at)
  prove every symbol: Symbol {
    is_seen(pieces, files, at, symbol, here) == scopes[here].declared.has(symbol)
  }

  prove every symbol in scopes[here].declared { is_seen(pieces, files, at, symbol, here) }
  prove if has_conflict(pieces, files, at, language) {
    not has_sound_declarations(scopes, here, language)
  } by {
    unfold has_conflict(pieces, files, at, language)
  }

  prove if not has_conflict(pieces, files, at, language)
      and not has_duplicate(scopes[here].declared) {
    has_sound_declarations(scopes, here, language)
  } by {
    unfold has_conflict(pieces, files, at, language)
  }
}

proof fn references_alike(
  scopes: [Scope],
  pieces: [Piece],
  files: [List<Piece>],
  at: Int,
  language: Language,
) {
  require describes(scopes, pieces, files), 0 <= at < pieces.size

  spec here = nearest_scope(pieces, at)
  claim is_bad_reference(pieces, files, at, language) == match pieces[at] {
    :reference(symbol) => not is_innermost(scopes, symbol, here, language)
    :global_reference(name) => sees_fixed(scopes, here, language.name_key(name), language)
    else => false
  }

  if pieces[at] is :reference(symbol) { hiding_alike(scopes, pieces, files, at, symbol, language) }
}

proof fn hiding_alike(
  scopes: [Scope],
  pieces: [Piece],
  files: [List<Piece>],
  at: Int,
  symbol: Symbol,
  language: Language,
) {
  require describes(scopes, pieces, files), 0 <= at < pieces.size

  spec here = nearest_scope(pieces, at)
  claim is_innermost(scopes, symbol, here, language)
    == is_reachable(pieces, files, at, symbol, language)

  seen_is_reached(scopes, pieces, files, at)
}

proof fn mistake_is_found(
  scopes: [Scope],
  pieces: [Piece],
  files: [List<Piece>],
  at: Int,
  language: Language,
) {
  require describes(scopes, pieces, files), 0 <= at <= pieces.size
  require every number in 0..scopes.size { is_sound(scopes, number, language) }
  claim not has_conflict(pieces, files, at, language)
    and not is_bad_reference(pieces, files, at, language)

  conflicts_alike(scopes, pieces, files, at, language)
  prove is_sound(scopes, nearest_scope(pieces, at), language)
  if at < pieces.size {
    references_alike(scopes, pieces, files, at, language)
    piece_is_listed(scopes, pieces, files, at)
  }
}

proof fn scope_is_sound(
  scopes: [Scope],
  pieces: [Piece],
  files: [List<Piece>],
  number: Int,
  language: Language,
) {
  require describes(scopes, pieces, files),
    0 <= number < scopes.size,
    not has_duplicate(scopes[number].declared)
  require every at in 0..=pieces.size {
    not has_conflict(pieces, files, at, language)
      and not is_bad_reference(pieces, files, at, language)
  }

  claim is_sound(scopes, number, language)

  prove every at in 0..=pieces.size {
    if nearest_scope(pieces, at) == number { has_sound_declarations(scopes, number, language) }
  } by {
    conflicts_alike(scopes, pieces, files, at, language)
  }

  prove any at in 0..=pieces.size { nearest_scope(pieces, at) == number } by {
    unfold describes(scopes, pieces, files)
    unfold has_true_spans(scopes, pieces)
  }

  prove has_sound_declarations(scopes, number, language)

  prove every at, piece in pieces {
    if nearest_scope(pieces, at) == number and piece is :reference(symbol) {
      is_innermost(scopes, symbol, number, language)
    }
  } by {
    references_alike(scopes, pieces, files, at, language)
  }

  prove every at, piece in pieces {
    if nearest_scope(pieces, at) == number and piece is :global_reference(name) {
      not sees_fixed(scopes, number, language.name_key(name), language)
    }
  } by {
    references_alike(scopes, pieces, files, at, language)
  }

  prove has_sound_references(scopes, number, language) by {
    unfold describes(scopes, pieces, files)
    unfold lists_only_references(scopes, pieces)
  }
}

proof fn mistakes_alike(
  scopes: [Scope],
  pieces: [Piece],
  files: [List<Piece>],
  language: Language,
) {
  require describes(scopes, pieces, files),
    lists_a_symbol_twice(scopes) == repeats_a_declaration(pieces, pieces.size)
  claim has_scope_mistake(pieces, files, language)
    == not every number in 0..scopes.size { is_sound(scopes, number, language) }

  if every number in 0..scopes.size { is_sound(scopes, number, language) } {
    sound_scopes_have_no_mistake(scopes, pieces, files, language)
  }

  if not has_scope_mistake(pieces, files, language) {
    prove every number in 0..scopes.size { is_sound(scopes, number, language) } by {
      scope_is_sound(scopes, pieces, files, number, language)
    }
  }
}

proof fn sound_scopes_have_no_mistake(
  scopes: [Scope],
  pieces: [Piece],
  files: [List<Piece>],
  language: Language,
) {
  require describes(scopes, pieces, files),
    every number in 0..scopes.size { is_sound(scopes, number, language) }
  claim not lists_a_symbol_twice(scopes)

  claim every at in 0..=pieces.size {
    not has_conflict(pieces, files, at, language)
      and not is_bad_reference(pieces, files, at, language)
  } by {
    mistake_is_found(scopes, pieces, files, at, language)
  }
}
