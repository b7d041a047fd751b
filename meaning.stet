// What a fragment means, in slow and obvious terms for the claims to use. None of this is built,
// and it shares no code with the functions that it's used to judge.

part of emitter

// The pieces in order, with each nested fragment and each section replaced by what it holds.
spec fn expanded(pieces: [Piece], contents: SpecMap<Section, Fragment>) -> [Piece] {
  filled_in(unnested(pieces), contents)
}

// A section stays as it is if it has no contents, or if it's met inside itself.
spec fn filled_in(pieces: [Piece], contents: SpecMap<Section, Fragment>) -> [Piece] {
  decreases (contents.size(), pieces.size)

  first = pieces.first() else return []
  rest = filled_in(pieces[1..], contents)
  if first is :section(section) and contents.get(section) is some(content) {
    filled_in(unnested(content.pieces.value), contents.without(section)) + rest
  } else {
    [first] + rest
  }
}

spec fn unnested(pieces: [Piece]) -> [Piece] {
  pieces.flat_map(piece => {
    if piece is :nested(inner) { unnested(inner.pieces.value) } else { [piece] }
  })
}

spec fn has_section(pieces: [Piece]) -> Bool {
  any piece in pieces { piece is :section(_) }
}

// The rest is about expanded pieces, and `at` is the position of one. `files` has the pieces of all
// the files that are rendered together, and is empty for a file that's rendered by itself.

// The scopes around a position, outermost first. The file is scope 0, and the others are numbered
// in the order that they begin.
spec fn scopes_around(pieces: [Piece], at: Int) -> [Int] {
  claim result.size > 0

  if not 0 < at <= pieces.size { return [0] }
  before = scopes_around(pieces, at - 1)
  match pieces[at - 1] {
    :begin_scope => before + [pieces[..at].count(piece => piece is :begin_scope)]
    :end_scope if before.size > 1 => before[..before.size - 1]
    else => before
  }
}

spec fn nearest_scope(pieces: [Piece], at: Int) -> Int {
  around = scopes_around(pieces, at)
  around[around.size - 1]
}

spec fn import_scope_of(pieces: [Piece]) -> Int {
  nearest_scope(pieces, pieces.find_where(piece => piece is :imports) else 0)
}

// Each name that raw text declares counts as a fixed symbol of its own.
spec fn declares(pieces: [Piece], at: Int, symbol: Symbol, scope: Int) -> Bool {
  around = scopes_around(pieces, at)
  0 <= at < pieces.size and match pieces[at] {
    :declaration(declared) => symbol == declared and scope == nearest_scope(pieces, at)
    :outer_declaration(declared) =>
      symbol == declared and around.size > 1 and scope == around[around.size - 2]
    :raw_declaration(name) => symbol.identity.origin is :raw_text(position)
      and position == at
      and symbol.identity.spelling == name
      and symbol.identity.is_fixed
      and scope == nearest_scope(pieces, at)
    else => false
  }
}

spec fn is_used_import(pieces: [Piece], symbol: Symbol) -> Bool {
  symbol.identity.origin is :imported(_, _) and any piece in pieces {
    piece is :name(used) | :member(used) | :reference(used) and used == symbol
  }
}

// Whether the file declares a symbol that an emitter made, in any scope.
spec fn is_own(pieces: [Piece], symbol: Symbol) -> Bool {
  symbol.identity.origin is :made(_) and any piece in pieces {
    piece is :declaration(declared) | :outer_declaration(declared) and declared == symbol
  }
}

spec fn is_exported(pieces: [Piece], symbol: Symbol) -> Bool {
  symbol.identity.origin is :made(_)
    and any at in 0..pieces.size { declares(pieces, at, symbol, 0) }
}

// Whether the file imports the symbol from one of the others.
spec fn is_borrowed(pieces: [Piece], files: [List<Piece>], symbol: Symbol) -> Bool {
  (any piece in pieces { piece is :reference(used) and used == symbol })
    and not is_own(pieces, symbol)
    and any file in files { is_exported(file, symbol) }
}

// Whether the file uses the symbol, and only other files declare it.
spec fn is_foreign(pieces: [Piece], files: [List<Piece>], symbol: Symbol) -> Bool {
  (any piece in pieces { piece is :reference(used) | :member(used) and used == symbol })
    and not is_own(pieces, symbol)
    and any file in files { is_own(file, symbol) }
}

spec fn is_import(pieces: [Piece], files: [List<Piece>], symbol: Symbol) -> Bool {
  is_used_import(pieces, symbol) or is_borrowed(pieces, files, symbol)
}

spec fn is_declared_in(pieces: [Piece], files: [List<Piece>], symbol: Symbol, scope: Int) -> Bool {
  (any at in 0..pieces.size { declares(pieces, at, symbol, scope) })
    or (is_import(pieces, files, symbol) and scope == import_scope_of(pieces))
}

spec fn is_fixed_as(symbol: Symbol, key: Str, language: Language) -> Bool {
  symbol.identity.is_fixed and language.name_key(symbol.identity.spelling) == key
}

// Whether two symbols have fixed names that are the same to the target language.
spec fn clash(a: Symbol, b: Symbol, language: Language) -> Bool {
  a.identity.is_fixed and is_fixed_as(b, language.name_key(a.identity.spelling), language)
}

spec fn has_key(names: [Text], key: Str, language: Language) -> Bool {
  any name in names { language.name_key(name) == key }
}

// Whatever `legalize` returns is legal, unless it's empty.
spec fn is_legal(name: Str, language: Language) -> Bool {
  not name.is_empty() and any spelling: Text { legalizes_to(spelling, name, language) }
}

spec fn legalizes_to(spelling: Str, name: Str, language: Language) -> Bool {
  language.legalize(spelling) == name
}

spec fn has_no_format(language: Language) -> Bool {
  language.format_imports is none and language.format_imports_for is none
}

spec fn is_reserved(name: Str, language: Language) -> Bool {
  has_key(language.reserved, language.name_key(name), language)
}

spec fn is_spelled_legally(symbol: Symbol, language: Language) -> Bool {
  spelling = symbol.identity.spelling
  not spelling.is_empty() and language.legalize(spelling) == spelling
}

spec fn is_raw(symbol: Symbol) -> Bool {
  symbol.identity.is_fixed and symbol.identity.origin is :raw_text(_)
}

spec fn has_bad_fixed_name(symbol: Symbol, language: Language) -> Bool {
  symbol.identity.is_fixed
    and not is_raw(symbol)
    and (not is_spelled_legally(symbol, language)
      or is_reserved(symbol.identity.spelling, language))
}

// Whether the symbol is declared in `home`, and that's one of the scopes around this position.
spec fn is_seen(pieces: [Piece], files: [List<Piece>], at: Int, symbol: Symbol, home: Int) -> Bool {
  0 <= at <= pieces.size
    and scopes_around(pieces, at).has(home)
    and is_declared_in(pieces, files, symbol, home)
}

spec fn is_in_scope(pieces: [Piece], files: [List<Piece>], at: Int, symbol: Symbol) -> Bool {
  any home: Int { is_seen(pieces, files, at, symbol, home) }
}

spec fn is_declared(pieces: [Piece], files: [List<Piece>], symbol: Symbol) -> Bool {
  any home: Int { is_declared_in(pieces, files, symbol, home) }
}

spec fn are_in_scope_together(pieces: [Piece], files: [List<Piece>], a: Symbol, b: Symbol) -> Bool {
  any at: Int {
    is_in_scope(pieces, files, at, a) and is_in_scope(pieces, files, at, b)
  }
}

spec fn has_fixed_in_scope(
  pieces: [Piece],
  files: [List<Piece>],
  at: Int,
  key: Str,
  language: Language,
) -> Bool {
  any symbol: Symbol {
    is_in_scope(pieces, files, at, symbol) and is_fixed_as(symbol, key, language)
  }
}

// Whether some text uses a name with this key to mean something outside the file.
spec fn is_global(pieces: [Piece], files: [List<Piece>], key: Str, language: Language) -> Bool {
  any at, piece in pieces {
    piece is :raw_reference(name) | :global_reference(name)
      and language.name_key(name) == key
      and not has_fixed_in_scope(pieces, files, at, key, language)
  }
}
