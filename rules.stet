// The rules that `render` is proved to keep, in the terms of meaning.stet.

part of emitter

// The pieces have a mistake, unless it's the language that falls short.
spec fn is_rightly_refused(problem: Problem, pieces: [Piece], language: Language) -> Bool {
  opaque
  has_mistake(pieces, [], language)
    or problem is :no_legal_name(_)
    or (problem is :no_import_format(_) and has_no_format(language))
}

// The pieces have no mistake, and the output keeps all the rules below.
spec fn is_rendering_of(output: Output, pieces: [Piece], language: Language) -> Bool {
  opaque
  not has_mistake(pieces, [], language)
    and are_names_legal(pieces, [], output.names, language)
    and is_nothing_shadowed(pieces, [], output.names, language)
    and is_nothing_captured(pieces, [], output.names, language)
    and are_spellings_kept(pieces, [], output.names, language)
    and (not is_spaces_or_tabs(language.indentation)
      or is_written_out(
        output.text,
        output.writes_imports,
        pieces,
        [],
        output.names,
        Map(),
        "",
        language,
      ))
}

spec fn is_same_name(a: Str, b: Str, language: Language) -> Bool {
  language.name_key(a) == language.name_key(b)
}

// Each declared symbol has a name, which is legal and not reserved unless raw text spelled it.
spec fn are_names_legal(
  pieces: [Piece],
  files: [List<Piece>],
  names: Map<Symbol, Text>,
  language: Language,
) -> Bool {
  (every symbol: Symbol { names.has(symbol) == is_declared(pieces, files, symbol) })
    and every symbol, name in names {
      (not symbol.identity.is_fixed or name == symbol.identity.spelling)
        and (is_raw(symbol) or (is_legal(name, language) and not is_reserved(name, language)))
    }
}

// Nowhere are two symbols with one name both in scope, unless both names are fixed.
spec fn is_nothing_shadowed(
  pieces: [Piece],
  files: [List<Piece>],
  names: Map<Symbol, Text>,
  language: Language,
) -> Bool {
  every a, first in names {
    every b, second in names {
      if a != b
          and is_same_name(first, second, language)
          and are_in_scope_together(pieces, files, a, b) {
        a.identity.is_fixed and b.identity.is_fixed
      }
    }
  }
}

// Reading the output as its compiler would, each name that's used means what its author meant.
spec fn is_nothing_captured(
  pieces: [Piece],
  files: [List<Piece>],
  names: Map<Symbol, Text>,
  language: Language,
) -> Bool {
  every at, piece in pieces {
    match piece {
      :reference(symbol) => any home: Int {
        is_found_first(pieces, files, at, symbol, home, names, language)
      }
      :raw_reference(used) => every symbol, name in names {
        if is_in_scope(pieces, files, at, symbol) and is_same_name(name, used, language) {
          symbol.identity.is_fixed
        }
      }
      :global_reference(used) => every symbol, name in names {
        not (is_in_scope(pieces, files, at, symbol) and is_same_name(name, used, language))
      }
      else => true
    }
  }
}

// Anything else with the symbol's name is declared further out than its `home`.
spec fn is_found_first(
  pieces: [Piece],
  files: [List<Piece>],
  at: Int,
  symbol: Symbol,
  home: Int,
  names: Map<Symbol, Text>,
  language: Language,
) -> Bool {
  opaque
  is_seen(pieces, files, at, symbol, home)
    and names.get(symbol) is some(own)
    and every other, name in names {
      every scope: Int {
        if other != symbol
            and is_same_name(name, own, language)
            and is_seen(pieces, files, at, other, scope) {
          scope < home
        }
      }
    }
}

// A symbol is renamed only if its spelling is illegal, reserved, global or the name of a rival.
spec fn are_spellings_kept(
  pieces: [Piece],
  files: [List<Piece>],
  names: Map<Symbol, Text>,
  language: Language,
) -> Bool {
  every symbol, name in names {
    name == symbol.identity.spelling
      or is_spelling_unavailable(pieces, files, symbol, names, language)
  }
}

spec fn is_spelling_unavailable(
  pieces: [Piece],
  files: [List<Piece>],
  symbol: Symbol,
  names: Map<Symbol, Text>,
  language: Language,
) -> Bool {
  opaque
  spelling = symbol.identity.spelling
  not is_spelled_legally(symbol, language)
    or is_reserved(spelling, language)
    or is_global(pieces, files, language.name_key(spelling), language)
    or any other, taken in names {
      other != symbol
        and is_same_name(taken, spelling, language)
        and are_in_scope_together(pieces, files, symbol, other)
    }
}

// Apart from indentation, the text is the pieces' text, with each symbol's one name wherever it's
// written, and with what the language made of the imports that are used. None of the indentation is
// in or after verbatim text. `writes_imports` is whether the imports' text is more than blanks.
spec fn is_written_out(
  text: Str,
  writes_imports: Bool,
  pieces: [Piece],
  files: [List<Piece>],
  names: Map<Symbol, Text>,
  sources: Map<Symbol, Source>,
  importer: Str,
  language: Language,
) -> Bool {
  any used: List<Symbol> {
    any import_text: Text {
      lists_imports(used, pieces, files)
        and is_import_text(import_text, used, names, sources, importer, language)
        and writes_imports == has_visible_byte(import_text)
        and unindented(text) == unindented(file_text(pieces, names, sources, import_text))
        and is_verbatim_kept(text, pieces, names, sources, import_text)
    }
  }
}

// Once verbatim text has written a character, nothing is added until after a line break that's
// outside verbatim text.
spec fn is_verbatim_kept(
  text: [u8],
  pieces: [Piece],
  names: Map<Symbol, Text>,
  sources: Map<Symbol, Source>,
  import_text: Str,
) -> Bool {
  opaque
  every start in 0..pieces.size {
    if writes_verbatim(pieces[start]) {
      any at in 0..=text.size {
        is_written_at(
          text,
          at,
          header(pieces, import_text) + body_text(pieces[..start], names, sources, import_text),
          up_to_plain_break(pieces[start..], names, sources, import_text),
        )
      }
    }
  }
}

spec fn writes_verbatim(piece: Piece) -> Bool { piece is :verbatim(content) and content.size > 0 }

// Whether the text has exactly `part` at this position, and apart from indentation has `before`
// before it.
spec fn is_written_at(text: [u8], at: Int, before: [u8], part: [u8]) -> Bool {
  0 <= at <= text.size
    and unindented(text[..at]) == unindented(before)
    and appears_at(text, part, at)
}

// The pieces' text, up to and including the first line break that's outside verbatim text.
spec fn up_to_plain_break(
  pieces: [Piece],
  names: Map<Symbol, Text>,
  sources: Map<Symbol, Source>,
  import_text: Str,
) -> [u8] {
  last = pieces.last() else return []
  earlier = pieces[..pieces.size - 1]
  so_far = up_to_plain_break(earlier, names, sources, import_text)
  if any piece in earlier { has_plain_break(piece, names, sources, import_text) } { return so_far }
  more = piece_text(last, names, sources, import_text)
  so_far + if last is :verbatim(_) { more } else { first_line(more) }
}

spec fn has_plain_break(
  piece: Piece,
  names: Map<Symbol, Text>,
  sources: Map<Symbol, Source>,
  import_text: Str,
) -> Bool {
  piece is not :verbatim(_) and piece_text(piece, names, sources, import_text).has('\n')
}

spec fn lists_imports(used: [Symbol], pieces: [Piece], files: [List<Piece>]) -> Bool {
  opaque
  not has_duplicate(used)
    and every symbol: Symbol { used.has(symbol) == is_import(pieces, files, symbol) }
}

spec fn has_duplicate(symbols: [Symbol]) -> Bool {
  opaque
  any second in 0..symbols.size {
    any first in 0..second { symbols[first] == symbols[second] }
  }
}

spec fn is_import_text(
  text: Str,
  used: [Symbol],
  names: Map<Symbol, Text>,
  sources: Map<Symbol, Source>,
  importer: Str,
  language: Language,
) -> Bool {
  opaque
  if used.is_empty() { return text.is_empty() }
  any list: List<Import> {
    are_imports_of(list, used, names, sources)
      and if language.format_imports_for is some(format_for) {
        text == format_for(importer, list)
      } else {
        language.format_imports is some(format) and text == format(list)
      }
  }
}

spec fn are_imports_of(
  list: [Import],
  used: [Symbol],
  names: Map<Symbol, Text>,
  sources: Map<Symbol, Source>,
) -> Bool {
  list.size == used.size and every at, each in list {
    names.get(used[at]) == each.alias
      and if used[at].identity.origin is :imported(module, name) {
        each.module == module and each.name == name
      } else {
        sources.get(used[at]) is some(source)
          and each.module == source.module
          and each.name == source.name
      }
  }
}

spec fn lacks_a_name(
  pieces: [Piece],
  names: Map<Symbol, Text>,
  sources: Map<Symbol, Source>,
) -> Bool {
  any piece in pieces {
    (piece is :name(symbol) and not names.has(symbol))
      or (piece is :member(field) and not names.has(field) and not sources.has(field))
  }
}

spec fn file_text(
  pieces: [Piece],
  names: Map<Symbol, Text>,
  sources: Map<Symbol, Source>,
  import_text: Str,
) -> [u8] {
  header(pieces, import_text) + body_text(pieces, names, sources, import_text)
}

// Imports that have no place of their own come first, in whole lines.
spec fn header(pieces: [Piece], import_text: Str) -> [u8] {
  if any piece in pieces { piece is :imports } { return [] }
  if starts_a_line(import_text) { import_text } else { import_text + "\n" }
}

spec fn body_text(
  pieces: [Piece],
  names: Map<Symbol, Text>,
  sources: Map<Symbol, Source>,
  import_text: Str,
) -> [u8] {
  pieces.flat_map(piece => piece_text(piece, names, sources, import_text))
}

spec fn piece_text(
  piece: Piece,
  names: Map<Symbol, Text>,
  sources: Map<Symbol, Source>,
  import_text: Str,
) -> [u8] {
  match piece {
    :text(content) | :verbatim(content) => content
    :begin_margin(margin) => margin
    :member(symbol) if sources.get(symbol) is some(source) => source.name
    :name(symbol) | :member(symbol) if names.get(symbol) is some(name) => name
    :imports => import_text
    else => []
  }
}
