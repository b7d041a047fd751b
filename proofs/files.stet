// Puts together what each step of `render_all` establishes.

part of emitter

// Whether this is a true draft of the pieces, which have none of the mistakes that drafting finds.
spec fn Draft.is_of(self, pieces: [Piece], files: [List<Piece>], language: Language) -> Bool {
  opaque
  describes(@scopes, pieces, files)
    and @is_whole(language)
    and lists_imports(@used_imports, pieces, files)
    and (every symbol: Symbol { @borrowed.has(symbol) == is_borrowed(pieces, files, symbol) })
    and (every number in 0..@scopes.size { is_sound(@scopes, number, language) })
    and not has_early_mistake(pieces, files, language)
}

spec fn has_early_mistake(pieces: [Piece], files: [List<Piece>], language: Language) -> Bool {
  opaque
  declares_an_import(pieces)
    or has_misplaced_piece(pieces)
    or has_scope_mistake(pieces, files, language)
    or has_ambiguous_import(pieces, files)
}

spec fn are_drafts_of(drafts: [Draft], flat: [List<Piece>], language: Language) -> Bool {
  drafts.size == flat.size
    and every number, draft in drafts { draft.is_of(flat[number], flat, language) }
}

spec fn is_finished(
  output: Output,
  number: Int,
  names: [Map<Symbol, Text>],
  flat: [List<Piece>],
  files: [File],
  language: Language,
) -> Bool {
  0 <= number < flat.size
    and number < names.size
    and number < files.size
    and identical(output.names, names[number])
    and lists_sources(output.sources, flat[number], flat, files, names)
    and not has_unknown_name(flat[number], flat)
    and (not is_spaces_or_tabs(language.indentation)
      or is_written_out(
        output.text,
        output.writes_imports,
        flat[number],
        flat,
        output.names,
        output.sources,
        files[number].module,
        language,
      ))
}

proof fn bad_name_is_mistake(
  draft: Draft,
  pieces: [Piece],
  files: [List<Piece>],
  symbol: Symbol,
  language: Language,
) {
  require draft.is_of(pieces, files, language),
    is_listed(draft.scopes, symbol),
    has_bad_fixed_name(symbol, language)
  claim has_mistake(pieces, files, language)

  declared_is_listed(draft.scopes, pieces, files)
}

proof fn all_keep_rules(
  drafts: [Draft],
  flat: [List<Piece>],
  names: [Map<Symbol, Text>],
  language: Language,
) {
  require are_drafts_of(drafts, flat, language), are_well_named(drafts, names, language)
  claim every number, pieces in flat {
    keeps_naming_rules(pieces, flat, names[number], language)
  } by {
    draft_keeps_rules(drafts[number], pieces, flat, names[number], language)
  }
}

proof fn draft_keeps_rules(
  draft: Draft,
  pieces: [Piece],
  files: [List<Piece>],
  names: Map<Symbol, Text>,
  language: Language,
) {
  require draft.is_of(pieces, files, language), draft.is_named_by(names, language)
  claim keeps_naming_rules(pieces, files, names, language)
  claim every symbol: Symbol {
    if is_barred(symbol, names, draft.scopes, draft.globals, language) {
      is_spelling_unavailable(pieces, files, symbol, names, language)
    }
  }

  unfold draft.is_of(pieces, files, language)
  unfold draft.is_named_by(names, language)
  rules_are_kept(pieces, files, draft.scopes, draft.globals, names, language)
}

proof fn unknown_names_alike(
  pieces: [Piece],
  files: [List<Piece>],
  names: Map<Symbol, Text>,
  sources: Map<Symbol, Source>,
  language: Language,
) {
  require keeps_naming_rules(pieces, files, names, language),
    not has_early_mistake(pieces, files, language)
  require every symbol: Symbol { sources.has(symbol) == is_foreign(pieces, files, symbol) }
  claim lacks_a_name(pieces, names, sources) == has_unknown_name(pieces, files)

  prove every symbol: Symbol {
    if is_own(pieces, symbol) { is_declared(pieces, files, symbol) }
  } by {
    own_is_declared(pieces, files, symbol)
  }
}

proof fn own_is_declared(pieces: [Piece], files: [List<Piece>], symbol: Symbol) {
  require not has_misplaced_piece(pieces), is_own(pieces, symbol)
  claim is_declared(pieces, files, symbol)

  if pieces.find_where(
    piece => piece is :declaration(declared) | :outer_declaration(declared) and declared == symbol
  ) is some(at) {
    around = scopes_around(pieces, at)
    prove not is_misplaced(pieces, at)
    home = around[around.size - if pieces[at] is :declaration(_) { 1 } else { 2 }]
    prove declares(pieces, at, symbol, home) and is_declared_in(pieces, files, symbol, home)
  }
}

proof fn owns_alike(draft: Draft, pieces: [Piece], files: [List<Piece>], language: Language) {
  require draft.is_of(pieces, files, language)
  claim every symbol: Symbol { draft.owns(symbol) == is_own(pieces, symbol) }

  prove every symbol: Symbol {
    if is_own(pieces, symbol) { is_declared(pieces, files, symbol) }
  } by {
    own_is_declared(pieces, files, symbol)
  }
}

proof fn has_no_mistake(
  draft: Draft,
  pieces: [Piece],
  files: [List<Piece>],
  names: Map<Symbol, Text>,
  language: Language,
) {
  require draft.is_of(pieces, files, language), draft.is_named_by(names, language)
  require not has_section(pieces), not has_unknown_name(pieces, files)
  claim not has_mistake(pieces, files, language)

  declared_is_listed(draft.scopes, pieces, files)
}

proof fn outputs_keep_rules(
  outputs: [Output],
  drafts: [Draft],
  names: [Map<Symbol, Text>],
  flat: [List<Piece>],
  files: [File],
  language: Language,
) {
  require are_drafts_of(drafts, flat, language), are_well_named(drafts, names, language)
  require outputs.size == flat.size, files.size == flat.size
  require every pieces in flat { not has_section(pieces) }
  require every number, output in outputs {
    is_finished(output, number, names, flat, files, language)
  }

  claim every number, pieces in flat { not has_mistake(pieces, flat, language) } by {
    has_no_mistake(drafts[number], pieces, flat, names[number], language)
  }

  claim have_one_name_each(outputs, flat) by {
    prove every number, pieces in flat {
      every symbol: Symbol { drafts[number].owns(symbol) == is_own(pieces, symbol) }
    } by {
      owns_alike(drafts[number], pieces, flat, language)
    }
  }

  claim have_true_sources(outputs, files, flat)
  claim if is_spaces_or_tabs(language.indentation) {
    are_written_out(outputs, files, flat, language)
  }
}

proof fn outputs_keep_spellings(
  outputs: [Output],
  drafts: [Draft],
  names: [Map<Symbol, Text>],
  flat: [List<Piece>],
  language: Language,
) {
  require are_drafts_of(drafts, flat, language),
    are_well_named(drafts, names, language),
    keep_spellings(drafts, names, language)
  require outputs.size == flat.size,
    every number, output in outputs { identical(output.names, names[number]) }
  claim are_all_spellings_kept(outputs, flat, language)

  prove every number, draft in drafts {
    every symbol: Symbol {
      draft.owns(symbol) == is_own(flat[number], symbol)
        and (not is_barred(symbol, names[number], draft.scopes, draft.globals, language)
          or is_spelling_unavailable(flat[number], flat, symbol, outputs[number].names, language))
    }
  } by {
    owns_alike(draft, flat[number], flat, language)
    draft_keeps_rules(draft, flat[number], flat, names[number], language)
  }
}
