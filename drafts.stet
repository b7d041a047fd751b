// The steps that every file goes through, whether it's rendered by itself or with others. It's
// checked to make a draft, the draft's names are chosen, and then it's written out.

part of emitter

// A file that's been checked, and is waiting for its names.
type Draft {
  borrowed: Set<Symbol>,       // What it imports from the other files.
  used_imports: List<Symbol>,  // Those and the imports that the caller spelled out, in alias order.
  scopes: List<Scope>,
  globals: Set<Text>,
}

// Checks a file whose sections are filled in, and whose fallbacks are chosen.
fn Draft.new(
  pieces: [read Piece],
  files: ProofOnly<List<List<Piece>>>,
  take used_imports: List<Symbol>,
  take borrowed: Set<Symbol>,
  language: Language,
) -> Draft fails Problem {
  proved require lists_imports(used_imports, pieces, files)
  proved require every symbol: Symbol { borrowed.has(symbol) == is_borrowed(pieces, files, symbol) }
  proved require not declares_an_import(pieces) and not has_ambiguous_import(pieces, files)
  claim if succeeds { result.is_of(pieces, files, language) }
  claim if fails { has_mistake(pieces, files, language) }

  scopes = find_scopes(pieces, files, used_imports)
  proof mistakes_alike(scopes, pieces, files, language)
  globals = check_scopes(scopes, language)
  Draft { borrowed, used_imports, scopes, globals }
}

// Writes the file out, with the names that were chosen for it.
fn Draft.finish(
  self,
  pieces: [read Piece],
  files: ProofOnly<List<List<Piece>>>,
  take names: Map<Symbol, Text>,
  take sources: Map<Symbol, Source>,
  module: Str,
  language: Language,
) -> Output fails Problem {
  proved require lists_imports(@used_imports, pieces, files)
  claim if succeeds {
    identical(result.names, old names) and identical(result.sources, old sources)
  }

  claim if succeeds { not lacks_a_name(pieces, old names, old sources) }
  claim if succeeds and is_spaces_or_tabs(language.indentation) {
    is_written_out(
      result.text,
      result.writes_imports,
      pieces,
      files,
      old names,
      old sources,
      module,
      language,
    )
  }

  claim if fails problem {
    lacks_a_name(pieces, old names, old sources)
      or (problem is :no_import_format(_) and has_no_format(language))
  }

  listed = in_listing_order(@used_imports, sources)
  prove lists_imports(listed, pieces, files)
  import_text = format_imports(listed, names, sources, module, language)
  text = write(pieces, names, sources, import_text, language)
  Output { text, names, sources, writes_imports: not is_blank_text(import_text) }
}

fn write(
  pieces: [read Piece],
  names: Map<Symbol, Text>,
  sources: Map<Symbol, Source>,
  import_text: Str,
  language: Language,
) -> Text fails Problem {
  claim fails == lacks_a_name(pieces, names, sources)
  claim if succeeds and is_spaces_or_tabs(language.indentation) {
    unindented(result) == unindented(file_text(pieces, names, sources, import_text))
  }

  claim if succeeds and is_spaces_or_tabs(language.indentation) {
    is_verbatim_kept(result, pieces, names, sources, import_text)
  }

  var writer = Writer.new(language.indentation)
  if not pieces.any(piece => piece is :imports) {
    writer.write(import_text)
    writer.end_line()
  }

  for done, piece in pieces {
    spec so_far =
      header(pieces, import_text) + body_text(pieces[..done], names, sources, import_text)

    invariant if is_spaces_or_tabs(language.indentation) {
      writer.indents_with_spaces_or_tabs() and unindented(writer.output) == unindented(so_far)
    }

    invariant if is_spaces_or_tabs(language.indentation) {
      keeps_verbatim(writer, pieces, done, names, sources, import_text)
    }

    spec before = writer
    proof continues_in_parts([], so_far, piece_text(piece, names, sources, import_text))
    match piece {
      :text(content) => writer.write(content)
      :verbatim(content) => writer.write_verbatim(content)
      :member(symbol) if sources.get(symbol) is some(source) => writer.write(source.name)
      :name(symbol) | :member(symbol) => {
        // Only a `member` can get this far without having been declared.
        name = names.get(symbol) else fail :out_of_scope(symbol.identity.spelling)
        writer.write(name)
      }
      :imports => writer.write(import_text)
      :begin_indent => writer.begin_indent()
      :end_indent => writer.end_indent()
      :begin_margin(margin) => writer.begin_margin(margin)
      :end_margin => writer.end_margin()
      :begin_scope | :end_scope | :declaration(_) | :outer_declaration(_) | :reference(_) => {}
      :raw_declaration(_) | :raw_reference(_) | :global_reference(_) => {}
      :nested(_) | :section(_) => panic("the pieces have been flattened")
      :begin_fallback | :begin_body | :end_body => panic("the fallbacks have been chosen")
    }

    proof if is_spaces_or_tabs(language.indentation) {
      verbatim_stays_kept(before, writer, pieces, done, names, sources, import_text)
    }
  }

  proof if is_spaces_or_tabs(language.indentation) {
    verbatim_ends_kept(writer, pieces, names, sources, import_text)
  }

  writer.finish()
}
