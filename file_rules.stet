// The rules that `render_all` is proved to keep. `wholes` has each file's expanded pieces.

part of emitter

// Each file is as it's written, once its fallbacks are chosen.
spec fn are_chosen_from(written: [List<Piece>], wholes: [List<Piece>]) -> Bool {
  opaque
  written.size == wholes.size and every number, whole in wholes {
    any writes_imports: Bool { identical(written[number], chosen(whole, writes_imports)) }
  }
}

// Each file's fallbacks go by the imports that its output really has.
spec fn are_chosen_for(outputs: [Output], written: [List<Piece>], wholes: [List<Piece>]) -> Bool {
  opaque
  written.size == wholes.size and outputs.size == wholes.size and every number, whole in wholes {
    identical(written[number], chosen(whole, outputs[number].writes_imports))
  }
}

// The module has a fallback for blank imports, and its imports aren't blank once that's written.
spec fn is_circular_module(
  module: Str,
  files: [File],
  written: [List<Piece>],
  wholes: [List<Piece>],
  language: Language,
) -> Bool {
  opaque
  any outputs: List<Output> {
    are_renderings_of(outputs, files, written, language) and any number, file in files {
      file.module == module
        and wholes.get(number) is some(whole)
        and has_fallback_for_imports(whole)
        and written.get(number) is some(pieces)
        and identical(pieces, chosen(whole, writes_imports: false))
        and outputs.get(number) is some(output)
        and output.writes_imports
    }
  }
}

// No file has a mistake, and the outputs keep all the rules below.
spec fn are_renderings_of(
  outputs: [Output],
  files: [File],
  wholes: [List<Piece>],
  language: Language,
) -> Bool {
  opaque
  (every whole in wholes { not has_mistake(whole, wholes, language) })
    and are_files_well_named(outputs, wholes, language)
    and are_all_spellings_kept(outputs, wholes, language)
    and have_one_name_each(outputs, wholes)
    and have_true_sources(outputs, files, wholes)
    and (not is_spaces_or_tabs(language.indentation)
      or are_written_out(outputs, files, wholes, language))
}

spec fn has_duplicate_module(files: [File]) -> Bool {
  any file in files { is_named_twice(file.module, files) }
}

spec fn is_named_twice(module: Str, files: [File]) -> Bool {
  any second in 0..files.size {
    any first in 0..second {
      files[first].module == module and files[second].module == module
    }
  }
}

// The error names a module that has a mistake, unless it's the language that falls short.
spec fn is_rightly_blamed(
  error: FileProblem,
  files: [File],
  wholes: [List<Piece>],
  language: Language,
) -> Bool {
  is_named_twice(error.module, files) or any number, file in files {
    file.module == error.module
      and number < wholes.size
      and (has_mistake(wholes[number], wholes, language)
        or error.problem is :no_legal_name(_)
        or (error.problem is :no_import_format(_) and has_no_format(language)))
  }
}

spec fn are_files_well_named(outputs: [Output], wholes: [List<Piece>], language: Language) -> Bool {
  outputs.size == wholes.size and every number, whole in wholes {
    keeps_naming_rules(whole, wholes, outputs[number].names, language)
  }
}

spec fn keeps_naming_rules(
  pieces: [Piece],
  files: [List<Piece>],
  names: Map<Symbol, Text>,
  language: Language,
) -> Bool {
  opaque
  are_names_legal(pieces, files, names, language)
    and is_nothing_shadowed(pieces, files, names, language)
    and is_nothing_captured(pieces, files, names, language)
}

// A symbol is renamed only if its spelling is unavailable in this file, or in another that declares
// it too. So an alias gives way to nothing outside its own file.
spec fn are_all_spellings_kept(
  outputs: [Output],
  wholes: [List<Piece>],
  language: Language,
) -> Bool {
  opaque
  outputs.size == wholes.size and every number, whole in wholes {
    every symbol, name in outputs[number].names {
      name == symbol.identity.spelling or any other, pieces in wholes {
        (other == number or (is_own(whole, symbol) and is_own(pieces, symbol)))
          and is_spelling_unavailable(pieces, wholes, symbol, outputs[other].names, language)
      }
    }
  }
}

// A symbol has one name in all the files that declare it.
spec fn have_one_name_each(outputs: [Output], wholes: [List<Piece>]) -> Bool {
  opaque
  outputs.size == wholes.size and every i, a in wholes {
    every j, b in wholes {
      every symbol: Symbol {
        if is_own(a, symbol) and is_own(b, symbol) {
          outputs[i].names.get(symbol) is some(name) and outputs[j].names.get(symbol) == name
        }
      }
    }
  }
}

// A file has a source for just the symbols that it uses from others. Each is a module that declares
// the symbol, and exports it if it's imported, with the name that the symbol has there. By
// `is_written_out`, that's what an import asks for, and what a member is written as.
spec fn have_true_sources(outputs: [Output], files: [File], wholes: [List<Piece>]) -> Bool {
  opaque
  outputs.size == wholes.size and files.size == wholes.size and every number, whole in wholes {
    (every symbol: Symbol {
      outputs[number].sources.has(symbol) == is_foreign(whole, wholes, symbol)
    })
      and every symbol, source in outputs[number].sources {
        any home, pieces in wholes {
          files[home].module == source.module
            and outputs[home].names.get(symbol) == source.name
            and is_own(pieces, symbol)
            and (is_exported(pieces, symbol) or not is_borrowed(whole, wholes, symbol))
        }
      }
  }
}

spec fn are_written_out(
  outputs: [Output],
  files: [File],
  wholes: [List<Piece>],
  language: Language,
) -> Bool {
  opaque
  outputs.size == wholes.size and files.size == wholes.size and every number, output in outputs {
    is_written_out(
      output.text,
      output.writes_imports,
      wholes[number],
      wholes,
      output.names,
      output.sources,
      files[number].module,
      language,
    )
  }
}
