// Ties a directory to what meaning.stet says that each file declares and exports.

part of emitter

spec fn has_export(declared: Map<Symbol, Declaration>, symbol: Symbol) -> Bool {
  declared.get(symbol) is some(declaration) and declaration.is_exported
}

spec fn is_true_home(
  found: Home?,
  declarations: [Map<Symbol, Declaration>],
  symbol: Symbol,
) -> Bool {
  home = found else return every declared in declarations { not declared.has(symbol) }
  declarations.get(home.file) is some(declared)
    and declared.get(symbol) == home.declaration
    and (home.declaration.is_exported or not home.is_ambiguous)
    and home.is_ambiguous
      == any other, each in declarations { other != home.file and has_export(each, symbol) }
}

spec fn lists_declarations(declared: Map<Symbol, Declaration>, pieces: [Piece]) -> Bool {
  opaque
  every symbol: Symbol {
    declared.has(symbol) == is_own(pieces, symbol)
      and has_export(declared, symbol) == is_exported(pieces, symbol)
  }
}

spec fn lists_declarations_so_far(
  declared: Map<Symbol, Declaration>,
  pieces: [Piece],
  count: Int,
) -> Bool {
  0 <= count <= pieces.size and every symbol: Symbol {
    declared.has(symbol) == is_own(pieces[..count], symbol)
      and has_export(declared, symbol)
        == (symbol.identity.origin is :made(_)
          and any at in 0..count { declares(pieces, at, symbol, 0) })
  }
}

spec fn Directory.is_of(self, files: [List<Piece>]) -> Bool {
  @declarations.size == files.size
    and every file, pieces in files { lists_declarations(@declarations[file], pieces) }
}

// What `home_outside` says of the files.
spec fn knows_home(directory: Directory, files: [List<Piece>], file: Int, symbol: Symbol) -> Bool {
  0 <= file < files.size
    and file < directory.declarations.size
    and directory.declarations[file].has(symbol) == is_own(files[file], symbol)
    and if directory.homes.get(symbol) is some(home) {
      0 <= home.file < files.size
        and is_own(files[home.file], symbol)
        and home.declaration.is_exported == is_exported(files[home.file], symbol)
        and home.declaration.is_exported == (any each in files { is_exported(each, symbol) })
        and home.is_ambiguous == is_exported_twice(files, symbol)
    } else {
      every each in files { not is_own(each, symbol) and not is_exported(each, symbol) }
    }
}

proof fn home_is_known(directory: Directory, files: [List<Piece>], file: Int, symbol: Symbol) {
  require directory.is_of(files), 0 <= file < files.size
  claim knows_home(directory, files, file, symbol)
}

proof fn only_the_file_is_zero(pieces: [Piece], at: Int) {
  claim every depth, scope in scopes_around(pieces, at) { (scope == 0) == (depth == 0) }

  if 0 < at <= pieces.size { only_the_file_is_zero(pieces, at - 1) }
}

spec fn is_source(
  source: Source,
  symbol: Symbol,
  flat: [List<Piece>],
  files: [File],
  names: [Map<Symbol, Text>],
) -> Bool {
  any home, pieces in flat {
    home < files.size
      and home < names.size
      and files[home].module == source.module
      and names[home].get(symbol) == source.name
      and is_own(pieces, symbol)
      and is_exported(pieces, symbol) == any each in flat { is_exported(each, symbol) }
  }
}

spec fn lists_sources(
  sources: Map<Symbol, Source>,
  pieces: [Piece],
  flat: [List<Piece>],
  files: [File],
  names: [Map<Symbol, Text>],
) -> Bool {
  (every symbol: Symbol { sources.has(symbol) == is_foreign(pieces, flat, symbol) })
    and every symbol, source in sources { is_source(source, symbol, flat, files, names) }
}
