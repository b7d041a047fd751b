// Finds which file each symbol belongs to, and what each file has to import from the others.

part of emitter

// Which files declare each symbol. Files are known by their positions in the caller's list.
type Directory {
  declarations: List<Map<Symbol, Declaration>> = [],  // By file.
  homes: Map<Symbol, Home> = Map(),
}
  claim every symbol: Symbol { is_true_home(@homes.get(symbol), @declarations, symbol) }

data Declaration { position: Int, is_exported: Bool }

// The first file that exports a symbol, or if none does, the first that declares it.
data Home { file: Int, declaration: Declaration, is_ambiguous: Bool = false }

// The module that declares another file's symbol, and the name that it has there.
data Source { module: Text, name: Text }

fn Directory.new(flat: [List<read Piece>]) -> Directory {
  claim result.is_of(flat)

  var directory = Directory {}
  for pieces in flat { directory.add(find_declarations(pieces)) }

  directory
}

fn Directory.add(edit self, take declared: Map<Symbol, Declaration>) {
  claim identical(@declarations, old @declarations + [old declared])

  file = @declarations.size
  for symbol, declaration in declared {
    invariant every each: Symbol {
      is_true_home(
        @homes.get(each),
        if _rest.has(each) { @declarations } else { @declarations + [declared] },
        each,
      )
    }

    home = Home { file, declaration }
    @homes[symbol] = match @homes.get(symbol) {
      none => home
      some(earlier) if not declaration.is_exported => earlier
      some(earlier) if earlier.declaration.is_exported => Home { ..earlier, is_ambiguous: true }
      some(_) => home
    }
  }

  @declarations.push(declared)
}

// Leaves out imports and the names in raw text, which no other file can use.
fn find_declarations(pieces: [read Piece]) -> Map<Symbol, Declaration> {
  claim lists_declarations(result, pieces)

  var declared = Map<Symbol, Declaration>(), depth: Size = 0
  for position, piece in pieces {
    invariant depth == scopes_around(pieces, position).size - 1
    invariant lists_declarations_so_far(declared, pieces, position)

    proof only_the_file_is_zero(pieces, position)
    match piece {
      :begin_scope => depth += 1
      :end_scope => depth -= 1
      :declaration(symbol) | :outer_declaration(symbol) if symbol.is_made() => {
        is_exported = depth == if piece is :outer_declaration(_) { 1 } else { 0 }
        if is_exported or not declared.has(symbol) {
          declared[symbol] = Declaration { position, is_exported }
        }
      }
      else => {}
    }
  }

  declared
}

// Returns none if this file declares the symbol itself, or if no file does.
fn Directory.home_outside(self, file: Int, symbol: Symbol) -> Home? {
  if @declarations[file].has(symbol) { none } else { @homes.get(symbol) }
}

// Returns the symbols that a file imports from the others. One that no file exports is left out,
// so it's found to be out of scope like any other.
fn Directory.borrowed_by(self, file: Int, flat: [List<read Piece>]) -> Set<Symbol> fails Problem {
  proved require @is_of(flat) and 0 <= file < flat.size
  claim fails == has_ambiguous_import(flat[file], flat)
  claim if succeeds {
    every symbol: Symbol { result.has(symbol) == is_borrowed(flat[file], flat, symbol) }
  }

  prove every symbol: Symbol { knows_home(self, flat, file, symbol) } by {
    home_is_known(self, flat, file, symbol)
  }

  var borrowed = Set<Symbol>()
  for done, piece in flat[file] {
    invariant every symbol: Symbol {
      borrowed.has(symbol)
        == (is_borrowed(flat[file], flat, symbol)
          and any earlier in flat[file][..done] { earlier is :reference(used) and used == symbol })
    }

    invariant every symbol in borrowed { not is_exported_twice(flat, symbol) }

    if piece is :reference(symbol)
        and @home_outside(file, symbol) is some(home)
        and home.declaration.is_exported {
      if home.is_ambiguous { fail :ambiguous_import(symbol.identity.spelling) }
      borrowed.add(symbol)
    }
  }

  borrowed
}

// Returns the source of each symbol of another file that this one uses.
fn Directory.sources_for(
  self,
  file: Int,
  flat: [List<read Piece>],
  files: [File],
  names: [Map<Symbol, Text>],
) -> Map<Symbol, Source> {
  proved require @is_of(flat) and 0 <= file < flat.size
  claim lists_sources(result, flat[file], flat, files, names)

  prove every symbol: Symbol { knows_home(self, flat, file, symbol) } by {
    home_is_known(self, flat, file, symbol)
  }

  var sources = Map<Symbol, Source>()
  for done, piece in flat[file] {
    invariant every symbol: Symbol {
      sources.has(symbol)
        == (is_foreign(flat[file], flat, symbol) and any earlier in flat[file][..done] {
          earlier is :reference(used) | :member(used) and used == symbol
        })
    }

    invariant every symbol, source in sources { is_source(source, symbol, flat, files, names) }

    if piece is :reference(symbol) | :member(symbol) and @home_outside(file, symbol) is some(home) {
      sources[symbol] = Source { module: files[home.file].module, name: names[home.file][symbol] }
    }
  }

  sources
}
