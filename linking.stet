// Finds which file each symbol belongs to, and what each file has to import from the others.

part of emitter

// Which files declare each symbol. Files are known by their positions in the caller's list.
type Directory {
  declarations: List<Map<Symbol, Declaration>> = [],  // By file.
  homes: Map<Symbol, Home> = Map(),
}

data Declaration { position: Int, is_exported: Bool }

// The first file that exports a symbol, or if none does, the first that declares it.
data Home { file: Int, declaration: Declaration, is_ambiguous: Bool = false }

// The module that declares another file's symbol, and the name that it has there.
data Source { module: Text, name: Text }

fn Directory.new(flat: [List<read Piece>]) -> Directory {
  var directory = Directory {}
  for pieces in flat { directory.add(find_declarations(pieces)) }
  directory
}

fn Directory.add(edit self, take declared: Map<Symbol, Declaration>) {
  file = @declarations.size
  for symbol, declaration in declared {
    home = Home { file, declaration }
    @homes[symbol] = match @homes.get(symbol) {
      none => home
      some(earlier) if not declaration.is_exported => earlier
      some(earlier) if earlier.declaration.is_exported => Home { ..earlier, is_ambiguous: true }
      some(_) => home
    }
  }

  @declarations.push(declared)
}

// Leaves out imports and the names in raw text, which no other file can use.
fn find_declarations(pieces: [read Piece]) -> Map<Symbol, Declaration> {
  var declared = Map<Symbol, Declaration>(), depth = 0
  for position, piece in pieces {
    match piece {
      :begin_scope => depth += 1
      :end_scope => depth -= 1
      :declaration(symbol) | :outer_declaration(symbol) if symbol.is_made() => {
        is_exported = depth == if piece is :outer_declaration(_) { 1 } else { 0 }
        if is_exported or not declared.has(symbol) {
          declared[symbol] = Declaration { position, is_exported }
        }
      }
      else => {}
    }
  }

  declared
}

// Returns none if this file declares the symbol itself, or if no file does.
fn Directory.home_outside(self, file: Int, symbol: Symbol) -> Home? {
  if @declarations[file].has(symbol) { none } else { @homes.get(symbol) }
}

// Returns the symbols that a file imports from the others. One that no file exports is left out,
// so it's found to be out of scope like any other.
fn Directory.borrowed_by(self, file: Int, pieces: [read Piece]) -> Set<Symbol> fails Problem {
  var borrowed = Set<Symbol>()
  for piece in pieces {
    if piece is :reference(symbol)
        and @home_outside(file, symbol) is some(home)
        and home.declaration.is_exported {
      if home.is_ambiguous { fail :ambiguous_import(symbol.identity.spelling) }
      borrowed.add(symbol)
    }
  }

  borrowed
}

// Returns all of a file's imports, in the order that they choose their aliases. That can't depend
// on the names that their modules give them, since those are being chosen too.
fn Directory.in_turn(
  self,
  spelled_out: [Symbol],
  borrowed: Set<Symbol>,
  files: [File],
) -> List<Symbol> {
  (copy spelled_out + borrowed.keys()).sorted_by(symbol => {
    if symbol.identity.origin is :imported(module, _) { return (module, -1) }
    home = @homes[symbol]
    (files[home.file].module, home.declaration.position)
  })
}

// Returns the source of each symbol of another file that this one uses.
fn Directory.sources_for(
  self,
  file: Int,
  pieces: [read Piece],
  files: [File],
  names: [Map<Symbol, Text>],
) -> Map<Symbol, Source> {
  var sources = Map<Symbol, Source>()
  for piece in pieces {
    if piece is :reference(symbol) | :member(symbol) and @home_outside(file, symbol) is some(home) {
      sources[symbol] = Source { module: files[home.file].module, name: names[home.file][symbol] }
    }
  }

  sources
}
