// Chooses the names of several files at once. Their scopes are put side by side in one list, where
// a symbol that several files declare is like one that's declared in several scopes of a file, and
// other symbols of different files never meet.

part of emitter

// Returns each file's names.
fn choose_all_names(drafts: [Draft], language: Language) -> List<Map<Symbol, Text>> fails Unnamed {
  var joined = List<Scope>()
  for file, draft in drafts { draft.add_scopes(edit joined, file, language) }

  chosen = choose_names(joined, Set(), language)
  List.filled_by(drafts.size, file => drafts[file].names_from(chosen, file))
}

// The file's scopes go inside one that declares its globals, so that only this file avoids them.
fn Draft.add_scopes(self, edit joined: List<Scope>, file: Int, language: Language) {
  first = joined.size + 1
  joined.push(Scope { last_inside: first + @scopes.size - 1, declared: @global_symbols(language) })
  for each in @scopes {
    declared = each.declared.map(symbol => @stand_in(symbol, file))
    joined.push(Scope { last_inside: first + each.last_inside, declared })
  }
}

// Returns the globals as if raw text had declared them.
fn Draft.global_symbols(self, language: Language) -> List<Symbol> {
  @scopes
    .flat_map(each => each.raw_references + each.global_references)
    .filter(name => @globals.has(language.name_key(name)))
    .map(name => Symbol.of(:raw_text(0), name, is_fixed: true))
}

// Each file chooses its own alias for an import, so in the joined scopes that's a symbol apart.
fn Draft.stand_in(self, symbol: Symbol, file: Int) -> Symbol {
  if symbol.identity.is_fixed or (symbol.is_made() and not @borrowed.has(symbol)) { return symbol }
  Symbol.of(:alias(file, symbol), symbol.identity.spelling, is_fixed: false)
}

fn Draft.names_from(self, chosen: Map<Symbol, Text>, file: Int) -> Map<Symbol, Text> {
  var names = Map<Symbol, Text>()
  for each in @scopes {
    for symbol in each.declared { names[symbol] = chosen[@stand_in(symbol, file)] }
  }

  names
}

// Returns the first file that declares this symbol of the joined scopes. Those that import it under
// its fixed name aren't to blame for that name.
fn find_declarer(drafts: [Draft], wanted: Symbol) -> Int {
  for file, draft in drafts {
    if draft.borrowed.has(wanted) { continue }
    if draft.scopes.any(
      each => each.declared.any(symbol => draft.stand_in(symbol, file) == wanted)
    ) {
      return file
    }
  }

  panic("only a declared symbol can be left without a name")
}
