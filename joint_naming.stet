// Chooses the names of several files at once. Their scopes are put side by side in one list, where
// a symbol that several files declare is like one that's declared in several scopes of a file, and
// other symbols of different files never meet.

part of emitter

// Returns each file's names.
fn choose_all_names(drafts: [Draft], language: Language) -> List<Map<Symbol, Text>> fails Unnamed {
  proved require every draft in drafts { draft.is_whole(language) }
  claim if succeeds { are_well_named(drafts, result, language) }
  claim if succeeds { keep_spellings(drafts, result, language) }
  claim if fails unnamed {
    unnamed.problem is :no_legal_name(_) or has_bad_fixed_name(unnamed.symbol, language)
  }

  joined = join_scopes(drafts, language)
  chosen = choose_names(joined, Set(), language)
  var names = List<Map<Symbol, Text>>()
  for file, draft in drafts {
    invariant names.size == file

    names.push(draft.names_from(chosen, file))
  }

  proof joined_names_are_good(drafts, joined, chosen, names, language)
  proof joined_spellings_are_kept(drafts, joined, chosen, names, language)
  names
}

fn join_scopes(drafts: [Draft], language: Language) -> List<Scope> {
  proved require every draft in drafts { draft.is_whole(language) }
  claim are_joined(result, drafts, drafts.size, language)

  var joined = List<Scope>()
  for file, draft in drafts {
    spec before = joined
    draft.add_scopes(edit joined, file, language)
    proof joining_goes_on(before, joined, drafts, file, language)
  }

  joined
}

// The file's scopes go inside one that declares its globals, so that only this file avoids them.
fn Draft.add_scopes(self, edit joined: List<Scope>, file: Int, language: Language) {
  proved require @is_whole(language)
  claim joined.size == (old joined).size + 1 + @scopes.size
  claim every at, each in old joined { identical(joined[at], each) }
  claim @is_joined_at(joined, (old joined).size, file, language)

  first = joined.size + 1
  joined.push(Scope { last_inside: first + @scopes.size - 1, declared: @global_symbols(language) })
  for done, each in @scopes {
    invariant joined.size == first + done

    declared = each.declared.map(symbol => @stand_in(symbol, file))
    joined.push(Scope { last_inside: first + each.last_inside, declared })
  }
}

// Returns a symbol for each use of a global. Like a name in raw text, it's fixed, and may be
// illegal or reserved. Their spellings come from the scopes, since `globals` has only their keys.
fn Draft.global_symbols(self, language: Language) -> List<Symbol> {
  proved require @is_whole(language)
  claim @lists_global_symbols(result, language)

  var symbols = List<Symbol>()
  for number, each in @scopes {
    invariant @lists_globals_so_far(symbols, number, [], language)

    used = each.raw_references + each.global_references
    for done, name in used {
      invariant @lists_globals_so_far(symbols, number, used[..done], language)

      if @globals.has(language.name_key(name)) {
        symbols.push(Symbol.of(:raw_text(position: none), name, is_fixed: true))
      }
    }
  }

  symbols
}

// Each file chooses its own alias for an import, so in the joined scopes that's a symbol apart.
fn Draft.stand_in(self, symbol: Symbol, file: Int) -> Symbol {
  if symbol.identity.is_fixed or (symbol.is_made() and not @borrowed.has(symbol)) { return symbol }
  Symbol.of(:alias(file, symbol), symbol.identity.spelling, is_fixed: false)
}

fn Draft.names_from(self, chosen: Map<Symbol, Text>, file: Int) -> Map<Symbol, Text> {
  claim @takes_names(result, chosen, file)

  var names = Map<Symbol, Text>()
  for number, each in @scopes {
    invariant every symbol, name in names { chosen.get(@stand_in(symbol, file)) == name }

    for done, symbol in each.declared {
      invariant every other: Symbol {
        names.has(other)
          == (is_listed(@scopes[..number], other) or each.declared[..done].has(other))
      }

      names[symbol] = chosen[@stand_in(symbol, file)]
    }
  }

  names
}

// Returns the first file that declares this symbol of the joined scopes. Those that import it under
// its fixed name aren't to blame for that name.
fn find_declarer(drafts: [Draft], wanted: Symbol) -> Int {
  claim 0 <= result < drafts.size
  claim not wanted.identity.is_fixed or is_listed(drafts[result].scopes, wanted)

  for file, draft in drafts {
    if draft.borrowed.has(wanted) { continue }
    if draft.scopes.any(
      each => each.declared.any(symbol => draft.stand_in(symbol, file) == wanted)
    ) {
      return file
    }
  }

  panic("only a declared symbol can be left without a name")
}
