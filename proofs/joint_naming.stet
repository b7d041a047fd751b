// Carries what `choose_names` establishes of the joined scopes over to each file's own.

part of emitter

spec fn Draft.is_whole(self, language: Language) -> Bool {
  are_nested(@scopes) and lists_globals(@globals, @scopes, @scopes.size, language)
}

spec fn Draft.lists_global_symbols(self, symbols: [Symbol], language: Language) -> Bool {
  opaque
  (every symbol in symbols {
    symbol.identity.is_fixed and @globals.has(language.name_key(symbol.identity.spelling))
  })
    and every key in @globals {
      any symbol in symbols { is_fixed_as(symbol, key, language) }
    }
}

// The same for the globals that the first `count` scopes use, and those among `extra`.
spec fn Draft.lists_globals_so_far(
  self,
  symbols: [Symbol],
  count: Int,
  extra: [Text],
  language: Language,
) -> Bool {
  (every symbol in symbols {
    symbol.identity.is_fixed and @globals.has(language.name_key(symbol.identity.spelling))
  })
    and every key in @globals {
      if has_key(extra, key, language)
          or any number in 0..count { uses_global(@scopes, number, key, language) } {
        any symbol in symbols { is_fixed_as(symbol, key, language) }
      }
    }
}

spec fn Draft.is_joined_as(self, joined: Scope, own: Scope, first: Int, file: Int) -> Bool {
  joined.last_inside == first + own.last_inside
    and joined.declared.size == own.declared.size
    and every at, symbol in own.declared { joined.declared[at] == @stand_in(symbol, file) }
}

// Whether the scope of the file's globals is at `start`, with the file's scopes after it.
spec fn Draft.is_joined_at(
  self,
  joined: [Scope],
  start: Int,
  file: Int,
  language: Language,
) -> Bool {
  opaque
  0 <= start
    and start + @scopes.size < joined.size
    and joined[start].last_inside == start + @scopes.size
    and @lists_global_symbols(joined[start].declared, language)
    and every number, own in @scopes {
      @is_joined_as(joined[start + 1 + number], own, start + 1, file)
    }
}

// Whether the joined scopes are those of the first `count` files, and no others.
spec fn are_joined(joined: [Scope], drafts: [Draft], count: Int, language: Language) -> Bool {
  opaque
  0 <= count <= drafts.size
    and (every file in 0..count {
      any start in 0..joined.size { drafts[file].is_joined_at(joined, start, file, language) }
    })
    and every scope in 0..joined.size { is_of_a_file(joined, scope, drafts, language) }
}

spec fn is_of_a_file(joined: [Scope], scope: Int, drafts: [Draft], language: Language) -> Bool {
  any file, draft in drafts {
    any start in 0..=scope {
      draft.is_joined_at(joined, start, file, language) and scope <= start + draft.scopes.size
    }
  }
}

proof fn joining_goes_on(
  before: [Scope],
  after: [Scope],
  drafts: [Draft],
  count: Int,
  language: Language,
) {
  require 0 <= count < drafts.size, are_joined(before, drafts, count, language)
  require after.size == before.size + 1 + drafts[count].scopes.size
  require every at, each in before { identical(after[at], each) }
  require drafts[count].is_joined_at(after, before.size, count, language)
  claim are_joined(after, drafts, count + 1, language)

  prove every file, draft in drafts {
    every start in 0..before.size {
      if draft.is_joined_at(before, start, file, language) {
        draft.is_joined_at(after, start, file, language)
      }
    }
  }
}

spec fn Draft.takes_names(
  self,
  names: Map<Symbol, Text>,
  chosen: Map<Symbol, Text>,
  file: Int,
) -> Bool {
  (every symbol: Symbol { names.has(symbol) == is_listed(@scopes, symbol) })
    and every symbol, name in names { chosen.get(@stand_in(symbol, file)) == name }
}

// Whether the file declares this symbol itself, and an emitter made it.
spec fn Draft.owns(self, symbol: Symbol) -> Bool {
  symbol.identity.origin is :made(_) and is_listed(@scopes, symbol) and not @borrowed.has(symbol)
}

spec fn Draft.is_named_by(self, names: Map<Symbol, Text>, language: Language) -> Bool {
  opaque
  gives_good_names(names, @scopes, @globals, language) and shadows_nothing(names, @scopes, language)
}

spec fn are_well_named(drafts: [Draft], names: [Map<Symbol, Text>], language: Language) -> Bool {
  names.size == drafts.size
    and (every file, draft in drafts { draft.is_named_by(names[file], language) })
    and every i, a in drafts {
      every j, b in drafts {
        every symbol: Symbol {
          if a.owns(symbol) and b.owns(symbol) { names[i].get(symbol) == names[j].get(symbol) }
        }
      }
    }
}

proof fn joined_names_are_good(
  drafts: [Draft],
  joined: [Scope],
  chosen: Map<Symbol, Text>,
  names: [Map<Symbol, Text>],
  language: Language,
) {
  require every draft in drafts { draft.is_whole(language) }
  require are_joined(joined, drafts, drafts.size, language)
  require gives_good_names(chosen, joined, Set(), language),
    shadows_nothing(chosen, joined, language)
  require names.size == drafts.size
  require every file, draft in drafts { draft.takes_names(names[file], chosen, file) }
  claim are_well_named(drafts, names, language)

  prove every file, draft in drafts {
    every start in 0..joined.size {
      if draft.is_joined_at(joined, start, file, language) {
        draft.is_named_by(names[file], language)
      }
    }
  } by {
    file_names_are_good(draft, file, joined, start, chosen, names[file], language)
  }
}

proof fn file_names_are_good(
  draft: Draft,
  file: Int,
  joined: [Scope],
  start: Int,
  chosen: Map<Symbol, Text>,
  names: Map<Symbol, Text>,
  language: Language,
) {
  require are_nested(draft.scopes), draft.is_joined_at(joined, start, file, language)
  require gives_good_names(chosen, joined, Set(), language),
    shadows_nothing(chosen, joined, language)
  require draft.takes_names(names, chosen, file)
  claim draft.is_named_by(names, language)

  prove gives_good_names(names, draft.scopes, draft.globals, language) by {
    prove every symbol, name in names {
      if not symbol.identity.is_fixed { draft.leaves_free(name, language) }
    } by {
      global_is_avoided(draft, file, joined, start, chosen, symbol, name, language)
    }
  }

  prove shadows_nothing(names, draft.scopes, language) by {
    prove every a: Symbol {
      every b: Symbol {
        every scope: Int {
          if sees(draft.scopes, scope, a) and sees(draft.scopes, scope, b) {
            are_seen_together(joined, draft.stand_in(a, file), draft.stand_in(b, file))
          }
        }
      }
    } by {
      is_seen_when_joined(draft, file, joined, start, scope, a, language)
      is_seen_when_joined(draft, file, joined, start, scope, b, language)
    }
  }
}

proof fn is_seen_when_joined(
  draft: Draft,
  file: Int,
  joined: [Scope],
  start: Int,
  scope: Int,
  symbol: Symbol,
  language: Language,
) {
  require are_nested(draft.scopes), draft.is_joined_at(joined, start, file, language)
  require sees(draft.scopes, scope, symbol)
  claim 0 <= start + 1 + scope < joined.size
  claim sees(joined, start + 1 + scope, draft.stand_in(symbol, file))
}

proof fn global_is_avoided(
  draft: Draft,
  file: Int,
  joined: [Scope],
  start: Int,
  chosen: Map<Symbol, Text>,
  symbol: Symbol,
  name: Text,
  language: Language,
) {
  require are_nested(draft.scopes), draft.is_joined_at(joined, start, file, language)
  require gives_good_names(chosen, joined, Set(), language),
    shadows_nothing(chosen, joined, language)
  require is_listed(draft.scopes, symbol), not symbol.identity.is_fixed
  require chosen.get(draft.stand_in(symbol, file)) == name
  claim draft.leaves_free(name, language)

  own = draft.stand_in(symbol, file)
  if draft.scopes.find_where(each => each.declared.has(symbol)) is some(scope) {
    // The symbol is seen in its own scope, and so are the globals around the file.
    is_seen_when_joined(draft, file, joined, start, scope, symbol, language)
    outer_names_are_avoided(joined, chosen, start, start + 1 + scope, own, name, language)
    globals_are_all_listed(draft, joined[start].declared, name, language)
  }
}

proof fn outer_names_are_avoided(
  joined: [Scope],
  chosen: Map<Symbol, Text>,
  outer: Int,
  scope: Int,
  symbol: Symbol,
  name: Text,
  language: Language,
) {
  require gives_good_names(chosen, joined, Set(), language),
    shadows_nothing(chosen, joined, language)
  require encloses(joined, outer, scope), sees(joined, scope, symbol)
  require not symbol.identity.is_fixed, chosen.get(symbol) == name
  claim differs_from_fixed(name, joined[outer].declared, language)
}

spec fn differs_from_fixed(name: Str, symbols: [Symbol], language: Language) -> Bool {
  opaque
  every rival in symbols {
    not rival.identity.is_fixed or not is_same_name(name, rival.identity.spelling, language)
  }
}

spec fn Draft.leaves_free(self, name: Str, language: Language) -> Bool {
  opaque
  not @globals.has(language.name_key(name))
}

proof fn globals_are_all_listed(draft: Draft, outside: [Symbol], name: Text, language: Language) {
  require draft.lists_global_symbols(outside, language)
  require differs_from_fixed(name, outside, language)
  claim draft.leaves_free(name, language)
}

spec fn keep_spellings(drafts: [Draft], names: [Map<Symbol, Text>], language: Language) -> Bool {
  names.size == drafts.size and every file in 0..drafts.size {
    every symbol, name in names[file] {
      name == symbol.identity.spelling or is_barred_somewhere(symbol, file, drafts, names, language)
    }
  }
}

spec fn is_barred_somewhere(
  symbol: Symbol,
  file: Int,
  drafts: [Draft],
  names: [Map<Symbol, Text>],
  language: Language,
) -> Bool {
  opaque
  0 <= file < drafts.size and names.size == drafts.size and any other, draft in drafts {
    (other == file or (drafts[file].owns(symbol) and draft.owns(symbol)))
      and is_barred(symbol, names[other], draft.scopes, draft.globals, language)
  }
}

proof fn joined_spellings_are_kept(
  drafts: [Draft],
  joined: [Scope],
  chosen: Map<Symbol, Text>,
  names: [Map<Symbol, Text>],
  language: Language,
) {
  require every draft in drafts { draft.is_whole(language) }
  require are_joined(joined, drafts, drafts.size, language)
  require gives_good_names(chosen, joined, Set(), language),
    keeps_spellings(chosen, joined, Set(), language)
  require names.size == drafts.size
  require every file, draft in drafts { draft.takes_names(names[file], chosen, file) }
  claim keep_spellings(drafts, names, language)

  prove every file in 0..drafts.size {
    every symbol, name in names[file] {
      if name != symbol.identity.spelling {
        is_barred_somewhere(symbol, file, drafts, names, language)
      }
    }
  } by {
    own = drafts[file].stand_in(symbol, file)
    prove every rival, taken in chosen {
      every scope: Int {
        if rival != own
            and is_same_name(taken, symbol.identity.spelling, language)
            and sees(joined, scope, own)
            and sees(joined, scope, rival) {
          is_barred_somewhere(symbol, file, drafts, names, language)
        }
      }
    } by {
      rival_is_in_a_file(drafts, joined, chosen, names, file, symbol, rival, scope, language)
    }

    prove is_barred(own, chosen, joined, Set(), language)
  }
}

proof fn rival_is_in_a_file(
  drafts: [Draft],
  joined: [Scope],
  chosen: Map<Symbol, Text>,
  names: [Map<Symbol, Text>],
  file: Int,
  symbol: Symbol,
  rival: Symbol,
  scope: Int,
  language: Language,
) {
  require every draft in drafts { draft.is_whole(language) }
  require are_joined(joined, drafts, drafts.size, language),
    gives_good_names(chosen, joined, Set(), language)
  require names.size == drafts.size, 0 <= file < drafts.size
  require every number, draft in drafts { draft.takes_names(names[number], chosen, number) }
  require is_listed(drafts[file].scopes, symbol), not symbol.identity.is_fixed

  spec own = drafts[file].stand_in(symbol, file)

  require rival != own, sees(joined, scope, own), sees(joined, scope, rival)
  require chosen.get(rival) is some(taken)
    and is_same_name(taken, symbol.identity.spelling, language)

  claim is_barred_somewhere(symbol, file, drafts, names, language)

  // The outer of their two scopes is in some file, and so is all that's inside it.
  prove every first: Int {
    every second: Int {
      if reaches(joined, own, first, scope) and reaches(joined, rival, second, scope) {
        is_barred_somewhere(symbol, file, drafts, names, language)
      }
    }
  } by {
    outer = min(first, second)

    prove every other, draft in drafts {
      every start in 0..=outer {
        if draft.is_joined_at(joined, start, other, language)
            and outer <= start + draft.scopes.size {
          is_barred_somewhere(symbol, file, drafts, names, language)
        }
      }
    } by {
      stays_in_file(draft, other, joined, start, outer, language)
      is_seen_apart(draft, other, joined, start, own, first, scope, language)
      is_seen_apart(draft, other, joined, start, rival, second, scope, language)
      here = scope - start - 1

      // An alias is in only one file, so if this is another, both declare the symbol.
      prove other == file or (drafts[file].owns(symbol) and draft.owns(symbol))
      prove draft.takes_names(names[other], chosen, other) and is_listed(joined, rival)
      prove every each: Symbol {
        if sees(draft.scopes, here, each) and draft.stand_in(each, other) == rival {
          is_barred(symbol, names[other], draft.scopes, draft.globals, language)
        }
      } by {
        prove is_listed(draft.scopes, each) and are_seen_together(draft.scopes, symbol, each)
        prove names[other].get(each) == chosen.get(rival)
      }

      prove is_barred(symbol, names[other], draft.scopes, draft.globals, language)
    }
  }
}

proof fn stays_in_file(
  draft: Draft,
  file: Int,
  joined: [Scope],
  start: Int,
  scope: Int,
  language: Language,
) {
  require are_nested(draft.scopes), draft.is_joined_at(joined, start, file, language)
  require start <= scope <= start + draft.scopes.size
  claim 0 <= scope < joined.size and joined[scope].last_inside <= start + draft.scopes.size
}

// What's seen in a file's part of the joined scopes is one of its globals or its symbols.
proof fn is_seen_apart(
  draft: Draft,
  file: Int,
  joined: [Scope],
  start: Int,
  seen: Symbol,
  home: Int,
  scope: Int,
  language: Language,
) {
  require draft.is_joined_at(joined, start, file, language)
  require start <= home <= start + draft.scopes.size, reaches(joined, seen, home, scope)
  claim (seen.identity.is_fixed and draft.globals.has(language.name_key(seen.identity.spelling)))
    or any symbol: Symbol {
      sees(draft.scopes, scope - start - 1, symbol) and draft.stand_in(symbol, file) == seen
    }
}
