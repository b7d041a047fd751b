// What `check_scopes` establishes, in terms of the list of scopes.

part of emitter

// Whether `outer` declares the symbol, and `inner` is that scope or is inside it.
spec fn reaches(scopes: [Scope], symbol: Symbol, outer: Int, inner: Int) -> Bool {
  encloses(scopes, outer, inner) and scopes[outer].declared.has(symbol)
}

spec fn sees_fixed(scopes: [Scope], scope: Int, key: Str, language: Language) -> Bool {
  any symbol: Symbol {
    any outer: Int {
      reaches(scopes, symbol, outer, scope) and is_fixed_as(symbol, key, language)
    }
  }
}

// Whether the scope sees the symbol, and no fixed name hides it there.
spec fn is_innermost(scopes: [Scope], symbol: Symbol, scope: Int, language: Language) -> Bool {
  any home: Int {
    reaches(scopes, symbol, home, scope) and not is_hidden(scopes, symbol, home, scope, language)
  }
}

spec fn is_hidden(
  scopes: [Scope],
  symbol: Symbol,
  home: Int,
  scope: Int,
  language: Language,
) -> Bool {
  opaque
  any other: Symbol {
    any outer: Int {
      outer > home and reaches(scopes, other, outer, scope) and clash(symbol, other, language)
    }
  }
}

spec fn has_no_clash(declared: [Symbol], language: Language) -> Bool {
  every i, a in declared {
    every j, b in declared { i == j or (a != b and not clash(a, b, language)) }
  }
}

spec fn has_sound_declarations(scopes: [Scope], number: Int, language: Language) -> Bool {
  0 <= number < scopes.size
    and has_no_clash(scopes[number].declared, language)
    and every symbol in scopes[number].declared {
      every outer in 0..number { not reaches(scopes, symbol, outer, number) }
    }
}

spec fn has_sound_references(scopes: [Scope], number: Int, language: Language) -> Bool {
  0 <= number < scopes.size
    and (every symbol in scopes[number].referenced {
      is_innermost(scopes, symbol, number, language)
    })
    and every name in scopes[number].global_references {
      not sees_fixed(scopes, number, language.name_key(name), language)
    }
}

spec fn is_sound(scopes: [Scope], number: Int, language: Language) -> Bool {
  opaque
  has_sound_declarations(scopes, number, language)
    and has_sound_references(scopes, number, language)
}

spec fn uses_global(scopes: [Scope], number: Int, key: Str, language: Language) -> Bool {
  0 <= number < scopes.size
    and not sees_fixed(scopes, number, key, language)
    and (has_key(scopes[number].raw_references, key, language)
      or has_key(scopes[number].global_references, key, language))
}

// Whether these are the globals of the first `count` scopes.
spec fn lists_globals(globals: Set<Text>, scopes: [Scope], count: Int, language: Language) -> Bool {
  every key: Text {
    globals.has(key) == any number in 0..count { uses_global(scopes, number, key, language) }
  }
}

spec fn lists_enclosing(open: [Int], scopes: [Scope], inner: Int) -> Bool {
  is_ascending(open) and every scope: Int { open.has(scope) == encloses(scopes, scope, inner) }
}

// Whether `now` is `before` with each of `changed` given this scope, or removed if that's none.
spec fn is_set_for(
  now: Map<Symbol, Int>,
  before: Map<Symbol, Int>,
  changed: [Symbol],
  scope: Int?,
) -> Bool {
  every symbol: Symbol {
    now.get(symbol) == if changed.has(symbol) { scope } else { before.get(symbol) }
  }
}

// Whether `fixed` lists just the fixed ones among `symbols`, by key and with the innermost last.
spec fn Visible.is_indexed(self, language: Language) -> Bool {
  (every key, namesakes in @fixed {
    every i, each in namesakes {
      @symbols.get(each.symbol) == each.scope
        and is_fixed_as(each.symbol, key, language)
        and every j, later in namesakes { j <= i or each.scope < later.scope }
    }
  })
    and every symbol, _ in @symbols {
      not symbol.identity.is_fixed
        or (@fixed.get(language.name_key(symbol.identity.spelling)) is some(namesakes)
          and any each in namesakes { each.symbol == symbol })
    }
}

// Whether the visible symbols are those that this scope and the ones around it declare.
spec fn Visible.is_from(self, scopes: [Scope], scope: Int) -> Bool {
  every symbol: Symbol {
    every outer: Int {
      (@symbols.get(symbol) == outer) == reaches(scopes, symbol, outer, scope)
    }
  }
}

spec fn Visible.is_from_each(self, scopes: [Scope], open: [Int]) -> Bool {
  every symbol: Symbol {
    every outer: Int {
      (@symbols.get(symbol) == outer)
        == (open.has(outer) and 0 <= outer < scopes.size and scopes[outer].declared.has(symbol))
    }
  }
}

spec fn Visible.resolves(self, symbol: Symbol, language: Language) -> Bool {
  @symbols.get(symbol) is some(home)
    and every other, outer in @symbols { outer <= home or not clash(symbol, other, language) }
}

proof fn finds_innermost(
  visible: Visible,
  scopes: [Scope],
  scope: Int,
  symbol: Symbol,
  language: Language,
) {
  require visible.is_from(scopes, scope)
  claim is_innermost(scopes, symbol, scope, language) == visible.resolves(symbol, language)

  prove every other, outer in visible.symbols { reaches(scopes, other, outer, scope) }

  if visible.symbols.get(symbol) is some(home) { prove reaches(scopes, symbol, home, scope) }
}

proof fn finds_fixed(visible: Visible, scopes: [Scope], scope: Int, key: Str, language: Language) {
  require visible.is_indexed(language), visible.is_from(scopes, scope)
  claim sees_fixed(scopes, scope, key, language) == (visible.fixed_named(key) is not none)

  if visible.fixed.get(key) is some(namesakes) and namesakes.last() is some(last) {
    prove reaches(scopes, last.symbol, last.scope, scope)
      and is_fixed_as(last.symbol, key, language)
  }
}
