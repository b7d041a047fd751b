// What `choose_names` establishes, in terms of the list of scopes.

part of emitter

spec fn is_listed(scopes: [Scope], symbol: Symbol) -> Bool {
  any each in scopes { each.declared.has(symbol) }
}

spec fn sees(scopes: [Scope], scope: Int, symbol: Symbol) -> Bool {
  any outer: Int { reaches(scopes, symbol, outer, scope) }
}

spec fn are_seen_together(scopes: [Scope], a: Symbol, b: Symbol) -> Bool {
  any scope: Int { sees(scopes, scope, a) and sees(scopes, scope, b) }
}

spec fn are_spans_of(spans: [Span], symbol: Symbol, scopes: [Scope]) -> Bool {
  opaque
  is_listed(scopes, symbol)
    and every scope: Int { covers(spans, scope) == sees(scopes, scope, symbol) }
}

// Whether `spans` has the scopes of the first `count` that declare the symbol.
spec fn are_spans_so_far(
  spans: Map<Symbol, List<Span>>,
  scopes: [Scope],
  count: Int,
  extra: [Symbol],
) -> Bool {
  every symbol: Symbol {
    spans.has(symbol)
        == (extra.has(symbol)
          or any outer, each in scopes { outer < count and each.declared.has(symbol) })
      and every scope: Int {
        (spans.get(symbol) is some(list) and covers(list, scope))
          == ((extra.has(symbol) and encloses(scopes, count, scope))
            or any outer in 0..count { reaches(scopes, symbol, outer, scope) })
      }
  }
}

spec fn is_legal_name(name: Name, language: Language) -> Bool {
  opaque
  is_legal(name.text, language) and name.key == language.name_key(name.text)
}

// Whether `now` is `before` with one more holder, which has a generated name in these spans.
spec fn has_one_more(now: [Holder], before: [Holder], spans: [Span], language: Language) -> Bool {
  now.last() is some(added)
    and now == before + [added]
    and not added.is_fixed
    and added.spans == spans
    and is_legal_name(added.name, language)
}

// A fixed name is as it was spelled, and any other is legal.
spec fn is_holder_of(holder: Holder, symbol: Symbol, scopes: [Scope], language: Language) -> Bool {
  are_spans_of(holder.spans, symbol, scopes)
    and holder.is_fixed == symbol.identity.is_fixed
    and if holder.is_fixed {
      holder.name.text == symbol.identity.spelling
        and holder.name.key == language.name_key(holder.name.text)
        and not has_bad_fixed_name(symbol, language)
    } else {
      is_legal_name(holder.name, language)
    }
}

spec fn are_holders_of(
  holders: [Holder],
  symbols: [Symbol],
  scopes: [Scope],
  language: Language,
) -> Bool {
  holders.size == symbols.size
    and every at, symbol in symbols { is_holder_of(holders[at], symbol, scopes, language) }
}

spec fn is_true_request(request: Request, scopes: [Scope], language: Language) -> Bool {
  Request { symbol, first_choice, spans } = request
  not symbol.identity.is_fixed
    and are_spans_of(spans, symbol, scopes)
    and first_choice.text == language.legalize(symbol.identity.spelling)
    and (first_choice.text.is_empty() or is_legal_name(first_choice, language))
}

spec fn tally(named: [Symbol], waiting: [Request], symbol: Symbol) -> Int {
  named.count_of(symbol) + waiting.count(request => request.symbol == symbol)
}

// Each declared symbol is either named or waiting, just once.
spec fn Named.accounts_for(self, waiting: [Request], scopes: [Scope], language: Language) -> Bool {
  are_holders_of(@register.holders, @symbols, scopes, language)
    and (every request in waiting { is_true_request(request, scopes, language) })
    and every symbol: Symbol {
      tally(@symbols, waiting, symbol) == Int(is_listed(scopes, symbol))
    }
}

spec fn Named.reserves(self, globals: Set<Text>, language: Language) -> Bool {
  every key: Text {
    @register.reserved.has(key) == (globals.has(key) or has_key(language.reserved, key, language))
  }
}

spec fn Named.extends(self, earlier: Named) -> Bool {
  earlier.symbols.is_prefix_of(@symbols)
    and earlier.register.holders.is_prefix_of(@register.holders)
    and identical(@register.reserved, earlier.register.reserved)
}

// The symbol has its own spelling, unless that's illegal, off limits or another's.
spec fn Named.has_served(self, symbol: Symbol, scopes: [Scope], language: Language) -> Bool {
  key = language.name_key(symbol.identity.spelling)
  not is_spelled_legally(symbol, language)
    or @register.reserved.has(key)
    or any at, holder in @register.holders {
      at < @symbols.size
        and if @symbols[at] == symbol {
          holder.name.text == symbol.identity.spelling
        } else {
          holder.name.key == key and are_seen_together(scopes, symbol, @symbols[at])
        }
    }
}

spec fn Named.is_listed_by(self, names: Map<Symbol, Text>) -> Bool {
  (every symbol: Symbol { names.has(symbol) == @symbols.has(symbol) })
    and @symbols.size == @register.holders.size
    and every at, symbol in @symbols { names.get(symbol) == @register.holders[at].name.text }
}

spec fn gives_good_names(
  names: Map<Symbol, Text>,
  scopes: [Scope],
  globals: Set<Text>,
  language: Language,
) -> Bool {
  (every symbol: Symbol { names.has(symbol) == is_listed(scopes, symbol) })
    and every symbol, name in names {
      if symbol.identity.is_fixed {
        name == symbol.identity.spelling and not has_bad_fixed_name(symbol, language)
      } else {
        is_legal(name, language)
          and not is_reserved(name, language)
          and not globals.has(language.name_key(name))
      }
    }
}

spec fn shadows_nothing(names: Map<Symbol, Text>, scopes: [Scope], language: Language) -> Bool {
  every a, first in names {
    every b, second in names {
      if a != b
          and language.name_key(first) == language.name_key(second)
          and are_seen_together(scopes, a, b) {
        a.identity.is_fixed and b.identity.is_fixed
      }
    }
  }
}

spec fn keeps_spellings(
  names: Map<Symbol, Text>,
  scopes: [Scope],
  globals: Set<Text>,
  language: Language,
) -> Bool {
  every symbol, name in names {
    name == symbol.identity.spelling or is_barred(symbol, names, scopes, globals, language)
  }
}

// Whether there's a reason why the symbol can't have its spelling.
spec fn is_barred(
  symbol: Symbol,
  names: Map<Symbol, Text>,
  scopes: [Scope],
  globals: Set<Text>,
  language: Language,
) -> Bool {
  opaque
  key = language.name_key(symbol.identity.spelling)
  not is_spelled_legally(symbol, language)
    or is_reserved(symbol.identity.spelling, language)
    or globals.has(key)
    or any other, taken in names {
      other != symbol
        and language.name_key(taken) == key
        and are_seen_together(scopes, symbol, other)
    }
}

proof fn names_are_good(
  named: Named,
  names: Map<Symbol, Text>,
  scopes: [Scope],
  globals: Set<Text>,
  language: Language,
) {
  require named.accounts_for([], scopes, language),
    named.reserves(globals, language),
    named.is_listed_by(names)
  claim gives_good_names(names, scopes, globals, language)
  claim shadows_nothing(names, scopes, language)
}

proof fn spellings_are_kept(
  earlier: Named,
  named: Named,
  names: Map<Symbol, Text>,
  scopes: [Scope],
  globals: Set<Text>,
  language: Language,
) {
  require named.accounts_for([], scopes, language),
    named.reserves(globals, language),
    named.is_listed_by(names)
  require named.extends(earlier)
  require every symbol: Symbol {
    not is_listed(scopes, symbol)
      or symbol.identity.is_fixed
      or earlier.has_served(symbol, scopes, language)
  }

  claim keeps_spellings(names, scopes, globals, language)
}

proof fn are_requested(named: Named, requests: [Request], scopes: [Scope], language: Language) {
  require named.accounts_for(requests, scopes, language)
  claim every symbol: Symbol {
    not is_listed(scopes, symbol)
      or named.symbols.has(symbol)
      or any request in requests { request.symbol == symbol }
  }
}

proof fn rival_serves(named: Named, request: Request, scopes: [Scope], language: Language) {
  require are_holders_of(named.register.holders, named.symbols, scopes, language)
  require is_true_request(request, scopes, language), not named.symbols.has(request.symbol)
  claim every scope: Int {
    every at, holder in named.register.holders {
      if holder.name.key == request.first_choice.key
          and covers(holder.spans, scope)
          and covers(request.spans, scope) {
        named.has_served(request.symbol, scopes, language)
      }
    }
  } by {
    prove is_holder_of(holder, named.symbols[at], scopes, language)
  }
}
