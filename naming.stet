// Gives each declared symbol its name. The choice depends only on the order of the output, and not
// on the order in which symbols were made or sections were filled.

part of emitter

// A symbol that's waiting for a generated name.
type Request { symbol: Symbol, first_choice: Name, spans: List<Span> }

// The names that have been given so far. `symbols` is in the order of the register's holders.
type Named { register: Register, symbols: List<Symbol> }

// A symbol that can't be given a name, and why.
type Unnamed { symbol: Symbol, problem: Problem }

// The scopes are those of one file, or of several in a row. `globals` holds for all of them.
fn choose_names(scopes: [Scope], globals: Set<Text>, language: Language) -> Map<Symbol, Text>
    fails Unnamed {
  claim if succeeds { gives_good_names(result, scopes, globals, language) }
  claim if succeeds { shadows_nothing(result, scopes, language) }
  claim if succeeds { keeps_spellings(result, scopes, globals, language) }
  claim if fails unnamed {
    unnamed.problem is :no_legal_name(_)
      or (is_listed(scopes, unnamed.symbol) and has_bad_fixed_name(unnamed.symbol, language))
  }

  var (named, requests) = name_fixed_symbols(scopes, globals, language)
  proof are_requested(named, requests, scopes, language)
  var numbering = Numbering.new(scopes)
  for holder in named.register.holders { numbering.avoid(holder.name, holder.spans) }
  for request in requests { numbering.avoid(request.first_choice, request.spans) }

  // Spellings that were legal already go first, so that `a-b` doesn't take the name of `a_b`.
  waiting = named.grant_first_choices(requests, is_exact_round: true, proof_only(scopes), language)
  spec after_exact_round = named
  unlucky = named.grant_first_choices(waiting, is_exact_round: false, proof_only(scopes), language)
  for done, request in unlucky {
    invariant named.accounts_for(unlucky[done..], scopes, language)
      and named.extends(after_exact_round)

    if not numbering.give_name(edit named.register, request, language) {
      fail Unnamed {
        symbol: request.symbol,
        problem: :no_legal_name(request.symbol.identity.spelling),
      }
    }

    named.symbols.push(request.symbol)
  }

  names = named.by_symbol()
  proof names_are_good(named, names, scopes, globals, language)
  proof spellings_are_kept(after_exact_round, named, names, scopes, globals, language)
  names
}

// Also returns a request for each of the other symbols.
fn name_fixed_symbols(
  scopes: [Scope],
  globals: Set<Text>,
  language: Language,
) -> (Named, List<Request>) fails Unnamed {
  claim if succeeds {
    result.0.accounts_for(result.1, scopes, language) and result.0.reserves(globals, language)
  }

  claim if succeeds {
    every symbol in result.0.symbols { symbol.identity.is_fixed }
  }

  claim if fails unnamed {
    is_listed(scopes, unnamed.symbol) and has_bad_fixed_name(unnamed.symbol, language)
  }

  reserved = Set.of(language.reserved.map(word => language.name_key(word)))
  var fixed = List<Holder>(), symbols = List<Symbol>(), requests = List<Request>()
  declared = spans_by_symbol(scopes).into_list()
  prove every symbol: Symbol {
    is_listed(scopes, symbol) == any entry in declared { entry.0 == symbol }
  }

  spec all = declared
  for done, (symbol, spans) in take declared {
    invariant are_holders_of(fixed, symbols, scopes, language)
      and every holder in fixed { holder.is_fixed }
    invariant every request in requests { is_true_request(request, scopes, language) }
    invariant every each: Symbol {
      tally(symbols, requests, each) == Int(any at in 0..done { all[at].0 == each })
    }

    spelling = symbol.identity.spelling
    if symbol.identity.is_fixed {
      name = fixed_name(symbol, reserved, language) catch problem {
        fail Unnamed { symbol, problem }
      }

      fixed.push(Holder { name, is_fixed: true, spans })
      symbols.push(symbol)
    } else {
      requests.push(Request { symbol, first_choice: language.legal_name(spelling), spans })
    }
  }

  (Named { register: Register.new(reserved.union(globals), fixed), symbols }, requests)
}

// Returns where each symbol can be seen. A symbol comes before those of the scopes inside its own.
fn spans_by_symbol(scopes: [Scope]) -> Map<Symbol, List<Span>> {
  claim every symbol: Symbol { result.has(symbol) == is_listed(scopes, symbol) }
  claim every symbol, list in result { are_spans_of(list, symbol, scopes) }

  var spans = Map<Symbol, List<Span>>()
  for number, each in scopes {
    invariant are_spans_so_far(spans, scopes, number, [])

    for done, symbol in each.declared {
      invariant are_spans_so_far(spans, scopes, number, each.declared[..done])

      spans.get_or_insert(symbol, []).push(Span { first: number, last: each.last_inside })
    }
  }

  spans
}

fn fixed_name(symbol: Symbol, reserved: Set<Text>, language: Language) -> Name fails Problem {
  proved require symbol.identity.is_fixed
  proved require every key: Text {
    reserved.has(key) == has_key(language.reserved, key, language)
  }

  claim fails == has_bad_fixed_name(symbol, language)
  claim if succeeds {
    result.text == symbol.identity.spelling and result.key == language.name_key(result.text)
  }

  spelling = symbol.identity.spelling
  name = Name { text: spelling, key: language.name_key(spelling) }

  // How raw text spells its names is up to its author. They only have to be avoided.
  if symbol.identity.origin is :raw_text(_) { return name }
  if spelling.is_empty() or language.legalize(spelling) != spelling { fail :illegal_name(spelling) }
  if reserved.has(name.key) { fail :reserved_name(spelling) }
  name
}

// Tries either the requests whose spelling is legal already, or the others. Returns those that are
// still waiting, in their order.
fn Named.grant_first_choices(
  edit self,
  take requests: List<Request>,
  is_exact_round: Bool,
  scopes: ProofOnly<List<Scope>>,
  language: Language,
) -> List<Request> {
  proved require @accounts_for(requests, scopes, language)
  claim @accounts_for(result, scopes, language) and @extends(old self)
  claim if is_exact_round {
    every request in old requests { @has_served(request.symbol, scopes, language) }
  }

  var waiting = List<Request>()
  for done, request in take requests {
    invariant @accounts_for(waiting + (old requests)[done..], scopes, language)
      and @extends(old self)
    invariant if is_exact_round {
      every earlier in (old requests)[..done] { @has_served(earlier.symbol, scopes, language) }
    }

    prove tally(@symbols, [request], request.symbol)
      <= tally(@symbols, waiting + (old requests)[done..], request.symbol)
    is_exact = request.first_choice.text == request.symbol.identity.spelling
    is_granted = is_exact == is_exact_round and @grant_first_choice(request, scopes, language)
    if not is_granted { waiting.push(request) }
  }

  waiting
}

fn Named.grant_first_choice(
  edit self,
  request: Request,
  scopes: ProofOnly<List<Scope>>,
  language: Language,
) -> Bool {
  proved require are_holders_of(@register.holders, @symbols, scopes, language)
  proved require is_true_request(request, scopes, language) and not @symbols.has(request.symbol)
  claim are_holders_of(@register.holders, @symbols, scopes, language) and @extends(old self)
  claim @symbols == if result { old @symbols + [request.symbol] } else { old @symbols }
  claim @has_served(request.symbol, scopes, language)

  is_granted = not request.first_choice.text.is_empty()
    and @register.grant(request.first_choice, request.spans)
  proof if not is_granted { rival_serves(self, request, scopes, language) }
  if is_granted { @symbols.push(request.symbol) }
  is_granted
}

fn Named.by_symbol(self) -> Map<Symbol, Text> {
  proved require @symbols.size == @register.holders.size
    and every symbol: Symbol { @symbols.count_of(symbol) <= 1 }
  claim @is_listed_by(result)

  var names = Map<Symbol, Text>()
  for index, symbol in @symbols {
    invariant every at in 0..index { names.get(@symbols[at]) == @register.holders[at].name.text }

    names[symbol] = @register.holders[index].name.text
  }

  names
}

fn Language.legal_name(self, spelling: Str) -> Name {
  claim result.text == @legalize(spelling) and result.key == @name_key(result.text)
  claim result.text.is_empty() or is_legal_name(result, self)

  text = @legalize(spelling)
  prove text.is_empty() or is_legal(text, self)
  Name { key: @name_key(text), text }
}
