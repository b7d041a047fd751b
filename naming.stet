// Gives each declared symbol its name. The choice depends only on the order of the output, and not
// on the order in which symbols were made or sections were filled.

part of emitter

// A symbol that's waiting for a generated name.
type Request { symbol: Symbol, first_choice: Name, spans: List<Span> }

fn choose_names(scopes: [Scope], globals: Set<Text>, language: Language) -> Map<Symbol, Text>
    fails Problem {
  reserved = Set.of(language.reserved.map(word => language.name_key(word)))
  var fixed = List<Holder>(), requests = List<Request>()
  var named = List<Symbol>()  // In the order of the register's holders.
  for (symbol, spans) in spans_by_symbol(scopes).into_list() {
    spelling = symbol.identity.spelling
    if symbol.identity.is_fixed {
      fixed.push(Holder { name: fixed_name(symbol, reserved, language), is_fixed: true, spans })
      named.push(symbol)
    } else {
      requests.push(Request { symbol, first_choice: language.legal_name(spelling), spans })
    }
  }

  off_limits = reserved.union(globals)
  var numbering = Numbering.new(off_limits)
  for holder in fixed { numbering.avoid(holder.name) }
  for request in requests { numbering.avoid(request.first_choice) }

  var register = Register.new(off_limits, fixed)
  unlucky = grant_first_choices(edit register, edit named, requests)
  for request in unlucky {
    if not numbering.grant(edit register, request, language) {
      fail :no_legal_name(request.symbol.identity.spelling)
    }

    named.push(request.symbol)
  }

  var names = Map<Symbol, Text>()
  for index, symbol in named { names[symbol] = register.holders[index].name.text }
  names
}

// Returns where each symbol can be seen. A symbol comes before those of the scopes inside its own.
fn spans_by_symbol(scopes: [Scope]) -> Map<Symbol, List<Span>> {
  var spans = Map<Symbol, List<Span>>()
  for number, each in scopes {
    for symbol in each.declared {
      spans.get_or_insert(symbol, []).push(Span { first: number, last: each.last_inside })
    }
  }

  spans
}

fn fixed_name(symbol: Symbol, reserved: Set<Text>, language: Language) -> Name fails Problem {
  spelling = symbol.identity.spelling
  name = Name { text: spelling, key: language.name_key(spelling) }

  // How raw text spells its names is up to its author. They only have to be avoided.
  if symbol.identity.origin is :raw_text(_) { return name }
  if spelling.is_empty() or language.legalize(spelling) != spelling { fail :illegal_name(spelling) }
  if reserved.has(name.key) { fail :reserved_name(spelling) }
  name
}

// Returns the requests that were refused, in their order. Spellings that were legal already go
// first, so that `a-b` doesn't take the name of `a_b`.
fn grant_first_choices(
  edit register: Register,
  edit named: List<Symbol>,
  take requests: List<Request>,
) -> List<Request> {
  var waiting = requests
  for is_exact_round in [true, false] {
    waiting.retain(request => {
      is_exact = request.first_choice.text == request.symbol.identity.spelling
      is_granted = is_exact == is_exact_round
        and not request.first_choice.text.is_empty()
        and register.grant(request.first_choice, request.spans)
      if is_granted { named.push(request.symbol) }
      not is_granted
    })
  }

  waiting
}

fn Language.legal_name(self, spelling: Str) -> Name {
  text = @legalize(spelling)
  Name { key: @name_key(text), text }
}
