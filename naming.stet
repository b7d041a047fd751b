// Gives each declared symbol its name.

part of emitter

fn choose_names(scopes: [Scope], language: Language) -> Map<Symbol, Text> fails Problem {
  reserved = Set.of(language.reserved.map(word => language.name_key(word)))
  var names = Map<Symbol, Text>()
  for each in scopes {
    for symbol in each.declared {
      name = symbol.identity.spelling
      if name.is_empty() or language.legalize(name) != name { fail :illegal_name(name) }
      if reserved.has(language.name_key(name)) { fail :reserved_name(name) }
      names[symbol] = name
    }
  }

  names
}
