// A file's imports have two orders, and both show in the output.
//
// The alias order decides which of two rivals keeps its spelling. It goes by module. In each
// module, the imports that the caller spelled out come first, and then those from another file, as
// that file declares them. Those can't go by name, since their names are being chosen too.
//
// The listing order is the one that the language's format gets. It goes by module and then by name,
// once every name is known.
//
// Neither depends on where an import is used, so moving a use changes nothing.

part of emitter

// What an import asks for. It's ordered by module and then by name, with the whole module first.
data Target { module: Str, has_name: Bool, name: Str }

Target is Ordered

// An import's place in the alias order, among a file's imports of both kinds.
data Turn { module: Str, is_borrowed: Bool = false, position: Int = 0 }

Turn is Ordered

// Sorts imports that the caller spelled out. Two of them may have one target.
fn in_alias_order(take spelled_out: Set<Symbol>) -> List<Symbol> {
  no_sources = Map<Symbol, Source>()
  spelled_out.into_list().sorted_by(symbol => {
    (symbol.target(no_sources), symbol.identity.spelling[..], symbol.identity.is_fixed)
  })
}

// Adds the imports from other files to those that are spelled out, which are in alias order
// already. The sort is stable, so they stay in that order.
fn Directory.merge_in_alias_order(
  self,
  spelled_out: [Symbol],
  borrowed: Set<Symbol>,
  files: [File],
) -> List<Symbol> {
  claim every symbol: Symbol {
    result.has(symbol) == (spelled_out.has(symbol) or borrowed.has(symbol))
  }

  claim if not has_duplicate(spelled_out)
      and every symbol in spelled_out { not borrowed.has(symbol) } {
    not has_duplicate(result)
  }

  (copy spelled_out + borrowed.keys()).sorted_by(symbol => {
    if symbol.identity.origin is :imported(module, _) { return Turn { module } }
    Home { file, declaration, .. } = @homes[symbol]
    Turn { module: files[file].module, is_borrowed: true, position: declaration.position }
  })
}

// Takes imports that are in alias order. Those with one target stay in that order.
fn in_listing_order(used: [Symbol], sources: Map<Symbol, Source>) -> List<Symbol> {
  // The two orders differ only in where they put the imports from other files.
  if sources.is_empty() { return used }
  used.sorted_by(symbol => symbol.target(sources))
}

fn Symbol.target(self, sources: Map<Symbol, Source>) -> Target {
  match @identity.origin {
    :imported(module, some(name)) => Target { module, has_name: true, name }
    :imported(module, none) => Target { module, has_name: false, name: "" }
    else => {
      source = sources.get(self) else panic("any other import is from one of the files")
      Target { module: source.module, has_name: true, name: source.name }
    }
  }
}
