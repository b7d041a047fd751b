// Finds the scopes in the output, and checks that each reference reaches the symbol that it means.

part of emitter

// Scopes are numbered in the order that they begin, so those inside one come straight after it.
type Scope {
  last_inside: Int = 0,  // The number of the last scope inside this one, or else its own.
  declared: List<Symbol> = [],
  referenced: List<Symbol> = [],
  raw_references: List<Text> = [],
  global_references: List<Text> = [],
}

fn find_scopes(pieces: [read Piece], used_imports: [Symbol]) -> List<Scope> fails Problem {
  proved require every symbol: Symbol { used_imports.has(symbol) == is_used_import(pieces, symbol) }
  claim if succeeds { has_true_declarations(result, pieces) }
  claim if succeeds { has_true_references(result, pieces, pieces.size) }
  claim if succeeds { are_nested(result) }
  claim if succeeds { has_true_spans(result, pieces) }

  var scopes: List<Scope> = [Scope {}], open: List<Int> = [0], import_scope: Int? = none
  for position, piece in pieces {
    invariant open == scopes_around(pieces, position)
    invariant scopes.size == pieces[..position].count(each => each is :begin_scope) + 1
    invariant are_nested_so_far(scopes, open)
    invariant has_true_spans_so_far(scopes, open, pieces, position)
    invariant has_declarations_so_far(scopes, pieces, position)
    invariant has_true_references(scopes, pieces, position)
    invariant match import_scope {
      some(scope) => scope == import_scope_of(pieces) and 0 <= scope < scopes.size
      none => every at in 0..position { pieces[at] is not :imports }
    }

    current = open[open.size - 1]
    match piece {
      :begin_scope => {
        open.push(scopes.size)
        scopes.push(Scope {})
      }
      :end_scope => {
        if open.size == 1 { panic("a scope ends only after it begins") }
        scopes[current].last_inside = scopes.size - 1
        _ = open.pop()
      }
      :declaration(symbol) => scopes[current].declared.push(symbol)
      :outer_declaration(symbol) => {
        outer = open.get(open.size - 2) else fail :no_outer_scope(symbol.identity.spelling)
        scopes[outer].declared.push(symbol)
      }
      :reference(symbol) => scopes[current].referenced.push(symbol)
      :raw_declaration(name) => {
        scopes[current].declared.push(Symbol.of(:raw_text(position), name, is_fixed: true))
      }
      :raw_reference(name) => scopes[current].raw_references.push(name)
      :global_reference(name) => scopes[current].global_references.push(name)
      :imports => {
        if import_scope is not none { fail :imports_placed_twice }
        import_scope = current
      }
      else => {}
    }
  }

  if open.size > 1 { panic("a scope ends in the fragment where it begins") }
  scopes[0].last_inside = scopes.size - 1

  // Imports come last, so they get the aliases, and the file's own declarations keep their names.
  scopes[import_scope else 0].declared.extend(used_imports)
  scopes
}

// What can be seen from one scope.
type Visible {
  symbols: Set<Symbol> = Set(),
  fixed: Map<Text, List<FixedDeclaration>> = Map(),  // By the name's key, with the innermost last.
}

type FixedDeclaration { symbol: Symbol, scope: Int }

// Returns the keys of the global names that are used, which are those from outside the file.
fn check_scopes(scopes: [Scope], language: Language) -> Set<Text> fails Problem {
  var visible = Visible {}, open = List<Int>(), globals = Set<Text>()
  for number, current in scopes {
    while open.last() is some(innermost) and scopes[innermost].last_inside < number {
      decreases open.size

      for symbol in scopes[innermost].declared { visible.forget(symbol, language) }
      _ = open.pop()
    }

    open.push(number)
    for symbol in current.declared { visible.declare(symbol, number, language) }
    for symbol in current.referenced { visible.check_reference(symbol, language) }
    for name in current.raw_references {
      key = language.name_key(name)
      if visible.fixed_named(key) is none { globals.add(key) }
    }

    for name in current.global_references {
      key = language.name_key(name)
      if visible.fixed_named(key) is not none { fail :captured(name) }
      globals.add(key)
    }
  }

  globals
}

fn Visible.declare(edit self, symbol: Symbol, scope: Int, language: Language) fails Problem {
  spelling = symbol.identity.spelling
  if not @symbols.add(symbol) { fail :declared_twice(spelling) }
  if not symbol.identity.is_fixed { return }

  edit namesakes = @fixed.get_or_insert(language.name_key(spelling), [])
  if namesakes.last()?.scope == scope { fail :clashing_names(spelling) }
  namesakes.push(FixedDeclaration { symbol, scope })
}

fn Visible.forget(edit self, symbol: Symbol, language: Language) {
  @symbols.swap_remove(symbol)
  if symbol.identity.is_fixed {
    _ = @fixed[language.name_key(symbol.identity.spelling)].pop()
  }
}

fn Visible.check_reference(self, symbol: Symbol, language: Language) fails Problem {
  spelling = symbol.identity.spelling
  if not @symbols.has(symbol) { fail :out_of_scope(spelling) }

  // Generated names are chosen so that they capture nothing and nothing captures them.
  if symbol.identity.is_fixed and @fixed_named(language.name_key(spelling)) != symbol {
    fail :captured(spelling)
  }
}

// Returns the fixed symbol that a name with this key would be taken to mean.
fn Visible.fixed_named(self, key: Str) -> Symbol? { (try (try @fixed.get(key)).last()).symbol }
