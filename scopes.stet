// Finds the scopes in the output, and what each one declares and refers to.

part of emitter

// Scopes are numbered in the order that they begin, so those inside one come straight after it.
type Scope {
  last_inside: Int = 0,  // The number of the last scope inside this one, or else its own.
  declared: List<Symbol> = [],
  referenced: List<Symbol> = [],
  raw_references: List<Text> = [],
  global_references: List<Text> = [],
}

fn find_scopes(pieces: [read Piece], used_imports: [Symbol]) -> List<Scope> fails Problem {
  proved require every symbol: Symbol { used_imports.has(symbol) == is_used_import(pieces, symbol) }
  claim if succeeds { has_true_declarations(result, pieces) }
  claim if succeeds { has_true_references(result, pieces, pieces.size) }
  claim if succeeds { are_nested(result) }
  claim if succeeds { has_true_spans(result, pieces) }

  var scopes: List<Scope> = [Scope {}], open: List<Int> = [0], import_scope: Int? = none
  for position, piece in pieces {
    invariant open == scopes_around(pieces, position)
    invariant scopes.size == pieces[..position].count(each => each is :begin_scope) + 1
    invariant are_nested_so_far(scopes, open)
    invariant has_true_spans_so_far(scopes, open, pieces, position)
    invariant has_declarations_so_far(scopes, pieces, position)
    invariant has_true_references(scopes, pieces, position)
    invariant match import_scope {
      some(scope) => scope == import_scope_of(pieces) and 0 <= scope < scopes.size
      none => every at in 0..position { pieces[at] is not :imports }
    }

    current = open[open.size - 1]
    match piece {
      :begin_scope => {
        open.push(scopes.size)
        scopes.push(Scope {})
      }
      :end_scope => {
        if open.size == 1 { panic("a scope ends only after it begins") }
        scopes[current].last_inside = scopes.size - 1
        _ = open.pop()
      }
      :declaration(symbol) => scopes[current].declared.push(symbol)
      :outer_declaration(symbol) => {
        outer = open.get(open.size - 2) else fail :no_outer_scope(symbol.identity.spelling)
        scopes[outer].declared.push(symbol)
      }
      :reference(symbol) => scopes[current].referenced.push(symbol)
      :raw_declaration(name) => {
        scopes[current].declared.push(Symbol.of(:raw_text(position), name, is_fixed: true))
      }
      :raw_reference(name) => scopes[current].raw_references.push(name)
      :global_reference(name) => scopes[current].global_references.push(name)
      :imports => {
        if import_scope is not none { fail :imports_placed_twice }
        import_scope = current
      }
      else => {}
    }
  }

  if open.size > 1 { panic("a scope ends in the fragment where it begins") }
  scopes[0].last_inside = scopes.size - 1

  // Imports come last, so they get the aliases, and the file's own declarations keep their names.
  scopes[import_scope else 0].declared.extend(used_imports)
  scopes
}
