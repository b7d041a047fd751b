// Finds the scopes in the output, and what each one declares and refers to.

part of emitter

// Scopes are numbered in the order that they begin, so those inside one come straight after it.
type Scope {
  last_inside: Int = 0,  // The number of the last scope inside this one, or else its own.
  declared: List<Symbol> = [],
  referenced: List<Symbol> = [],
  raw_references: List<Text> = [],
  global_references: List<Text> = [],
}

// The scopes that have begun so far, and the numbers of those that haven't ended.
type Outline { scopes: List<Scope>, open: List<Int> }

fn find_scopes(
  pieces: [read Piece],
  files: ProofOnly<List<List<Piece>>>,
  used_imports: [Symbol],
) -> List<Scope> fails Problem {
  proved require lists_imports(used_imports, pieces, files) and not declares_an_import(pieces)
  claim fails == has_misplaced_piece(pieces)
  claim if succeeds { describes(result, pieces, files) }
  claim if succeeds {
    lists_a_symbol_twice(result) == repeats_a_declaration(pieces, pieces.size)
  }

  var outline = Outline { scopes: [Scope {}], open: [0] }, import_scope: Int? = none
  for position, piece in pieces {
    // The outline is that of the pieces so far. proofs/outline.stet takes it on by one.
    invariant outline.open == scopes_around(pieces, position) and outline.is_of(pieces, position)
    invariant every at in 0..position { not is_misplaced(pieces, at) }
    invariant (import_scope is none) == every at in 0..position { pieces[at] is not :imports }
    invariant import_scope is none or import_scope == import_scope_of(pieces)

    spec before = outline
    if piece is :imports {
      if import_scope is not none { fail :imports_placed_twice }
      import_scope = outline.open[outline.open.size - 1]
    }

    outline.add(piece, position)
    proof outline_grows(before, outline, pieces, position)
  }

  if outline.open.size > 1 { panic("a scope ends in the fragment where it begins") }
  spec unfinished = outline
  var scopes = take outline.scopes
  scopes[0].last_inside = scopes.size - 1

  // Imports come last, so they get the aliases, and the file's own declarations keep their names.
  scopes[import_scope else 0].declared.extend(used_imports)
  proof outline_ends(unfinished, scopes, pieces, files, used_imports)
  scopes
}

fn Outline.add(edit self, piece: Piece, position: Int) fails Problem {
  claim fails == (piece is :outer_declaration(_) and (old @open).size == 1)
  claim if succeeds { @has_next_spans(old self, piece) }
  claim if succeeds { @has_next_declarations(old self, piece, position) }
  claim if succeeds { @has_next_references(old self, piece) }

  current = @open[@open.size - 1]
  match piece {
    :begin_scope => {
      @open.push(@scopes.size)
      @scopes.push(Scope {})
    }
    :end_scope => {
      if @open.size == 1 { panic("a scope ends only after it begins") }
      @scopes[current].last_inside = @scopes.size - 1
      _ = @open.pop()
    }
    :declaration(symbol) => @scopes[current].declared.push(symbol)
    :outer_declaration(symbol) => {
      outer = @open.get(@open.size - 2) else fail :no_outer_scope(symbol.identity.spelling)
      @scopes[outer].declared.push(symbol)
    }
    :reference(symbol) => @scopes[current].referenced.push(symbol)
    :raw_declaration(name) => {
      @scopes[current].declared.push(Symbol.of(:raw_text(position), name, is_fixed: true))
    }
    :raw_reference(name) => @scopes[current].raw_references.push(name)
    :global_reference(name) => @scopes[current].global_references.push(name)
    else => {}
  }
}
