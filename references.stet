// Checks that each reference reaches the symbol that it means, and that no fixed names clash.

part of emitter

// What can be seen from one scope.
type Visible {
  symbols: Map<Symbol, Int> = Map(),                 // Each has the scope that declares it.
  fixed: Map<Text, List<FixedDeclaration>> = Map(),  // By the name's key, with the innermost last.
}

type FixedDeclaration { symbol: Symbol, scope: Int }

// Returns the keys of the global names that are used, which are those from outside the file.
fn check_scopes(scopes: [Scope], language: Language) -> Set<Text> fails Problem {
  proved require are_nested(scopes)
  claim succeeds == every number in 0..scopes.size { is_sound(scopes, number, language) }
  claim if succeeds { lists_globals(result, scopes, scopes.size, language) }

  var visible = Visible {}, open = List<Int>(), globals = Set<Text>()
  for number in 0..scopes.size {
    invariant visible.is_indexed(language) and visible.is_from(scopes, number - 1)
    invariant lists_enclosing(open, scopes, number - 1)
    invariant every earlier in 0..number { is_sound(scopes, earlier, language) }
    invariant lists_globals(globals, scopes, number, language)

    visible.move_to(edit open, scopes, number, language)
    visible.check_references(scopes, number, language)
    visible.add_globals(edit globals, scopes, number, language)
  }

  globals
}

// Moves on from the scope before this one. `open` is the scopes that the symbols come from.
fn Visible.move_to(
  edit self,
  edit open: List<Int>,
  scopes: [Scope],
  number: Int,
  language: Language,
) fails Problem {
  proved require are_nested(scopes) and 0 <= number < scopes.size
  proved require @is_indexed(language) and @is_from(scopes, number - 1)
  proved require lists_enclosing(open, scopes, number - 1)
  proved require every earlier in 0..number { has_no_clash(scopes[earlier].declared, language) }
  claim succeeds == has_sound_declarations(scopes, number, language)
  claim if succeeds { @is_indexed(language) and @is_from(scopes, number) }
  claim if succeeds { lists_enclosing(open, scopes, number) }

  while open.last() is some(innermost) and scopes[innermost].last_inside < number {
    decreases open.size
    invariant @is_indexed(language) and @is_from_each(scopes, open) and is_ascending(open)
    invariant every scope in open { encloses(scopes, scope, number - 1) }
    invariant every scope in 0..number { open.has(scope) or not encloses(scopes, scope, number) }

    prove every symbol, outer in @symbols { open.has(outer) } by {
      prove @symbols.get(symbol) == outer
    }

    @forget_all(scopes[innermost].declared, innermost, language)
    _ = open.pop()
  }

  prove every scope: Int {
    open.has(scope) == (scope != number and encloses(scopes, scope, number))
  }

  prove every symbol, outer in @symbols {
    outer != number and reaches(scopes, symbol, outer, number)
  }

  open.push(number)
  @declare_all(scopes[number].declared, number, language)
}

fn Visible.declare_all(edit self, declared: [Symbol], scope: Int, language: Language)
    fails Problem {
  proved require @is_indexed(language) and every _, outer in @symbols { outer < scope }
  claim succeeds
    == (has_no_clash(declared, language)
      and every symbol in declared { not (old @symbols).has(symbol) })
  claim if succeeds {
    @is_indexed(language) and is_set_for(@symbols, old @symbols, declared, scope)
  }

  for done, symbol in declared {
    invariant @is_indexed(language) and is_set_for(@symbols, old @symbols, declared[..done], scope)
    invariant has_no_clash(declared[..done], language)
    invariant every each in declared[..done] { not (old @symbols).has(each) }

    @declare(symbol, scope, language)
  }
}

fn Visible.forget_all(edit self, declared: [Symbol], scope: Int, language: Language) {
  proved require @is_indexed(language) and every _, outer in @symbols { outer <= scope }
  proved require has_no_clash(declared, language)
  proved require every symbol in declared { @symbols.get(symbol) == scope }
  claim @is_indexed(language) and is_set_for(@symbols, old @symbols, declared, none)

  for done, symbol in declared {
    invariant @is_indexed(language) and is_set_for(@symbols, old @symbols, declared[..done], none)

    @forget(symbol, language)
  }
}

fn Visible.declare(edit self, symbol: Symbol, scope: Int, language: Language) fails Problem {
  proved require @is_indexed(language) and every _, outer in @symbols { outer <= scope }
  claim fails
    == ((old @symbols).has(symbol)
      or any other, outer in old @symbols { outer == scope and clash(symbol, other, language) })
  claim if succeeds {
    @is_indexed(language) and is_set_for(@symbols, old @symbols, [symbol], scope)
  }

  spelling = symbol.identity.spelling
  if @symbols.put(symbol, scope) is not none { fail :declared_twice(spelling) }
  if not symbol.identity.is_fixed { return }

  edit namesakes = @fixed.get_or_insert(language.name_key(spelling), [])
  if namesakes.last()?.scope == scope { fail :clashing_names(spelling) }
  namesakes.push(FixedDeclaration { symbol, scope })
}

fn Visible.forget(edit self, symbol: Symbol, language: Language) {
  proved require @is_indexed(language)
  proved require @symbols.get(symbol) is some(scope)
    and every _, outer in @symbols { outer <= scope }
  claim @is_indexed(language) and is_set_for(@symbols, old @symbols, [symbol], none)

  @symbols.swap_remove(symbol)
  if symbol.identity.is_fixed {
    _ = @fixed[language.name_key(symbol.identity.spelling)].pop()
  }
}

fn Visible.check_references(self, scopes: [Scope], number: Int, language: Language) fails Problem {
  proved require @is_indexed(language) and @is_from(scopes, number) and 0 <= number < scopes.size
  claim succeeds == has_sound_references(scopes, number, language)

  for symbol in scopes[number].referenced {
    proof finds_innermost(self, scopes, number, symbol, language)
    @check_reference(symbol, language)
  }

  for name in scopes[number].global_references {
    proof finds_fixed(self, scopes, number, language.name_key(name), language)
    if @fixed_named(language.name_key(name)) is not none { fail :captured(name) }
  }
}

fn Visible.check_reference(self, symbol: Symbol, language: Language) fails Problem {
  proved require @is_indexed(language)
  claim succeeds == @resolves(symbol, language)

  spelling = symbol.identity.spelling
  if not @symbols.has(symbol) { fail :out_of_scope(spelling) }

  // Generated names are chosen so that they capture nothing and nothing captures them.
  if symbol.identity.is_fixed and @fixed_named(language.name_key(spelling)) != symbol {
    fail :captured(spelling)
  }
}

// Adds the keys of the names that this scope's text uses, and that no fixed name answers to.
fn Visible.add_globals(
  self,
  edit globals: Set<Text>,
  scopes: [Scope],
  number: Int,
  language: Language,
) {
  proved require @is_indexed(language) and @is_from(scopes, number) and 0 <= number < scopes.size
  claim every key: Text {
    globals.has(key) == ((old globals).has(key) or uses_global(scopes, number, key, language))
  }

  names = scopes[number].raw_references + scopes[number].global_references
  for done, name in names {
    invariant every key: Text {
      globals.has(key)
        == ((old globals).has(key)
          or (has_key(names[..done], key, language)
            and not sees_fixed(scopes, number, key, language)))
    }

    key = language.name_key(name)
    proof finds_fixed(self, scopes, number, key, language)
    if @fixed_named(key) is none { globals.add(key) }
  }
}

// Returns the fixed symbol that a name with this key would be taken to mean.
fn Visible.fixed_named(self, key: Str) -> Symbol? { (try (try @fixed.get(key)).last()).symbol }
