// Symbols from other modules. Each is imported only if the file uses it, and its alias is chosen
// like any other name. Calls with the same arguments return the same symbol.

part of emitter

// One import, as it's passed to the language's `format_imports`.
pub data Import {
  module: Text,
  name: Text?,  // What the module calls it, or none if the whole module is imported.
  alias: Text,  // What this file calls it.
}

// A name that a module exports. Its alias is `preferred`, or else `name`, if that's available.
pub fn imported(take module: Text, name: Str, preferred: Str? = none) -> Symbol {
  Symbol.of(:imported(module, name), preferred else name, is_fixed: false)
}

// A whole module, as in Go, or Python's `import numpy as np`.
pub fn imported_module(take module: Text, take preferred: Text) -> Symbol {
  Symbol.of(:imported(module, none), preferred, is_fixed: false)
}

// A name that a module exports, under a fixed name, which is `alias` or else `name`. It suits raw
// text, and a language such as C or Java, where an import can't be renamed.
pub fn imported_fixed(take module: Text, name: Str, alias: Str? = none) -> Symbol {
  claim result.identity.is_fixed and result.identity.spelling == (alias else name)
  claim result.identity.origin is :imported(source, some(exported))
    and source == old module
    and exported == name

  Symbol.of(:imported(module, name), alias else name, is_fixed: true)
}

// A whole module under a fixed name, such as the one that raw text calls it by.
pub fn imported_module_fixed(take module: Text, take alias: Text) -> Symbol {
  claim result.identity.is_fixed and result.identity.spelling == old alias
  claim result.identity.origin is :imported(source, none) and source == old module

  Symbol.of(:imported(module, none), alias, is_fixed: true)
}

// Marks where the imports are written, and so the scope that they're declared in. In a file with no
// such mark, they come first.
pub fn imports() -> Fragment { Fragment.of([:imports]) }

// Refers to a symbol without writing it, as when raw text needs an import under a fixed name.
pub fn mention(symbol: Symbol) -> Fragment { Fragment.of([:reference(symbol)]) }

// Returns the imports that the caller spelled out and used, in alias order.
fn gather_imports(pieces: [read Piece]) -> List<Symbol> fails Problem {
  claim if succeeds { lists_imports(result, pieces, []) }
  claim fails == declares_an_import(pieces)

  var used = Set<Symbol>()
  for position, piece in pieces {
    invariant every symbol: Symbol {
      used.has(symbol) == is_used_import(pieces[..position], symbol)
    }

    match piece {
      :name(symbol) | :member(symbol) | :reference(symbol) if symbol.is_imported() =>
        used.add(symbol)
      :declaration(symbol) | :outer_declaration(symbol) if symbol.is_imported() => {
        fail :declared_import(symbol.identity.spelling)
      }
      else => {}
    }
  }

  in_alias_order(used)
}

fn format_imports(
  used: [Symbol],
  names: Map<Symbol, Text>,
  sources: Map<Symbol, Source>,
  importer: Str,
  language: Language,
) -> Text fails Problem {
  claim if succeeds {
    is_import_text(result, used, names, sources, importer, language)
  }

  claim if fails problem { problem is :no_import_format(_) and has_no_format(language) }

  list = used.map(symbol => symbol.to_import(names[symbol], sources))
  first = list.first() else return ""
  if language.format_imports_for is some(format_for) { return format_for(importer, list) }
  format = language.format_imports else fail :no_import_format(first.module)
  format(list)
}

fn Symbol.is_imported(self) -> Bool { @identity.origin is :imported(_, _) }

fn Symbol.to_import(self, take alias: Text, sources: Map<Symbol, Source>) -> Import {
  if @identity.origin is :imported(module, name) { return Import { module, name, alias } }
  source = sources.get(self) else panic("any other import is from one of the files")
  Import { module: source.module, name: source.name, alias }
}
