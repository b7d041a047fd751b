// Symbols, and the fragments that declare them and limit their scope.

part of emitter

// Something with a name. Interpolate it to refer to it, and use `declare` where it's introduced.
pub type Symbol { identity: Frozen<Identity> }

data Identity { origin: Origin, spelling: Text, is_fixed: Bool }

// A name that raw text declares has its position in the file, which tells it apart from another
// that it may clash with. A global has no position, since all its uses mean one thing.
type Origin =
  | made(Id)
  | raw_text(position: Int?)
  | imported(module: Text, name: Text?)
  | alias(file: Int, symbol: Symbol)  // Stands in for one file's import while names are chosen.

fn Symbol.of(take origin: Origin, take spelling: Text, is_fixed: Bool) -> Symbol {
  Symbol { identity: Frozen.of(Identity { origin, spelling, is_fixed }) }
}

fn Symbol.is_made(self) -> Bool { @identity.origin is :made(_) }

pub Symbol is Equal

pub Symbol is ToFragment {
  fn to_fragment(self) -> Fragment { Fragment.of([:reference(self), :name(self)]) }
}

// Makes a new symbol, which is named `preferred` if that's available, and otherwise something like
// it. Use it only with the emitter that made it.
pub fn Emitter.symbol(edit self, take preferred: Text) -> Symbol {
  Symbol.of(:made(@next_id()), preferred, is_fixed: false)
}

// Makes a new symbol that has to have exactly this name, such as `main`.
pub fn Emitter.fixed_symbol(edit self, take name: Text) -> Symbol {
  Symbol.of(:made(@next_id()), name, is_fixed: true)
}

// Keeps the symbols that `body` declares from being seen outside it. It writes no braces and no
// indentation. The fragment that's rendered is a scope too.
pub fn scope(take body: Fragment) -> Fragment {
  Fragment.of([:begin_scope, :nested(body), :end_scope])
}

// Writes a symbol's name, and declares it throughout the nearest scope. A symbol may be declared in
// several scopes, as long as none is inside another.
pub fn declare(symbol: Symbol) -> Fragment { Fragment.of([:declaration(symbol), :name(symbol)]) }

// Like `declare`, but for the scope around the nearest one. It suits the name of a function whose
// whole text is one scope.
pub fn declare_outside(symbol: Symbol) -> Fragment {
  Fragment.of([:outer_declaration(symbol), :name(symbol)])
}

// Writes the name of a symbol that's declared in any scope, for a place where the language doesn't
// look it up by scope, such as a field after a dot or the label of an argument. Another file's
// symbol is written with the name that it has there, and isn't imported.
pub fn member(symbol: Symbol) -> Fragment { Fragment.of([:member(symbol)]) }
