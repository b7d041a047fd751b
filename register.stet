// Records who has each name, and refuses a name that's reserved or that would shadow another.

import ./scope_set { ScopeSet, Span }

// Two names are the same to the target language if their keys are equal.
pub data Name { text: Text, key: Text }

// A name, and the scopes from which its symbol can be seen.
pub data Holder { name: Name, is_fixed: Bool, spans: List<Span> }

pub type Register {
  pub readonly reserved: Set<Text>,  // Keys that no generated name may have.
  pub readonly holders: List<Holder> = [],
  occupied: Map<Text, ScopeSet> = Map(),  // The spans of all the holders of each key.
}

// Starts with the fixed names, which can't give way.
pub fn Register.new(take reserved: Set<Text>, take fixed: List<(Name, List<Span>)>) -> Register {
  var register = Register { reserved }
  for (name, spans) in take fixed {
    occupy(edit register.occupied, name.key, spans)
    register.holders.push(Holder { name, is_fixed: true, spans })
  }

  register
}

// Gives a generated name to a symbol that's seen in `spans`, and adds that to the end of `holders`.
// Returns false if the name isn't available there.
pub fn Register.grant(edit self, name: Name, spans: [Span]) -> Bool {
  if @reserved.has(name.key) { return false }
  if @occupied.get(name.key) is some(scopes)
      and spans.any(span => scopes.find_in(span) is not none) {
    return false
  }

  occupy(edit @occupied, name.key, spans)
  @holders.push(Holder { name, is_fixed: false, spans })
  true
}

fn occupy(edit occupied: Map<Text, ScopeSet>, key: Str, spans: [Span]) {
  edit scopes = occupied.get_or_insert(key, ScopeSet())
  for span in spans { scopes.add(span) }
}
