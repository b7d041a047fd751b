// Records who has each name, and refuses a name that's reserved or that would shadow another.

import ./scope_set { ScopeSet, Span }

// Two names are the same to the target language if their keys are equal.
pub data Name { text: Text, key: Text }

// A name, and the scopes from which its symbol can be seen.
pub data Holder { name: Name, is_fixed: Bool, spans: List<Span> }

pub type Register {
  pub readonly reserved: Set<Text>,  // Keys that no generated name may have.
  pub readonly holders: List<Holder> = [],
  occupied: Map<Text, ScopeSet> = Map(),  // The spans of all the holders of each key.
}
  // No scope sees two symbols with the same name, unless both are fixed.
  claim every i, a in @holders {
    every j, b in @holders {
      if i != j and a.name.key == b.name.key and not (a.is_fixed and b.is_fixed) {
        every scope: Int { not (covers(a.spans, scope) and covers(b.spans, scope)) }
      }
    }
  }
  claim every holder in @holders { holder.is_fixed or not @reserved.has(holder.name.key) }
  claim every key: Text {
    every scope: Int {
      is_occupied(@occupied, key, scope) == is_held(@holders, key, scope)
    }
  }

// Starts with the fixed names, which can't give way.
pub fn Register.new(take reserved: Set<Text>, fixed: [Holder]) -> Register {
  require fixed.all(holder => holder.is_fixed)
  claim result.holders == fixed and result.reserved == old reserved

  var occupied = Map<Text, ScopeSet>()
  for holder in fixed { occupy(edit occupied, holder.name.key, holder.spans) }

  Register { reserved, holders: fixed, occupied }
}

// Gives a generated name to a symbol that's seen in `spans`, and adds that to the end of `holders`.
// Returns false if the name isn't available there.
pub fn Register.grant(edit self, name: Name, spans: [Span]) -> Bool {
  // A name is refused only for a reason.
  claim result
    or @reserved.has(name.key)
    or any scope: Int { covers(spans, scope) and is_held(@holders, name.key, scope) }
  claim @holders
    == if result { old @holders + [Holder { name, is_fixed: false, spans }] } else { old @holders }
  claim identical(@reserved, old @reserved)

  if not @is_free(name.key, spans) { return false }
  occupy(edit @occupied, name.key, spans)
  @holders.push(Holder { name, is_fixed: false, spans })
  true
}

// Whether a generated name with this key could be given to a symbol that's seen in `spans`.
pub fn Register.is_free(self, key: Str, spans: [Span]) -> Bool {
  claim result
    == not (@reserved.has(key)
      or any scope: Int { covers(spans, scope) and is_held(@holders, key, scope) })

  if @reserved.has(key) { return false }
  scopes = @occupied.get(key) else return true
  for span in spans {
    if scopes.find_in(span) is not none { return false }
  }

  true
}

fn occupy(edit occupied: Map<Text, ScopeSet>, key: Str, spans: [Span]) {
  claim every other: Text {
    every scope: Int {
      is_occupied(occupied, other, scope)
        == (is_occupied(old occupied, other, scope) or (other == key and covers(spans, scope)))
    }
  }

  edit scopes = occupied.get_or_insert(key, ScopeSet())
  for index, span in spans {
    invariant every scope: Int {
      scopes.has(scope) == (is_occupied(old occupied, key, scope) or covers(spans[..index], scope))
    }

    scopes.add(span)
  }
}

pub spec fn covers(spans: [Span], scope: Int) -> Bool {
  any span in spans { span.first <= scope <= span.last }
}

pub spec fn is_held(holders: [Holder], key: Str, scope: Int) -> Bool {
  any holder in holders { holder.name.key == key and covers(holder.spans, scope) }
}

spec fn is_occupied(occupied: Map<Text, ScopeSet>, key: Str, scope: Int) -> Bool {
  occupied.get(key) is some(scopes) and scopes.has(scope)
}
