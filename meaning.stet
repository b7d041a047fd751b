// What a fragment means, in slow and obvious terms for the claims to use. None of this is built,
// and it shares no code with the functions that it's used to judge.

part of emitter

// The pieces in order, with each nested fragment and each section replaced by what it holds.
spec fn expanded(pieces: [Piece], contents: SpecMap<Section, Fragment>) -> [Piece] {
  filled_in(unnested(pieces), contents)
}

// A section stays as it is if it has no contents, or if it's met inside itself.
spec fn filled_in(pieces: [Piece], contents: SpecMap<Section, Fragment>) -> [Piece] {
  decreases (contents.size(), pieces.size)

  first = pieces.first() else return []
  rest = filled_in(pieces[1..], contents)
  if first is :section(section) and contents.get(section) is some(content) {
    filled_in(unnested(content.pieces.value), contents.without(section)) + rest
  } else {
    [first] + rest
  }
}

spec fn unnested(pieces: [Piece]) -> [Piece] {
  pieces.flat_map(piece => {
    if piece is :nested(inner) { unnested(inner.pieces.value) } else { [piece] }
  })
}

spec fn has_section(pieces: [Piece]) -> Bool {
  any piece in pieces { piece is :section(_) }
}
