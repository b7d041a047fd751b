// Text is never parsed, so these say which names are in it, for generated names to avoid.

part of emitter

// Text with names in it. Those in `declares` are fixed names of the nearest scope. Each of `uses`
// means the nearest fixed name that's spelled that way, or a global one if there's none.
pub fn raw(take content: Text, declares: [Text] = [], uses: [Text] = []) -> Fragment {
  claim every name in declares {
    any piece in result.pieces.value { piece is :raw_declaration(each) and each == name }
  }

  claim every name in uses {
    any piece in result.pieces.value { piece is :raw_reference(each) and each == name }
  }

  var pieces: List<Piece> = [:text(content)]
  for name in declares { pieces.push(:raw_declaration(name)) }
  for name in uses { pieces.push(:raw_reference(name)) }
  Fragment.of(pieces)
}

// Writes a name from outside the file, such as `console` or `gl_Position`. No generated name in the
// file will be the same, and it's an error if a fixed name hides it here.
pub fn global(name: Str) -> Fragment { Fragment.of([:global_reference(name), :text(name)]) }
