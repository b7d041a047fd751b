// Assembles source code for any language from fragments.

pub module

part fragments, literals

import type_parts { Nothing }
import ./writer { Writer }

// Returns the text of a fragment. `indentation` is what each `indent` adds to a line.
pub fn render(fragment: Fragment, indentation: Str = "    ") -> Text {
  write(flatten(fragment), indentation)
}

// Returns a fragment's pieces in order, with none nested. It keeps its own stack, since a fragment
// that's built up in a loop can be millions of levels deep.
fn flatten(fragment: Fragment) -> List<read Piece> {
  var flat = List<read Piece>(), unread: List<[Piece]> = [fragment.pieces.value[..]]
  while unread.pop() is some(pieces) {
    piece = pieces.first() else continue
    unread.push(pieces[1..])
    if piece is :nested(inner) { unread.push(inner.pieces.value[..]) } else { flat.push(piece) }
  }

  flat
}

fn write(pieces: [read Piece], indentation: Str) -> Text {
  var writer = Writer.new()
  for piece in pieces {
    match piece {
      :text(content) => writer.write(content)
      :verbatim(content) => writer.write_verbatim(content)
      :begin_indent => writer.begin_indent(indentation)
      :end_indent => writer.end_indent()
      :begin_margin(margin) => writer.begin_margin(margin)
      :end_margin => writer.end_margin()
      :nested(_) => panic("the pieces have been flattened")
    }
  }

  writer.finish()
}
