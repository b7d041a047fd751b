// Assembles source code for any language from fragments and deferred sections.

pub module

part fragments, literals, sections, problems

import type_parts { Nothing }
import ./writer { Writer }

// Makes sections, holds what they're filled with, and renders fragments.
pub type Emitter { last_id: Int = 0, contents: Map<Section, Fragment> = Map() }

pub fn Emitter.new() -> Emitter { Emitter {} }

// Returns the text of a fragment. `indentation` is what each `indent` adds to a line.
pub fn Emitter.render(self, fragment: Fragment, indentation: Str = "    ") -> Text fails Problem {
  write(flatten(fragment, @contents), indentation)
}

fn Emitter.next_id(edit self) -> Int {
  @last_id += 1
  @last_id
}

fn write(pieces: [read Piece], indentation: Str) -> Text {
  var writer = Writer.new()
  for piece in pieces {
    match piece {
      :text(content) => writer.write(content)
      :verbatim(content) => writer.write_verbatim(content)
      :begin_indent => writer.begin_indent(indentation)
      :end_indent => writer.end_indent()
      :begin_margin(margin) => writer.begin_margin(margin)
      :end_margin => writer.end_margin()
      :nested(_) | :section(_) => panic("the pieces have been flattened")
    }
  }

  writer.finish()
}
