// Fragments, and the ways to make and combine them.

part of emitter

// A part of the output. It's cheap to copy, and can be used in any number of places.
pub type Fragment { pieces: Frozen<List<Piece>> }

// Whatever makes a `begin_` piece puts its `end_` piece in the same fragment.
type Piece =
  | text(Text)
  | verbatim(Text)
  | begin_indent
  | end_indent
  | begin_margin(Margin)
  | end_margin
  | name(Symbol)
  | member(Symbol)
  | begin_scope
  | end_scope
  | declaration(Symbol)
  | outer_declaration(Symbol)
  | reference(Symbol)
  | raw_declaration(Text)
  | raw_reference(Text)
  | global_reference(Text)
  | imports
  | begin_fallback  // A fallback ends where its body begins.
  | begin_body
  | end_body
  | section(Section)
  | nested(Fragment)

type Margin = Text where it.bytes.all(byte => byte is ' ' | '\t')

fn Fragment.of(take pieces: List<Piece>) -> Fragment { Fragment { pieces: Frozen.of(pieces) } }

// Returns an empty fragment.
pub fn Fragment.new() -> Fragment { Fragment.of([]) }

// Adds `more` at the end. Copies that were made earlier don't change.
pub fn Fragment.add(edit self, take more: Fragment) {
  // Pushing a piece would copy all the others in a task, or if the fragment has a copy.
  self = Fragment.of([:nested(self), :nested(more)])
}

// Text that's written as it is, apart from the indentation of each line.
pub fn text(take content: Text) -> Fragment { Fragment.of([:text(content)]) }

// Text whose lines after the first are never indented, such as a string that spans several lines.
// If it ends in a line break, what comes next on that line isn't indented either. So to have an
// indented statement next, write the line break outside it.
pub fn verbatim(take content: Text) -> Fragment { Fragment.of([:verbatim(content)]) }

// Indents each line that starts inside `body` by one level. Empty lines stay empty.
pub fn indent(take body: Fragment) -> Fragment {
  Fragment.of([:begin_indent, :nested(body), :end_indent])
}

// The parts in order, with `separator` between each and the next.
pub fn join(parts: [Fragment], separator: Fragment) -> Fragment {
  var pieces = List<Piece>()
  for index, part in parts {
    if index > 0 { pieces.push(:nested(separator)) }
    pieces.push(:nested(part))
  }

  Fragment.of(pieces)
}

// The parts in order, each starting on a new line. No line break is added after the last.
pub fn lines(parts: [Fragment]) -> Fragment { join(parts, text("\n")) }
