// The rules that fallbacks are proved to keep. They're about expanded pieces, and `writes_imports`
// says whether the place for imports counts as more than blanks.

part of emitter

// Wherever it's placed, a blank body gives what its fallback and then the body would give there.
// Any other body gives just what it would by itself.
pub proof fn only_a_blank_body_gets_its_fallback(
  before: [Piece],
  fallback: [Piece],
  body: [Piece],
  after: [Piece],
  writes_imports: Bool,
) {
  require has_whole_fallbacks(fallback), has_whole_fallbacks(body)

  spec both = paired(fallback, body)
  spec written = chosen(before + both + after, writes_imports)

  claim if are_blank(chosen(body, writes_imports), writes_imports) {
    identical(written, chosen(before + (fallback + body) + after, writes_imports))
  } else {
    identical(written, chosen(before + body + after, writes_imports))
  }

  reads_in_place(before, both, after, writes_imports)
  reads_in_place(before, fallback + body, after, writes_imports)
  reads_in_place(before, body, after, writes_imports)
  reads_one_fallback(fallback, body, read_back(after, no_choice(), writes_imports), writes_imports)
}

// A file with no fallbacks is written whole.
pub proof fn only_fallbacks_are_left_out(pieces: [Piece], writes_imports: Bool) {
  require every piece in pieces { piece is not :begin_fallback | :begin_body | :end_body }

  claim identical(chosen(pieces, writes_imports), pieces) and has_whole_fallbacks(pieces)

  reads_plain_pieces(pieces, writes_imports)
}

// So the first rule covers fallbacks that are joined and nested in any way.
pub proof fn fallbacks_stay_whole(first: [Piece], second: [Piece]) {
  require has_whole_fallbacks(first), has_whole_fallbacks(second)

  claim has_whole_fallbacks(first + second)
  claim has_whole_fallbacks(paired(first, second))

  body = [Piece.begin_body] + (second + [Piece.end_body])
  ends_in_parts(first, second)
  ends_in_parts(second, [Piece.end_body])
  ends_one_more(:begin_body, second + [Piece.end_body])
  ends_in_parts(first, body)
  ends_one_more(:begin_fallback, first + body)
  prove identical(paired(first, second), [Piece.begin_fallback] + (first + body))
}

// Whether a fallback is written if the imports are blank, and not otherwise.
spec fn has_fallback_for_imports(pieces: [Piece]) -> Bool {
  not identical(chosen(pieces, writes_imports: true), chosen(pieces, writes_imports: false))
}

// Whether the file has such a fallback, and imports that aren't blank once it's written.
spec fn is_circular(pieces: [Piece], language: Language) -> Bool {
  has_fallback_for_imports(pieces) and any output: Output {
    output.writes_imports
      and is_rendering_of(output, chosen(pieces, writes_imports: false), language)
  }
}

// The expanded pieces of `or_else(body, fallback)`.
spec fn paired(fallback: [Piece], body: [Piece]) -> [Piece] {
  [Piece.begin_fallback] + fallback + [Piece.begin_body] + body + [Piece.end_body]
}

// Whether the pieces write no name, and no character but spaces, tabs and line endings.
spec fn are_blank(pieces: [Piece], writes_imports: Bool) -> Bool {
  every piece in pieces { not shows(piece, writes_imports) }
}

spec fn shows(piece: Piece, writes_imports: Bool) -> Bool {
  piece is :name(_) | :member(_)
    or (piece is :imports and writes_imports)
    or (piece is :text(content) | :verbatim(content) and has_visible_byte(content))
}

spec fn has_visible_byte(text: [u8]) -> Bool {
  any byte in text { byte is not ' ' | '\t' | '\r' | '\n' }
}

// Whether each fallback that's in these pieces begins and ends in them, along with its body.
spec fn has_whole_fallbacks(pieces: [Piece]) -> Bool {
  ends_its_fallbacks(pieces) and open_bodies(pieces) == 0 and open_fallbacks(pieces) == 0
}

spec fn ends_its_fallbacks(pieces: [Piece]) -> Bool {
  open_bodies(pieces) >= 0
    and open_fallbacks(pieces) >= 0
    and (pieces.size == 0 or ends_its_fallbacks(pieces[1..]))
}

// How many end in these pieces, and begin before them.
spec fn open_bodies(pieces: [Piece]) -> Int {
  pieces.count(piece => piece is :end_body) - pieces.count(piece => piece is :begin_body)
}

spec fn open_fallbacks(pieces: [Piece]) -> Int {
  pieces.count(piece => piece is :begin_body) - pieces.count(piece => piece is :begin_fallback)
}

// The pieces that are written. This takes the same steps as the code, so it's the rule at the top
// of this file that shows them to be right.
spec fn chosen(pieces: [Piece], writes_imports: Bool) -> [Piece] {
  read_back(pieces, no_choice(), writes_imports).kept
}

spec data Choice { kept: List<Piece>, blank_bodies: Int, dropped_fallbacks: Int }

spec fn no_choice() -> Choice { Choice { kept: [], blank_bodies: 0, dropped_fallbacks: 0 } }

spec fn read_back(pieces: [Piece], later: Choice, writes_imports: Bool) -> Choice {
  first = pieces.first() else return later
  read_one(first, read_back(pieces[1..], later, writes_imports), writes_imports)
}

spec fn read_one(piece: Piece, later: Choice, writes_imports: Bool) -> Choice {
  (blank, dropped) = (later.blank_bodies, later.dropped_fallbacks)
  match piece {
    :begin_body if blank > 0 => Choice { ..later, blank_bodies: blank - 1 }
    :begin_body => Choice { ..later, dropped_fallbacks: dropped + 1 }
    :begin_fallback => Choice { ..later, dropped_fallbacks: max(dropped - 1, 0) }
    _ if dropped > 0 => later
    :end_body => Choice { ..later, blank_bodies: blank + 1 }
    else => Choice {
      ..later,
      kept: [piece] + later.kept,
      blank_bodies: if shows(piece, writes_imports) { 0 } else { blank },
    }
  }
}
