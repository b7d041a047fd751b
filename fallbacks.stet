// Fallbacks, which are written only where a body comes out blank.

part of emitter

// Writes `body`, with `fallback` before it if it writes nothing but spaces, tabs, carriage returns
// and line breaks. It makes no scope. A fallback that isn't written declares and imports nothing.
pub fn or_else(take body: Fragment, take fallback: Fragment) -> Fragment {
  Fragment.of([:begin_fallback, :nested(fallback), :begin_body, :nested(body), :end_body])
}

fn has_fallback(pieces: [read Piece]) -> Bool {
  pieces.any(piece => piece is :begin_fallback | :begin_body | :end_body)
}

// Returns the pieces that are written, which leaves out the fallback of each body that isn't blank.
// It reads backward, so that it has seen a body by the time it gets to that body's fallback.
fn choose_fallbacks(pieces: [read Piece], guess: Guess) -> List<read Piece> {
  claim identical(result, chosen(pieces, writes_imports: guess is :not_blank))

  var kept = List<read Piece>()
  var blank_bodies: Size = 0  // Those around this piece that are blank so far. They're innermost.
  var dropped_fallbacks: Size = 0  // Those around this piece that are being left out.
  for at, piece in reverse pieces {
    invariant identical(
      Choice { kept: kept.reversed(), blank_bodies, dropped_fallbacks },
      read_back(pieces[at..], no_choice(), writes_imports: guess is :not_blank),
    )

    match piece {
      :end_body => if dropped_fallbacks == 0 { blank_bodies += 1 }
      :begin_body => if blank_bodies > 0 { blank_bodies -= 1 } else { dropped_fallbacks += 1 }
      :begin_fallback => if dropped_fallbacks > 0 { dropped_fallbacks -= 1 }
      else => if dropped_fallbacks == 0 {
        if blank_bodies > 0 and not piece.is_blank(guess) { blank_bodies = 0 }
        kept.push(piece)
      }
    }
  }

  kept.reverse()
  kept
}

fn Piece.is_blank(self, guess: Guess) -> Bool {
  match self {
    :text(content) | :verbatim(content) => is_blank_text(content)
    :name(_) | :member(_) => false
    :imports => guess is not :not_blank
    else => true
  }
}

// Line breaks count as blank, as they do in README.md.
fn is_blank_text(text: Str) -> Bool { text.bytes.all(byte => byte is ' ' | '\t' | '\r' | '\n') }
