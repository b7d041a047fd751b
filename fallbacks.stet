// Fallbacks, which are written only where a body comes out blank.

part of emitter

// Writes `body`, with `fallback` before it if it writes nothing but spaces, tabs, carriage returns
// and line breaks. It makes no scope. A fallback that isn't written declares and imports nothing.
pub fn or_else(take body: Fragment, take fallback: Fragment) -> Fragment {
  Fragment.of([:begin_fallback, :nested(fallback), :begin_body, :nested(body), :end_body])
}

fn has_fallback(pieces: [read Piece]) -> Bool {
  pieces.any(piece => piece is :begin_fallback | :begin_body | :end_body)
}

// Returns the pieces that are written, which leaves out the fallback of each body that isn't blank.
// It reads backward, so that it has seen a body by the time it gets to that body's fallback.
fn choose_fallbacks(pieces: [read Piece], writes_imports: Bool) -> List<read Piece> {
  claim identical(result, chosen(pieces, writes_imports))

  var kept = List<read Piece>()
  var blank_bodies: Size = 0  // Those around this piece that are blank so far. They're innermost.
  var dropped_fallbacks: Size = 0  // Those around this piece that are being left out.
  for at, piece in reverse pieces {
    invariant identical(
      Choice { kept: kept.reversed(), blank_bodies, dropped_fallbacks },
      read_back(pieces[at..], no_choice(), writes_imports),
    )

    match piece {
      :end_body => if dropped_fallbacks == 0 { blank_bodies += 1 }
      :begin_body => if blank_bodies > 0 { blank_bodies -= 1 } else { dropped_fallbacks += 1 }
      :begin_fallback => if dropped_fallbacks > 0 { dropped_fallbacks -= 1 }
      else => if dropped_fallbacks == 0 {
        if blank_bodies > 0 and not piece.is_blank(writes_imports) { blank_bodies = 0 }
        kept.push(piece)
      }
    }
  }

  kept.reverse()
  kept
}

fn Piece.is_blank(self, writes_imports: Bool) -> Bool {
  match self {
    :text(content) | :verbatim(content) => is_white_space(content)
    :name(_) | :member(_) => false
    :imports => not writes_imports
    else => true
  }
}

fn is_white_space(text: Str) -> Bool { text.bytes.all(byte => byte is ' ' | '\t' | '\r' | '\n') }

// Whether one of the fallbacks that are `written` is there only because the imports count as blank.
fn has_fallback_for_imports(pieces: [read Piece], written: [read Piece]) -> Bool {
  proved require identical(written, chosen(pieces, writes_imports: false))
  claim result == depends_on_imports(pieces)

  proof blank_imports_only_add(pieces)
  choose_fallbacks(pieces, writes_imports: true).size < written.size
}

// Whether the file has imports, and a fallback that depends on whether they come out blank. Only a
// render can tell that, since it's up to the language's format, which needs their names.
fn depends_on_import_text(pieces: [read Piece]) -> Bool {
  if not pieces.any(piece => piece is :imports) { return false }

  without_fallback = choose_fallbacks(pieces, writes_imports: true)
  with_fallback = choose_fallbacks(pieces, writes_imports: false)
  if without_fallback.size == with_fallback.size { return false }

  declared = find_declarations(with_fallback)
  without_fallback.any(piece => match piece {
    :reference(symbol) => not declared.has(symbol)
    :member(symbol) => symbol.is_imported()
    else => false
  })
}
