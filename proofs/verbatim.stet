// Why nothing is added to verbatim text, or to the rest of its line, as each piece is written.

part of emitter

// What's been written of the verbatim text at `start`, and of the rest of its line, is at `at` in
// the output. If that line hasn't ended, the writer is still on it, and past its indentation.
spec fn keeps_at(
  writer: Writer,
  at: Int,
  pieces: [Piece],
  start: Int,
  done: Int,
  names: Map<Symbol, Text>,
  sources: Map<Symbol, Source>,
  import_text: Str,
) -> Bool {
  opaque
  if not 0 <= start < done <= pieces.size { return false }
  before = header(pieces, import_text) + body_text(pieces[..start], names, sources, import_text)
  part = up_to_plain_break(pieces[start..done], names, sources, import_text)
  is_written_at(writer.output, at, before, part)
    and ((any piece in pieces[start..done] { has_plain_break(piece, names, sources, import_text) })
      or (at + part.size == writer.output.size and writer.is_past_indentation()))
}

spec fn keeps_verbatim(
  writer: Writer,
  pieces: [Piece],
  done: Int,
  names: Map<Symbol, Text>,
  sources: Map<Symbol, Source>,
  import_text: Str,
) -> Bool {
  opaque
  every start in 0..min(done, pieces.size) {
    if writes_verbatim(pieces[start]) {
      any at in 0..=writer.output.size {
        keeps_at(writer, at, pieces, start, done, names, sources, import_text)
      }
    }
  }
}

spec fn has_written(
  before: Writer,
  after: Writer,
  piece: Piece,
  names: Map<Symbol, Text>,
  sources: Map<Symbol, Source>,
  import_text: Str,
) -> Bool {
  text = piece_text(piece, names, sources, import_text)
  if piece is :verbatim(_) {
    after.has_gone_on(before, text, false)
      and after.has_ended_with(before, text)
      and (text.size == 0 or after.is_past_indentation())
  } else {
    after.has_gone_on(before, first_line(text), text.has('\n'))
  }
}

proof fn verbatim_stays_kept(
  before: Writer,
  after: Writer,
  pieces: [Piece],
  done: Int,
  names: Map<Symbol, Text>,
  sources: Map<Symbol, Source>,
  import_text: Str,
) {
  require 0 <= done < pieces.size, before.indents_with_spaces_or_tabs()
  require unindented(before.output) == unindented(
    header(pieces, import_text) + body_text(pieces[..done], names, sources, import_text)
  )
  require keeps_verbatim(before, pieces, done, names, sources, import_text)
  require has_written(before, after, pieces[done], names, sources, import_text)
  claim keeps_verbatim(after, pieces, done + 1, names, sources, import_text)

  prove every start in 0..done {
    every at in 0..=before.output.size {
      if keeps_at(before, at, pieces, start, done, names, sources, import_text) {
        keeps_at(after, at, pieces, start, done + 1, names, sources, import_text)
      }
    }
  } by {
    // Each earlier verbatim text stays where it was in the output.
    one_stays_kept(before, after, at, pieces, start, done, names, sources, import_text)
  }

  if writes_verbatim(pieces[done]) {
    text = piece_text(pieces[done], names, sources, import_text)
    prove keeps_at(
      after,
      after.output.size - text.size,
      pieces,
      done,
      done + 1,
      names,
      sources,
      import_text,
    )
  }
}

proof fn one_stays_kept(
  before: Writer,
  after: Writer,
  at: Int,
  pieces: [Piece],
  start: Int,
  done: Int,
  names: Map<Symbol, Text>,
  sources: Map<Symbol, Source>,
  import_text: Str,
) {
  require 0 <= start < done < pieces.size
  require keeps_at(before, at, pieces, start, done, names, sources, import_text)
  require has_written(before, after, pieces[done], names, sources, import_text)
  claim keeps_at(after, at, pieces, start, done + 1, names, sources, import_text)
}

proof fn verbatim_ends_kept(
  writer: Writer,
  pieces: [Piece],
  names: Map<Symbol, Text>,
  sources: Map<Symbol, Source>,
  import_text: Str,
) {
  require keeps_verbatim(writer, pieces, pieces.size, names, sources, import_text)
  claim is_verbatim_kept(writer.output, pieces, names, sources, import_text)
}
