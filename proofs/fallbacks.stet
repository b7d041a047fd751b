// Why two counts, kept while reading backward, are enough to choose nested fallbacks.

part of emitter

// A fallback is dropped only once every body around it is known not to be blank.
spec fn is_possible(choice: Choice) -> Bool {
  min(choice.blank_bodies, choice.dropped_fallbacks) == 0
}

proof fn reads_in_parts(first: [Piece], rest: [Piece], later: Choice, writes_imports: Bool) {
  claim identical(
    read_back(first + rest, later, writes_imports),
    read_back(first, read_back(rest, later, writes_imports), writes_imports),
  )

  if first.size > 0 { reads_in_parts(first[1..], rest, later, writes_imports) }
}

proof fn reads_in_place(before: [Piece], middle: [Piece], after: [Piece], writes_imports: Bool) {
  spec later = read_back(after, no_choice(), writes_imports)

  claim is_possible(later)
  claim identical(
    chosen(before + middle + after, writes_imports),
    read_back(before, read_back(middle, later, writes_imports), writes_imports).kept,
  )

  // The pieces are split on each side of the middle.
  reads_in_parts(before + middle, after, no_choice(), writes_imports)
  reads_in_parts(before, middle, later, writes_imports)
}

proof fn reads_while_dropping(pieces: [Piece], later: Choice, writes_imports: Bool) {
  require ends_its_fallbacks(pieces), later.blank_bodies == 0, later.dropped_fallbacks > 0
  claim identical(read_back(pieces, later, writes_imports), Choice {
    ..later,
    dropped_fallbacks: later.dropped_fallbacks + open_fallbacks(pieces),
  })

  if pieces.size > 0 { reads_while_dropping(pieces[1..], later, writes_imports) }
}

proof fn reads_while_keeping(pieces: [Piece], later: Choice, writes_imports: Bool) {
  require ends_its_fallbacks(pieces), later.blank_bodies >= 0, later.dropped_fallbacks == 0

  spec choice = read_back(pieces, later, writes_imports)

  claim if are_blank(pieces, writes_imports) {
    choice.blank_bodies == later.blank_bodies + open_bodies(pieces)
      and choice.dropped_fallbacks == 0
  } else {
    choice.blank_bodies == 0 and 0 <= choice.dropped_fallbacks <= open_fallbacks(pieces)
      or (choice.dropped_fallbacks == 0 and 0 <= choice.blank_bodies <= open_bodies(pieces))
  }

  claim are_blank(choice.kept, writes_imports)
    == (are_blank(pieces, writes_imports) and are_blank(later.kept, writes_imports))

  if pieces.size > 0 { reads_while_keeping(pieces[1..], later, writes_imports) }
}

proof fn reads_one_fallback(fallback: [Piece], body: [Piece], later: Choice, writes_imports: Bool) {
  require has_whole_fallbacks(fallback), has_whole_fallbacks(body), is_possible(later)

  spec both = paired(fallback, body)
  spec plain = if are_blank(chosen(body, writes_imports), writes_imports) {
    fallback + body
  } else {
    body
  }

  claim identical(read_back(both, later, writes_imports), read_back(plain, later, writes_imports))

  in_body = read_back([Piece.end_body], later, writes_imports)
  before_body = read_back(body, in_body, writes_imports)
  in_fallback = read_back([Piece.begin_body], before_body, writes_imports)
  start = [Piece.begin_fallback] + fallback
  reads_in_parts(start + [Piece.begin_body] + body, [Piece.end_body], later, writes_imports)
  reads_in_parts(start + [Piece.begin_body], body, in_body, writes_imports)
  reads_in_parts(start, [Piece.begin_body], before_body, writes_imports)
  reads_in_parts([Piece.begin_fallback], fallback, in_fallback, writes_imports)
  reads_in_parts(fallback, body, later, writes_imports)
  if later.dropped_fallbacks > 0 {
    reads_while_dropping(body, later, writes_imports)
    reads_while_dropping(fallback, later, writes_imports)
    reads_while_dropping(fallback, in_fallback, writes_imports)
  } else {
    reads_while_keeping(body, no_choice(), writes_imports)
    reads_while_keeping(body, later, writes_imports)
    outer_body_changes_nothing(body, later, writes_imports)
    if are_blank(body, writes_imports) {
      reads_while_keeping(fallback, in_fallback, writes_imports)
    } else {
      // The body isn't blank, so all of its fallback is passed over.
      reads_while_dropping(fallback, in_fallback, writes_imports)
    }
  }
}

proof fn outer_body_changes_nothing(pieces: [Piece], later: Choice, writes_imports: Bool) {
  require ends_its_fallbacks(pieces), later.blank_bodies >= 0, later.dropped_fallbacks == 0

  spec alone = read_back(pieces, later, writes_imports)
  spec more = if are_blank(pieces, writes_imports) { 1 } else { 0 }

  claim identical(
    read_back(pieces, Choice { ..later, blank_bodies: later.blank_bodies + 1 }, writes_imports),
    Choice { ..alone, blank_bodies: alone.blank_bodies + more },
  )

  if pieces.size > 0 {
    outer_body_changes_nothing(pieces[1..], later, writes_imports)
    reads_while_keeping(pieces[1..], later, writes_imports)
  }
}

proof fn reads_plain_pieces(pieces: [Piece], writes_imports: Bool) {
  require every piece in pieces { piece is not :begin_fallback | :begin_body | :end_body }
  claim identical(read_back(pieces, no_choice(), writes_imports), Choice {
    ..no_choice(),
    kept: pieces,
  })

  claim has_whole_fallbacks(pieces)

  if pieces.size > 0 { reads_plain_pieces(pieces[1..], writes_imports) }
}

proof fn ends_in_parts(first: [Piece], rest: [Piece]) {
  require ends_its_fallbacks(first), ends_its_fallbacks(rest)
  claim ends_its_fallbacks(first + rest)

  if first.size > 0 { ends_in_parts(first[1..], rest) }
}

proof fn ends_one_more(piece: Piece, rest: [Piece]) {
  require ends_its_fallbacks(rest)
  require open_bodies([piece] + rest) >= 0, open_fallbacks([piece] + rest) >= 0
  claim ends_its_fallbacks([piece] + rest)
}

proof fn choosing_adds_nothing(pieces: [Piece], writes_imports: Bool) {
  claim has_section(pieces) or not has_section(chosen(pieces, writes_imports))
  claim identical(chosen(pieces, writes_imports), pieces)
    or any piece in pieces { piece is :begin_fallback | :begin_body | :end_body }

  if pieces.size > 0 { choosing_adds_nothing(pieces[1..], writes_imports) }
  if every piece in pieces { piece is not :begin_fallback | :begin_body | :end_body } {
    only_fallbacks_are_left_out(pieces, writes_imports)
  }
}

// Taking the imports to be blank can only add pieces, so counting them tells if it added any.
proof fn blank_imports_only_add(pieces: [Piece]) {
  spec shown = read_back(pieces, no_choice(), writes_imports: true)
  spec blank = read_back(pieces, no_choice(), writes_imports: false)

  claim is_possible(shown) and is_possible(blank)
  claim shown.blank_bodies <= blank.blank_bodies
    and shown.dropped_fallbacks >= blank.dropped_fallbacks
  claim shown.kept.size < blank.kept.size or identical(shown.kept, blank.kept)
  claim identical(shown, blank) or any piece in pieces { piece is :imports }

  if pieces.size > 0 { blank_imports_only_add(pieces[1..]) }
}

proof fn plain_files_are_chosen(wholes: [List<Piece>]) {
  require every whole in wholes {
    every piece in whole { piece is not :begin_fallback | :begin_body | :end_body }
  }

  claim are_chosen_from(wholes, wholes)
  claim every outputs: List<Output> {
    outputs.size != wholes.size or are_chosen_for(outputs, wholes, wholes)
  }

  prove every whole in wholes {
    identical(whole, chosen(whole, false)) and identical(whole, chosen(whole, true))
  } by {
    only_fallbacks_are_left_out(whole, false)
  }
}

// A file has a guess exactly if one of its fallbacks depends on it.
spec fn are_guesses_for(guesses: [Guess], wholes: [List<Piece>]) -> Bool {
  guesses.size == wholes.size and every number, whole in wholes {
    (guesses[number] is not :not_needed) == has_fallback_for_imports(whole)
  }
}

proof fn files_are_chosen(written: [List<Piece>], wholes: [List<Piece>], guesses: [Guess]) {
  require written.size == wholes.size, guesses.size == wholes.size
  require every number, whole in wholes {
    not has_section(whole)
      and identical(written[number], chosen(whole, guesses[number] is :not_blank))
  }

  claim are_chosen_from(written, wholes)
  claim every number in 0..written.size { not has_section(written[number]) } by {
    choosing_adds_nothing(wholes[number], guesses[number] is :not_blank)
  }
}

// These outputs are the ones that `is_circular_module` asks for.
proof fn circular_modules_are_shown(
  outputs: [Output],
  files: [File],
  written: [List<Piece>],
  wholes: [List<Piece>],
  language: Language,
) {
  require are_renderings_of(outputs, files, written, language)
  require written.size == wholes.size, files.size == wholes.size
  claim outputs.size == wholes.size
  claim every number, whole in wholes {
    if has_fallback_for_imports(whole)
        and identical(written[number], chosen(whole, writes_imports: false))
        and outputs[number].writes_imports {
      is_circular_module(files[number].module, files, written, wholes, language)
    }
  }
}
