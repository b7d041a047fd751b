// Settles the fallbacks that depend on whether a file's imports are blank. Only a render can tell
// that, since it's up to the language's format, which needs their names. But a render needs its
// fallbacks chosen first. So each file starts with a guess, which is then compared with what the
// render finds, in `Output.writes_imports`.

part of emitter

// What a file's imports are taken to be, while its fallbacks are chosen.
type Guess =
  | not_needed  // No fallback depends on them.
  | not_blank
  | blank

// A file that was given a fallback for blank imports, and then wrote some.
data Circular { file: Int }

// Chooses the files' fallbacks and renders them, until the outputs bear out every guess. A guess
// only ever changes to `blank`, so a fallback is never taken back, and the loop ends.
//
// This is proved as part of each caller, which knows what `render` needs and gives. A claim or a
// proof step here would have to hold without that, so the helpers have them.
inline fn settle_fallbacks<E>(
  flat: [List<read Piece>],
  render: fn([List<read Piece>]) -> List<Output> fails E,
) -> List<Output> fails E | Circular {
  if not flat.any(has_fallback) { return render(flat) }  // This saves a copy.

  var guesses = first_guesses(flat)
  loop {
    written = choose_all_fallbacks(flat, guesses)
    outputs = render(written)
    if revise_guesses(edit guesses, outputs, proof_only(flat)) { continue }

    check_not_circular(guesses, outputs, proof_only(written), proof_only(flat))
    return outputs
  }
}

fn first_guesses(flat: [List<read Piece>]) -> List<Guess> {
  claim are_guesses_for(result, flat)

  flat.map(pieces => first_guess(pieces))
}

// A file is taken to write imports if it uses any without the fallbacks that depend on them.
fn first_guess(pieces: [read Piece]) -> Guess {
  claim (result is not :not_needed) == has_fallback_for_imports(pieces)

  proof blank_imports_only_add(pieces)
  if not pieces.any(piece => piece is :imports) { return :not_needed }

  // Blank imports can only add pieces, so the sizes tell whether the two choices differ.
  without_fallback = choose_fallbacks(pieces, :not_blank)
  with_fallback = choose_fallbacks(pieces, :blank)
  if without_fallback.size == with_fallback.size { return :not_needed }

  declared = find_declarations(with_fallback)
  has_imports = without_fallback.any(piece => match piece {
    :reference(symbol) => not declared.has(symbol)
    :member(symbol) => symbol.is_imported()
    else => false
  })

  if has_imports { :not_blank } else { :blank }
}

fn choose_all_fallbacks(flat: [List<read Piece>], guesses: [Guess]) -> List<List<read Piece>> {
  proved require guesses.size == flat.size and every pieces in flat { not has_section(pieces) }
  claim result.size == flat.size and every file, pieces in flat {
    identical(result[file], chosen(pieces, writes_imports: guesses[file] is :not_blank))
  }

  claim are_chosen_from(result, flat) and every pieces in result { not has_section(pieces) }

  written = List.filled_by(flat.size, file => choose_fallbacks(flat[file], guesses[file]))
  proof files_are_chosen(written, flat, guesses)
  written
}

// Takes imports to be blank where a render has found that they are. Returns whether any guess
// changed.
fn revise_guesses(
  edit guesses: List<Guess>,
  outputs: [Output],
  flat: ProofOnly<List<List<Piece>>>,
) -> Bool {
  proved require are_guesses_for(guesses, flat) and outputs.size == guesses.size
  claim are_guesses_for(guesses, flat)
  claim result
    or (guesses == old guesses
      and every file, guess in guesses { guess is not :not_blank or outputs[file].writes_imports })

  var has_changed = false
  for file, output in outputs {
    if guesses[file] is :not_blank and not output.writes_imports {
      guesses[file] = :blank
      has_changed = true
    }
  }

  has_changed
}

fn check_not_circular(
  guesses: [Guess],
  outputs: [Output],
  written: ProofOnly<List<List<Piece>>>,
  flat: ProofOnly<List<List<Piece>>>,
) fails Circular {
  proved require are_guesses_for(guesses, flat)
    and outputs.size == flat.size
    and written.size == flat.size
  proved require every file, pieces in flat {
    identical(written[file], chosen(pieces, writes_imports: guesses[file] is :not_blank))
      and (guesses[file] is not :not_blank or outputs[file].writes_imports)
  }

  claim if succeeds { are_chosen_for(outputs, written, flat) }
  claim if fails circular {
    0 <= circular.file < flat.size
      and has_fallback_for_imports(flat[circular.file])
      and identical(written[circular.file], chosen(flat[circular.file], writes_imports: false))
      and outputs[circular.file].writes_imports
  }

  for file, output in outputs {
    if guesses[file] is :blank and output.writes_imports { fail Circular { file } }
  }
}
