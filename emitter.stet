// Assembles source code for any language from fragments and deferred sections, and gives every
// symbol one legal name without accidental shadowing.

pub module

part fragments
part literals
part sections
part fallbacks
part symbols
part raw_text
part imports
part import_order
part language
part problems
part scopes
part references
part naming
part numbering
part files
part linking
part joint_naming
part meaning
part rules
part mistakes
part file_rules
part fallback_rules
part numbering_rules
part proofs/sections
part proofs/fallbacks
part proofs/scopes
part proofs/outline
part proofs/references
part proofs/naming
part proofs/rules
part proofs/mistakes
part proofs/verbatim
part proofs/linking
part proofs/joint_naming
part proofs/files

import type_parts { Nothing }
import ./register { Holder, Name, Register, covers, is_held }
import ./scope_set { Span }
import ./writer { Writer, continues_in_parts, first_line, is_blank, starts_a_line, unindented }

// Makes symbols and sections, holds what the sections are filled with, and renders fragments.
pub type Emitter {
  name: Frozen<Text>,
  last_number: Int = 0,
  contents: Map<Section, Fragment> = Map(),
}

// Tells apart symbols, or sections, that are otherwise alike.
data Id { emitter: Frozen<Text>, number: Int }

// A rendered file.
pub type Output {
  pub readonly text: Text,
  names: Map<Symbol, Text>,
  sources: Map<Symbol, Source> = Map(),  // Of the symbols that it uses from other files.
  writes_imports: Bool,                  // Whether the imports' text is more than blanks.
}

// If a program has several emitters, give each its own name. Then one's symbols and sections are
// never taken for another's. The name doesn't appear in the output.
pub fn Emitter.new(take name: Text = "") -> Emitter { Emitter { name: Frozen.of(name) } }

// Checks a fragment, chooses its names and writes it out as one file.
pub fn Emitter.render(self, file: Fragment, language: Language) -> Output fails Problem {
  spec whole = expanded(file.pieces.value, SpecMap.of(@contents))

  // Even a fallback that isn't written needs its sections filled.
  claim if has_section(whole) { fails }
  claim if fails problem {
    has_section(whole)
      or is_rightly_refused(problem, chosen(whole, writes_imports: true), language)
      or is_rightly_refused(problem, chosen(whole, writes_imports: false), language)
      or (problem is :circular_fallback and is_circular(whole, language))
  }

  // The fallbacks go by the imports that are really written.
  claim if succeeds {
    is_rendering_of(result, chosen(whole, result.writes_imports), language)
  }

  pieces = flatten(file, @contents)
  proof choosing_adds_nothing(pieces, true)
  proof choosing_adds_nothing(pieces, false)
  if not has_fallback(pieces) { return render_pieces(pieces, language) }  // This saves a copy.

  if depends_on_import_text(pieces) {
    output = render_pieces(choose_fallbacks(pieces, writes_imports: true), language)
    if output.writes_imports { return output }
  }

  written = choose_fallbacks(pieces, writes_imports: false)
  output = render_pieces(written, language)
  if output.writes_imports and has_fallback_for_imports(pieces, written) { fail :circular_fallback }
  output
}

// Renders a file whose sections are filled in, and whose fallbacks are chosen.
fn render_pieces(pieces: [read Piece], language: Language) -> Output fails Problem {
  proved require not has_section(pieces)
  claim if fails problem { is_rightly_refused(problem, pieces, language) }
  claim if succeeds { is_rendering_of(result, pieces, language) }

  used_imports = gather_imports(pieces)
  scopes = find_scopes(pieces, proof_only([]), used_imports)
  proof mistakes_alike(scopes, pieces, [], language)
  proof declared_is_listed(scopes, pieces, [])
  globals = check_scopes(scopes, language)
  names = choose_names(scopes, globals, language) catch unnamed { fail unnamed.problem }
  proof rules_are_kept(pieces, [], scopes, globals, names, language)
  import_text = format_imports(used_imports, names, Map(), "", language)
  text = write(pieces, names, Map(), import_text, language)
  output = Output { text, names, writes_imports: not is_white_space(import_text) }

  // The search is much shorter if these two parts of the claim are proved by themselves.
  prove not has_mistake(pieces, [], language)
  prove if is_blank(language.indentation) {
    is_written_out(
      output.text,
      output.writes_imports,
      pieces,
      [],
      output.names,
      Map(),
      "",
      language,
    )
  }

  output
}

// Returns the name that a symbol was given, or none if it doesn't appear in this file. For
// another file's symbol, that's its alias if it's imported, and otherwise its name as a member.
pub fn Output.name_of(self, symbol: Symbol) -> Str? {
  if @names.get(symbol) is some(name) { name[..] } else { (try @sources.get(symbol)).name[..] }
}

fn Emitter.next_id(edit self) -> Id {
  @last_number += 1
  Id { emitter: @name, number: @last_number }
}

fn write(
  pieces: [read Piece],
  names: Map<Symbol, Text>,
  sources: Map<Symbol, Source>,
  import_text: Str,
  language: Language,
) -> Text fails Problem {
  claim fails == lacks_a_name(pieces, names, sources)
  claim if succeeds and is_blank(language.indentation) {
    unindented(result) == unindented(file_text(pieces, names, sources, import_text))
  }

  claim if succeeds and is_blank(language.indentation) {
    is_verbatim_kept(result, pieces, names, sources, import_text)
  }

  var writer = Writer.new(language.indentation)
  if not pieces.any(piece => piece is :imports) {
    writer.write(import_text)
    writer.end_line()
  }

  for done, piece in pieces {
    spec so_far =
      header(pieces, import_text) + body_text(pieces[..done], names, sources, import_text)

    invariant if is_blank(language.indentation) {
      writer.indents_with_blanks() and unindented(writer.output) == unindented(so_far)
    }

    invariant if is_blank(language.indentation) {
      keeps_verbatim(writer, pieces, done, names, sources, import_text)
    }

    spec before = writer
    proof continues_in_parts([], so_far, piece_text(piece, names, sources, import_text))
    match piece {
      :text(content) => writer.write(content)
      :verbatim(content) => writer.write_verbatim(content)
      :member(symbol) if sources.get(symbol) is some(source) => writer.write(source.name)
      :name(symbol) | :member(symbol) => {
        // Only a `member` can get this far without having been declared.
        name = names.get(symbol) else fail :out_of_scope(symbol.identity.spelling)
        writer.write(name)
      }
      :imports => writer.write(import_text)
      :begin_indent => writer.begin_indent()
      :end_indent => writer.end_indent()
      :begin_margin(margin) => writer.begin_margin(margin)
      :end_margin => writer.end_margin()
      :begin_scope | :end_scope | :declaration(_) | :outer_declaration(_) | :reference(_) => {}
      :raw_declaration(_) | :raw_reference(_) | :global_reference(_) => {}
      :nested(_) | :section(_) => panic("the pieces have been flattened")
      :begin_fallback | :begin_body | :end_body => panic("the fallbacks have been chosen")
    }

    proof if is_blank(language.indentation) {
      verbatim_stays_kept(before, writer, pieces, done, names, sources, import_text)
    }
  }

  proof if is_blank(language.indentation) {
    verbatim_ends_kept(writer, pieces, names, sources, import_text)
  }

  writer.finish()
}
