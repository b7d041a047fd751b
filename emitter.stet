// Assembles source code for any language from fragments and deferred sections, and gives every
// symbol one legal name without accidental shadowing.

pub module

part fragments
part literals
part sections
part fallbacks
part settling
part symbols
part raw_text
part imports
part import_order
part language
part problems
part scopes
part references
part naming
part numbering
part drafts
part files
part linking
part joint_naming
part meaning
part rules
part mistakes
part file_rules
part fallback_rules
part numbering_rules
part proofs/sections
part proofs/fallbacks
part proofs/scopes
part proofs/outline
part proofs/references
part proofs/naming
part proofs/rules
part proofs/mistakes
part proofs/verbatim
part proofs/linking
part proofs/joint_naming
part proofs/files

import type_parts { Nothing }
import ./indentation { is_spaces_or_tabs }
import ./register { Holder, Name, Register, covers, is_held }
import ./scope_set { Span }
import ./writer { Writer, continues_in_parts, first_line, starts_a_line, unindented }

// Makes symbols and sections, holds what the sections are filled with, and renders fragments.
pub type Emitter {
  name: Frozen<Text>,
  last_number: Int = 0,
  contents: Map<Section, Fragment> = Map(),
}

// Tells apart symbols, or sections, that are otherwise alike.
data Id { emitter: Frozen<Text>, number: Int }

// A rendered file.
pub type Output {
  pub readonly text: Text,
  names: Map<Symbol, Text>,
  sources: Map<Symbol, Source> = Map(),  // Of the symbols that it uses from other files.
  writes_imports: Bool,                  // Whether the imports' text is more than blanks.
}

// If a program has several emitters, give each its own name. Then one's symbols and sections are
// never taken for another's. The name doesn't appear in the output.
pub fn Emitter.new(take name: Text = "") -> Emitter { Emitter { name: Frozen.of(name) } }

// Checks a fragment, chooses its names and writes it out as one file.
pub fn Emitter.render(self, file: Fragment, language: Language) -> Output fails Problem {
  spec whole = expanded(file.pieces.value, SpecMap.of(@contents))

  // Even a fallback that isn't written needs its sections filled.
  claim if has_section(whole) { fails }
  claim if fails problem {
    has_section(whole)
      or is_rightly_refused(problem, chosen(whole, writes_imports: true), language)
      or is_rightly_refused(problem, chosen(whole, writes_imports: false), language)
      or (problem is :circular_fallback and is_circular(whole, language))
  }

  // The fallbacks go by the imports that are really written.
  claim if succeeds {
    is_rendering_of(result, chosen(whole, result.writes_imports), language)
  }

  flat = [flatten(file, @contents)]
  proof if not has_fallback(flat[0]) { only_fallbacks_are_left_out(flat[0], true) }
  proof if not has_fallback(flat[0]) { only_fallbacks_are_left_out(flat[0], false) }

  var outputs = settle_fallbacks(flat, written => {
    [render_pieces(written[0], language)]
  }) catch Circular(_) {
    fail :circular_fallback
  }

  outputs.remove(0)
}

// Renders a file whose sections are filled in, and whose fallbacks are chosen.
fn render_pieces(pieces: [read Piece], language: Language) -> Output fails Problem {
  proved require not has_section(pieces)
  claim if fails problem { is_rightly_refused(problem, pieces, language) }
  claim if succeeds { is_rendering_of(result, pieces, language) }

  draft = Draft(pieces, proof_only([]), gather_imports(pieces), borrowed: Set(), language)
  proof declared_is_listed(draft.scopes, pieces, [])
  names = choose_names(draft.scopes, draft.globals, language) catch unnamed { fail unnamed.problem }
  proof rules_are_kept(pieces, [], draft.scopes, draft.globals, names, language)
  output = draft.finish(pieces, proof_only([]), names, sources: Map(), module: "", language)

  // The search is much shorter if these two parts of the claim are proved by themselves.
  prove not has_mistake(pieces, [], language)
  prove if is_spaces_or_tabs(language.indentation) {
    is_written_out(
      output.text,
      output.writes_imports,
      pieces,
      [],
      output.names,
      Map(),
      "",
      language,
    )
  }

  output
}

// Returns the name that a symbol was given, or none if it doesn't appear in this file. For
// another file's symbol, that's its alias if it's imported, and otherwise its name as a member.
pub fn Output.name_of(self, symbol: Symbol) -> Str? {
  if @names.get(symbol) is some(name) { name[..] } else { (try @sources.get(symbol)).name[..] }
}

fn Emitter.next_id(edit self) -> Id {
  @last_number += 1
  Id { emitter: @name, number: @last_number }
}
