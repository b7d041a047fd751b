// Renders several files together.

part of emitter

// A file, and the name of its module.
pub data File { module: Text, fragment: Fragment }

// Renders files together, and returns an output for each, in their order. A file imports what it
// uses from the outermost scopes of the others, and a symbol that several declare has one name.
pub fn Emitter.render_all(self, files: [File], language: Language) -> List<Output>
    fails FileProblem {
  spec wholes = files.map(file => expanded(file.fragment.pieces.value, SpecMap.of(@contents)))

  claim if succeeds { not has_duplicate_module(files) }
  claim if succeeds {
    every whole in wholes { not has_section(whole) }
  }

  claim if fails error {
    is_named_twice(error.module, files)
      or (any number, file in files { file.module == error.module and has_section(wholes[number]) })
      or any written: List<List<Piece>> {
        are_chosen_from(written, wholes)
          and (is_rightly_blamed(error, files, written, language)
            or (error.problem is :circular_fallback
              and is_circular_module(error.module, files, written, wholes, language)))
      }
  }

  claim if succeeds {
    any written: List<List<Piece>> {
      are_chosen_for(result, written, wholes)
        and are_renderings_of(result, files, written, language)
    }
  }

  check_modules(files)
  flat = @flatten_all(files)
  prove identical(flat, wholes)

  proof if not flat.any(has_fallback) { plain_files_are_chosen(flat) }

  settle_fallbacks(flat, written => {
    outputs = render_files(written, files, language)
    proof circular_modules_are_shown(outputs, files, written, flat, language)
    outputs
  }) catch Circular { file } {
    fail files[file].blame(:circular_fallback)
  }
}

// Renders files whose sections are filled in, and whose fallbacks are chosen.
fn render_files(flat: [List<read Piece>], files: [File], language: Language) -> List<Output>
    fails FileProblem {
  proved require every pieces in flat { not has_section(pieces) }
  proved require files.size == flat.size
  claim if fails error { is_rightly_blamed(error, files, flat, language) }
  claim if succeeds { are_renderings_of(result, files, flat, language) }

  directory = Directory(flat)
  drafts = draft_all(flat, files, directory, language)
  names = choose_all_names(drafts, language) catch unnamed {
    declarer = find_declarer(drafts, unnamed.symbol)
    proof if unnamed.problem is not :no_legal_name(_) {
      bad_name_is_mistake(drafts[declarer], flat[declarer], flat, unnamed.symbol, language)
    }

    fail files[declarer].blame(unnamed.problem)
  }

  proof all_keep_rules(drafts, flat, names, language)
  outputs = finish_all(drafts, names, flat, files, directory, language)
  proof outputs_keep_rules(outputs, drafts, names, flat, files, language)
  proof outputs_keep_spellings(outputs, drafts, names, flat, language)
  outputs
}

fn Emitter.flatten_all(self, files: [File]) -> List<List<read Piece>> fails FileProblem {
  spec wholes = files.map(file => expanded(file.fragment.pieces.value, SpecMap.of(@contents)))

  claim if succeeds {
    identical(result, wholes) and every whole in wholes { not has_section(whole) }
  }

  claim if fails error {
    any number, file in files { file.module == error.module and has_section(wholes[number]) }
  }

  var flat = List<List<read Piece>>()
  for file in files {
    flat.push(flatten(file.fragment, @contents) catch problem { fail file.blame(problem) })
  }

  flat
}

fn draft_all(
  flat: [List<read Piece>],
  files: [File],
  directory: Directory,
  language: Language,
) -> List<Draft> fails FileProblem {
  proved require directory.is_of(flat) and files.size == flat.size
  claim if succeeds { are_drafts_of(result, flat, language) }
  claim if fails error { is_rightly_blamed(error, files, flat, language) }

  var drafts = List<Draft>()
  for number, file in files {
    invariant drafts.size == number

    draft = directory.draft(number, flat, files, language) catch problem {
      fail file.blame(problem)
    }

    drafts.push(draft)
  }

  drafts
}

fn finish_all(
  drafts: [Draft],
  names: [Map<Symbol, Text>],
  flat: [List<read Piece>],
  files: [File],
  directory: Directory,
  language: Language,
) -> List<Output> fails FileProblem {
  proved require directory.is_of(flat) and files.size == flat.size and names.size == flat.size
  proved require are_drafts_of(drafts, flat, language)
  proved require every number, pieces in flat {
    keeps_naming_rules(pieces, flat, names[number], language)
  }

  claim if succeeds {
    result.size == files.size and every number, output in result {
      is_finished(output, number, names, flat, files, language)
    }
  }

  claim if fails error { is_rightly_blamed(error, files, flat, language) }

  var outputs = List<Output>()
  for number, file in files {
    invariant outputs.size == number

    sources = directory.sources_for(number, flat, files, names)
    proof unknown_names_alike(flat[number], flat, names[number], sources, language)
    output = drafts[number].finish(
      flat[number],
      proof_only(flat),
      names[number],
      sources,
      file.module,
      language,
    ) catch problem {
      fail file.blame(problem)
    }

    outputs.push(output)
  }

  outputs
}

// Drafts one of the files, with what it imports from the others.
fn Directory.draft(
  self,
  file: Int,
  flat: [List<read Piece>],
  files: [File],
  language: Language,
) -> Draft fails Problem {
  proved require @is_of(flat) and 0 <= file < flat.size
  claim if succeeds { result.is_of(flat[file], flat, language) }
  claim if fails { has_mistake(flat[file], flat, language) }

  spelled_out = gather_imports(flat[file])
  borrowed = @borrowed_by(file, flat)
  used_imports = @merge_in_alias_order(spelled_out, borrowed, files)
  Draft(flat[file], proof_only(flat), used_imports, borrowed, language)
}

fn check_modules(files: [File]) fails FileProblem {
  claim fails == has_duplicate_module(files)
  claim if fails error { is_named_twice(error.module, files) }

  var modules = Set<Text>()
  for number, file in files {
    invariant every module: Text {
      modules.has(module) == any earlier in 0..number { files[earlier].module == module }
    }

    if not modules.add(file.module) { fail file.blame(:duplicate_module(file.module)) }
  }
}

fn File.blame(self, take problem: Problem) -> FileProblem {
  FileProblem { module: @module, problem }
}
