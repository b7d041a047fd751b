// Renders several files together.

part of emitter

// A file, and the name of its module.
pub data File { module: Text, fragment: Fragment }

// A file that's been checked, and is waiting for its names.
type Draft {
  borrowed: Set<Symbol>,       // What it imports from the other files.
  used_imports: List<Symbol>,  // Those, and the imports that the caller spelled out.
  scopes: List<Scope>,
  globals: Set<Text>,
}

// Renders files together, and returns an output for each, in their order. A file imports what it
// uses from the outermost scopes of the others, and a symbol that several declare has one name.
pub fn Emitter.render_all(self, files: [File], language: Language) -> List<Output>
    fails FileProblem {
  check_modules(files)
  flat = files.map(file => {
    flatten(file.fragment, @contents) catch problem { fail file.blame(problem) }
  })

  directory = Directory(flat)
  var drafts = List<Draft>()
  for number, file in files {
    draft = Draft(number, flat, files, directory, language) catch problem {
      fail file.blame(problem)
    }

    drafts.push(draft)
  }

  names = choose_all_names(drafts, language) catch unnamed {
    fail files[find_declarer(drafts, unnamed.symbol)].blame(unnamed.problem)
  }

  var outputs = List<Output>()
  for number, file in files {
    sources = directory.sources_for(number, flat[number], files, names)
    output = drafts[number].finish(
      flat[number],
      names[number],
      sources,
      file.module,
      language,
    ) catch problem {
      fail file.blame(problem)
    }

    outputs.push(output)
  }

  outputs
}

fn Draft.new(
  file: Int,
  flat: [List<read Piece>],
  files: [File],
  directory: Directory,
  language: Language,
) -> Draft fails Problem {
  proved require directory.is_of(flat) and 0 <= file < flat.size

  pieces = flat[file]
  spelled_out = gather_imports(pieces)
  borrowed = directory.borrowed_by(file, flat)
  used_imports = directory.in_turn(spelled_out, borrowed, files)
  scopes = find_scopes(pieces, proof_only(flat), used_imports)
  globals = check_scopes(scopes, language)
  Draft { borrowed, used_imports, scopes, globals }
}

fn Draft.finish(
  self,
  pieces: [read Piece],
  take names: Map<Symbol, Text>,
  take sources: Map<Symbol, Source>,
  module: Str,
  language: Language,
) -> Output fails Problem {
  listed = @used_imports.sorted_by(symbol => {
    each = symbol.to_import("", sources)
    (each.module, each.name is not none, each.name else "")
  })

  import_text = format_imports(listed, names, sources, module, language)
  Output { text: write(pieces, names, sources, import_text, language), names, sources }
}

fn check_modules(files: [File]) fails FileProblem {
  var modules = Set<Text>()
  for file in files {
    if not modules.add(file.module) { fail file.blame(:duplicate_module(file.module)) }
  }
}

fn File.blame(self, take problem: Problem) -> FileProblem {
  FileProblem { module: @module, problem }
}
