// Renders several files together.

part of emitter

// A file, and the name of its module.
pub data File { module: Text, fragment: Fragment }

// A file that's been checked, and is waiting for its names.
type Draft { used_imports: List<Symbol>, scopes: List<Scope>, globals: Set<Text> }

// Renders files together, and returns an output for each, in their order. A symbol that several of
// them declare has one name.
pub fn Emitter.render_all(self, files: [File], language: Language) -> List<Output>
    fails FileProblem {
  check_modules(files)
  flat =
    files.map(file => flatten(file.fragment, @contents) catch problem { fail file.blame(problem) })

  var drafts = List<Draft>()
  for number, file in files {
    drafts.push(Draft.new(flat[number], language) catch problem { fail file.blame(problem) })
  }

  names = choose_all_names(drafts, language) catch unnamed {
    fail files[find_declarer(drafts, unnamed.symbol)].blame(unnamed.problem)
  }

  var outputs = List<Output>()
  for number, file in files {
    output = drafts[number].finish(flat[number], names[number], language) catch problem {
      fail file.blame(problem)
    }

    outputs.push(output)
  }

  outputs
}

fn Draft.new(pieces: [read Piece], language: Language) -> Draft fails Problem {
  used_imports = gather_imports(pieces)
  scopes = find_scopes(pieces, used_imports)
  Draft { used_imports, globals: check_scopes(scopes, language), scopes }
}

fn Draft.finish(
  self,
  pieces: [read Piece],
  take names: Map<Symbol, Text>,
  language: Language,
) -> Output fails Problem {
  import_text = format_imports(@used_imports, names, language)
  Output { text: write(pieces, names, import_text, language), names }
}

fn check_modules(files: [File]) fails FileProblem {
  var modules = Set<Text>()
  for file in files {
    if not modules.add(file.module) { fail file.blame(:duplicate_module(file.module)) }
  }
}

fn File.blame(self, take problem: Problem) -> FileProblem {
  FileProblem { module: @module, problem }
}
