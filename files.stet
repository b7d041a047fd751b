// Renders several files together.

part of emitter

// A file, and the name of its module.
pub data File { module: Text, fragment: Fragment }

// Renders files together, and returns an output for each, in their order.
pub fn Emitter.render_all(self, files: [File], language: Language) -> List<Output>
    fails FileProblem {
  check_modules(files)
  files.map(file => @render(file.fragment, language) catch problem { fail file.blame(problem) })
}

fn check_modules(files: [File]) fails FileProblem {
  var modules = Set<Text>()
  for file in files {
    if not modules.add(file.module) { fail file.blame(:duplicate_module(file.module)) }
  }
}

fn File.blame(self, take problem: Problem) -> FileProblem {
  FileProblem { module: @module, problem }
}
