// Checks the rules for several files on random ones. The model links them by brute force, and then
// judges each file with the model in rules.tests.

import emitter { File, FileProblem }
import ./dialects { Dialect }
import ./programs { Event, Program, Source, random_files, random_program }
import ./rules { Model }

// They're out of order, and two are also the modules of the imports that are spelled out.
const modules: List<Text> = ["c", "a", "d", "b"]

data Project { programs: List<Program>, dialect: Dialect }

// The name of each thing in each file.
type Names = List<List<Text>>

fn up_to(count: Int) -> List<Int> { List.filled_by(count, at => at) }

fn Project.files(self) -> List<File> {
  List.filled_by(@programs.size, at => File {
    module: modules[at],
    fragment: @programs[at].deferred,
  })
}

fn Project.files_where(self, is_wanted: fn(Event) -> Bool, thing: Int) -> List<Int> {
  if @programs[0].things[thing].source is not none { return [] }
  up_to(@programs.size).filter(file => @programs[file].events.any(event => is_wanted(event)))
}

fn declares(event: Event, thing: Int) -> Bool {
  event.action is :declares(each) | :declares_outside(each) and each == thing
}

fn exports(event: Event, thing: Int) -> Bool {
  declares(event, thing) and event.path.size == Int(event.action is :declares_outside(_))
}

fn Project.declarers(self, thing: Int) -> List<Int> {
  @files_where(event => declares(event, thing), thing)
}

fn Project.exporters(self, thing: Int) -> List<Int> {
  @files_where(event => exports(event, thing), thing)
}

// The things that a file imports from the others.
fn Project.borrowed(self, file: Int) -> List<Int> {
  var found = List<Int>()
  for event in @programs[file].events {
    if event.action is :refers(thing) | :mentions(thing)
        and not @declarers(thing).has(file)
        and not @exporters(thing).is_empty() {
      found.push_unique(thing)
    }
  }

  found
}

// The file as it would be if its author had known the other files' names, and spelled them out.
fn Project.linked(self, file: Int, names: Names) -> Model {
  var program = copy @programs[file]
  for thing in @borrowed(file) {
    home = @exporters(thing)[0]
    program.things[thing].source = Source {
      module: modules[home],
      name: names[home][thing],
      is_between_files: true,
    }
  }

  for edit event in program.events {
    if event.action is :names_member(thing) and @declarers(thing).first() is some(home) {
      event.action = :writes(names[home][thing])
    }
  }

  Model { program, dialect: @dialect }
}

fn Project.unique_names(self) -> Names {
  @programs.map(program => Model { program, dialect: @dialect }.unique_names())
}

fn Project.problems(self, names: Names) -> List<FileProblem> {
  up_to(@programs.size).flat_map(file => {
    var found = @linked(file, names).problems(names[file])
    for thing in @borrowed(file) {
      spelling = @programs[file].things[thing].spelling
      if @exporters(thing).size > 1 { found.push(:ambiguous_import(spelling)) }
    }

    found.map(problem => FileProblem { module: modules[file], problem })
  })
}

// A symbol or an alias that needs a name, and the files that have to agree on it.
data Turn { thing: Int, files: List<Int> }

// File by file, and in each by scope, with a scope's imports last.
fn Project.turns(self) -> List<Turn> {
  var turns = List<Turn>()
  names = @unique_names()
  for file, program in @programs {
    borrowed = @borrowed(file)
    bindings = @linked(file, names).bindings(names[file]).filter(each => not each.is_fixed)
    in_order = bindings.sorted_by(each => {
      thing = each.thing else panic("raw text's names are fixed")
      scope = each.path.last() else 0
      if program.things[thing].source is some(source) { return (scope, source.module, -1) }
      if not borrowed.has(thing) { return (scope, "", -1) }
      home = @exporters(thing)[0]
      position = @programs[home].events.find_where(event => exports(event, thing))
      (scope, modules[home], position else panic("it's exported there"))
    })

    for thing in in_order.filter_map(each => each.thing) {
      declarers = @declarers(thing)
      turns.push_unique(Turn { thing, files: if declarers.has(file) { declarers } else { [file] } })
    }
  }

  turns
}

// Takes the steps in README.md, up to numbering, and checks each name against them.
fn Project.check_choices(self, names: Names) {
  var chosen = @unique_names(), waiting = @turns()
  models = List.filled_by(@programs.size, file => @linked(file, chosen))
  for is_exact_round in [true, false] {
    var unlucky = List<Turn>()
    for turn in waiting {
      spelling = @programs[0].things[turn.thing].spelling
      name = @dialect.legal_form(spelling)
      var tried = copy chosen
      for file in turn.files { tried[file][turn.thing] = name }
      if @dialect.is_legal(spelling) == is_exact_round
          and turn.files.all(file => models[file].is_sound(tried[file])) {
        expect turn.files.all(file => names[file][turn.thing] == name)
        chosen = tried
      } else {
        unlucky.push(turn)
      }
    }

    waiting = unlucky
  }

  for Turn { thing, files } in waiting {
    name = names[files[0]][thing]
    for file in files {
      expect names[file][thing] == name
      expect not models[file].requested_names().any(each => @dialect.is_same(each, name))
    }
  }
}

fn Project.shares_a_symbol(self, file: Int) -> Bool {
  up_to(@programs[0].things.size)
    .any(thing => { @declarers(thing).has(file) and @declarers(thing).size > 1 })
}

fn check_project(seed: u64, dialect: Dialect) {
  project = Project { programs: random_files(seed), dialect }
  Program { out, things, .. } = project.programs[0]
  outputs = out.render_all(project.files(), dialect.language()) catch problem {
    expect project.problems(project.unique_names()).has(problem)
    return
  }

  names: Names =
    outputs.map(output => things.map(thing => copy (output.name_of(thing.symbol) else "")))
  expect project.problems(names) == []
  for file, output in outputs {
    expect output.text == project.linked(file, names).text(names[file])
  }

  project.check_choices(names)
}

test "the rules hold for any files" (seed: u64, dialect: Dialect) { check_project(seed, dialect) }

test "the rules hold for the first three thousand lists of files" {
  set_time_limit(120s)
  dialect = each(Dialect.all)
  for seed in 0..3000 { check_project(u64(seed), dialect) }
}

test "adding a file changes no other's text, unless they share a symbol" {
  set_time_limit(120s)
  dialect = each(Dialect.all)
  var compared = 0
  for seed in 0..6000 {
    project = Project { programs: random_files(u64(seed)), dialect }
    out = project.programs[0].out
    outputs = out.render_all(project.files(), dialect.language()) catch _ { continue }
    for added in 0..outputs.size {
      if project.shares_a_symbol(added) { continue }
      var others = project.files(), expected = outputs.map(output => output.text)
      _ = (others.remove(added), expected.remove(added))

      // The others may need something that only this file declares.
      without = out.render_all(others, dialect.language()) catch error {
        expect error.problem is :out_of_scope(_)
        continue
      }

      expect without.map(output => output.text) == expected
      compared += 1
    }
  }

  expect compared >= 200
}

test "a list of one file gives what the file gives by itself" {
  set_time_limit(120s)
  language = each(Dialect.all).language()
  for seed in 0..2000 {
    Program { out, things, deferred, .. } = random_program(u64(seed))
    files = [File { module: "a", fragment: deferred }]
    alone = out.render(deferred, language) catch problem {
      expect out.render_all(files, language) fails FileProblem { module: "a", problem }
      continue
    }

    listed = out.render_all(files, language)[0]
    expect listed.text == alone.text
    expect things.all(thing => listed.name_of(thing.symbol) == alone.name_of(thing.symbol))
  }
}

test "the random files are often sound, and then often import and share symbols" {
  projects =
    List.filled_by(300, seed => Project { programs: random_files(u64(seed)), dialect: :plain })
  sound = projects.filter(project => project.problems(project.unique_names()).is_empty())
  expect 60 <= sound.size <= 240
  expect sound.count(project => not project.borrowed(0).is_empty()) >= 20
  expect sound.count(project => project.shares_a_symbol(0)) >= 20
}
