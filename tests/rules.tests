// Checks the rules in NOTES.md on random programs. The model reads the rendered text as the target
// language would, by brute force, and shares no code with the package.

import emitter { Import, Language, ignoring_case }
import ./programs { Program, random_program }

// A name in a scope. It has no `thing` if raw text declares it.
data Binding { thing: Int?, name: Text, path: List<Int>, is_fixed: Bool }

data Model { program: Program, ignores_case: Bool }

fn Model.is_same(self, a: Str, b: Str) -> Bool {
  if @ignores_case { a.equals_no_case_ascii(b) } else { a == b }
}

fn is_legal(name: Str) -> Bool { not name.is_empty() and not name.has('-') }

fn encloses(outer: [Int], inner: [Int]) -> Bool { inner.first_items(outer.size) == outer }

fn are_related(a: Binding, b: Binding) -> Bool {
  encloses(a.path, b.path) or encloses(b.path, a.path)
}

fn Model.used_imports(self) -> List<Int> {
  var used = List<Int>()
  for event in @program.events {
    if event.action is :refers(thing) and @program.things[thing].module is not none {
      used.push_unique(thing)
    }
  }

  used
}

fn Model.bindings(self, names: [Text]) -> List<Binding> {
  things = @program.things
  declared = @program.events.filter_map(event => match event.action {
    :declares(thing) => {
      Binding { thing, name: names[thing], path: event.path, is_fixed: things[thing].is_fixed }
    }
    :raw_declares(name) => Binding { thing: none, name, path: event.path, is_fixed: true }
    else => none
  })

  declared + @used_imports().map(thing => {
    Binding { thing, name: names[thing], path: [], is_fixed: things[thing].is_fixed }
  })
}

fn Model.look_up(self, bindings: [Binding], name: Str, path: [Int]) -> Binding? {
  found = bindings.filter(each => encloses(each.path, path) and @is_same(each.name, name))
  found.max_by(each => each.path.size)
}

fn Model.has_name(self, bindings: [Binding], name: Str) -> Bool {
  bindings.any(each => @is_same(each.name, name))
}

// Whether the program means what it should, when each thing has the name that's given.
fn Model.is_sound(self, names: [Text]) -> Bool {
  bindings = @bindings(names)
  for index, a in bindings {
    if a.thing is not none and (not is_legal(a.name) or @is_same(a.name, "if")) { return false }
    for b in bindings[..index] {
      if not are_related(a, b) or not @is_same(a.name, b.name) { continue }
      is_one_thing = a.thing is not none and a.thing == b.thing
      if is_one_thing or a.path == b.path or not a.is_fixed or not b.is_fixed { return false }
    }
  }

  generated = bindings.filter(each => not each.is_fixed)
  @program.events.all(event => match event.action {
    :declares(thing) => @program.things[thing].module is none
    :refers(thing) =>
      @look_up(bindings, names[thing], event.path) is some(found) and found.thing == thing
    :raw_declares(_) => true
    :raw_uses(name) =>
      @look_up(bindings, name, event.path)?.is_fixed else (not @has_name(generated, name))
    :uses_global(name) =>
      @look_up(bindings, name, event.path) is none and not @has_name(generated, name)
  })
}

// No choice of names could do better than this one, where every generated name is unique.
fn Model.unique_names(self) -> List<Text> {
  things = @program.things
  List.filled_by(things.size, at => if things[at].is_fixed { things[at].spelling } else { "v{at}" })
}

// Reads each thing's name from the text, and expects the same one everywhere.
fn Model.read_names(self, words: [Str]) -> List<Text> {
  var names = Map<Int, Text>()
  expect words.size == @program.events.size
  for index, event in @program.events {
    match event.action {
      :declares(thing) | :refers(thing) =>
        expect names.get_or_insert(thing, words[index]) == words[index]
      :raw_declares(name) | :raw_uses(name) | :uses_global(name) => expect words[index] == name
    }
  }

  List.filled_by(@program.things.size, thing => names[thing])
}

fn format_imports(list: [Import]) -> Text {
  list.map(each => "{each.module}.{each.name else "*"}={each.alias}").join(" ") + ";"
}

fn check_rules(seed: u64, ignores_case: Bool) {
  model = Model { program: random_program(seed), ignores_case }
  program = model.program
  var language = Language { reserved: ["if"], format_imports }
  if ignores_case { language.name_key = ignoring_case }

  // It fails exactly when no names would do, and sections make no difference to how.
  output = program.out.render(program.in_place, language) catch problem {
    expect not model.is_sound(model.unique_names())
    _ = program.out.render(program.deferred, language) catch deferred_problem {
      expect deferred_problem == problem
      return
    }

    panic("the program rendered only when it had sections")
  }

  expect program.out.render(program.deferred, language).text == output.text

  (before, after) = output.text.cut(';')
  (header, body) = if after is some(rest) { (before, rest) } else { ("", before) }
  names = model.read_names(body.words().list())
  expect model.is_sound(names)

  for index, thing in program.things {
    expect output.name_of(thing.symbol) == names[index]
    if names[index] == thing.spelling { continue }

    // A symbol is renamed only if it couldn't have had its own spelling.
    var with_preferred = copy names
    with_preferred[index] = thing.spelling
    expect not thing.is_fixed and not model.is_sound(with_preferred)
  }

  expected_imports = model.used_imports().map(index => {
    "{program.things[index].module else ""}.{program.things[index].spelling}={names[index]}"
  })

  expect header.words().map(word => "{word}").sorted() == expected_imports.sorted()
}

test "the rules hold for any program" (seed: u64, ignores_case: Bool) {
  check_rules(seed, ignores_case)
}

test "the rules hold for the first two thousand programs" {
  set_time_limit(120s)
  for seed in 0..2000 { check_rules(u64(seed), ignores_case: seed % 2 == 0) }
}

test "the random programs are often sound, and often not" {
  models =
    List.filled_by(200, seed => Model { program: random_program(u64(seed)), ignores_case: false })
  large = models.filter(model => model.program.events.size >= 10)
  expect large.count(model => model.is_sound(model.unique_names())) >= 20
  expect large.count(model => not model.is_sound(model.unique_names())) >= 20
}
