// Checks the rules in NOTES.md on random programs. The model looks each name up as the target
// language would, by brute force, and shares no code with the package.

import emitter { Problem }
import ./dialects { Dialect }
import ./programs { Event, Program, Thing, random_program }

// A name in a scope. It has no `thing` if raw text declares it.
pub data Binding { thing: Int?, name: Text, path: List<Int>, is_fixed: Bool }

pub data Model { program: Program, dialect: Dialect }

fn encloses(outer: [Int], inner: [Int]) -> Bool { inner.first_items(outer.size) == outer }

fn are_related(a: Binding, b: Binding) -> Bool {
  encloses(a.path, b.path) or encloses(b.path, a.path)
}

// In the order that they should be listed.
fn Model.used_imports(self) -> List<Int> {
  var used = List<Int>()
  for event in @program.events {
    if event.action is :refers(thing) | :mentions(thing) | :names_member(thing)
        and @program.things[thing].source is not none {
      used.push_unique(thing)
    }
  }

  used.sorted_by(index => {
    thing = @program.things[index]
    source = thing.source else panic("it's an import")
    name: List<Text> = if source.name is some(exported) { [exported] } else { [] }
    (source.module, name, source.is_between_files, thing.spelling, thing.is_fixed)
  })
}

fn Model.import_places(self) -> List<Event> {
  @program.events.filter(event => event.action is :places_imports)
}

fn Model.binding(self, thing: Int, names: [Text], path: [Int]) -> Binding {
  Binding { thing, name: names[thing], path, is_fixed: @program.things[thing].is_fixed }
}

pub fn Model.bindings(self, names: [Text]) -> List<Binding> {
  var found = List<Binding>()
  for Event { action, path } in @program.events {
    match action {
      :declares(thing) => found.push(@binding(thing, names, path))
      :declares_outside(thing) if not path.is_empty() => {
        found.push(@binding(thing, names, path[..path.size - 1]))
      }
      :raw_text(declares, _) => {
        for name in declares {
          found.push(Binding { thing: none, name, path, is_fixed: true })
        }
      }
      else => {}
    }
  }

  places = @import_places()
  import_path: [Int] = if places.first() is some(place) { place.path } else { [] }
  found + @used_imports().map(thing => @binding(thing, names, import_path))
}

fn Model.look_up(self, bindings: [Binding], name: Str, path: [Int]) -> Binding? {
  found = bindings.filter(each => encloses(each.path, path) and @dialect.is_same(each.name, name))
  found.max_by(each => each.path.size)
}

fn Model.is_generated(self, bindings: [Binding], name: Str) -> Bool {
  bindings.any(each => not each.is_fixed and @dialect.is_same(each.name, name))
}

// Everything that's wrong with the program, when each thing has the name that's given.
pub fn Model.problems(self, names: [Text]) -> List<Problem> {
  bindings = @bindings(names)
  var found = @binding_problems(bindings)
  if @import_places().size > 1 { found.push(:imports_placed_twice) }
  for event in @program.events { found.extend(@event_problems(event, bindings, names)) }
  found
}

pub fn Model.is_sound(self, names: [Text]) -> Bool { @problems(names).is_empty() }

fn Model.spelling(self, binding: Binding) -> Text {
  if binding.thing is some(thing) { @program.things[thing].spelling } else { binding.name }
}

fn Model.binding_problems(self, bindings: [Binding]) -> List<Problem> {
  var found = List<Problem>()
  for index, a in bindings {
    if a.thing is not none and not @dialect.is_legal(a.name) { found.push(:illegal_name(a.name)) }
    if a.thing is not none and @dialect.is_reserved(a.name) { found.push(:reserved_name(a.name)) }
    for b in bindings[..index] {
      if not @dialect.is_same(a.name, b.name) or not are_related(a, b) { continue }
      if a.thing is not none and a.thing == b.thing {
        found.push(:declared_twice(@spelling(a)))
      } else if a.path == b.path or not a.is_fixed or not b.is_fixed {
        found.push(:clashing_names(a.name))
      }
    }
  }

  found
}

fn Model.event_problems(self, event: Event, bindings: [Binding], names: [Text]) -> List<Problem> {
  var found = List<Problem>()
  match event.action {
    :declares(thing) | :declares_outside(thing) => {
      Thing { spelling, source, .. } = @program.things[thing]
      if source is not none { found.push(:declared_import(spelling)) }
      if event.action is :declares_outside(_) and event.path.is_empty() {
        found.push(:no_outer_scope(spelling))
      }
    }
    :refers(thing) | :mentions(thing) => {
      spelling = @program.things[thing].spelling
      if not bindings.any(each => each.thing == thing and encloses(each.path, event.path)) {
        found.push(:out_of_scope(spelling))
      } else if @look_up(bindings, names[thing], event.path)?.thing != thing {
        found.push(:captured(spelling))
      }
    }
    :names_member(thing) => if not bindings.any(each => each.thing == thing) {
      found.push(:out_of_scope(@program.things[thing].spelling))
    }
    :raw_text(_, uses) => for name in uses {
      reaches_fixed = @look_up(bindings, name, event.path)?.is_fixed else false
      if not reaches_fixed and @is_generated(bindings, name) { found.push(:captured(name)) }
    }
    :uses_global(name) => {
      if @look_up(bindings, name, event.path) is not none or @is_generated(bindings, name) {
        found.push(:captured(name))
      }
    }
    :places_imports | :writes(_) => {}
  }

  found
}

// No choice of names could do better than this one, where every generated name is unique.
pub fn Model.unique_names(self) -> List<Text> {
  things = @program.things
  List.filled_by(things.size, at => {
    if things[at].is_fixed { things[at].spelling } else { "v{at.to_radix(36)}" }
  })
}

// The whole file, with each thing's name wherever that thing appears.
pub fn Model.text(self, names: [Text]) -> Text {
  import_text = @used_imports()
    .map(thing => {
      source = @program.things[thing].source else panic("it's an import")
      "{source.module}.{source.name else "*"}={names[thing]};"
    })
    .join("")

  var text = ""
  if @import_places().is_empty() and not import_text.is_empty() { text.add("{import_text}\n") }
  for event in @program.events {
    word: Str = match event.action {
      :declares(thing) | :declares_outside(thing) => names[thing]
      :refers(thing) | :names_member(thing) => names[thing]
      :mentions(_) => ""
      :raw_text(_, _) => "raw"
      :uses_global(name) | :writes(name) => name
      :places_imports => import_text
    }

    text.add("{"    ".repeat(event.path.size)}- {word}\n")
  }

  text
}

// The spellings that the file's symbols and raw declarations ask for, in their legal forms.
pub fn Model.requested_names(self) -> List<Text> {
  @bindings(@unique_names()).map(each => {
    if each.is_fixed { each.name } else { @dialect.legal_form(@spelling(each)) }
  })
}

// Whether the program would still be sound if one thing were given another name.
fn Model.could_be_named(self, names: [Text], thing: Int, name: Str) -> Bool {
  var changed = copy names
  changed[thing] = name
  @is_sound(changed)
}

fn check_rules(seed: u64, dialect: Dialect) {
  model = Model { program: random_program(seed), dialect }
  program = model.program
  language = dialect.language()

  // It fails exactly when no names would do, for a true reason, and sections make no difference.
  output = program.out.render(program.in_place, language) catch problem {
    expect model.problems(model.unique_names()).has(problem)
    _ = program.out.render(program.deferred, language) catch deferred_problem {
      expect deferred_problem == problem
      return
    }

    panic("the program rendered only when it had sections")
  }

  expect program.out.render(program.deferred, language).text == output.text

  names: List<Text> = program.things.map(thing => {
    output.name_of(thing.symbol) else panic("each thing is in the file")
  })

  expect output.text == model.text(names)
  expect model.problems(names) == []

  requested = model.requested_names()
  for index, thing in program.things {
    if names[index] == thing.spelling { continue }

    // A symbol is renamed only if it couldn't have had its own spelling.
    expect not thing.is_fixed and not model.could_be_named(names, index, thing.spelling)
    legal_form = dialect.legal_form(thing.spelling)
    if names[index] == legal_form { continue }

    // It's numbered only if it couldn't have had the legal form, and takes nobody else's request.
    expect not model.could_be_named(names, index, legal_form)
    expect not requested.any(name => dialect.is_same(name, names[index]))
  }
}

test "the rules hold for any program" (seed: u64, dialect: Dialect) { check_rules(seed, dialect) }

test "the rules hold for the first two thousand programs" {
  set_time_limit(120s)
  dialect = each(Dialect.all)
  for seed in 0..2000 { check_rules(u64(seed), dialect) }
}

test "the random programs are often sound, and often not" {
  dialect = each(Dialect.all)
  models = List.filled_by(200, seed => Model { program: random_program(u64(seed)), dialect })
  large = models.filter(model => model.program.events.size >= 10)
  expect large.count(model => model.is_sound(model.unique_names())) >= 20
  expect large.count(model => not model.is_sound(model.unique_names())) >= 20
}
