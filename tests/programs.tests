// Random programs for the tests of the rules. They use few spellings, so most names collide.

import emitter {
  Emitter, Fragment, Section, Symbol, code, declare, declare_outside, global, imported,
  imported_fixed, imported_module, imported_module_fixed, imports, indent, join, member, mention,
  or_else, raw, scope,
}
import random

pub data Thing { symbol: Symbol, spelling: Text, is_fixed: Bool, source: Source? = none }

// Where an import comes from. It has no name if it's the whole module.
pub data Source { module: Text, name: Text?, is_between_files: Bool = false }

// The numbers are positions in `Program.things`.
pub type Action =
  | declares(Int)
  | declares_outside(Int)
  | refers(Int)
  | mentions(Int)
  | names_member(Int)
  | raw_text(declares: List<Text>, uses: List<Text>)
  | uses_global(Text)
  | places_imports
  | writes(Text)

// Each event writes one line. Its path lists the scopes that it's in, outermost first.
pub data Event { action: Action, path: List<Int> }

// `deferred` has the same parts as `in_place`, but some are in sections that were filled later.
pub data Program {
  out: Emitter = Emitter(),
  things: List<Thing> = [],
  events: List<Event> = [],
  in_place: Fragment = Fragment(),
  deferred: Fragment = Fragment(),
}

const spellings: List<Text> = ["x", "x", "x", "X", "x_2", "x-2", "x_3", "y", "if", "if_2", "", "-"]
const fixed_spellings: List<Text> = ["x", "X", "x_2", "x_3", "y", "if_2", "z", "w"]

// When it's deferred, a part that's written twice is one section with two places.
type Part = line(Action) | block(List<Part>) | twice(Part)

type Builder {
  rng: random.Rng,
  is_careless: Bool,
  program: Program = Program {},
  scope_count: Int = 0,
  later: List<(Section, List<Fragment>)> = [],
}

pub fn random_program(seed: u64) -> Program {
  var rng = random.new(seed)
  is_careless = rng.below(3) == 0
  var builder = Builder { rng, is_careless }
  parts = builder.parts(0, [])
  for part in parts { builder.record(part, []) }
  (in_place, deferred) = builder.sequence(parts)
  builder.fill_sections()
  Program { ..builder.program, in_place, deferred }
}

// Returns a few files that use each other's symbols, and declare some of the same ones. They all
// have the same emitter and the same list of things.
pub fn random_files(seed: u64) -> List<Program> {
  var rng = random.new(seed)
  (is_careless, count) = (rng.below(5) == 0, 2 + rng.below(3))
  var builder = Builder { rng, is_careless }
  exports = List.filled_by(count, _ => builder.new_things())
  common = builder.new_things() + builder.new_things()
  files = exports.map(own => builder.file(own, exports.flat_map(each => each), common))
  builder.fill_sections()
  files.map(each => Program { ..each, out: builder.program.out, things: builder.program.things })
}

fn Builder.new_things(edit self) -> List<Int> {
  count = @rng.below(3)
  List.filled_by(count, _ => @new_thing(is_fixed: @rng.below(10) == 0))
}

// The file exports `own`, and may use any of `exports` and declare any of `common`.
fn Builder.file(edit self, own: [Int], exports: [Int], common: [Int]) -> Program {
  var parts = @parts(2, exports) + own.map(thing => Part.line(:declares(thing)))
  for thing in common {
    match @rng.below(12) {
      0..=3 => parts.push(:line(:declares(thing)))
      4..=7 => parts.push(:block(@parts(3, [thing]) + [Part.line(:declares(thing))]))
      8 => parts.push(:line(:names_member(thing)))
      9 if @rng.below(4) == 0 => parts.push(:line(:refers(thing)))
      else => {}
    }
  }

  for thing in exports {
    match @rng.below(12) {
      0..=2 => parts.push(:line(:refers(thing)))
      3..=4 => parts.push(:line(:names_member(thing)))
      5 if @rng.below(4) == 0 => parts.push(:block([:line(:declares(thing))]))
      else => {}
    }
  }

  @rng.shuffle(edit parts)
  for part in parts { @record(part, []) }
  (in_place, deferred) = @sequence(parts)
  Program { events: replace(edit @program.events, []), in_place, deferred }
}

// `known` is the things that the blocks around these parts declare.
fn Builder.parts(edit self, depth: Int, known: [Int]) -> List<Part> {
  var parts = List<Part>(), visible = copy known
  for _ in 0..@rng.below(8) {
    if depth < 3 and @rng.below(4) == 0 {
      block = Part.block(@parts(depth + 1, visible))
      parts.push(if @rng.below(6) == 0 { :twice(block) } else { block })
    } else {
      action = @action(visible, is_nested: depth > 0)
      if action is :declares(thing) | :declares_outside(thing) { visible.push(thing) }
      is_repeated = action is :refers(_) and @rng.below(6) == 0
      parts.push(if is_repeated { :twice(:line(action)) } else { :line(action) })
    }
  }

  parts
}

fn Builder.record(edit self, part: Part, path: [Int]) {
  match part {
    :line(action) => @program.events.push(Event { action, path })
    :block(parts) => {
      @scope_count += 1
      inner_path = copy path + [@scope_count]
      for inner in parts { @record(inner, inner_path) }
    }
    :twice(inner) => for _ in 0..2 { @record(inner, path) }
  }
}

// Returns the parts in place and deferred. Some sequences are a section that's appended to.
fn Builder.sequence(edit self, parts: [Part]) -> (Fragment, Fragment) {
  var in_place = Fragment(), deferred = List<Fragment>()
  for part in parts {
    (direct, indirect) = @with_fallbacks(part)
    in_place.add(direct)
    deferred.push(if @rng.below(2) == 0 { indirect } else { @defer([indirect]) })
  }

  is_section = not deferred.is_empty() and @rng.below(3) == 0
  (in_place, if is_section { @defer(deferred) } else { join(deferred, "") })
}

// Some parts are the fallback of an empty body, and some lines have a fallback that isn't written.
fn Builder.with_fallbacks(edit self, part: Part) -> (Fragment, Fragment) {
  (direct, indirect) = @fragments(part)
  match @rng.below(8) {
    0 => (or_else("", direct), or_else(@defer([Fragment()]), indirect))
    1 if part is :line(_) => {
      fallback = @any_word()
      (or_else(direct, fallback), or_else(@defer([indirect]), @defer([fallback])))
    }
    else => (direct, indirect)
  }
}

// If this were written, it would often be a mistake, or change a name or the imports.
fn Builder.any_word(edit self) -> Fragment {
  count = @program.things.size
  action: Action = match @rng.below(6) {
    0 if count > 0 => :declares(@rng.below(count))
    1 if count > 0 => :refers(@rng.below(count))
    2 => :uses_global(@pick(fixed_spellings))
    3 => :raw_text(@raw_names(), @raw_names())
    4 => :places_imports
    else => return "{imported("unused", "x")}"
  }

  @word(action)
}

fn Builder.fragments(edit self, part: Part) -> (Fragment, Fragment) {
  match part {
    :line(action) => {
      line = code("- {@word(action)}\n")
      (line, line)
    }
    :block(parts) => {
      (body, deferred_body) = @sequence(parts)
      (scope(indent(body)), scope(indent(deferred_body)))
    }
    :twice(inner) => {
      (direct, indirect) = @fragments(inner)
      section = @defer([indirect])
      (code("{direct}{direct}"), code("{section}{section}"))
    }
  }
}

// A careless program has a few actions that pick any thing at all, which is often a mistake.
fn Builder.action(edit self, visible: [Int], is_nested: Bool) -> Action {
  count = @program.things.size
  may_pick_any = @is_careless and count > 0
  match @rng.below(60) {
    0..=1 if may_pick_any => :declares(@rng.below(count))
    2 if may_pick_any => :declares_outside(@rng.below(count))
    3 if may_pick_any => :refers(@rng.below(count))
    4 if may_pick_any => :mentions(@rng.below(count))
    5 if @is_careless => :names_member(@new_thing(is_fixed: false))
    6 if count > 0 => :names_member(@rng.below(count))
    7 => :uses_global(@pick(fixed_spellings))
    8 => :places_imports
    9..=11 => :raw_text(@raw_names(), @raw_names())
    12..=16 => :declares(@new_thing(is_fixed: true))
    17..=21 => :refers(@new_import())
    22 => :mentions(@new_import())
    23 => :names_member(@new_import())
    24..=27 if is_nested => :declares_outside(@new_thing(is_fixed: @rng.below(4) == 0))
    28..=39 if visible.size > 0 => :refers(visible[@rng.below(visible.size)])
    40 if visible.size > 0 => :mentions(visible[@rng.below(visible.size)])
    41 if @is_careless => :declares_outside(@new_import())
    else => :declares(@new_thing(is_fixed: false))
  }
}

fn Builder.raw_names(edit self) -> List<Text> {
  count = @rng.below(3)
  List.filled_by(count, _ => @pick(fixed_spellings))
}

fn Builder.new_thing(edit self, is_fixed: Bool) -> Int {
  spelling = @pick_spelling(is_fixed)
  edit out = @program.out
  symbol = if is_fixed { out.fixed_symbol(spelling) } else { out.symbol(spelling) }
  @position_of(Thing { symbol, spelling, is_fixed })
}

fn Builder.new_import(edit self) -> Int {
  is_fixed = @rng.below(5) == 0
  spelling = @pick_spelling(is_fixed)
  module = @pick(["a", "b"])
  name: Text? = match @rng.below(4) {
    0 => none
    1 => @pick(spellings)
    else => spelling
  }

  symbol = match name {
    none if is_fixed => imported_module_fixed(module, spelling)
    none => imported_module(module, spelling)
    some(exported) if is_fixed and exported == spelling => imported_fixed(module, exported)
    some(exported) if is_fixed => imported_fixed(module, exported, alias: spelling)
    some(exported) if exported == spelling => imported(module, exported)
    some(exported) => imported(module, exported, preferred: spelling)
  }

  @position_of(Thing { symbol, spelling, is_fixed, source: Source { module, name } })
}

fn Builder.position_of(edit self, take thing: Thing) -> Int {
  if @program.things.find(thing) is some(position) { return position }
  @program.things.push(thing)
  @program.things.size - 1
}

fn Builder.pick(edit self, choices: [Text]) -> Text { choices[@rng.below(choices.size)] }

// A fixed name is only now and then one that may be illegal or reserved.
fn Builder.pick_spelling(edit self, is_fixed: Bool) -> Text {
  @pick(if is_fixed and @rng.below(20) > 0 { fixed_spellings } else { spellings })
}

fn Builder.word(self, action: Action) -> Fragment {
  match action {
    :declares(thing) => declare(@program.things[thing].symbol)
    :refers(thing) => "{@program.things[thing].symbol}"
    :declares_outside(thing) => declare_outside(@program.things[thing].symbol)
    :mentions(thing) => mention(@program.things[thing].symbol)
    :names_member(thing) => member(@program.things[thing].symbol)
    :raw_text(declares, uses) => raw("raw", declares, uses)
    :uses_global(name) => global(name)
    :places_imports => imports()
    :writes(content) => "{content}"
  }
}

// Returns a section that will be given these contents, one after another.
fn Builder.defer(edit self, contents: [Fragment]) -> Fragment {
  section = @program.out.section("part")
  @later.push((section, contents))
  "{section}"
}

fn Builder.fill_sections(edit self) {
  @rng.shuffle(edit @later)
  for (section, contents) in @later {
    for index, content in contents {
      if index == 0 and @rng.below(2) == 0 {
        @program.out.fill(section, content)
      } else {
        @program.out.append(section, content)
      }
    }
  }
}
