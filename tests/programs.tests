// Random programs for the tests of the rules. They use few spellings, so most names collide.

import emitter {
  Emitter, Fragment, Section, Symbol, code, declare, declare_outside, global, imported,
  imported_fixed, imported_module, imports, indent, member, mention, raw, scope,
}
import random

pub data Thing { symbol: Symbol, spelling: Text, is_fixed: Bool, source: Source? = none }

// Where an import comes from. It has no name if it's the whole module.
pub data Source { module: Text, name: Text? }

// The numbers are positions in `Program.things`.
pub type Action =
  | declares(Int)
  | declares_outside(Int)
  | refers(Int)
  | mentions(Int)
  | names_member(Int)
  | raw_text(declares: List<Text>, uses: List<Text>)
  | uses_global(Text)
  | places_imports

// Each event writes one line. Its path lists the scopes that it's in, outermost first.
pub data Event { action: Action, path: List<Int> }

// `deferred` has the same parts as `in_place`, but some are in sections that were filled later.
pub data Program {
  out: Emitter = Emitter(),
  things: List<Thing> = [],
  events: List<Event> = [],
  in_place: Fragment = Fragment(),
  deferred: Fragment = Fragment(),
}

const spellings: List<Text> = ["x", "x", "x", "X", "x_2", "x-2", "x_3", "y", "if", "if_2", ""]
const fixed_spellings: List<Text> = ["x", "X", "x_2", "x_3", "y", "if_2", "z", "w"]

type Builder {
  rng: random.Rng,
  is_careless: Bool,
  program: Program = Program {},
  scope_count: Int = 0,
  later: List<(Section, Fragment)> = [],
}

pub fn random_program(seed: u64) -> Program {
  var rng = random.new(seed)
  is_careless = rng.below(3) == 0
  var builder = Builder { rng, is_careless }
  (in_place, deferred) = builder.block([], [])
  builder.rng.shuffle(edit builder.later)
  for (section, content) in builder.later { builder.program.out.fill(section, content) }
  Program { ..builder.program, in_place, deferred }
}

// Returns a block in place and deferred. `known` is the things that the blocks around it declare.
fn Builder.block(edit self, path: [Int], known: [Int]) -> (Fragment, Fragment) {
  var in_place = Fragment(), deferred = Fragment(), visible = copy known
  for _ in 0..@rng.below(8) {
    (direct, indirect) = if path.size < 3 and @rng.below(4) == 0 {
      @scope_count += 1
      (body, deferred_body) = @block(copy path + [@scope_count], visible)
      (scope(indent(body)), scope(indent(deferred_body)))
    } else {
      action = @action(visible, is_nested: not path.is_empty())
      if action is :declares(thing) | :declares_outside(thing) { visible.push(thing) }
      @program.events.push(Event { action, path })
      line = code("- {@word(action)}\n")
      (line, line)
    }

    in_place.add(direct)
    deferred.add(@maybe_defer(indirect))
  }

  (in_place, deferred)
}

// A careless program has a few actions that pick any thing at all, which is often a mistake.
fn Builder.action(edit self, visible: [Int], is_nested: Bool) -> Action {
  count = @program.things.size
  may_pick_any = @is_careless and count > 0
  match @rng.below(60) {
    0..=1 if may_pick_any => :declares(@rng.below(count))
    2 if may_pick_any => :declares_outside(@rng.below(count))
    3 if may_pick_any => :refers(@rng.below(count))
    4 if may_pick_any => :mentions(@rng.below(count))
    5 if @is_careless => :names_member(@new_thing(is_fixed: false))
    6 if count > 0 => :names_member(@rng.below(count))
    7 => :uses_global(@pick(fixed_spellings))
    8 => :places_imports
    9..=11 => :raw_text(@raw_names(), @raw_names())
    12..=16 => :declares(@new_thing(is_fixed: true))
    17..=21 => :refers(@new_import())
    22 => :mentions(@new_import())
    23 => :names_member(@new_import())
    24..=27 if is_nested => :declares_outside(@new_thing(is_fixed: @rng.below(4) == 0))
    28..=39 if visible.size > 0 => :refers(visible[@rng.below(visible.size)])
    40 if visible.size > 0 => :mentions(visible[@rng.below(visible.size)])
    41 if @is_careless => :declares_outside(@new_import())
    else => :declares(@new_thing(is_fixed: false))
  }
}

fn Builder.raw_names(edit self) -> List<Text> {
  count = @rng.below(3)
  List.filled_by(count, _ => @pick(fixed_spellings))
}

fn Builder.new_thing(edit self, is_fixed: Bool) -> Int {
  spelling = @pick(if is_fixed and @rng.below(20) > 0 { fixed_spellings } else { spellings })
  edit out = @program.out
  symbol = if is_fixed { out.fixed_symbol(spelling) } else { out.symbol(spelling) }
  @position_of(Thing { symbol, spelling, is_fixed })
}

fn Builder.new_import(edit self) -> Int {
  is_fixed = @rng.below(5) == 0
  spelling = @pick(if is_fixed { fixed_spellings } else { spellings })
  module = @pick(["a", "b"])
  name: Text? = match @rng.below(4) {
    0 if not is_fixed => none
    1 if not is_fixed => @pick(spellings)
    else => spelling
  }

  symbol = match name {
    none => imported_module(module, spelling)
    some(exported) if is_fixed => imported_fixed(module, exported)
    some(exported) if exported == spelling => imported(module, exported)
    some(exported) => imported(module, exported, preferred: spelling)
  }

  @position_of(Thing { symbol, spelling, is_fixed, source: Source { module, name } })
}

fn Builder.position_of(edit self, take thing: Thing) -> Int {
  if @program.things.find(thing) is some(position) { return position }
  @program.things.push(thing)
  @program.things.size - 1
}

fn Builder.pick(edit self, choices: [Text]) -> Text { choices[@rng.below(choices.size)] }

fn Builder.word(self, action: Action) -> Fragment {
  match action {
    :declares(thing) => declare(@program.things[thing].symbol)
    :refers(thing) => "{@program.things[thing].symbol}"
    :declares_outside(thing) => declare_outside(@program.things[thing].symbol)
    :mentions(thing) => mention(@program.things[thing].symbol)
    :names_member(thing) => member(@program.things[thing].symbol)
    :raw_text(declares, uses) => raw("raw", declares, uses)
    :uses_global(name) => global(name)
    :places_imports => imports()
  }
}

fn Builder.maybe_defer(edit self, content: Fragment) -> Fragment {
  if @rng.below(2) == 0 { return content }
  section = @program.out.section("part")
  @later.push((section, content))
  "{section}"
}
