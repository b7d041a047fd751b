// Random programs for the tests of the rules. They use few spellings, so most names collide.

import emitter {
  Emitter, Fragment, Section, Symbol, code, declare, global, imported, imported_fixed, indent, raw,
  scope,
}
import random

pub data Thing { symbol: Symbol, spelling: Text, is_fixed: Bool, module: Text? = none }

// The numbers are positions in `Program.things`.
pub type Action =
  | declares(Int)
  | refers(Int)
  | raw_declares(Text)
  | raw_uses(Text)
  | uses_global(Text)

// Each event writes one word. Its path lists the scopes that it's in, outermost first.
pub data Event { action: Action, path: List<Int> }

// `deferred` has the same parts as `in_place`, but some are in sections that were filled later.
pub data Program {
  out: Emitter = Emitter(),
  things: List<Thing> = [],
  events: List<Event> = [],
  in_place: Fragment = Fragment(),
  deferred: Fragment = Fragment(),
}

const spellings: List<Text> = ["x", "x", "x", "X", "x_2", "x-2", "x_3", "y", "if", "if_2", ""]
const fixed_spellings: List<Text> = ["x", "X", "x_2", "x_3", "y", "if_2", "z", "w"]

type Builder {
  rng: random.Rng,
  program: Program = Program {},
  scope_count: Int = 0,
  later: List<(Section, Fragment)> = [],
}

pub fn random_program(seed: u64) -> Program {
  var builder = Builder { rng: random.new(seed) }
  (in_place, deferred) = builder.block([], [])
  builder.rng.shuffle(edit builder.later)
  for (section, content) in builder.later { builder.program.out.fill(section, content) }
  Program { ..builder.program, in_place, deferred }
}

// Returns a block in place and deferred. `known` is the things that the blocks around it declare.
fn Builder.block(edit self, path: [Int], known: [Int]) -> (Fragment, Fragment) {
  var in_place = Fragment(), deferred = Fragment(), visible = copy known
  for _ in 0..@rng.below(8) {
    (direct, indirect) = if path.size < 3 and @rng.below(4) == 0 {
      @scope_count += 1
      (body, deferred_body) = @block(copy path + [@scope_count], visible)
      (scope(indent(body)), scope(indent(deferred_body)))
    } else {
      action = @action(visible)
      if action is :declares(thing) { visible.push(thing) }
      @program.events.push(Event { action, path })
      line = code(" {@word(action)}\n")
      (line, line)
    }

    in_place.add(direct)
    deferred.add(@maybe_defer(indirect))
  }

  (in_place, deferred)
}

// A few actions pick any thing at all, which is often a mistake.
fn Builder.action(edit self, visible: [Int]) -> Action {
  count = @program.things.size
  match @rng.below(40) {
    0 if count > 0 => :declares(@rng.below(count))
    1 if count > 0 => :refers(@rng.below(count))
    2 => :raw_declares(@pick(fixed_spellings))
    3 => :raw_uses(@pick(fixed_spellings))
    4 => :uses_global(@pick(fixed_spellings))
    5..=8 => :declares(@new_thing(is_fixed: true))
    9..=12 => :refers(@new_import())
    13..=22 if visible.size > 0 => :refers(visible[@rng.below(visible.size)])
    else => :declares(@new_thing(is_fixed: false))
  }
}

fn Builder.new_thing(edit self, is_fixed: Bool) -> Int {
  spelling = @pick(if is_fixed and @rng.below(20) > 0 { fixed_spellings } else { spellings })
  edit out = @program.out
  symbol = if is_fixed { out.fixed_symbol(spelling) } else { out.symbol(spelling) }
  @position_of(Thing { symbol, spelling, is_fixed })
}

fn Builder.new_import(edit self) -> Int {
  is_fixed = @rng.below(5) == 0
  spelling = @pick(if is_fixed { fixed_spellings } else { spellings })
  module = @pick(["a", "b"])
  symbol = if is_fixed { imported_fixed(module, spelling) } else { imported(module, spelling) }
  @position_of(Thing { symbol, spelling, is_fixed, module })
}

fn Builder.position_of(edit self, take thing: Thing) -> Int {
  if @program.things.find(thing) is some(position) { return position }
  @program.things.push(thing)
  @program.things.size - 1
}

fn Builder.pick(edit self, choices: [Text]) -> Text { choices[@rng.below(choices.size)] }

fn Builder.word(self, action: Action) -> Fragment {
  match action {
    :declares(thing) => declare(@program.things[thing].symbol)
    :refers(thing) => "{@program.things[thing].symbol}"
    :raw_declares(name) => raw(name, declares: [name])
    :raw_uses(name) => raw(name, uses: [name])
    :uses_global(name) => global(name)
  }
}

fn Builder.maybe_defer(edit self, content: Fragment) -> Fragment {
  if @rng.below(2) == 0 { return content }
  section = @program.out.section("part")
  @later.push((section, content))
  "{section}"
}
