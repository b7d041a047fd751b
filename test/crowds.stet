// Renders crowds of symbols that compete for names, in every mix of layout, spelling and language.
// Each has to take time and memory in proportion to its size, whichever names are already taken.

import emitter { Emitter, Fragment, Language, declare, ignoring_case, scope }
import tasks
import ../tests/languages { as_temporary, cut }

const count = 25_000

// These are several times what any crowd needs, and too little to compare each pair of its symbols.
const limits = tasks.Limits { cpu: :total(15s), memory: 1 << 30 }

// Where the symbols are declared.
type Layout =
  | one_scope
  | nested           // Each in a scope inside the last one's.
  | outer_and_inner  // Half in the file, and half in a scope each.
  | own_and_shared   // Each in a scope of its own, and again in one that they all share.
  | shared_twice     // Half in two scopes, and half in a scope each inside the second of those.

type Spellings = all_alike | two_cases | many_cases | pairs | already_numbered

type Target = plain | caseless | short | makes_room | number_first | number_only

data TooCostly { crowd: Text }

fn Layout.arrange(self, declarations: [Fragment]) -> Fragment {
  var together = Fragment(), apart = Fragment()
  for index, each in declarations {
    match self {
      :one_scope => together.add(each)
      :nested => together = scope("{each}{together}")
      :outer_and_inner | :shared_twice => {
        if index % 2 == 0 { together.add(each) } else { apart.add(scope(each)) }
      }
      :own_and_shared => {
        together.add(each)
        apart.add(scope(each))
      }
    }
  }

  match self {
    :one_scope | :nested | :outer_and_inner => "{together}{apart}"
    :own_and_shared => "{apart}{scope(together)}"
    :shared_twice => "{scope(together)}{scope("{together}{apart}")}"
  }
}

fn Spellings.at(self, index: Int) -> Text {
  match self {
    :all_alike => "value"
    :two_cases => if index % 2 == 0 { "id" } else { "ID" }
    :many_cases => index.to_radix(2, 16).replace("0", "a").replace("1", "A")
    :pairs => "v{(index / 2).zero_pad(7)}"
    :already_numbered => if index % 2 == 0 { "t" } else { "t_{index / 2}" }
  }
}

fn Target.language(self) -> Language {
  short = Language { legalize: cut(_, 8), name_key: ignoring_case }
  match self {
    :plain => Language {}
    :caseless => Language { name_key: ignoring_case }
    :short => short
    :makes_room => Language { ..short, numbered: within_eight_letters }
    :number_first => Language { ..short, numbered: with_prefix }
    :number_only => Language { numbered: as_temporary }
  }
}

fn within_eight_letters(name: Str, number: Int) -> Text {
  suffix = "{number}"
  name.first_bytes(max(8 - suffix.size, 0)) + suffix
}

fn with_prefix(name: Str, number: Int) -> Text { "n{number}_{name}" }

fn render(layout: Layout, spellings: Spellings, target: Target) {
  var out = Emitter()
  declarations = List.filled_by(count, index => declare(out.symbol(spellings.at(index))))
  _ = out.render(layout.arrange(declarations), target.language())
}

fn main() {
  for layout in Layout.all {
    for spellings in Spellings.all {
      for target in Target.all {
        crowd = "{layout}, {spellings}, {target}"
        start = Clock.monotonic()
        tasks.isolated(limits, () => render(layout, spellings, target)) catch tasks.StopReport(_) {
          fail TooCostly { crowd }
        }

        Console.print("{crowd}: {Clock.monotonic() - start}")
      }
    }
  }
}
