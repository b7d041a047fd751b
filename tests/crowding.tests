// Fills random scopes until a symbol is refused, in languages with very few names, and then tries
// every numbered name for that symbol.

import emitter { Emitter, Fragment, Language, Output, Symbol, declare, join, scope }
import random
import ./languages { cut }

// The limit that README.md gives.
const last_number = 1000

// Three scopes are side by side, and a symbol is declared in each of its `scopes`.
data Guest { symbol: Symbol, scopes: List<Int> }

data Crowd {
  language: Language,
  asked_for: List<Text>,  // By other symbols, in a scope apart.
  guests: List<Guest>,    // In the order of their turns. They all prefer `abcd`.
}

fn padded(name: Str, number: Int, style: Int, digits: Int) -> Text {
  match style {
    0 => "{name}_{number.zero_pad(digits)}"
    1 => "{name}{number.zero_pad(digits)}"
    2 => "n{number.zero_pad(digits)}{name}"
    else => "{name}_{(number / 3).zero_pad(digits)}"
  }
}

fn random_names(edit rng: random.Rng, language: Language) -> List<Text> {
  count = rng.below(20)
  List.filled_by(count, _ => language.legalize(language.numbered("", 2 + rng.below(120))))
}

fn random_crowd(seed: u64, edit out: Emitter) -> Crowd {
  var rng = random.new(seed)
  (size, style, digits) = (1 + rng.below(3), rng.below(4), rng.below(5))
  var language = Language { legalize: cut(_, size), numbered: padded(_, _, style, digits) }
  language.reserved = random_names(edit rng, language)
  asked_for = Set.of(random_names(edit rng, language)).keys()
  guests = List.filled_by(rng.below(400), _ => {
    first = rng.below(3)
    later = first + rng.below(6)
    Guest {
      symbol: out.symbol("abcd"),
      scopes: if first < later < 3 { [first, later] } else { [first] },
    }
  })

  Crowd {
    asked_for: asked_for.filter(name => not language.reserved.has(name)),
    language,
    guests: guests.sorted_by(guest => guest.scopes[0]),
  }
}

// Renders the first `count` guests, or returns none if one is refused.
fn Crowd.render(self, count: Int, take out: Emitter) -> Output? {
  var scopes = List.filled(4, Fragment())
  for guest in @guests[..count] {
    for number in guest.scopes { scopes[number].add(declare(guest.symbol)) }
  }

  for name in @asked_for { scopes[3].add(declare(out.symbol(name))) }
  out.render(join(scopes.map(each => scope(each)), ""), @language) catch problem {
    expect problem == :no_legal_name("abcd")
    none
  }
}

// Returns whether a guest was refused.
fn check_crowd(seed: u64) -> Bool {
  var out = Emitter()
  crowd = random_crowd(seed, edit out)
  counts = List.filled_by(crowd.guests.size, at => at + 1)
  served = counts.partition_point(count => crowd.render(count, out) is not none)
  refused = crowd.guests.get(served) else return false
  output = crowd.render(served, out) else panic("those were served")

  language = crowd.language
  first_choice = language.legalize("abcd")
  var taken = Set.of(language.reserved + crowd.asked_for + [first_choice])
  for guest in crowd.guests[..served] {
    if guest.scopes.any(number => refused.scopes.has(number)) {
      taken.add(output.name_of(guest.symbol) else panic("it was served"))
    }
  }

  for size in 0..=first_choice.size {
    stem = first_choice[..size]
    for number in 2..=last_number {
      name = language.legalize(language.numbered(stem, number))
      expect taken.has(name) or name == language.legalize(stem)
    }
  }

  true
}

test "a symbol is refused only if none of its numbered names is free" (seed: u64) {
  _ = check_crowd(seed)
}

test "that holds for the first three hundred crowds, most of which run out of names" {
  set_time_limit(120s)
  expect 200 <= List.filled_by(300, seed => check_crowd(u64(seed))).count(each => each) < 300
}
