// Finds numbered names, such as `x_2`, for symbols that can't have their first choice.

part of emitter

type Numbering {
  // Keys that are reserved, or that some symbol asked for. Leaving these out of each series once
  // saves every scope from trying them again.
  avoided: Set<Text>,
  series: Map<Text, Series> = Map(),  // By the text of the first choice.
}

// The numbered names for one first choice, which are made as they're needed.
type Series {
  stem: Text,
  next_number: Int = 2,
  made: Set<Text>,  // The keys of the first choice and of every name so far, even an avoided one.
  names: List<Name> = [],
  grants: List<Grant> = [],  // Those in the scopes around the latest one, with the innermost last.
}

// Up to the scope `last_inside`, the search starts after `names[index]`. So a thousand symbols that
// all want `tmp` take a thousand tries between them, and yet each function starts again from 2.
type Grant { last_inside: Int, index: Int }

fn Numbering.new(take reserved: Set<Text>) -> Numbering { Numbering { avoided: reserved } }

fn Numbering.avoid(edit self, name: Name) { @avoided.add(name.key) }

// Returns false if the language has no name left. Requests have to come in the order of their
// first scopes.
fn Numbering.grant(
  edit self,
  edit register: Register,
  request: Request,
  language: Language,
) -> Bool {
  choice = request.first_choice
  edit series = @series.get_or_insert_by(choice.text, () => {
    Series { stem: choice.text, made: Set.of([choice.key]) }
  })

  home = request.spans[0]
  var index = series.first_index_in(home.first)
  loop {
    if index == series.names.size {
      series.names.push(series.next_name(@avoided, language) else return false)
    }

    if register.grant(series.names[index], request.spans) { break }
    index += 1
  }

  series.grants.push(Grant { last_inside: home.last, index })
  true
}

fn Series.first_index_in(edit self, scope: Int) -> Int {
  while @grants.last() is some(latest) {
    decreases @grants.size

    if scope <= latest.last_inside { return latest.index + 1 }
    _ = @grants.pop()
  }

  0
}

// If a number gives a name that was made before, `legalize` has probably cut the number off to
// keep within a length limit, so the stem is shortened to make room. That also ends the search if
// no number will ever help.
fn Series.next_name(edit self, avoided: Set<Text>, language: Language) -> Name? {
  loop {
    name = language.legal_name(language.numbered(@stem, @next_number))
    if name.text.is_empty() or not @made.add(name.key) {
      _ = try @stem.pop()
      continue
    }

    @next_number += 1
    if not avoided.has(name.key) { return name }
  }
}
