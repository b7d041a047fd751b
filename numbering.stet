// Finds numbered names, such as `x_2`, for symbols that can't have their first choice.

part of emitter

type Numbering {
  // Keys that are reserved, or that some symbol asked for. Leaving these out of each series once
  // saves every scope from trying them again.
  avoided: Set<Text>,
  series: Map<Text, Series> = Map(),  // By stem.
}

// The numbered names for one stem, which are made as they're needed.
type Series {
  stem: Text,
  next_number: Int = 2,
  made: Set<Text>,  // The keys of the stem and of every name so far, even an avoided one.
  names: List<Name> = [],
  grants: List<Grant> = [],  // Those in the scopes around the latest one, with the innermost last.
}

// Up to the scope `last_inside`, the search starts after `names[index]`. So a thousand symbols that
// all want `tmp` take a thousand tries between them, and yet each function starts again from 2.
type Grant { last_inside: Int, index: Int }

fn Numbering.new(take reserved: Set<Text>) -> Numbering { Numbering { avoided: reserved } }

fn Numbering.avoid(edit self, name: Name) { @avoided.add(name.key) }

// Returns false if the language has no name left. Requests have to come in the order of their
// first scopes.
//
// A series runs out when `legalize` cuts its numbers off to keep within a length limit, and then a
// shorter stem makes room. Many long names can shorten to one stem, so they share its series.
fn Numbering.grant(
  edit self,
  edit register: Register,
  request: Request,
  language: Language,
) -> Bool {
  proved require @has_legal_names(language)
  claim @has_legal_names(language) and identical(register.reserved, old register.reserved)
  claim if result {
    has_one_more(register.holders, old register.holders, request.spans, language)
  }

  var stem = request.first_choice.text
  loop {
    decreases stem.size
    invariant @has_legal_names(language)
    invariant register.holders == old register.holders
      and identical(register.reserved, old register.reserved)

    edit series = @series.get_or_insert_by(stem, () => Series.new(stem, language))
    if series.grant(edit register, request.spans, @avoided, language) { return true }
    if stem.pop() is none { return false }
  }
}

fn Series.new(stem: Str, language: Language) -> Series {
  Series { stem, made: Set.of([language.legal_name(stem).key]) }
}

fn Series.grant(
  edit self,
  edit register: Register,
  spans: [Span],
  avoided: Set<Text>,
  language: Language,
) -> Bool {
  proved require @has_legal_names(language)
  claim @has_legal_names(language) and identical(register.reserved, old register.reserved)
  claim if result {
    has_one_more(register.holders, old register.holders, spans, language)
  } else {
    register.holders == old register.holders
  }

  var index = @first_index_in(spans[0].first)
  loop {
    if index == @names.size { @names.push(@next_name(avoided, language) else return false) }
    if register.grant(@names[index], spans) { break }
    index += 1
  }

  @grants.push(Grant { last_inside: spans[0].last, index })
  true
}

fn Series.first_index_in(edit self, scope: Int) -> Int {
  while @grants.last() is some(latest) {
    decreases @grants.size

    if scope <= latest.last_inside { return latest.index + 1 }
    _ = @grants.pop()
  }

  0
}

// The series ends at the first number that gives no new name. Only so many new names can be taken
// or avoided, so every search ends, whatever the language's functions return.
fn Series.next_name(edit self, avoided: Set<Text>, language: Language) -> Name? {
  claim if result is some(name) { is_legal_name(name, language) and not avoided.has(name.key) }

  loop {
    name = language.legal_name(language.numbered(@stem, @next_number))
    if name.text.is_empty() or not @made.add(name.key) { return none }

    @next_number += 1
    if not avoided.has(name.key) { return name }
  }
}
