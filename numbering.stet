// Finds numbered names, such as `x_2`, for symbols that can't have their first choice.

part of emitter

const first_number = 2

// A symbol isn't refused until every number up to this has been tried. README.md promises it.
const last_listed_number = 1000

// A search tries this many numbers in a row before it starts to skip some.
const single_steps = 8

// No file has this many names, so if they all seem taken, the language is repeating itself.
const longest_step = 1 << 32

type Numbering {
  avoided: Avoided,
  series: Map<Text, Series> = Map(),     // By stem.
  lists: Map<Text, List<Name>> = Map(),  // What `list_names` gave for each stem.
}

// The keys that some symbol asked for, in each file.
type Avoided { file_of_scope: List<Int> = [], keys: List<Set<Text>> = [] }

// The numbered names for one stem.
type Series {
  stem: Text,
  stem_key: Text,
  grants: List<Grant> = [],  // Those in the scopes around the latest one, with the innermost last.
}

// Up to the scope `last_inside`, the search starts after `number`. So a thousand symbols that all
// want `tmp` take a thousand tries between them, and yet each function starts again from 2.
type Grant { last_inside: Int, number: Int }

// A scope that's inside no other begins a file.
fn Numbering.new(scopes: [Scope]) -> Numbering {
  claim result.lists.size == 0

  var avoided = Avoided {}
  for number, each in scopes {
    if number == avoided.file_of_scope.size {
      avoided.file_of_scope.grow_to(each.last_inside + 1, avoided.keys.size)
      avoided.keys.push(Set())
    }
  }

  Numbering { avoided }
}

fn Numbering.avoid(edit self, name: Name, spans: [Span]) {
  for span in spans { @avoided.keys[@avoided.file_of(span)].add(name.key) }
}

fn Avoided.file_of(self, span: Span) -> Int { @file_of_scope[span.first] }

// Whether the key was asked for in any of the files that these spans are in.
fn Avoided.has(self, key: Str, spans: [Span]) -> Bool {
  spans.any(span => @keys[@file_of(span)].has(key))
}

// Returns false if the language has no name left. Requests have to come in the order of their
// first scopes.
fn Numbering.grant(
  edit self,
  edit register: Register,
  request: Request,
  language: Language,
) -> Bool {
  proved require @has_true_lists(language)
  claim @has_true_lists(language) and identical(register.reserved, old register.reserved)
  claim if result {
    has_one_more(register.holders, old register.holders, request.spans, language)
  }

  // However far the name is shortened, no number up to 1,000 gives it a free name.
  claim result or every size: Int {
    if request.first_choice.text.slice(0, size) is some(stem) {
      has_no_free_name(stem, request.spans, old register, old @avoided, language)
    }
  }

  if @grant_quickly(edit register, request, language) { return true }

  // The quick search may have skipped a free name.
  whole = request.first_choice.text
  for size in reverse 0..whole.size + 1 {
    invariant @has_true_lists(language)
    invariant register.holders == old register.holders
      and identical(register.reserved, old register.reserved)
    invariant every tried in size..whole.size + 1 {
      if whole.slice(0, tried) is some(stem) {
        has_no_free_name(stem, request.spans, old register, @avoided, language)
      }
    }

    stem = whole.slice(0, size) else continue
    names = @lists.get_or_insert_by(stem, () => list_names(stem, language))
    if grant_first_free(edit register, names, request.spans, @avoided) { return true }
  }

  false
}

fn grant_first_free(
  edit register: Register,
  names: [Name],
  spans: [Span],
  avoided: Avoided,
) -> Bool {
  claim identical(register.reserved, old register.reserved)
  claim if result {
    any name in names {
      register.holders == old register.holders + [Holder { name, is_fixed: false, spans }]
    }
  } else {
    register.holders == old register.holders
      and every name in names { is_unavailable(name.key, spans, old register, avoided) }
  }

  for done, name in names {
    invariant register.holders == old register.holders
      and identical(register.reserved, old register.reserved)
    invariant every earlier in names[..done] {
      is_unavailable(earlier.key, spans, old register, avoided)
    }

    if not avoided.has(name.key, spans) and register.grant(name, spans) { return true }
  }

  false
}

// Returns a stem's numbered names up to the limit, without repeats.
fn list_names(stem: Str, language: Language) -> List<Name> {
  claim lists_names(result, stem, language)

  var names = List<Name>(), keys = Set.of([language.legal_name(stem).key])
  for number in first_number..last_listed_number + 1 {
    name = language.legal_name(language.numbered(stem, number))
    if not name.text.is_empty() and keys.add(name.key) { names.push(name) }
  }

  names
}

// A series runs out when `legalize` cuts its numbers off to keep within a length limit, and then a
// shorter stem makes room. Many long names can shorten to one stem, so they share its series.
fn Numbering.grant_quickly(
  edit self,
  edit register: Register,
  request: Request,
  language: Language,
) -> Bool {
  claim identical(register.reserved, old register.reserved)
  claim if result {
    has_one_more(register.holders, old register.holders, request.spans, language)
  } else {
    register.holders == old register.holders
  }

  var stem = request.first_choice.text
  loop {
    decreases stem.size
    invariant register.holders == old register.holders
      and identical(register.reserved, old register.reserved)

    edit series = @series.get_or_insert_by(stem, () => Series.new(stem, language))
    if series.grant(edit register, request.spans, @avoided, language) { return true }
    if stem.pop() is none { return false }
  }
}

fn Series.new(stem: Str, language: Language) -> Series {
  Series { stem, stem_key: language.legal_name(stem).key }
}

fn Series.grant(
  edit self,
  edit register: Register,
  spans: [Span],
  avoided: Avoided,
  language: Language,
) -> Bool {
  claim identical(register.reserved, old register.reserved)
  claim if result {
    has_one_more(register.holders, old register.holders, spans, language)
  } else {
    register.holders == old register.holders
  }

  start = @first_number_in(spans[0].first)
  found = end_of_run(start, each => {
    key = @name(each, language).key
    (avoided.has(key, spans) or not register.is_free(key, spans))
      and not @is_cut_off(each, key, language)
  })

  // The run ends either at a free name or where the series runs out.
  number = found else return false
  name = @name(number, language)
  if name.text.is_empty() or name.key == @stem_key or avoided.has(name.key, spans) { return false }
  if not register.grant(name, spans) { return false }

  // A symbol of several files may have passed over numbers that are still free in this one.
  is_shared = avoided.file_of(spans[0]) != avoided.file_of(spans[spans.size - 1])
  if not is_shared { @grants.push(Grant { last_inside: spans[0].last, number }) }
  true
}

fn Series.first_number_in(edit self, scope: Int) -> Int {
  while @grants.last() is some(latest) {
    decreases @grants.size

    if scope <= latest.last_inside { return latest.number + 1 }
    _ = @grants.pop()
  }

  first_number
}

fn Series.name(self, number: Int, language: Language) -> Name {
  claim result.text.is_empty() or is_legal_name(result, language)

  language.legal_name(language.numbered(@stem, number))
}

// Whether a number's name has lost its last digit, so that it's also the name of the number that's
// paired with it, as 10 is with 11. Those after it seldom have new names to give.
fn Series.is_cut_off(self, number: Int, key: Str, language: Language) -> Bool {
  @name(number ^ 1, language).key == key
}

// Returns the number after a run of taken ones. That's the first from `start` that isn't taken,
// unless a long run has gaps in it. It takes longer and longer steps and then bisects, since a run
// can be as long as the file, and every symbol in the file may have to get past it. Returns none if
// the run has no end.
fn end_of_run(start: Int, is_taken: fn(Int) -> Bool) -> Int? {
  var taken = start - 1, step = 1
  while is_taken(taken + step) {
    taken += step
    if taken - start + 1 >= single_steps { step *= 2 }
    if step > longest_step { return none }
  }

  while step > 1 {
    step /= 2
    if is_taken(taken + step) { taken += step }
  }

  taken + 1
}
