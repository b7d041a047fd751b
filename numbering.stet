// Finds numbered names, such as `x_2`, for symbols that can't have their first choice.
//
// A numbered name is made from a stem, which is the first choice or a shorter start of it. A stem's
// names run out when `legalize` cuts their numbers off to keep within a length limit, and then a
// shorter stem makes room.

part of emitter

const first_number = 2

// A symbol isn't refused until every number up to this has been tried. README.md promises it.
const last_listed_number = 1000

// The quick search tries this many numbers in a row before it starts to skip some.
const single_steps = 8

// No file has this many names, so if they all seem taken, the language is repeating itself.
const longest_step = 1 << 32

// The two ways to look through one stem's names.
type Search =
  | quick  // Starts after the last number given, has no limit, and may skip free numbers.
  | full   // Tries every number from the first to `last_listed_number`.

// Many long names can shorten to one stem, so they share its series.
type Numbering { avoided: Avoided, series: Map<Text, Series> = Map() }

// The keys that some symbol asked for, in each file.
type Avoided { file_of_scope: List<Int> = [], keys: List<Set<Text>> = [] }

// The numbered names for one stem.
type Series {
  stem: Text,
  stem_key: Text,
  bookmarks: List<Bookmark> = [],  // Those of the scopes around the latest one, innermost last.
  listed: List<Name>? = none,      // What the full search tries, once it's been needed.
}

// Up to the scope `last_inside`, the quick search starts after `number`. So a thousand symbols that
// all want `tmp` take a thousand tries between them, and yet each function starts again from 2.
type Bookmark { last_inside: Int, number: Int }

// A scope that's inside no other begins a file.
fn Numbering.new(scopes: [Scope]) -> Numbering {
  claim result.series.size == 0

  var avoided = Avoided {}
  for number, each in scopes {
    if number == avoided.file_of_scope.size {
      avoided.file_of_scope.grow_to(each.last_inside + 1, avoided.keys.size)
      avoided.keys.push(Set())
    }
  }

  Numbering { avoided }
}

fn Numbering.avoid(edit self, name: Name, spans: [Span]) {
  for span in spans { @avoided.keys[@avoided.file_of(span)].add(name.key) }
}

fn Avoided.file_of(self, span: Span) -> Int { @file_of_scope[span.first] }

// Whether the key was asked for in any of the files that these spans are in.
fn Avoided.has(self, key: Str, spans: [Span]) -> Bool {
  spans.any(span => @keys[@file_of(span)].has(key))
}

// Gives the symbol a numbered name in the register. Returns false if neither search finds one,
// though other legal names may remain. Requests have to come in the order of their first scopes.
fn Numbering.give_name(
  edit self,
  edit register: Register,
  request: Request,
  language: Language,
) -> Bool {
  proved require @has_true_series(language)
  claim @has_true_series(language) and identical(register.reserved, old register.reserved)
  claim if result {
    has_one_more(register.holders, old register.holders, request.spans, language)
  }

  // However far the name is shortened, no number up to 1,000 gives it a free name.
  claim result or every size: Int {
    if request.first_choice.text.slice(0, size) is some(stem) {
      has_no_free_name(stem, request.spans, old register, old @avoided, language)
    }
  }

  // This order decides which names a user gets. The quick search tries every stem before the full
  // search tries any, so a shorter stem can win while a longer one still has a free name.
  name = @find_name(:quick, request, register, language)
    else @find_name(:full, request, register, language)
    else return false
  register.grant(name, request.spans)
}

// Returns a free name from the longest stem in which the search finds one.
fn Numbering.find_name(
  edit self,
  search: Search,
  request: Request,
  register: Register,
  language: Language,
) -> Name? {
  proved require @has_true_series(language)
  claim @has_true_series(language) and identical(@avoided, old @avoided)
  claim if result is some(name) {
    is_legal_name(name, language)
      and not is_unavailable(name.key, request.spans, register, @avoided)
  }

  claim result is not none or search is :quick or every size: Int {
    if request.first_choice.text.slice(0, size) is some(stem) {
      has_no_free_name(stem, request.spans, register, @avoided, language)
    }
  }

  whole = request.first_choice.text
  for size in reverse 0..whole.size + 1 {
    invariant @has_true_series(language)
    invariant search is :quick or every tried in size..whole.size + 1 {
      if whole.slice(0, tried) is some(stem) {
        has_no_free_name(stem, request.spans, register, @avoided, language)
      }
    }

    stem = whole.slice(0, size) else continue
    edit series = @series.get_or_insert_by(stem, () => Series.new(stem, language))
    found = match search {
      :quick => series.search_quickly(request.spans, register, @avoided, language)
      :full => series.search_fully(request.spans, register, @avoided, language)
    }

    if found is not none { return found }
  }

  none
}

inline fn is_taken(key: Str, spans: [Span], register: Register, avoided: Avoided) -> Bool {
  claim result == is_unavailable(key, spans, register, avoided)

  avoided.has(key, spans) or not register.is_free(key, spans)
}

fn Series.new(stem: Str, language: Language) -> Series {
  Series { stem, stem_key: language.legal_name(stem).key }
}

// The caller has to give out the name that this returns, since the next search starts after it.
fn Series.search_quickly(
  edit self,
  spans: [Span],
  register: Register,
  avoided: Avoided,
  language: Language,
) -> Name? {
  claim identical(self, Series { ..old self, bookmarks: @bookmarks })
  claim if result is some(name) {
    is_legal_name(name, language) and not is_unavailable(name.key, spans, register, avoided)
  }

  start = @first_number_in(spans[0].first)
  number = try end_of_run(start, each => {
    key = @name(each, language).key
    is_taken(key, spans, register, avoided) and not @is_cut_off(each, key, language)
  })

  // The run ends either at a free name or where the series runs out.
  name = @name(number, language)
  if not @is_numbered(name) or is_taken(name.key, spans, register, avoided) { return none }

  // A symbol of several files may have passed over numbers that are still free in this one.
  is_shared = avoided.file_of(spans[0]) != avoided.file_of(spans[spans.size - 1])
  if not is_shared {
    @bookmarks.push(Bookmark { last_inside: spans[0].last, number })
  }

  name
}

fn Series.search_fully(
  edit self,
  spans: [Span],
  register: Register,
  avoided: Avoided,
  language: Language,
) -> Name? {
  proved require @is_true(language)
  claim @is_true(language) and @stem == old @stem
  claim if result is some(name) {
    is_legal_name(name, language) and not is_unavailable(name.key, spans, register, avoided)
  } else {
    has_no_free_name(@stem, spans, register, avoided, language)
  }

  if @listed is none { @listed = @list_names(language) }
  names = @listed else panic("they've just been listed")
  names.first_where(name => not is_taken(name.key, spans, register, avoided))
}

// Returns the numbered names up to the limit, without repeats.
fn Series.list_names(self, language: Language) -> List<Name> {
  proved require @is_true(language)
  claim lists_names(result, @stem, language)

  var names = List<Name>(), keys = Set<Text>()
  for number in first_number..last_listed_number + 1 {
    invariant every key in keys {
      any name in names { name.key == key }
    }

    invariant every earlier in first_number..number {
      if numbered_key(@stem, earlier, language) is some(key) { keys.has(key) }
    }

    name = @name(number, language)
    if @is_numbered(name) and keys.add(name.key) { names.push(name) }
  }

  names
}

fn Series.first_number_in(edit self, scope: Int) -> Int {
  while @bookmarks.last() is some(latest) {
    decreases @bookmarks.size

    if scope <= latest.last_inside { return latest.number + 1 }
    _ = @bookmarks.pop()
  }

  first_number
}

inline fn Series.name(self, number: Int, language: Language) -> Name {
  claim result.text.is_empty() or is_legal_name(result, language)

  language.legal_name(language.numbered(@stem, number))
}

// `legalize` may leave nothing of a numbered name, or only the stem.
fn Series.is_numbered(self, name: Name) -> Bool {
  not name.text.is_empty() and name.key != @stem_key
}

// Whether a number's name has lost its last digit, so that it's also the name of the number that's
// paired with it, as 10 is with 11. Those after it seldom have new names to give.
fn Series.is_cut_off(self, number: Int, key: Str, language: Language) -> Bool {
  @name(number ^ 1, language).key == key
}

// Returns the number after a run of taken ones. That's the first from `start` that isn't taken,
// unless a long run has gaps in it. It takes longer and longer steps and then bisects, since a run
// can be as long as the file, and every symbol in the file may have to get past it. Returns none if
// the run has no end.
fn end_of_run(start: Int, is_in_run: fn(Int) -> Bool) -> Int? {
  var taken = start - 1, step = 1
  while is_in_run(taken + step) {
    taken += step
    if taken - start + 1 >= single_steps { step *= 2 }
    if step > longest_step { return none }
  }

  while step > 1 {
    step /= 2
    if is_in_run(taken + step) { taken += step }
  }

  taken + 1
}
