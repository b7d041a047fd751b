// The terms of the rule that `Numbering.give_name` is proved to keep.

part of emitter

// Whether each name that a number from 2 to 1,000 gives the stem is unavailable in these spans.
spec fn has_no_free_name(
  stem: Str,
  spans: [Span],
  register: Register,
  avoided: Avoided,
  language: Language,
) -> Bool {
  every number in 2..=1000 {
    if numbered_key(stem, number, language) is some(key) {
      is_unavailable(key, spans, register, avoided)
    }
  }
}

// Returns none if the number leaves no name, or leaves the stem's own.
spec fn numbered_key(stem: Str, number: Int, language: Language) -> Text? {
  name = language.legalize(language.numbered(stem, number))
  if name.is_empty() or is_same_name(name, language.legalize(stem), language) { return none }
  language.name_key(name)
}

// Whether the key is reserved, a rival's, or asked for in one of the files that the spans are in.
spec fn is_unavailable(key: Str, spans: [Span], register: Register, avoided: Avoided) -> Bool {
  register.reserved.has(key)
    or (any scope: Int {
      covers(spans, scope) and is_held(register.holders, key, scope)
    })
    or any span in spans {
      avoided.file_of_scope.get(span.first) is some(file)
        and avoided.keys.get(file) is some(keys)
        and keys.has(key)
    }
}

spec fn Numbering.has_true_series(self, language: Language) -> Bool {
  every stem, series in @series { series.stem == stem and series.is_true(language) }
}

// Whether what the series has worked out about its stem is right.
spec fn Series.is_true(self, language: Language) -> Bool {
  @stem_key == language.name_key(language.legalize(@stem))
    and (@listed is not some(names) or lists_names(names, @stem, language))
}

spec fn lists_names(names: [Name], stem: Str, language: Language) -> Bool {
  (every name in names { is_legal_name(name, language) }) and every number in 2..=1000 {
    if numbered_key(stem, number, language) is some(key) {
      any name in names { name.key == key }
    }
  }
}
