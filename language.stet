// What rendering needs to know about the target language.

part of emitter

pub data Language {
  // Words that no symbol may be named.
  reserved: List<Text> = [],
  // Makes any text a legal identifier. It has to return a legal one unchanged.
  legalize: fn(Str) -> Text = ascii_identifier,
  // Writes the imports, which are sorted by module and then by name. It isn't called if there are
  // none. If it writes names of its own, such as `require`, reserve them.
  format_imports: (fn([Import]) -> Text)? = none,
  // Two names are the same if this returns the same text for them. See `ignoring_case`.
  name_key: fn(Str) -> Text = as_written,
  // Spells a name's stand-in with a number from 2 up. The result is passed to `legalize`. It has to
  // accept any such number, since a search also tries ones that it doesn't use.
  numbered: fn(Str, Int) -> Text = with_suffix,
  // What each `indent` adds to a line.
  indentation: Text = "    ",
  // Is used in place of `format_imports`, and is also told the module that it's writing for, so it
  // can spell a relative path. That's empty for a file that's rendered by itself.
  format_imports_for: (fn(Str, [Import]) -> Text)? = none,
}

// Makes an identifier as C spells them. Each character that isn't an ASCII letter or digit becomes
// an underscore, and one is put first if the name would be empty or start with a digit.
pub fn ascii_identifier(spelling: Str) -> Text {
  var name = ""
  if spelling.is_empty() or spelling[0].is_digit() { name.push('_') }
  for c in spelling.chars {
    name.push_char(if c is 'a'..='z' | 'A'..='Z' | '0'..='9' { c } else { '_' })
  }

  name
}

// A `name_key` for a language in which `id` and `ID` are two names.
pub fn as_written(name: Str) -> Text { name }

// A `name_key` for a language in which `id` and `ID` are one name, such as SQL or Pascal. It
// only knows ASCII, so `é` and `É` stay two names.
pub fn ignoring_case(name: Str) -> Text { name.lower_ascii() }

// A `numbered` that gives `name_2`, `name_3` and so on.
pub fn with_suffix(name: Str, number: Int) -> Text { "{name}_{number}" }
