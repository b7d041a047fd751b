// The target languages that the tests share, and the parts to make others from. This isn't a .tests
// file, since the scripts in test/ use it too.

import emitter { Import, Language, ascii_identifier }

// Its imports don't end in a line break.
pub fn plain() -> Language {
  Language { reserved: ["if", "class"], format_imports: plain_imports }
}

fn plain_imports(list: [Import]) -> Text {
  list.map(each => "use {each.module}.{each.name else "*"} as {each.alias}").join("\n")
}

pub fn two_spaces() -> Language { Language { indentation: "  " } }

// The language of README.md's examples.
pub fn python() -> Language {
  Language { reserved: ["class", "def", "return"], format_imports: python_imports }
}

pub fn python_imports(list: [Import]) -> Text {
  list
    .map(each => match each.name {
      some(name) => "from {each.module} import {name} as {each.alias}\n"
      none => "import {each.module} as {each.alias}\n"
    })
    .join("")
}

// A `legalize` for names of at most `size` letters, as in `Language { legalize: cut(_, 3) }`.
pub fn cut(spelling: Str, size: Int) -> Text { ascii_identifier(spelling).first_bytes(size) }

// A `numbered` that gives `name_002`, `name_003` and so on.
pub fn with_three_digits(name: Str, number: Int) -> Text { "{name}_{number.zero_pad(3)}" }

// A `numbered` that gives every name the same stand-ins.
pub fn as_temporary(_name: Str, number: Int) -> Text { "tmp{number}" }
