// The target languages of the random programs. Each has the `Language` that the package is given,
// and beside it the model's own account of that language.

import emitter { Import, Language, ignoring_case }
import ./languages { cut }

pub type Dialect =
  | plain
  | caseless
  | short    // A name has at most three letters.
  | compact  // Hyphens are dropped, which may leave nothing, and a number has no underscore.

pub fn Dialect.language(self) -> Language {
  base = Language { reserved: ["if", "x_4"], format_imports }
  match self {
    :plain => base
    :caseless => Language { ..base, reserved: ["IF", "X_4"], name_key: ignoring_case }
    :short => Language { ..base, legalize: cut(_, 3) }
    :compact => Language { ..base, legalize: without_hyphens, numbered: with_digits }
  }
}

fn format_imports(list: [Import]) -> Text {
  list.map(each => "{each.module}.{each.name else "*"}={each.alias};").join("")
}

fn without_hyphens(spelling: Str) -> Text { spelling.replace("-", "") }

fn with_digits(name: Str, number: Int) -> Text { "{name}{number}" }

pub fn Dialect.is_same(self, a: Str, b: Str) -> Bool {
  if self is :caseless { a.equals_no_case_ascii(b) } else { a == b }
}

pub fn Dialect.is_legal(self, name: Str) -> Bool {
  not name.is_empty() and not name.has('-') and (self is not :short or name.size <= 3)
}

pub fn Dialect.is_reserved(self, name: Str) -> Bool {
  @is_same(name, "if") or @is_same(name, "x_4")
}

// This only has to be right for the spellings that the programs use.
pub fn Dialect.legal_form(self, spelling: Str) -> Text {
  if self is :compact { return spelling.bytes.filter(b => b != '-').utf8_lossy() }
  name: Text = if spelling.is_empty() { "_" } else { spelling.replace("-", "_") }
  if self is :short { name.first_bytes(3) } else { name }
}
