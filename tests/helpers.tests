import emitter { Emitter, Fragment, Language }

pub fn plain() -> Language { Language { reserved: ["if", "class"] } }

pub fn text_of(out: Emitter, fragment: Fragment) -> Text { out.render(fragment, plain()).text }

// Renders a fragment that has no sections.
pub fn render(fragment: Fragment, indentation: Str = "    ") -> Text {
  Emitter().render(fragment, Language { indentation }).text
}
