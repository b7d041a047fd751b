import emitter { Emitter, Fragment, Import, Language }

pub fn plain() -> Language { Language { reserved: ["if", "class"], format_imports } }

fn format_imports(list: [Import]) -> Text {
  list.map(each => "use {each.module}.{each.name else "*"} as {each.alias}").join("\n")
}

pub fn text_of(out: Emitter, fragment: Fragment) -> Text { out.render(fragment, plain()).text }

// Renders a fragment that has no sections.
pub fn render(fragment: Fragment, indentation: Str = "    ") -> Text {
  Emitter().render(fragment, Language { indentation }).text
}
