import emitter { Emitter, File, Fragment, Import, Language }

pub fn plain() -> Language { Language { reserved: ["if", "class"], format_imports } }

fn format_imports(list: [Import]) -> Text {
  list.map(each => "use {each.module}.{each.name else "*"} as {each.alias}").join("\n")
}

pub fn text_of(out: Emitter, fragment: Fragment) -> Text { out.render(fragment, plain()).text }

// Renders a fragment that has no sections.
pub fn render(fragment: Fragment, indentation: Str = "    ") -> Text {
  Emitter().render(fragment, Language { indentation }).text
}

// The language of README.md's examples.
pub fn python() -> Language {
  Language { reserved: ["class", "def", "return"], format_imports: python_imports }
}

fn python_imports(list: [Import]) -> Text {
  list
    .map(each => match each.name {
      some(name) => "from {each.module} import {name} as {each.alias}\n"
      none => "import {each.module} as {each.alias}\n"
    })
    .join("")
}

pub fn file(module: Str, fragment: Fragment) -> File { File { module, fragment } }

pub fn texts_of(out: Emitter, files: [File], language: Language = python()) -> List<Text> {
  out.render_all(files, language).map(output => output.text)
}
