import emitter { Emitter, File, Fragment, Language }
import ./languages { plain, python }

pub fn text_of(out: Emitter, fragment: Fragment) -> Text { out.render(fragment, plain()).text }

// Renders a fragment that has no sections.
pub fn render(fragment: Fragment, indentation: Str = "    ") -> Text {
  Emitter().render(fragment, Language { indentation }).text
}

pub fn file(module: Str, fragment: Fragment) -> File { File { module, fragment } }

pub fn texts_of(out: Emitter, files: [File], language: Language = python()) -> List<Text> {
  out.render_all(files, language).map(output => output.text)
}
