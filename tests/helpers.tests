import emitter { Emitter, File, Fragment, Language }
import ./languages { plain, python }

pub fn text_of(out: Emitter, fragment: Fragment, language: Language = plain()) -> Text {
  out.render(fragment, language).text
}

pub fn file(module: Str, fragment: Fragment) -> File { File { module, fragment } }

pub fn texts_of(out: Emitter, files: [File], language: Language = python()) -> List<Text> {
  out.render_all(files, language).map(output => output.text)
}
