import emitter { Emitter, Fragment }

// Renders a fragment that has no sections.
pub fn render(fragment: Fragment, indentation: Str = "    ") -> Text {
  Emitter().render(fragment, indentation)
}
