// What can go wrong.

part of emitter

// A case's text is the label of the section, the spelling of the symbol or the module it's about.
pub type Problem =
  | unfilled_section(Text)
  | already_filled(Text)
  | section_inside_itself(Text)
  | out_of_scope(Text)
  | declared_twice(Text)
  | no_outer_scope(Text)
  | clashing_names(Text)
  | captured(Text)
  | illegal_name(Text)
  | reserved_name(Text)
  | no_legal_name(Text)
  | declared_import(Text)
  | no_import_format(Text)
  | imports_placed_twice
  | duplicate_module(Text)
  | ambiguous_import(Text)
  | circular_fallback

// What's wrong with one of the files that are rendered together.
pub data FileProblem { module: Text, problem: Problem }

Problem is Shown {
  fn text(self) -> Text {
    match self {
      :unfilled_section(label) => "section `{label}` was never filled"
      :already_filled(label) => "section `{label}` is already filled"
      :section_inside_itself(label) => "section `{label}` contains itself"
      :out_of_scope(name) => "`{name}` is used outside any scope that declares it"
      :declared_twice(name) => "`{name}` is declared again where it's already in scope"
      :no_outer_scope(name) => "`{name}` can't be declared outside the outermost scope"
      :clashing_names(name) => "two things in one scope both have to be named `{name}`"
      :captured(name) => "a reference to `{name}` would reach something else with that fixed name"
      :illegal_name(name) => "the fixed name `{name}` isn't a legal identifier"
      :reserved_name(name) => "the fixed name `{name}` is a reserved word"
      :no_legal_name(name) =>
        "the language's `numbered` and `legalize` give no more names for `{name}`"
      :declared_import(name) => "`{name}` is imported, so it can't be declared"
      :no_import_format(module) => "`{module}` is used, but the language has no `format_imports`"
      :imports_placed_twice => "the file has more than one place for its imports"
      :duplicate_module(module) => "two files both have the module name `{module}`"
      :ambiguous_import(name) => "`{name}` can't be imported, since more than one file exports it"
      :circular_fallback => "the imports get a fallback for being blank, and then aren't blank"
    }
  }
}

FileProblem is Shown {
  fn text(self) -> Text { "in module `{@module}`: {@problem}" }
}
