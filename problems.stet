// What can go wrong.

part of emitter

// Each case holds the label of the section that it's about.
pub type Problem = unfilled_section(Text) | already_filled(Text) | section_inside_itself(Text)

Problem is Shown {
  fn text(self) -> Text {
    match self {
      :unfilled_section(label) => "section `{label}` was never filled"
      :already_filled(label) => "section `{label}` is already filled"
      :section_inside_itself(label) => "section `{label}` contains itself"
    }
  }
}
