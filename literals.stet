// Lets a string literal stand for a fragment, as in `scope("({declare(x)}) => {x} + {offset}")`.
//
// There are two kinds of margin, and every line of an interpolation gets those that it's in. The
// spaces and tabs that start a line of the literal are a margin for the rest of that line. A gap,
// which is spaces or tabs that are all that's between two interpolations, is a margin for the
// second. The writer treats either as plain text if it comes in the middle of a line of the output.

part of emitter

// What can be interpolated in a fragment's literal.
pub trait ToFragment { to_fragment(self) -> Fragment }

pub Fragment is ToFragment {
  fn to_fragment(self) -> Fragment { self }
}

pub Str is ToFragment {
  fn to_fragment(self) -> Fragment { text(self) }
}

pub Text is ToFragment {
  fn to_fragment(self) -> Fragment { text(self) }
}

pub Int is ToFragment {
  fn to_fragment(self) -> Fragment { text("{self}") }
}

// Makes a literal a fragment where nothing else says that it is one, as in `x = code("f({y})")`.
pub fn code(take fragment: Fragment) -> Fragment { fragment }

pub Fragment is FromLiteral<any record of ToFragment> {
  fn plan(texts: [Str], _known: [Nothing?]) -> Template fails Refused { Template.parse(texts) }

  fn fill(template: Template, ..holes: Holes) -> Fragment {
    var pieces = copy template.runs[0]
    for hole<Value> in Holes {
      pieces.push(:nested(holes[hole].to_fragment()))
      pieces.extend(template.runs[hole.index + 1])
    }

    Fragment.of(pieces)
  }
}

// The pieces that come before, between and after a literal's interpolations. Only the compiler
// needs this type.
pub type Template { runs: List<List<Piece>> }

const space_or_tab = ascii_set(" \t")

// `texts` are those before, between and after the literal's interpolations.
fn Template.parse(texts: [Str]) -> Template {
  var template = Template { runs: [[]] }
  for number, line in split_into_lines(texts) {
    if number > 0 { template.add_text("\n") }
    template.add_line(line)
  }

  template
}

// Returns the texts of each line of a literal. There's an interpolation between each and the next.
fn split_into_lines(texts: [Str]) -> List<List<Str>> {
  var found: List<List<Str>> = [[]]
  for whole in texts {
    for index, part in whole.split('\n').list() {
      if index > 0 { found.push([]) }
      found[found.size - 1].push(part)
    }
  }

  found
}

fn Template.add_line(edit self, texts: [Str]) {
  // A line with no interpolation has no use for a margin.
  if texts.size == 1 { return @add_text(texts[0]) }

  margin = texts[0][..texts[0].skip(0, space_or_tab)]
  if not margin.is_empty() { @add(:begin_margin(margin)) }
  @add_text(texts[0][margin.size..])
  @add_interpolation()

  for between in texts[1..texts.size - 1] {
    if is_gap(between) {
      @add(:begin_margin(between))
      @add_interpolation()
      @add(:end_margin)
    } else {
      @add_text(between)
      @add_interpolation()
    }
  }

  @add_text(texts[texts.size - 1])
  if not margin.is_empty() { @add(:end_margin) }
}

fn is_gap(between: Str) -> Bool {
  not between.is_empty() and between.skip(0, space_or_tab) == between.size
}

fn Template.add(edit self, take piece: Piece) { @runs[@runs.size - 1].push(piece) }

fn Template.add_interpolation(edit self) { @runs.push([]) }

// Text that follows text joins it, since each piece costs time at every render.
fn Template.add_text(edit self, content: Str) {
  if content.is_empty() { return }
  edit run = @runs[@runs.size - 1]
  if edit run.last() is some(:text(earlier)) {
    earlier.add(content)
  } else {
    run.push(:text(content))
  }
}
