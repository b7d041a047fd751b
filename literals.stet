// Lets a string literal stand for a fragment, as in `scope("({declare(x)}) => {x} + {offset}")`.
//
// If a line of the literal starts with spaces or tabs, which are its margin, every line of what's
// interpolated there gets that margin too. Spaces or tabs that are all that's between two
// interpolations are a margin for the second.

part of emitter

// What can be interpolated in a fragment's literal.
pub trait ToFragment { to_fragment(self) -> Fragment }

pub Fragment is ToFragment {
  fn to_fragment(self) -> Fragment { self }
}

pub Str is ToFragment {
  fn to_fragment(self) -> Fragment { text(self) }
}

pub Text is ToFragment {
  fn to_fragment(self) -> Fragment { text(self) }
}

pub Int is ToFragment {
  fn to_fragment(self) -> Fragment { text("{self}") }
}

// Makes a literal a fragment where nothing else says that it is one, as in `x = code("f({y})")`.
pub fn code(take fragment: Fragment) -> Fragment { fragment }

pub Fragment is FromLiteral<any record of ToFragment> {
  fn plan(texts: [Str], _known: [Nothing?]) -> Template fails Refused { Template.parse(texts) }

  fn fill(template: Template, ..holes: Holes) -> Fragment {
    var pieces = copy template.runs[0]
    for hole<Value> in Holes {
      pieces.push(:nested(holes[hole].to_fragment()))
      pieces.extend(template.runs[hole.index + 1])
    }

    Fragment.of(pieces)
  }
}

// The pieces that come before, between and after a literal's interpolations. Only the compiler
// needs this type.
pub type Template { runs: List<List<Piece>> }

const space_or_tab = ascii_set(" \t")

fn Template.parse(texts: [Str]) -> Template {
  var runs = List<List<Piece>>(), is_in_margin = false, is_in_gap = false
  for index, whole in texts {
    var run = List<Piece>(), rest: Str = whole
    is_last = index == texts.size - 1
    has_line_break = whole.has('\n')

    if is_in_gap { run.push(:end_margin) }
    is_in_gap = index > 0
      and not is_last
      and not whole.is_empty()
      and whole.skip(0, space_or_tab) == whole.size
    if is_in_gap {
      run.push(:begin_margin(whole))
      rest = ""
    }

    if is_in_margin and (has_line_break or is_last) {
      line_end = rest.find_or_end('\n')
      push_text(edit run, rest[..line_end])
      run.push(:end_margin)
      rest = rest[line_end..]
      is_in_margin = false
    }

    if not is_last and (has_line_break or index == 0) {
      line_start = if rest.find_last('\n') is some(at) { at + 1 } else { 0 }
      margin_end = rest.skip(line_start, space_or_tab)
      if margin_end > line_start {
        push_text(edit run, rest[..line_start])
        run.push(:begin_margin(rest[line_start..margin_end]))
        rest = rest[margin_end..]
        is_in_margin = true
      }
    }

    push_text(edit run, rest)
    runs.push(run)
  }

  Template { runs }
}

fn push_text(edit pieces: List<Piece>, content: Str) {
  if not content.is_empty() { pieces.push(:text(content)) }
}
