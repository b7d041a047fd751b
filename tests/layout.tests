// Checks the indentation of every line of random layouts. The model first splits the text into
// lines, and then has each indent and margin shift the lines that start inside it. Some margins are
// tabs, so that their order shows.

import emitter { Emitter, Fragment, code, declare, indent, or_else, scope, text, verbatim }
import random
import ./helpers { text_of }

type Part =
  | plain_text(Text)
  | verbatim_text(Text)
  | name
  | indented(List<Part>)
  | in_margin(Margin, List<Part>)
  | in_section(List<Part>)
  | with_fallback(body: List<Part>, fallback: List<Part>)
  | literal(Literal, List<Part>, List<Part>)

table Margin | text: Str {
  space      | " "
  tab        | "\t"
}

// Literals with two interpolations. Any of them may come at the start of a line or in the middle.
type Literal = spaced | spaced_twice | spaced_in_margin | two_lines | text_first | text_last

fn Literal.fragment(self, a: Fragment, b: Fragment) -> Fragment {
  match self {
    :spaced => "{a} {b}"
    :spaced_twice => "{a} {b}\t{a} "
    :spaced_in_margin => "\t{a} {b}a"
    :two_lines => " {a} {b}\n{a} {b}\n {a}"
    :text_first => "{a}a {b}"
    :text_last => "{a} a{b}"
  }
}

// What the literal means, by the rules in README.md.
fn Literal.parts(self, a: List<Part>, b: List<Part>) -> List<Part> {
  spaced = a + [Part.in_margin(:space, b)]
  match self {
    :spaced => spaced
    :spaced_twice => spaced + [Part.in_margin(:tab, a), :plain_text(" ")]
    :spaced_in_margin => [:in_margin(:tab, spaced + [Part.plain_text("a")])]
    :two_lines => {
      line_break = Part.plain_text("\n")
      [Part.in_margin(:space, spaced), line_break] + spaced + [line_break, :in_margin(:space, a)]
    }
    :text_first => a + [Part.plain_text("a ")] + b
    :text_last => a + [Part.plain_text(" a")] + b
  }
}

const snippets: List<Text> = [
  "", "a", " a", "\n", "a\n", "\na", "a\n\n b", "a\r\n", "\r\n", "a\r", " \t",
]

fn random_parts(edit rng: random.Rng, depth: Int) -> List<Part> {
  var parts = List<Part>()
  for _ in 0..rng.below(5) {
    parts.push(match rng.below(if depth < 4 { 16 } else { 7 }) {
      0..=2 => :plain_text(snippets[rng.below(snippets.size)])
      3..=5 => :verbatim_text(snippets[rng.below(snippets.size)])
      6 => :name
      7..=8 => :indented(random_parts(edit rng, depth + 1))
      9 => :in_margin(:space, random_parts(edit rng, depth + 1))
      10 => :in_margin(:tab, random_parts(edit rng, depth + 1))
      11..=12 =>
        :with_fallback(random_parts(edit rng, depth + 1), random_parts(edit rng, depth + 1))
      13..=14 => :literal(
        Literal.all[rng.below(Literal.all.size)],
        random_parts(edit rng, depth + 2),
        random_parts(edit rng, depth + 2),
      )
      else => :in_section(random_parts(edit rng, depth + 1))
    })
  }

  parts
}

fn fragment_of(parts: [Part], edit out: Emitter) -> Fragment {
  var whole = Fragment()
  for part in parts {
    whole.add(match part {
      :plain_text(content) => text(content)
      :verbatim_text(content) => verbatim(content)
      :name => scope(declare(out.symbol("x")))
      :indented(inner) => indent(fragment_of(inner, edit out))
      :in_margin(:space, inner) => code(" {fragment_of(inner, edit out)}")
      :in_margin(:tab, inner) => code("\t{fragment_of(inner, edit out)}")
      :in_section(inner) => {
        section = out.section("part")
        content = fragment_of(inner, edit out)
        out.fill(section, content)
        code("{section}")
      }
      :with_fallback(body, fallback) =>
        or_else(fragment_of(body, edit out), fragment_of(fallback, edit out))
      :literal(literal, a, b) =>
        literal.fragment(fragment_of(a, edit out), fragment_of(b, edit out))
    })
  }

  whole
}

data Line {
  follows_verbatim: Bool,  // Whether the line break before it is in verbatim text.
  indentation: Text = "",  // Its margins and indents, in the order that they began.
  content: Text = "",
}

fn Line.text(self) -> Text {
  is_empty = @content.is_empty() or @content[0] is '\n' | '\r'
  if is_empty and not @follows_verbatim { @content } else { @indentation + @content }
}

fn lay_out(parts: [Part], edit page: List<Line>) {
  for part in parts {
    current = page.size - 1
    has_started = not page[current].content.is_empty()
    match part {
      :plain_text(content) => add_content(edit page, content, is_verbatim: false)
      :verbatim_text(content) => add_content(edit page, content, is_verbatim: true)
      :name => add_content(edit page, "x", is_verbatim: false)
      :indented(inner) => {
        earlier = page[current].indentation.size
        lay_out(inner, edit page)
        if not has_started { page[current].shift("    ", after: earlier) }
        for edit line in page[current + 1..] { line.shift("    ") }
      }
      :in_margin(margin, inner) if has_started =>
        lay_out([Part.plain_text(margin.text)] + inner, edit page)
      :in_margin(margin, inner) => {
        page[current].indentation.add(margin.text)
        lay_out(inner, edit page)
        for edit line in page[current + 1..] { line.shift(margin.text) }
      }
      :in_section(inner) => lay_out(inner, edit page)
      :with_fallback(body, fallback) => {
        if comes_out_blank(body) { lay_out(fallback, edit page) }
        lay_out(body, edit page)
      }
      :literal(literal, a, b) => lay_out(literal.parts(a, b), edit page)
    }
  }
}

fn comes_out_blank(parts: [Part]) -> Bool {
  var page: List<Line> = [Line { follows_verbatim: false }]
  lay_out(parts, edit page)
  page.all(line => line.content.is_blank())
}

fn add_content(edit page: List<Line>, content: Str, is_verbatim: Bool) {
  for c in content.chars {
    page[page.size - 1].content.push_char(c)
    if c == '\n' { page.push(Line { follows_verbatim: is_verbatim }) }
  }
}

// Indents the line if it has started. The first `after` characters of its indentation began
// earlier.
fn Line.shift(edit self, spaces: Str, after: Int = 0) {
  if not @content.is_empty() and not @follows_verbatim { @indentation.insert(after, spaces) }
}

fn check_layout(seed: u64) {
  var rng = random.new(seed), out = Emitter(), page: List<Line> = [Line { follows_verbatim: false }]
  parts = random_parts(edit rng, 0)
  file = fragment_of(parts, edit out)
  lay_out(parts, edit page)
  expect text_of(out, file) == page.map(line => line.text()).join("")
}

test "each line of any layout has the right indentation" (seed: u64) { check_layout(seed) }

test "each line of the first five thousand layouts has the right indentation" {
  set_time_limit(120s)
  for seed in 0..5000 { check_layout(u64(seed)) }
}
