import emitter { Fragment, ToFragment, code, indent, lines, verbatim }
import ./helpers { render }

test "a literal takes fragments, text and integers" {
  borrowed = "b"
  owned: Text = "c"
  count = 4
  expect render("{code("a")} {borrowed} {owned} {count} \{}") == "a b c 4 \{}"
}

test "each line of an interpolation gets the margin of the line that it's on" {
  body = lines(["if x:", indent("y()"), "", "z()"])
  function = code("""
    def f():
      {body}
    f()
    """)

  expect render(function, "  ") == "def f():\n  if x:\n    y()\n\n  z()\nf()"
  expect render("\t{function}", "  ").starts_with("\tdef f():\n\t  if x:\n\t    y()\n\n")
}

test "a margin covers its whole line, and no other" {
  two = code("a\nb")
  expect render("  f({two}, {two})\n{two}") == "  f(a\n  b, a\n  b)\na\nb"
  expect render("  x\n {two}\n   {two}") == "  x\n a\n b\n   a\n   b"
}

test "verbatim text gets no margin" {
  expect render("  x = {verbatim("'a\nb'")}") == "  x = 'a\nb'"
}

test "an empty interpolation leaves no spaces on an empty line" {
  expect render("a\n  {Fragment()}\nb") == "a\n\nb"
}

test "a margin is kept for text that follows an empty interpolation" {
  start = code("if x:\n\t{code("  {Fragment()}")}")
  expect render("{start}y\nz") == "if x:\n\t  y\nz"
}

test "spaces that start a literal are plain text in the middle of a line" {
  tail = code(" + {code("b\nc")}")
  expect render("a{tail}") == "a + b\nc"
}

type FieldType = number | list_of(FieldType)

FieldType is ToFragment {
  fn to_fragment(self) -> Fragment {
    match self {
      :number => "number"
      :list_of(item) => "Array<{item}>"
    }
  }
}

test "a caller's own type can be interpolated" {
  expect render("x: {FieldType.list_of(:list_of(:number))}") == "x: Array<Array<number>>"
}
