import emitter { Emitter, Fragment, Language, ToFragment, code, indent, lines, verbatim }
import ./helpers { text_of }
import ./languages { two_spaces }

test "a literal takes fragments, text and integers" {
  borrowed = "b"
  owned: Text = "c"
  count = 4
  expect text_of(Emitter(), "{code("a")} {borrowed} {owned} {count} \{}") == "a b c 4 \{}"
}

test "each line of an interpolation gets the margin of the line that it's on" {
  body = lines(["if x:", indent("y()"), "", "z()"])
  function = code("""
    def f():
      {body}
    f()
    """)

  expect text_of(Emitter(), function, two_spaces()) == "def f():\n  if x:\n    y()\n\n  z()\nf()"
  expect text_of(Emitter(), "\t{function}", two_spaces())
    .starts_with("\tdef f():\n\t  if x:\n\t    y()\n\n")
}

test "a margin covers its whole line, and no other" {
  two = code("a\nb")
  expect text_of(Emitter(), "  f({two}, {two})\n{two}") == "  f(a\n  b, a\n  b)\na\nb"
  expect text_of(Emitter(), "  x\n {two}\n   {two}") == "  x\n a\n b\n   a\n   b"
}

test "verbatim text gets no margin" {
  expect text_of(Emitter(), "  x = {verbatim("'a\nb'")}") == "  x = 'a\nb'"
}

test "an empty interpolation leaves no spaces on an empty line" {
  expect text_of(Emitter(), "a\n  {Fragment()}\nb") == "a\n\nb"
}

test "a margin is kept for text that follows an empty interpolation" {
  start = code("if x:\n\t{code("  {Fragment()}")}")
  expect text_of(Emitter(), "{start}y\nz") == "if x:\n\t  y\nz"
}

test "a margin that holds nothing comes before a later margin" {
  expect text_of(Emitter(), "{code("all:\n\t{Fragment()}")}{code(" {"echo hi"}\n")}")
    == "all:\n\t echo hi\n"

  tab = code("\t{Fragment()}")
  two_lines = code("{tab}{code("  {"x\ny"}")}")
  expect text_of(Emitter(), two_lines) == "\t  x\n  y"
  expect text_of(Emitter(), indent(two_lines)) == "    \t  x\n      y"
  expect text_of(Emitter(), "{tab}{code("  {Fragment()}")}x") == "\t  x"
}

test "a margin that holds nothing comes before a later indent" {
  expect text_of(Emitter(), "{code("\t{Fragment()}")}{indent("x")}") == "\t    x"
}

test "a line's margins and indents come out in the order that they began" {
  nothing = Fragment()
  whole = code("{code("\t{nothing}")}{indent("{nothing}  {"x\ny"}")}")
  expect text_of(Emitter(), whole, Language { indentation: ">" }) == "\t>  x\n>  y"
}

test "spaces that start a literal are plain text in the middle of a line" {
  tail = code(" + {code("b\nc")}")
  expect text_of(Emitter(), "a{tail}") == "a + b\nc"
}

test "spaces between two interpolations are a margin if they start a line" {
  (remark, expected) = each(
    ("", "if x:\n    a()\n    b()"),
    ("    # c\n", "if x:\n    # c\n    a()\n    b()"),
    ("y;", "if x:\ny;    a()\nb()"),
  )

  var out = Emitter()
  section = out.section("comment")
  comment = each(code("{remark}"), code("{section}"))
  file = code("if x:\n{comment}    {"a()\nb()"}")
  out.fill(section, "{remark}")
  expect text_of(out, file) == expected
}

test "a margin between two interpolations covers only the second" {
  (nothing, first, second) = (Fragment(), code("p\n"), code("q\nr\n"))
  expect text_of(Emitter(), "  {first}\t{second}end") == "  p\n  \tq\n  \tr\n  end"
  expect text_of(Emitter(), "{nothing}  {first}  {second}") == "  p\n  q\n  r\n"
}

test "a margin between two interpolations leaves no spaces on an empty line" {
  nothing = Fragment()
  expect text_of(Emitter(), "[\n{nothing}    {nothing}\n]") == "[\n\n]"
}

test "spaces between two interpolations are plain text if there's other text with them" {
  expect text_of(Emitter(), "{Fragment()}  f({"a\nb"})") == "  f(a\nb)"
}

type FieldType = number | list_of(FieldType)

FieldType is ToFragment {
  fn to_fragment(self) -> Fragment {
    match self {
      :number => "number"
      :list_of(item) => "Array<{item}>"
    }
  }
}

test "a caller's own type can be interpolated" {
  expect text_of(Emitter(), "x: {FieldType.list_of(:list_of(:number))}")
    == "x: Array<Array<number>>"
}
