import emitter { Emitter, Fragment, Language, indent, join, lines, text, verbatim }
import ./helpers { text_of }
import ./languages { two_spaces }

test "fragments are joined in order" {
  expect text_of(Emitter(), join([text("a"), text("b"), text("c")], text(", "))) == "a, b, c"
  expect text_of(Emitter(), join([], text(", "))) == ""
  expect text_of(Emitter(), lines([text("a"), text("b")])) == "a\nb"
}

test "indents nest, and end with their fragment" {
  body = lines([text("b"), indent(text("c\nd")), text("e")])
  whole = lines([text("a"), indent(body), text("f")])
  expect text_of(Emitter(), whole, Language { indentation: "\t" }) == "a\n\tb\n\t\tc\n\t\td\n\te\nf"
}

test "an empty line isn't indented" {
  expect text_of(Emitter(), indent(text("a\n\nb\n")), two_spaces()) == "  a\n\n  b\n"
  expect text_of(Emitter(), indent(text("a\r\n\r\nb")), two_spaces()) == "  a\r\n\r\n  b"
}

test "an indent that begins partway through a line leaves that line alone" {
  expect text_of(Emitter(), join([text("f("), indent(text("a,\nb"))], Fragment.new()), two_spaces())
    == "f(a,\n  b"
}

test "verbatim text keeps its later lines as they are" {
  expect text_of(Emitter(), indent(lines([verbatim("'a\n b'"), text("c")])), two_spaces())
    == "  'a\n b'\n  c"
}

test "what follows verbatim text's final line break isn't indented" {
  expect text_of(Emitter(), indent(join([verbatim("'a\nb\n'\n"), text("c")], "")), two_spaces())
    == "  'a\nb\n'\nc"
}

test "adding to a fragment doesn't change its copies" {
  var list = text("a")
  before = indent(list)
  list.add(text("b"))
  expect text_of(Emitter(), list) == "ab"
  expect text_of(Emitter(), before, Language { indentation: " " }) == " a"
}

test "any text comes out as it went in" (first: Text, second: Text) {
  expect text_of(Emitter(), join([text(first), verbatim(second)], Fragment.new())) == first + second
}
