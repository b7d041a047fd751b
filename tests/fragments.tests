import emitter { Fragment, indent, join, lines, text, verbatim }
import tasks
import ./helpers { render }

test "fragments are joined in order" {
  expect render(join([text("a"), text("b"), text("c")], text(", "))) == "a, b, c"
  expect render(join([], text(", "))) == ""
  expect render(lines([text("a"), text("b")])) == "a\nb"
}

test "indents nest, and end with their fragment" {
  body = lines([text("b"), indent(text("c\nd")), text("e")])
  expect render(lines([text("a"), indent(body), text("f")]), "\t") == "a\n\tb\n\t\tc\n\t\td\n\te\nf"
}

test "an empty line isn't indented" {
  expect render(indent(text("a\n\nb\n")), "  ") == "  a\n\n  b\n"
  expect render(indent(text("a\r\n\r\nb")), "  ") == "  a\r\n\r\n  b"
}

test "an indent that begins partway through a line leaves that line alone" {
  expect render(join([text("f("), indent(text("a,\nb"))], Fragment.new()), "  ") == "f(a,\n  b"
}

test "verbatim text keeps its later lines as they are" {
  expect render(indent(lines([verbatim("'a\n b'"), text("c")])), "  ") == "  'a\n b'\n  c"
}

test "what follows verbatim text's final line break isn't indented" {
  expect render(indent(join([verbatim("'a\nb\n'\n"), text("c")], "")), "  ") == "  'a\nb\n'\nc"
}

test "adding to a fragment doesn't change its copies" {
  var list = text("a")
  before = indent(list)
  list.add(text("b"))
  expect render(list) == "ab" and render(before, " ") == " a"
}

test "any text comes out as it went in" (first: Text, second: Text) {
  expect render(join([text(first), verbatim(second)], Fragment.new())) == first + second
}

test "a fragment can be nested deeper than the stack allows" {
  var sum = text("1")
  for _ in 0..100_000 { sum = join([sum, text("1")], text("+")) }
  expect render(sum).size == 200_001
}

test "a long fragment can be added to in a task, as it would be in a server's request" {
  size = tasks.isolated(() => {
    var file = Fragment()
    for _ in 0..100_000 { file.add(text("x")) }
    render(file).size
  })

  expect size == 100_000
}
