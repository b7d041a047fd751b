// The line that begins at the last character of verbatim text.

import emitter { Emitter, Fragment, code, declare, indent, join, lines, text, verbatim }
import ./helpers { text_of }

test "a string that ends in a line break keeps its value" {
  var out = Emitter()
  statements = code("return '''{verbatim("one\ntwo\n")}'''\npass")
  section = out.section("body")
  body = each(statements, code("{section}"))
  file = each(code("def f():\n{indent(body)}"), code("def f():\n    {body}"))
  out.fill(section, statements)
  expect text_of(out, file) == "def f():\n    return '''one\ntwo\n'''\n    pass"
}

test "empty fragments after verbatim text don't bring indentation back" {
  var out = Emitter()
  nothing = out.section("nothing")
  out.fill(nothing, Fragment())
  parts = [verbatim("a\n"), text(""), code("{nothing}"), verbatim("b\r\n"), text(" c\nd")]
  expect text_of(out, indent(join(parts, Fragment()))) == "    a\nb\r\n c\n    d"
  expect text_of(Emitter(), indent("{verbatim("a\n")}{verbatim("")}b")) == "    a\nb"
}

test "a name after verbatim text isn't indented" {
  var out = Emitter()
  name = declare(out.symbol("b"))
  expect text_of(out, indent("{verbatim("a\n")}{name}")) == "    a\nb"
}

test "an indent that begins after verbatim text starts with its second line" {
  expect text_of(Emitter(), "{verbatim("a\n")}{indent("b\nc")}") == "a\nb\n    c"
}

test "a line break outside verbatim text brings indentation back" {
  expect text_of(Emitter(), indent(lines([verbatim("a\n"), text("b")]))) == "    a\n\n    b"
}

test "empty verbatim text doesn't stop a line from being indented" {
  expect text_of(Emitter(), indent("a\n{verbatim("")}b")) == "    a\n    b"
}

test "a literal's margin stays after verbatim text, and its later lines still get it" {
  start = verbatim("a\n")
  inner = code("  {text("b\nc")}")
  expect text_of(Emitter(), indent("{start}{inner}")) == "    a\n  b\n      c"
  expect text_of(Emitter(), indent("{start}{code("\t{inner}")}")) == "    a\n\t  b\n    \t  c"
}

test "a literal's margin stays after verbatim text, even if it holds nothing" {
  start = verbatim("a\n")
  spaces = code("  {Fragment()}")
  expect text_of(Emitter(), indent("{start}{spaces}b\nc")) == "    a\n  b\n    c"
  expect text_of(Emitter(), indent("{start}{spaces}\nc")) == "    a\n  \n    c"
}

test "spaces between two interpolations stay after verbatim text, and are still a margin" {
  expect text_of(Emitter(), indent("{verbatim("a\n")}  {"b\nc"}")) == "    a\n  b\n      c"
}

test "the first line of verbatim text is indented, unless the text holds the break before it" {
  expect text_of(Emitter(), indent("s = '''\n{verbatim("a\nb")}'''")) == "    s = '''\n    a\nb'''"
  expect text_of(Emitter(), indent("s = '''{verbatim("\na\nb")}'''")) == "    s = '''\na\nb'''"
}
