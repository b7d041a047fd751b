import emitter { Emitter, Fragment, code, indent }

test "a section takes the indentation of its place" {
  var out = Emitter()
  body = out.section("body")
  file = code("a\n{indent("  {body}")}\nd")
  out.fill(body, "b\nc")
  expect out.render(file, "\t") == "a\n\t  b\n\t  c\nd"
}

test "sections can hold sections, be filled in any order and be placed twice" {
  var out = Emitter()
  outer = out.section("part")
  inner = out.section("part")
  out.fill(inner, "x")
  out.fill(outer, "({inner}, {inner})")
  expect out.render("{outer} {inner}") == "(x, x) x"
}

test "a section can be added to" {
  var out = Emitter()
  list = out.section("list")
  out.append(list, "a")
  out.append(list, "b")
  expect out.render("[{list}]") == "[ab]"
}

test "an unfilled section is an error until it's filled, even with nothing" {
  var out = Emitter()
  outer = out.section("outer")
  inner = out.section("inner")
  out.fill(outer, "[{inner}]")
  expect out.render("{outer}") fails :unfilled_section("inner")
  expect out.render("other file") == "other file"
  out.fill(inner, Fragment())
  expect out.render("{outer}") == "[]"
}

test "a second fill is refused, and the first is kept" {
  var out = Emitter()
  body = out.section("body")
  out.fill(body, "first")
  expect out.fill(body, "second") fails :already_filled("body")
  expect out.render("{body}") == "first"
}

test "a section that contains itself is an error" {
  var out = Emitter()
  first = out.section("first")
  second = out.section("second")
  out.fill(first, "a{second}")
  out.fill(second, "b{first}")
  expect out.render("{first}") fails :section_inside_itself("first")
}
