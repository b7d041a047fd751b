import emitter { Emitter, Fragment, code, indent }
import ./helpers { text_of }

test "a section takes the indentation of its place" {
  var out = Emitter()
  body = out.section("body")
  file = code("a\n{indent("  {body}")}\nd")
  out.fill(body, "b\nc")
  expect text_of(out, file) == "a\n      b\n      c\nd"
}

test "sections can hold sections, be filled in any order and be placed twice" {
  var out = Emitter()
  outer = out.section("part")
  inner = out.section("part")
  out.fill(inner, "x")
  out.fill(outer, "({inner}, {inner})")
  expect text_of(out, "{outer} {inner}") == "(x, x) x"
}

test "a section can be added to" {
  var out = Emitter()
  list = out.section("list")
  out.append(list, "a")
  out.append(list, "b")
  expect text_of(out, "[{list}]") == "[ab]"
}

test "an unfilled section is an error until it's filled, even with nothing" {
  var out = Emitter()
  outer = out.section("outer")
  inner = out.section("inner")
  out.fill(outer, "[{inner}]")
  expect text_of(out, "{outer}") fails :unfilled_section("inner")
  expect text_of(out, "other file") == "other file"
  out.fill(inner, Fragment())
  expect text_of(out, "{outer}") == "[]"
}

test "a second fill is refused, and the first is kept" {
  var out = Emitter()
  body = out.section("body")
  out.fill(body, "first")
  expect out.fill(body, "second") fails :already_filled("body")
  expect text_of(out, "{body}") == "first"
}

test "a section that contains itself is an error" {
  var out = Emitter()
  first = out.section("first")
  second = out.section("second")
  out.fill(first, "a{second}")
  out.fill(second, "b{first}")
  expect text_of(out, "{first}") fails :section_inside_itself("first")
}
