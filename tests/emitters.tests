import emitter { Emitter, declare }
import ./helpers { text_of }
import ./languages { plain }

test "a symbol isn't taken for one like it from another emitter" {
  var a = Emitter("a"), b = Emitter("b")
  x = a.symbol("x")
  y = b.symbol("x")
  expect text_of(a, "{declare(x)} = 1; use({y})") fails :out_of_scope("x")
  expect text_of(a, "{declare(x)} {declare(y)}") == "x x_2"
  expect a.render(declare(x), plain()).name_of(y) is none
}

test "a section isn't taken for one like it from another emitter" {
  var a = Emitter("a"), b = Emitter("b")
  own = a.section("body")
  foreign = b.section("body")
  a.fill(own, "from a")
  b.fill(foreign, "from b")
  expect text_of(a, "{foreign}") fails :unfilled_section("body")
  expect text_of(a, "{own}") == "from a" and text_of(b, "{foreign}") == "from b"
}
