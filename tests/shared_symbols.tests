import emitter { Emitter, FileProblem, Language, declare, global, imported, scope }
import ./helpers { file, texts_of }
import ./languages { cut, python }

test "a shared symbol has one name, and takes its turn in the first file that declares it" {
  var out = Emitter()
  color = out.symbol("color")
  vertex = file("vertex", "{declare(out.symbol("color"))} {declare(color)}")
  pixel = file("pixel", "{declare(color)} {declare(out.symbol("color_2"))}")
  expect texts_of(out, [vertex, pixel]) == ["color color_3", "color_3 color_2"]
  expect texts_of(out, [pixel, vertex]) == ["color color_2", "color_2 color"]
}

test "a shared symbol avoids the globals of the files that declare it, and no others" {
  var out = Emitter()
  len = out.symbol("len")
  a = file("a", declare(len))
  b = file("b", "{scope(declare(len))} {global("len")}")
  c = file("c", declare(out.symbol("len")))
  expect texts_of(out, [a, b, c]) == ["len_2", "len_2 len", "len"]
  expect texts_of(out, [a, file("d", global("len"))]) == ["len", "len"]
}

test "a shared symbol gives way to a fixed name in a later file, if they're in scope together" {
  var out = Emitter()
  x = declare(out.symbol("x"))
  fixed = scope(declare(out.fixed_symbol("x")))
  expect texts_of(out, [file("a", x), file("b", "{x} {fixed}")]) == ["x_2", "x_2 x"]
  expect texts_of(out, [file("a", x), file("b", "{scope(x)} {fixed}")]) == ["x", "x x"]
}

test "each step goes through all the files before the next begins" {
  var out = Emitter()
  illegal = declare(out.symbol("a-b"))
  files = [file("a", illegal), file("b", "{illegal} {declare(out.symbol("a_b"))}")]
  expect texts_of(out, files) == ["a_b_2", "a_b_2 a_b"]
}

test "a shared symbol's number avoids what any of its files asked for, even out of its sight" {
  var out = Emitter()
  x = declare(out.symbol("x"))
  a = file("a", "{declare(out.symbol("x"))} {x}")
  b = file("b", "{scope(x)} {scope(declare(out.symbol("x_2")))}")
  unrelated = file("c", declare(out.symbol("x_3")))
  expect texts_of(out, [a, b, unrelated]) == ["x x_3", "x_3 x_2", "x_3"]
}

test "a number that a shared symbol passes over stays free for the file's other symbols" {
  var out = Emitter()
  x = declare(out.symbol("x"))
  own = List.filled_by(3, _ => declare(out.symbol("x")))
  a = file("a", "{own[0]} {x} {own[1]} {own[2]}")
  b = file("b", "{x} {declare(out.symbol("x_2"))}")
  expect texts_of(out, [a, b]) == ["x x_3 x_2 x_4", "x_3 x_2"]
}

test "a section that declares a symbol gives it one name in each file that places it" {
  var out = Emitter()
  prelude = out.section("prelude")
  out.fill(prelude, declare(out.symbol("x")))
  files = [file("a", "{declare(out.symbol("x"))} {prelude}"), file("b", "{prelude}")]
  expect texts_of(out, files) == ["x x_2", "x_2"]
}

test "running out of names is the error of the first file that declares the symbol" {
  var out = Emitter()
  language = Language { ..python(), legalize: cut(_, 1) }
  x = declare(out.symbol("x"))
  taken = file("b", "{x}{global("x")}{global("_")}")
  expect texts_of(out, [file("none", ""), file("a", x), taken], language) fails FileProblem {
    module: "a",
    problem: :no_legal_name("x"),
  }

  y = imported("m", "y")
  crowded = file("b", "{y}{global("y")}{global("_")}")
  expect texts_of(out, [file("a", "{y}"), crowded], language) fails FileProblem {
    module: "b",
    problem: :no_legal_name("y"),
  }
}
