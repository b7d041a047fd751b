import emitter { Emitter, Language, declare, declare_outside, ignoring_case, member, scope }
import ./helpers { text_of }
import ./languages { plain }

test "a symbol is seen throughout its scope, and in the scopes inside" {
  var out = Emitter()
  f = out.fixed_symbol("f")
  expect text_of(out, "{f} {scope("{f}")} {declare(f)}") == "f f f"
}

test "a reference from outside a symbol's scope is an error" {
  var out = Emitter()
  x = out.fixed_symbol("x")
  inner = scope(declare(x))
  expect text_of(out, "{x}") fails :out_of_scope("x")
  expect text_of(out, "{inner} {x}") fails :out_of_scope("x")
  expect text_of(out, "{inner} {scope("{x}")}") fails :out_of_scope("x")
  expect text_of(out, "{scope("{x}")} {inner}") fails :out_of_scope("x")
}

test "a section is in the scope where it's placed" {
  var out = Emitter()
  x = out.fixed_symbol("x")
  body = out.section("body")
  out.fill(body, "{x}")
  expect text_of(out, scope("{declare(x)} {body}")) == "x x"
  expect text_of(out, "{scope(declare(x))} {body}") fails :out_of_scope("x")
}

test "a function's name can be declared outside its scope" {
  var out = Emitter()
  f = out.fixed_symbol("f")
  expect text_of(out, "{scope(declare_outside(f))} {f}") == "f f"
  expect text_of(out, "{scope(scope(declare_outside(f)))} {f}") fails :out_of_scope("f")
  expect text_of(out, declare_outside(f)) fails :no_outer_scope("f")
}

test "a member can be named anywhere, but has to be declared" {
  var out = Emitter()
  size = out.fixed_symbol("size")
  expect text_of(out, "{scope(declare(size))} a.{member(size)}") == "size a.size"
  expect text_of(out, "a.{member(size)}") fails :out_of_scope("size")
}

test "a symbol can be declared again only where it's out of scope" {
  var out = Emitter()
  x = declare(out.fixed_symbol("x"))
  expect text_of(out, "{scope(x)} {scope(x)}") == "x x"
  expect text_of(out, "{x} {x}") fails :declared_twice("x")
  expect text_of(out, "{scope(x)} {x}") fails :declared_twice("x")
}

test "two fixed names clash in one scope" {
  var out = Emitter()
  both = [declare(out.fixed_symbol("main")), declare(out.fixed_symbol("main"))]
  expect text_of(out, "{both[0]} {both[1]}") fails :clashing_names("main")
  expect text_of(out, "{scope(both[0])} {scope(both[1])}") == "main main"
}

test "a fixed name may hide another, but not capture a reference to it" {
  var out = Emitter()
  outer = out.fixed_symbol("self")
  inner = out.fixed_symbol("self")
  hiding = scope("{declare(inner)} {inner}")
  expect text_of(out, "{declare(outer)} {hiding} {scope("{outer}")}") == "self self self self"

  capturing = scope("{declare(inner)} {scope("{outer}")}")
  expect text_of(out, "{declare(outer)} {capturing}") fails :captured("self")
}

test "a fixed name has to be legal and unreserved" {
  var out = Emitter()
  bad = each("", "a-b", "1st", "é")
  illegal = out.fixed_symbol(bad)
  keyword = out.fixed_symbol("if")
  expect text_of(out, declare(illegal)) fails :illegal_name(_)
  expect text_of(out, declare(keyword)) fails :reserved_name("if")
}

test "a language can ignore case" {
  var out = Emitter()
  language = Language { ..plain(), name_key: ignoring_case }
  lower = declare(out.fixed_symbol("id"))
  upper = declare(out.fixed_symbol("ID"))
  keyword = declare(out.fixed_symbol("IF"))
  expect text_of(out, "{lower} {upper} {keyword}") == "id ID IF"
  expect out.render("{lower} {upper}", language) fails :clashing_names("ID")
  expect out.render(keyword, language) fails :reserved_name("IF")
}
