import emitter { Emitter, Language, declare, global, ignoring_case, raw, scope }
import ./helpers { text_of }
import ./languages { plain }

test "a generated name avoids the names that raw text declares" {
  var out = Emitter()
  counter = out.symbol("i")
  each_item = scope("{raw("for i:", declares: ["i"])} {counter}")
  expect text_of(out, "{declare(counter)} {each_item}") == "i_2 for i: i_2"
  expect text_of(out, "{scope(declare(counter))} {scope(raw("i", declares: ["i"]))}") == "i i"
}

test "a generated name doesn't capture a name that raw text uses" {
  var out = Emitter()
  log = declare(out.symbol("log"))
  call = raw("log(log_2)", uses: ["log", "log_2"])
  expect text_of(out, "{log} {scope(call)}") == "log_3 log(log_2)"
}

test "every name that raw text declares or uses is avoided" {
  var out = Emitter()
  name = each("a", "b", "c", "d", "e")
  snippet = raw("…", declares: ["a", "b", "c"], uses: ["d", "e"])
  generated = declare(out.symbol(name))
  expect text_of(out, "{generated} {snippet}") == "{name}_2 …"
}

test "raw text can use a fixed name, which then isn't global" {
  var out = Emitter()
  method = scope("{declare(out.fixed_symbol("self"))} {scope(raw("self.a", uses: ["self"]))}")
  other = scope(declare(out.symbol("self")))
  expect text_of(out, "{method} {other}") == "self self.a self"
}

test "what raw text declares can clash with a fixed name, or capture it" {
  var out = Emitter()
  main = out.fixed_symbol("main")
  snippet = raw("int main;", declares: ["main"])
  expect text_of(out, "{declare(main)} {snippet}") fails :clashing_names("main")
  expect text_of(out, "{snippet} {snippet}") fails :clashing_names("main")
  expect text_of(out, "{declare(main)} {scope("{snippet} {main}")}") fails :captured("main")
  expect text_of(out, "{snippet} {scope(snippet)}") == "int main; int main;"
}

test "raw text may have names that a symbol couldn't" {
  expect text_of(Emitter(), raw("$a if", declares: ["$a"], uses: ["if"])) == "$a if"
}

test "no generated name shadows a global that the file uses" {
  var out = Emitter()
  local = scope(declare(out.symbol("Math")))
  expect text_of(out, "{local} {global("Math")}") == "Math_2 Math"

  language = Language { ..plain(), name_key: ignoring_case }
  expect out.render("{local} {global("MATH")}", language).text == "Math_2 MATH"
}

test "a fixed name may hide a global only where that isn't used" {
  var out = Emitter()
  parameter = declare(out.fixed_symbol("id"))
  expect text_of(out, "{scope(parameter)} {global("id")}") == "id id"
  expect text_of(out, scope("{parameter} {global("id")}")) fails :captured("id")
}
