// A body that holds `imports()` is blank or not according to what the language's format writes.

import emitter {
  Emitter, FileProblem, Fragment, Import, Language, declare, global, imported, imports, member,
  or_else,
}
import ./helpers { file, text_of, texts_of }
import ./languages { python, python_imports }

// What's in a module whose name starts with `near` needs no import, unless it has an alias.
fn is_needed(each: Import) -> Bool {
  not each.module.starts_with("near") or each.name != each.alias
}

fn language() -> Language { Language { format_imports } }

fn format_imports(list: [Import]) -> Text {
  list.filter(is_needed).map(each => "use {each.alias}").join("") + " "
}

// Renders a file by itself, and checks that a list of one gives the same.
fn text_both_ways(fragment: Fragment) -> Text {
  text = text_of(Emitter(), fragment, language())
  expect texts_of(Emitter(), [file("a", fragment)], language()) == [text]
  text
}

fn header(fallback: Fragment = "none") -> Fragment { "[{or_else(imports(), fallback)}]" }

test "the place for imports is blank in a file that has none" {
  var out = Emitter()
  x = out.symbol("x")
  expect text_both_ways(header()) == "[none]"
  expect text_both_ways("{header()}{declare(x)} {x} {member(x)}") == "[none]x x x"
  expect text_both_ways("{header(declare(x))}{x}") == "[x]x"
}

test "the place for imports isn't blank if it writes one" {
  get = imported("far", "get")
  expect text_both_ways("{header()}{get}") == "[use get ]get"
  expect text_both_ways("{header()}{member(get)}") == "[use get ]get"
  expect text_both_ways("{header("{imported("far", "put")}")}{get}") == "[use get ]get"
}

test "an import in another fallback counts only if that's written" {
  get = imported("far", "get")
  expect text_both_ways("{header()}{or_else("", "{get}")}") == "[use get ]get"
  expect text_both_ways("{header()}{or_else("x", "{get}")}") == "[none]x"
}

test "imports that the format leaves blank get the fallback" {
  get = imported("near", "get")
  expect text_both_ways("{header()}{get}") == "[none ]get"
  expect text_both_ways("{header()}{get} {global("get")}") == "[use get_2 ]get_2 get"
}

test "a fallback for the imports can't have the file's only import" {
  whole = or_else(imports(), "{imported("far", "get")}()\n")
  expect Emitter().render(whole, python()) fails :circular_fallback
  expect texts_of(Emitter(), [file("a", "x"), file("b", whole)]) fails FileProblem {
    module: "b",
    problem: :circular_fallback,
  }

  with_put: Fragment = "{whole}{imported("far", "put")}"
  expect Emitter().render(with_put, python()).text == "from far import put as put\nput"
  expect texts_of(Emitter(), [file("a", with_put)]) == ["from far import put as put\nput"]
}

test "a place for imports in a fallback is used only if that's written" {
  get = imported("far", "get")
  expect text_both_ways("{get}[{or_else(or_else("", imports()), "none")}]") == "get[use get ]"
  expect text_both_ways("{get}[{or_else("x", imports())}]") == "use get \nget[x]"
}

test "each file's imports from the others count toward its own body" {
  var out = Emitter()
  (x, y) = (out.symbol("x"), out.symbol("y"))
  files = [
    file("far", header(declare(x))),
    file("near", "{header()}{declare(y)}"),
    file("a", "{header()}{x}"),
    file("b", "{header()}{y}"),
    file("c", "{header()}{member(x)}"),
  ]

  expect texts_of(out, files, language()) == ["[x]", "[none]y", "[use x ]x", "[none ]y", "[none]x"]
}

test "imports get their fallback if it's another file's fallback that makes them blank" {
  var out = Emitter()
  x = out.symbol("x")
  files = [
    file("near", "{header(global("x"))}{declare(x)} {imported("near_too", "get")}"),
    file("a", "{header()}{global("x")} {x}"),
  ]

  expect texts_of(out, files, language()) == ["[x ]x_2 get", "[none ]x x_2"]
}

fn python_unless_near(list: [Import]) -> Text { python_imports(list.filter(is_needed)) }

test "it's an error if another file's fallback keeps imports that have one from being blank" {
  var out = Emitter()
  x = out.symbol("x")
  target = Language { ..python(), format_imports: python_unless_near }
  rest: Fragment = "{declare(x)} {imported("near_too", "get")}"
  a = file("a", "{header()}{x}")
  expect texts_of(out, [file("near", "{header(global("x"))}{rest}"), a], target) fails FileProblem {
    module: "a",
    problem: :circular_fallback,
  }

  expect texts_of(out, [file("near", "[{global("x")}{imports()}]{rest}"), a], target)
    == ["[x]x_2 get", "[from near import x_2 as x\n]x"]
}

test "a file that has imports can't rely on what their fallback declares" {
  var out = Emitter()
  x = out.symbol("x")
  whole: Fragment = "{header(declare(x))}{x} {imported(each("far", "near"), "get")}"
  expect out.render(whole, language()) fails :out_of_scope("x")
  expect texts_of(out, [file("a", whole)], language()) fails FileProblem {
    module: "a",
    problem: :out_of_scope("x"),
  }
}
