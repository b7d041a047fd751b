import emitter {
  Emitter, Language, code, declare, declare_outside, imported, imported_fixed, imported_module,
  imports, member, mention, raw, scope,
}
import ./helpers { text_of }
import ./languages { plain }

test "what's used is imported once, in order, at the top" {
  _ = imported("fs", "unused")
  write = imported("fs", "write")
  file = code("{imported("os", "exit")} {write} {imported("fs", "read")} {imported("fs", "write")}")
  expect text_of(Emitter(), file) == """
    use fs.read as read
    use fs.write as write
    use os.exit as exit
    exit write read write
    """
}

test "imports are gathered from the sections that are placed, and no others" {
  var out = Emitter()
  placed = out.section("placed")
  elsewhere = out.section("elsewhere")
  out.fill(placed, "{imported("a", "x")}")
  out.fill(elsewhere, "{imported("b", "y")}")
  expect text_of(out, "{placed}") == "use a.x as x\nx"
}

test "imports of one name get aliases, whichever is used first" {
  a = imported("a", "parse")
  b = imported("b", "parse")
  header = "use a.parse as parse\nuse b.parse as parse_2\n"
  expect text_of(Emitter(), "{a} {b}") == header + "parse parse_2"
  expect text_of(Emitter(), "{b} {a}") == header + "parse_2 parse"
}

test "one import with two aliases is listed in their order, whichever is used first" {
  first = imported("a", "x", "p")
  second = imported("a", "x", "q")
  expect text_of(Emitter(), "{second} {first}") == "use a.x as p\nuse a.x as q\nq p"
}

test "a whole module comes before its names, even an empty one, whichever is used first" {
  whole = imported_module("a", "x")
  nameless = imported("a", "", "x")
  expect text_of(Emitter(), "{nameless} {whole}") == "use a.* as x\nuse a. as x_2\nx_2 x"
}

test "an import gives way to the file's declarations, and locals give way to it" {
  var out = Emitter()
  get = imported("http", "get")
  own = declare(out.symbol("get"))
  expect text_of(out, "{get} {own}") == "use http.get as get_2\nget_2 get"
  expect text_of(out, "{get} {scope(own)}") == "use http.get as get\nget get_2"
}

test "an alias is legal and unreserved, and can be chosen" {
  uses = code(
    "{imported("a", "class")} {imported("b", "default", "React")} {imported_module("c", "left-pad")}"
  )
  expect text_of(Emitter(), uses) == """
    use a.class as class_2
    use b.default as React
    use c.* as left_pad
    class_2 React left_pad
    """
}

test "a fixed import keeps its name, or clashes" {
  var out = Emitter()
  list = imported_fixed("java.util", "List")
  own = declare(out.symbol("List"))
  expect text_of(out, "{own} {list}") == "use java.util.List as List\nList_2 List"
  expect text_of(out, "{list} {imported_fixed("java.awt", "List")}") fails :clashing_names("List")
}

test "raw text can bring in an import" {
  call = raw("puts()", uses: ["puts"])
  file = code("{call}{mention(imported_fixed("stdio", "puts"))}")
  expect text_of(Emitter(), file) == "use stdio.puts as puts\nputs()"
}

test "an import that's only written as a member is imported" {
  expect text_of(Emitter(), "a.{member(imported("m", "x"))}") == "use m.x as x\na.x"
}

test "imports can be placed, and belong to the scope of their place" {
  x = imported("a", "x")
  inner = scope("mod\n  {imports()}\n  {x} {imported("b", "y")}")
  expect text_of(Emitter(), inner) == "mod\n  use a.x as x\n  use b.y as y\n  x y"
  expect text_of(Emitter(), "{inner} {x}") fails :out_of_scope("x")
  expect text_of(Emitter(), "[{imports()}]") == "[]"
}

test "imports that are placed in a later or a deeper scope belong to that one" {
  x = imported("a", "x")
  place = scope("{imports()} {x}")
  expect text_of(Emitter(), "{scope("-")} {place}") == "- use a.x as x x"
  expect text_of(Emitter(), "{scope("{x}")} {place}") fails :out_of_scope("x")
  expect text_of(Emitter(), scope("{place} {x}")) fails :out_of_scope("x")
}

test "misuses of imports are errors" {
  x = imported("a", "x")
  expect text_of(Emitter(), "{imports()} {imports()}") fails :imports_placed_twice
  expect text_of(Emitter(), scope(declare(x))) fails :declared_import("x")
  expect text_of(Emitter(), scope(declare_outside(x))) fails :declared_import("x")
  expect Emitter().render("{x}", Language {}) fails :no_import_format("a")
}
