import emitter {
  Emitter, FileProblem, Import, Language, code, declare, declare_outside, global, imported,
  imported_module, imports, join, mention, or_else, raw, scope,
}
import ./helpers { file, texts_of }
import ./languages { python }

test "files import what they use from each other, once, even in a circle" {
  var out = Emitter()
  (user, team) = (out.symbol("User"), out.symbol("Team"))
  users = file("users", "{declare(user)} {team}")
  teams = file("teams", "{declare(team)} {user} {user}")
  expect texts_of(out, [users, teams]) == [
    "from teams import Team as Team\nUser Team",
    "from users import User as User\nTeam User User",
  ]
}

test "an import asks for the declared name, and its alias comes from the preferred spelling" {
  var out = Emitter()
  (first, second, class) = (out.symbol("Item"), out.symbol("Item"), out.symbol("class"))
  a = file("a", "{declare(first)} {declare(second)} {declare(class)}")
  b = file("b", "{second} {class}")
  c = file("c", "{declare(out.symbol("Item"))} {second} {first}")
  expect texts_of(out, [a, b, c]) == [
    "Item Item_2 class_2",
    "from a import Item_2 as Item\nfrom a import class_2 as class_2\nItem class_2",
    "from a import Item as Item_2\nfrom a import Item_2 as Item_3\nItem Item_3 Item_2",
  ]
}

test "rivals take their turns by module and then as declared, and are listed by name" {
  var out = Emitter()
  xs = List.filled_by(10, _ => out.symbol("x"))
  other = out.symbol("x")
  b = file("b", join(xs.map(x => declare(x)), ""))
  user = file("user", "{xs[9]} {xs[1]} {other}")
  expect texts_of(out, [b, user, file("a", declare(other))])[1] == """
    from a import x as x
    from b import x_10 as x_3
    from b import x_2 as x_2
    x_3 x_2 x
    """
}

test "an import that's spelled out is sorted with the others, even if it names one of the modules" {
  var out = Emitter()
  (x, z) = (out.symbol("x"), out.symbol("z"))
  m = file("m", "{declare(x)} {declare(z)}")
  spelled_out = code("{imported("m", "x")} {imported("m", "y")} {imported_module("m", "m")}")
  user = file("user", "{z} {x} {spelled_out} {imported("n", "z")} {imported("a", "b")}")
  expect texts_of(out, [m, user])[1] == """
    from a import b as b
    import m as m
    from m import x as x
    from m import x as x_2
    from m import y as y
    from m import z as z
    from n import z as z_2
    z x_2 x y m z_2 b
    """
}

test "imports choose their aliases in one order, and are listed in another" {
  var out = Emitter()
  (x, y) = (out.symbol("x"), out.symbol("y"))
  head = or_else(imports(), "# none\n")
  m = file("m", "{head}{declare(y)} {declare(x)}")
  user = file("user", "{head}{y} {x} {imported("m", "y")} {imported_module("m", "x")}")
  expect texts_of(out, [m, user]) == [
    "# none\ny x",
    """
      import m as x
      from m import x as x_2
      from m import y as y
      from m import y as y_2
      y_2 x_2 y x
      """,
  ]
}

test "a mention imports, and the alias avoids the importer's globals without moving the export" {
  var out = Emitter()
  len = out.symbol("len")
  files = [file("a", declare(len)), file("b", "{mention(len)}{global("len")}")]
  outputs = out.render_all(files, python())
  expect outputs.map(output => output.text) == ["len", "from a import len as len_2\nlen"]
  expect outputs[0].name_of(len) == "len" and outputs[1].name_of(len) == "len_2"
}

test "a fixed symbol is imported under its fixed name" {
  var out = Emitter()
  main = out.fixed_symbol("main")
  a = file("a", declare(main))
  (own, own_fixed) = (out.symbol("main"), out.fixed_symbol("main"))
  expect texts_of(out, [a, file("b", "{declare(own)} {main}")])
    == ["main", "from a import main as main\nmain_2 main"]
  expect texts_of(out, [a, file("b", "{declare(own_fixed)} {main}")]) fails FileProblem {
    module: "b",
    problem: :clashing_names("main"),
  }

  expect texts_of(out, [a, file("b", "{mention(main)}{raw("main()", uses: ["main"])}")])
    == ["main", "from a import main as main\nmain()"]
}

test "a bad fixed name is the mistake of the file that declares it" {
  var out = Emitter()
  class = out.fixed_symbol("class")
  expect texts_of(out, [file("user", "{class}"), file("owner", declare(class))]) fails FileProblem {
    module: "owner",
    problem: :reserved_name("class"),
  }
}

test "only what's declared in the outermost scope is exported" {
  var out = Emitter()
  x = out.symbol("x")
  b = file("b", "{x}")
  out_of_scope = FileProblem { module: "b", problem: :out_of_scope("x") }
  expect texts_of(out, [file("a", scope(declare(x))), b]) fails out_of_scope
  expect texts_of(out, [file("a", scope(scope(declare_outside(x)))), b]) fails out_of_scope
  expect texts_of(out, [file("a", ""), b]) fails out_of_scope
  expect texts_of(out, [file("a", scope(declare_outside(x))), b])
    == ["x", "from a import x as x\nx"]
}

test "a file that declares a symbol anywhere doesn't import it" {
  var out = Emitter()
  x = out.symbol("x")
  a = file("a", declare(x))
  expect texts_of(out, [a, file("b", "{scope(declare(x))} {x}")]) fails FileProblem {
    module: "b",
    problem: :out_of_scope("x"),
  }

  expect texts_of(out, [a, file("b", scope("{declare(x)} {x}"))]) == ["x", "x x"]
}

test "a symbol that two files export can't be imported" {
  var out = Emitter()
  x = out.symbol("x")
  (a, b, c) = (file("a", declare(x)), file("b", declare(x)), file("c", "{x}"))
  expect texts_of(out, [a, b, c]) fails FileProblem { module: "c", problem: :ambiguous_import("x") }
  expect texts_of(out, [a, b]) == ["x", "x"]
}

test "a symbol is imported from the one file that exports it, whichever others declare it" {
  var out = Emitter()
  x = out.symbol("x")
  inner = scope("{declare(out.symbol("x"))} {declare(x)}")
  files = [file("a", inner), file("b", declare(x)), file("c", scope(declare(x))), file("d", "{x}")]
  expect texts_of(out, files)[3] == "from b import x_2 as x\nx"
}

test "a file that declares an export twice is at fault, and not the file that imports it" {
  var out = Emitter()
  x = out.symbol("x")
  expect texts_of(out, [
    file("b", "{x}"),
    file("a", "{declare(x)} {declare(x)}"),
  ]) fails FileProblem { module: "a", problem: :declared_twice("x") }
}

test "an import between files belongs to the scope of the file's place for imports" {
  var out = Emitter()
  x = out.symbol("x")
  a = file("a", declare(x))
  place = scope("# b\n{imports()}{x}")
  expect texts_of(out, [a, file("b", place)])[1] == "# b\nfrom a import x as x\nx"
  expect texts_of(out, [a, file("b", "{place} {x}")]) fails FileProblem {
    module: "b",
    problem: :out_of_scope("x"),
  }
}

test "an import between files needs a format" {
  var out = Emitter()
  x = out.symbol("x")
  expect texts_of(out, [file("a", declare(x)), file("b", "{x}")], Language {}) fails FileProblem {
    module: "b",
    problem: :no_import_format("a"),
  }
}

fn with_importer(module: Str, list: [Import]) -> Text {
  list.map(each => "{module}<{each.module}\n").join("")
}

test "a format can learn which module it's writing for" {
  var out = Emitter()
  (user, team) = (out.symbol("User"), out.symbol("Team"))
  users = file("users", "{declare(user)} {team}")
  teams = file("teams", "{declare(team)} {user} {user}")
  language = Language { ..each(Language {}, python()), format_imports_for: with_importer }
  expect texts_of(out, [users, teams], language)
    == ["users<teams\nUser Team", "teams<users\nTeam User User"]

  loads = code("{imported("json", "loads")}")
  expect texts_of(out, [file("a", loads)], language) == ["a<json\nloads"]
  expect out.render(loads, language).text == "<json\nloads"
}

// A pattern like this stops compiling if `Import` gains a field.
fn taking_apart(list: [Import]) -> Text {
  list.map((Import { module, name, alias }) => "{module}.{name else ""}={alias}").join("")
}

test "a format that takes each import apart still works" {
  var out = Emitter()
  x = out.symbol("x")
  language = Language { format_imports: taking_apart }
  expect texts_of(out, [file("a", declare(x)), file("b", "{x}")], language) == ["x", "a.x=x\nx"]
}
