import emitter { Emitter, File, FileProblem, code, declare, global, imported, imports, raw, scope }
import ./helpers { file, texts_of }
import ./languages { python }

test "each file gets an output, in the order given" {
  var out = Emitter()
  x = out.symbol("class")
  outputs = out.render_all([file("b", declare(x)), file("a", "plain")], python())
  expect outputs.map(output => output.text) == ["class_2", "plain"]
  expect outputs[0].name_of(x) == "class_2" and outputs[1].name_of(x) is none
}

test "an empty list gives no outputs" { expect texts_of(Emitter(), []) == [] }

test "each file has its own names, numbers and globals" {
  var out = Emitter()
  a = file("a", "{declare(out.symbol("x"))} {declare(out.symbol("x"))} {global("len")}")
  b = file("b", "{declare(out.symbol("x_2"))} {declare(out.symbol("len"))}")
  c = file("c", "{declare(out.symbol("x"))} {declare(out.symbol("x"))} {raw("f", uses: ["x_2"])}")
  expect texts_of(out, [a, b, c]) == ["x x_2 len", "x_2 len", "x x_3 f"]
}

test "each file has its own place for imports, and its own aliases" {
  var out = Emitter()
  loads = imported("json", "loads")
  a = file("a", "{loads} {declare(out.symbol("loads"))}")
  b = file("b", "# b\n{scope("{imports()}{loads}")}")
  expect texts_of(out, [a, b]) == [
    "from json import loads as loads_2\nloads_2 loads",
    "# b\nfrom json import loads as loads\nloads",
  ]
}

test "one section may be placed in several files" {
  var out = Emitter()
  header = out.section("header")
  files = [file("a", "{header} a"), file("b", "{header} b")]
  out.fill(header, "# generated")
  expect texts_of(out, files) == ["# generated a", "# generated b"]
}

test "a mistake in any file is an error that tells its module" {
  var out = Emitter()
  sound = file("a", declare(out.symbol("x")))
  unfilled = file("b", "{out.section("body")}")
  expect texts_of(out, [sound, unfilled]) fails FileProblem {
    module: "b",
    problem: :unfilled_section("body"),
  }

  reserved = file("c", declare(out.fixed_symbol("class")))
  expect texts_of(out, [sound, reserved]) fails FileProblem {
    module: "c",
    problem: :reserved_name("class"),
  }
}

test "two files can't have one module name" {
  expect texts_of(Emitter(), [file("a", ""), file("b", ""), file("a", "")]) fails FileProblem {
    module: "a",
    problem: :duplicate_module("a"),
  }
}

test "README.md's two files use each other" {
  var out = Emitter("schemas")
  user = out.symbol("User")
  team = out.symbol("Team")
  users = File { module: "users", fragment: "class {declare(user)}: team: '{team}'" }
  teams = File { module: "teams", fragment: "class {declare(team)}: owner: '{user}'" }
  expect texts_of(out, [users, teams]) == [
    "from teams import Team as Team\nclass User: team: 'Team'",
    "from users import User as User\nclass Team: owner: 'User'",
  ]
}
