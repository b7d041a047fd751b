import emitter {
  Emitter, FileProblem, Fragment, Language, as_written, code, declare, global, imported, imports,
  indent, lines, member, mention, or_else, raw, scope, text, verbatim,
}
import ./helpers { file, text_of, texts_of }
import ./languages { python }

test "an empty body gets its fallback" {
  body = each(Fragment(), lines([]))
  expect text_of(Emitter(), "class Empty:\n{indent(or_else(body, "pass"))}")
    == "class Empty:\n    pass"
}

test "a body that isn't blank is written by itself, even if it's only a comment" {
  expect text_of(Emitter(), "class Point:\n{indent(or_else("x = 0\ny = 0", "pass"))}")
    == "class Point:\n    x = 0\n    y = 0"
  expect text_of(Emitter(), "class Point:\n{indent(or_else("\n# none", "pass"))}")
    == "class Point:\n\n    # none"
}

test "a body's blanks come after its fallback" {
  body = lines([Fragment(), Fragment()])
  expect text_of(Emitter(), "class Empty:\n{indent(or_else(body, "pass"))}end")
    == "class Empty:\n    pass\nend"
  expect text_of(Emitter(), "[{or_else(" \t\r\n", "pass")}]") == "[pass \t\r\n]"
}

test "a blank body's margin comes after its fallback, and an indent around both doesn't" {
  nothing = Fragment()
  expect text_of(Emitter(), "class A:\n{or_else("    {nothing}", "    pass\n")}end")
    == "class A:\n    pass\n    end"
  expect text_of(Emitter(), "class A:\n{indent(or_else(nothing, "pass\n"))}end")
    == "class A:\n    pass\nend"
}

test "no other character is a blank" {
  content = "{Char.of(u32(each(0..300))) else panic("it's a character")}"
  body = each(text(content), verbatim(content), raw(content), global(content))
  expect text_of(Emitter(), or_else(body, "pass"))
    == if content is " " | "\t" | "\r" | "\n" { "pass{content}" } else { content }
}

test "a symbol's name isn't blank, even if it's a space" {
  var out = Emitter()
  (keyword, space) = (out.symbol("class"), out.symbol(" "))
  expect text_of(Emitter(), or_else(declare(keyword), "pass")) == "class_2"
  expect text_of(
    out,
    "{declare(keyword)} {or_else("{keyword}", "?")} {or_else(member(keyword), "?")}",
  ) == "class_2 class_2 class_2"
  expect out.render(or_else(declare(space), "pass"), Language { legalize: as_written }).text == " "
}

test "scopes, indents and margins are blank, whatever the indentation is" {
  expect text_of(Emitter(), or_else(indent(scope(Fragment())), "pass")) == "pass"
  expect text_of(Emitter(), "{or_else("  {Fragment()}", "pass")};") == "pass  ;"
  expect Emitter().render(or_else(indent("\n "), "pass"), Language { indentation: ">" }).text
    == "pass\n> "
}

test "each line of a fallback gets a literal's margin" {
  whole = code("""
    if x:
      {or_else(Fragment(), "# none\npass")}
    """)

  expect text_of(Emitter(), whole) == "if x:\n  # none\n  pass"
}

test "a line that begins in a verbatim body or fallback isn't indented" {
  expect text_of(Emitter(), indent("{or_else(verbatim("\n"), "a")}b")) == "    a\nb"
  expect text_of(Emitter(), indent("{or_else(" ", verbatim("a\n"))}b")) == "    a\n b"
  expect text_of(Emitter(), indent(or_else("b", verbatim("a\n")))) == "    b"
}

test "fallbacks nest in bodies and in fallbacks" {
  nothing = Fragment()
  expect text_of(Emitter(), or_else(or_else(nothing, "a"), "b")) == "a"
  expect text_of(Emitter(), or_else(or_else(nothing, nothing), "b")) == "b"
  expect text_of(Emitter(), or_else(nothing, or_else(nothing, "b"))) == "b"
  expect text_of(Emitter(), or_else("x", "a{or_else(nothing, "b")}c")) == "x"
}

test "a section in a body is judged by what it holds at each render" {
  var out = Emitter()
  fields = out.section("fields")
  whole = or_else("{fields}", "pass")
  expect text_of(out, whole) fails :unfilled_section("fields")
  out.fill(fields, "\n")
  expect text_of(out, whole) == "pass\n"
  out.append(fields, "x")
  expect text_of(out, whole) == "\nx"
}

test "a section is unfilled, and not blank, until something is appended to it" {
  var out = Emitter()
  fields = out.section("fields")
  whole = or_else("{fields}", "pass")
  expect text_of(out, whole) fails :unfilled_section("fields")
  out.append(fields, Fragment())
  expect text_of(out, whole) == "pass"
  out.append(fields, "x = 0")
  expect text_of(out, whole) == "x = 0"
}

test "a fallback's section has to be filled, even if it isn't written" {
  var out = Emitter()
  stub = out.section("stub")
  expect text_of(out, or_else("x", "{stub}")) fails :unfilled_section("stub")
  out.fill(stub, "pass")
  expect text_of(out, "{or_else("x", "{stub}")} {or_else("", "{stub}")}") == "x pass"
}

test "a fallback's import is made only if it's written" {
  fallback = code("{imported("stubs", "todo")}()")
  expect text_of(Emitter(), or_else("x", fallback), python()) == "x"
  expect text_of(Emitter(), or_else("", fallback), python())
    == "from stubs import todo as todo\ntodo()"
}

test "a fallback that isn't written takes no name, and has no mistakes in its names" {
  var out = Emitter()
  (x, stray) = (out.symbol("x"), out.symbol("x"))
  fallback = each(
    declare(x),
    declare(stray),
    declare(out.fixed_symbol("x")),
    declare(out.fixed_symbol("class")),
    global("x"),
    raw("x", declares: ["x", "x"]),
    code("{stray}"),
    member(stray),
    code("{imports()}{imports()}"),
  )

  output = out.render(or_else(declare(x), fallback), python())
  expect output.text == "x"
  expect output.name_of(stray) is none
}

test "a fallback declares in the scope around it, if it's written" {
  var out = Emitter()
  x = out.symbol("x")
  expect text_of(Emitter(), "{or_else("", declare(x))} {x}") == "x x"
  expect text_of(Emitter(), "{or_else("y", declare(x))} {x}") fails :out_of_scope("x")
}

test "a blank body keeps its mentions and the names of its raw text" {
  var out = Emitter()
  x = out.symbol("x")
  expect text_of(Emitter(), or_else(mention(imported("a", "b")), "pass"), python())
    == "from a import b as b\npass"
  expect text_of(Emitter(), or_else(mention(x), "pass")) fails :out_of_scope("x")
  expect text_of(Emitter(), or_else(raw("", declares: ["x"]), declare(x))) == "x_2"
}

test "each of several files gets its own fallbacks" {
  files = [file("a", or_else(Fragment(), "pass")), file("b", or_else("x", "pass"))]
  expect texts_of(Emitter(), files) == ["pass", "x"]
}

test "a fallback exports and imports between files only if it's written" {
  var out = Emitter()
  x = out.symbol("x")
  exporter = file("a", or_else("", declare(x)))
  expect texts_of(out, [exporter, file("b", or_else("", "{x}"))])
    == ["x", "from a import x as x\nx"]
  expect texts_of(out, [exporter, file("b", or_else("y", "{x}"))]) == ["x", "y"]
  expect texts_of(out, [file("a", or_else("y", declare(x))), file("b", "{x}")]) fails FileProblem {
    module: "b",
    problem: :out_of_scope("x"),
  }
}
