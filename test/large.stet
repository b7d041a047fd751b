// Renders large files, in the shapes that would take quadratic time if names were searched for
// naively, and checks how each one ends.

import emitter {
  Emitter, Fragment, Import, Language, ascii_identifier, declare, declare_outside, imported, scope,
}

const count = 100_000

data WrongEnding { shape: Text }

fn format_imports(list: [Import]) -> Text { list.map(each => "use {each.alias}\n").join("") }

fn eight_letters(spelling: Str) -> Text { ascii_identifier(spelling).first_bytes(8) }

fn check(shape: Str, ending: Str, language: Language, build: fn(edit Emitter, edit Fragment, Int)) {
  start = Clock.monotonic()
  var out = Emitter(), file = Fragment()
  for index in 0..count { build(edit out, edit file, index) }
  text = out.render(file, language).text
  Console.print("{shape}: {text.size} bytes in {Clock.monotonic() - start}")
  if not text.ends_with(ending) { fail WrongEnding { shape } }
}

fn main() {
  language = Language { format_imports }
  last = count - 1

  check(
    "functions",
    "f{last}(x) \{\n  x_2 = get(x)\n}\n",
    language,
    (edit out, edit file, index) => {
      (function, parameter, local) = (out.symbol("f{index}"), out.symbol("x"), out.symbol("x"))
      file.add(scope("""
        {declare_outside(function)}({declare(parameter)}) \{
          {declare(local)} = {imported("http", "get")}({parameter})
        }

        """))
    },
  )

  check("one scope", " t_{count}", language, (edit out, edit file, _) => {
    file.add(" {declare(out.symbol("t"))}")
  })

  check("nested scopes", " t_{count}", language, (edit out, edit file, _) => {
    file = scope(" {declare(out.symbol("t"))}{file}")
  })

  check("numbers all taken", " t_{last} t_{count}", language, (edit out, edit file, index) => {
    if index == 0 { file.add(declare(out.symbol("t"))) }
    file.add(" {declare(out.symbol("t_{index}"))} {scope(declare(out.symbol("t")))}")
  })

  check("fixed and generated", " x x", language, (edit out, edit file, _) => {
    file.add(" {scope(declare(out.symbol("x")))} {scope(declare(out.fixed_symbol("x")))}")
  })

  check("aliases", " get_{count}", language, (edit _, edit file, index) => {
    file.add(" {imported("module{index.zero_pad(6)}", "get")}")
  })

  check("nested sections", "))", language, (edit out, edit file, _) => {
    section = out.section("part")
    out.append(section, file)
    file = "({section})"
  })

  check("short names", ";", Language { legalize: eight_letters }, (edit out, edit file, index) => {
    file.add("{declare(out.symbol("v{(index / 2).zero_pad(7)}"))};")
  })
}
