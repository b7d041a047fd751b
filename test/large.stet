// Builds and renders large files, in the shapes that could easily take quadratic time, and checks
// what each one costs and how it ends.

import emitter {
  Emitter, Fragment, Import, Language, code, declare, declare_outside, imported,
  imported_module_fixed, imports, indent, join, lines, mention, or_else, raw, scope, verbatim,
}
import tasks
import ../tests/languages { cut, with_three_digits }

const count = 100_000

// These are over ten times what a file needs, and far too little for quadratic work.
const limits = tasks.Limits { cpu: :total(30s), memory: 2 << 30 }

data WrongEnding { shape: Text }
data TooCostly { shape: Text }

fn format_imports(list: [Import]) -> Text { list.map(each => "use {each.alias}\n").join("") }

fn write_no_imports(_list: [Import]) -> Text { "" }

// Each file is made in a task, as a server would make it, since some values cost more to edit
// there.
fn check(
  shape: Str,
  ending: Str,
  language: Language,
  build: concurrent fn(edit Emitter, edit Fragment, Int),
) {
  start = Clock.monotonic()
  text = tasks.isolated(limits, () => {
    var out = Emitter(), file = Fragment()
    for index in 0..count { build(edit out, edit file, index) }
    out.render(file, language).text
  }) catch tasks.StopReport(_) {
    fail TooCostly { shape }
  }

  Console.print("{shape}: {text.size} bytes in {Clock.monotonic() - start}")
  if not text.ends_with(ending) { fail WrongEnding { shape } }
}

fn main() {
  language = Language { format_imports }
  last = count - 1

  check(
    "functions",
    "f{last}(x) \{\n  x_2 = get(x)\n}\n",
    language,
    (edit out, edit file, index) => {
      (function, parameter, local) = (out.symbol("f{index}"), out.symbol("x"), out.symbol("x"))
      file.add(scope("""
        {declare_outside(function)}({declare(parameter)}) \{
          {declare(local)} = {imported("http", "get")}({parameter})
        }

        """))
    },
  )

  check("one scope", " t_{count}", language, (edit out, edit file, _) => {
    file.add(" {declare(out.symbol("t"))}")
  })

  check("nested scopes", " t_{count}", language, (edit out, edit file, _) => {
    file = scope(" {declare(out.symbol("t"))}{file}")
  })

  check("numbers all taken", " t_{last} t_{count}", language, (edit out, edit file, index) => {
    if index == 0 { file.add(declare(out.symbol("t"))) }
    file.add(" {declare(out.symbol("t_{index}"))} {scope(declare(out.symbol("t")))}")
  })

  check("fixed and generated", " x x", language, (edit out, edit file, _) => {
    file.add(" {scope(declare(out.symbol("x")))} {scope(declare(out.fixed_symbol("x")))}")
  })

  check("aliases", " get_{count}", language, (edit _, edit file, index) => {
    file.add(" {imported("module{index.zero_pad(6)}", "get")}")
  })

  check("fixed imports", " m{last} m{last}_2", language, (edit out, edit file, index) => {
    name = "m{index}"
    file.add(" {mention(imported_module_fixed("module{index}", name))}{raw(name, uses: [name])}")
    file.add(" {declare(out.symbol(name))}")
  })

  check("verbatim strings", "    '{last}\n  '\n", language, (edit _, edit file, index) => {
    file.add(indent("'{verbatim("{index}\n")}{code("  {"'"}")}\n"))
  })

  check("nested sections", "))", language, (edit out, edit file, _) => {
    section = out.section("part")
    out.append(section, file)
    file = "({section})"
  })

  var maker = Emitter("maker")
  list = maker.section("list")
  check("one section", " {last}", language, (edit out, edit file, index) => {
    out.append(list, " {index}")
    file = "{list}"
  })

  check("joined one by one", "\n    {last}", language, (edit _, edit file, index) => {
    file = lines([file, indent("{index}")])
  })

  check("every version kept", " {last}", language, (edit out, edit file, index) => {
    out.append(out.section("version"), file)
    file.add(" {index}")
  })

  check("nested empty bodies", "[pass]", language, (edit _, edit file, index) => {
    file = or_else(file, "pass")
    if index == last { file = "[{file}]" }
  })

  check("nested bodies around a word", "[x]", language, (edit _, edit file, index) => {
    if index == 0 { file = "x" }
    file = or_else(file, "pass")
    if index == last { file = "[{file}]" }
  })

  check("nested blanks", "\t" + " ".repeat(count), language, (edit _, edit file, _) => {
    file = or_else("{file} ", "\t")
  })

  check("nested fallbacks", "x" + " ".repeat(count), language, (edit _, edit file, _) => {
    file = or_else(" ", "x{file}")
  })

  silent = Language { format_imports: write_no_imports }
  check("nested blank imports", "[pass] get", silent, (edit _, edit file, index) => {
    if index == 0 { file = imports() }
    file = or_else(file, "pass")
    if index == last { file = "[{file}] {imported("http", "get")}" }
  })

  check("short names", ";", Language { legalize: cut(_, 8) }, (edit out, edit file, index) => {
    file.add("{declare(out.symbol("v{(index / 2).zero_pad(7)}"))};")
  })

  padded = Language { legalize: cut(_, 3), numbered: with_three_digits }
  check("scopes that use up their names", " _99", padded, (edit out, edit file, index) => {
    if index % 112 > 0 { return }
    file.add(scope(join(List.filled_by(112, _ => declare(out.symbol("abc"))), " ")))
  })
}
