// The shapes of a long file that could easily take quadratic time or overflow the stack. Between
// them, they make each thing that a render keeps grow with the file. large.stet renders them under
// limits on time and memory, and shapes.tests does so in a way that also runs as JavaScript.

import emitter {
  Emitter, File, Fragment, Import, Language, code, declare, declare_outside, ignoring_case,
  imported, imported_module_fixed, imports, indent, join, lines, mention, or_else, raw, scope, text,
  verbatim,
}
import ../tests/languages { as_temporary, cut, python, with_three_digits }

pub type Shape =
  // Text and layout
  | plain_lines
  | one_line
  | one_text
  | joined_one_by_one
  | verbatim_strings
  | margins
  | empty_margins
  | nested_empty_margins
  | nested_indents
  | nested_indents_on_empty_lines
  // Names and imports
  | functions
  | one_scope
  | nested_scopes
  | numbers_all_taken
  | fixed_and_generated
  | two_cases
  | own_and_shared_scopes
  | same_numbered_names
  | short_names
  | scopes_that_use_up_their_names
  | aliases
  | fixed_imports
  // Sections and fallbacks
  | one_section
  | nested_sections
  | every_version_kept
  | nested_empty_bodies
  | nested_bodies_around_a_word
  | nested_blanks
  | nested_fallbacks
  | nested_blank_imports

// A file of some shape, and the text that it should give.
pub type Sample {
  out: Emitter,
  file: Fragment,
  language: Language,
  expected: Text,
  is_only_the_ending: Bool,  // For a shape whose other names are too hard to foresee.
}

// Whether the file gives the right text, both by itself and as a list of one.
pub fn Sample.renders_rightly(self) -> Bool {
  alone = @out.render(@file, @language).text
  listed = @out.render_all([File { module: "a", fragment: @file }], @language)
  is_right = if @is_only_the_ending { alone.ends_with(@expected) } else { alone == @expected }
  is_right and listed.size == 1 and listed[0].text == alone
}

const word = "a_long_word_in_the_output"

// Builds a file of `count` parts.
pub fn Shape.sample(self, count: Int) -> Sample {
  var out = Emitter(), file = Fragment(), language = python(), is_only_the_ending = false
  nothing = Fragment()

  // Each arm builds its file, and ends with the text that's expected of it.
  expected: Text = match self {
    :plain_lines => {
      file = lines(List.filled_by(count, n => code("const value{n} = compute({n}, options);")))
      List.filled_by(count, n => "const value{n} = compute({n}, options);").join("\n")
    }
    :one_line => {
      for _ in 0..count { file.add(text(word)) }
      word.repeat(count)
    }
    :one_text => {
      file = indent(text("{word}\n".repeat(count)))
      "    {word}\n".repeat(count)
    }
    :joined_one_by_one => {
      for n in 0..count { file = lines([file, indent("{n}")]) }
      joined(count, n => "\n    {n}")
    }
    :verbatim_strings => {
      for _ in 0..count {
        file.add(indent("'{verbatim("{word}\n")}{code("  {word}'")}\n"))
      }

      "    '{word}\n  {word}'\n".repeat(count)
    }
    :margins => {
      for _ in 0..count { file.add("  {word}\n") }
      "  {word}\n".repeat(count)
    }
    :empty_margins => {
      for _ in 0..count { file.add("                        {nothing}") }
      ""
    }
    :nested_empty_margins => {
      for _ in 0..count { file = "                        {file}" }
      ""
    }
    :nested_indents => {
      for _ in 0..count {
        file = "({indent(indent("x"))}{indent(indent(indent(file)))})"
      }

      "(x".repeat(count) + ")".repeat(count)
    }
    :nested_indents_on_empty_lines => {
      for _ in 0..count {
        file = "{indent(indent("\n"))}{indent(indent(indent(file)))}"
      }

      "\n".repeat(count)
    }
    :functions => {
      for n in 0..count {
        (function, parameter, local) = (out.symbol("f{n}"), out.symbol("x"), out.symbol("x"))
        file.add(scope("""
          def {declare_outside(function)}({declare(parameter)}):
              {declare(local)} = {imported("http", "get")}({parameter})
          {indent("print({local})\nreturn {local}")}

          """))
      }

      "from http import get as get\n"
        + joined(count, n => "def f{n}(x):\n    x_2 = get(x)\n    print(x_2)\n    return x_2\n")
    }
    :one_scope => {
      for _ in 0..count { file.add(" {declare(out.symbol(word))}") }
      joined(count, n => " {rival(word, n)}")
    }
    :nested_scopes => {
      for _ in 0..count { file = scope(" {declare(out.symbol("t"))}{file}") }
      joined(count, n => " {rival("t", n)}")
    }
    :numbers_all_taken => {
      file = declare(out.symbol("t"))
      for n in 0..count {
        file.add(" {declare(out.symbol("t_{n}"))} {scope(declare(out.symbol("t")))}")
      }

      "t" + joined(count, n => " t_{n} t_{count}")
    }
    :fixed_and_generated => {
      for _ in 0..count {
        file.add(" {scope(declare(out.symbol("x")))} {scope(declare(out.fixed_symbol("x")))}")
      }

      " x x".repeat(count)
    }
    :two_cases => {
      language.name_key = ignoring_case
      for _ in 0..count {
        file.add(" {declare(out.symbol("id"))} {scope(declare(out.symbol("ID")))}")
      }

      joined(count, n => " {rival("id", n)} {rival("ID", count)}")
    }
    :own_and_shared_scopes => {
      values = List.filled_by(count, _ => code(" {declare(out.symbol("value"))}"))
      file = "{join(values.map(value => scope(value)), "")}{scope(join(values, ""))}"
      joined(count, n => " {rival("value", n)}").repeat(2)
    }
    :same_numbered_names => {
      language.numbered = as_temporary
      for n in 0..count { file.add(" {declare(out.symbol("v{n / 2}"))}") }
      joined(count, n => if n % 2 == 0 { " v{n / 2}" } else { " tmp{n / 2 + 2}" })
    }
    :short_names => {
      language.legalize = cut(_, 8)
      for n in 0..count { file.add("{declare(out.symbol("v{(n / 2).zero_pad(7)}"))};") }
      is_only_the_ending = true
      ";"
    }
    :scopes_that_use_up_their_names => {
      language = Language { legalize: cut(_, 3), numbered: with_three_digits }
      for _ in 0..count by 112 {
        file.add(scope(join(List.filled_by(112, _ => declare(out.symbol("abc"))), " ")))
      }

      is_only_the_ending = true
      " _99"
    }
    :aliases => {
      for n in 0..count { file.add(" {imported(module_of(n), "get")}") }
      joined(count, n => "from {module_of(n)} import get as {rival("get", n)}\n")
        + joined(count, n => " {rival("get", n)}")
    }
    :fixed_imports => {
      for n in 0..count {
        name = "x{n}"
        file.add(" {mention(imported_module_fixed(module_of(n), name))}{raw(name, uses: [name])}")
        file.add(" {declare(out.symbol(name))}")
      }

      joined(count, n => "import {module_of(n)} as x{n}\n") + joined(count, n => " x{n} x{n}_2")
    }
    :one_section => {
      list = out.section("list")
      for n in 0..count { out.append(list, " {n}") }
      file = "{list}"
      joined(count, n => " {n}")
    }
    :nested_sections => {
      for _ in 0..count {
        section = out.section("part")
        out.append(section, file)
        file = "{word}({section})"
      }

      "{word}(".repeat(count) + ")".repeat(count)
    }
    :every_version_kept => {
      for n in 0..count {
        out.append(out.section("version"), file)
        file.add(" {n}")
      }

      joined(count, n => " {n}")
    }
    :nested_empty_bodies => {
      file = in_bodies(text(""), count)
      "pass"
    }
    :nested_bodies_around_a_word => {
      file = in_bodies("x", count)
      "x"
    }
    :nested_blanks => {
      for _ in 0..count { file = or_else("{file} ", "\t") }
      "\t".repeat(count) + " ".repeat(count)
    }
    :nested_fallbacks => {
      for _ in 0..count { file = or_else(" ", "{word}{file}") }
      word.repeat(count) + " ".repeat(count)
    }
    :nested_blank_imports => {
      language.format_imports = write_no_imports
      file = "[{in_bodies(imports(), count)}] {imported("http", "get")}"
      "[pass] get"
    }
  }

  Sample { out, file, language, expected, is_only_the_ending }
}

// Joins what each part should give.
fn joined(count: Int, part: fn(Int) -> Text) -> Text { List.filled_by(count, part).join("") }

// The name that a symbol gets if it's at this index in a crowd that all prefer `spelling`.
pub fn rival(spelling: Str, index: Int) -> Text {
  if index == 0 { spelling } else { "{spelling}_{index + 1}" }
}

// These sort in the order of their numbers.
pub fn module_of(number: Int) -> Text { "m{number.zero_pad(6)}" }

fn in_bodies(take innermost: Fragment, depth: Int) -> Fragment {
  var body = innermost
  for _ in 0..depth { body = or_else(body, "pass") }
  body
}

fn write_no_imports(_list: [Import]) -> Text { "" }
