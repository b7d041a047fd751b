// Long files, with time limits that are far too short for quadratic work. test/javascript.sh also
// runs these tests as JavaScript, which can't enforce the limits of the other scripts.

import emitter {
  Emitter, Fragment, code, declare, declare_outside, imported, indent, lines, or_else, scope, text,
  verbatim,
}
import ./helpers { file, text_of, texts_of }
import ./languages { python }

const count = 40_000

test "forty thousand plain lines render" {
  set_time_limit(30s)
  output = text_of(
    Emitter(),
    lines(List.filled_by(count, n => code("const value{n} = compute({n}, options);"))),
  )
  expect output.size == 1_737_779
  expect output == List.filled_by(count, n => "const value{n} = compute({n}, options);").join("\n")
}

test "forty thousand functions render" {
  set_time_limit(30s)
  var out = Emitter()
  functions = List.filled_by(count, n => {
    (function, x) = (out.symbol("f{n}"), out.symbol("x"))
    scope("def {declare_outside(function)}({declare(x)}):\n{indent("print({x})\nreturn {x}")}")
  })

  expect text_of(out, lines(functions))
    == List.filled_by(count, n => "def f{n}(x):\n    print(x)\n    return x").join("\n")
}

// Between them, these make each thing that a render keeps grow with the file.
type Shape =
  | one_line
  | one_text
  | verbatim_lines
  | margins
  | empty_margins
  | nested_empty_margins
  | nested_indents
  | nested_indents_on_empty_lines
  | rivals
  | aliases
  | nested_sections
  | nested_fallbacks

const word = "a_long_word_in_the_output"

// Returns the file so far with one more part, and the bytes that this adds to its output.
fn Shape.grow(self, whole: Fragment, edit out: Emitter, index: Int) -> (Fragment, Int) {
  nothing = Fragment()
  number = index.zero_pad(5)
  match self {
    :one_line => ("{whole}{word}", word.size)
    :one_text if index > 0 => (whole, 0)
    :one_text => (indent(text("{word}\n".repeat(count))), count * (word.size + 5))
    :verbatim_lines => ("{whole}{verbatim("{word}\n")}{code("  {word}\n")}", 2 * word.size + 4)
    :margins => ("{whole}{code("  {word}\n")}", word.size + 3)
    :empty_margins => ("{whole}{code("                        {nothing}")}", 0)
    :nested_empty_margins => ("                        {whole}", 0)
    :nested_indents => ("({indent(indent("x"))}{indent(indent(indent(whole)))})", 3)
    :nested_indents_on_empty_lines => ("{indent(indent("\n"))}{indent(indent(indent(whole)))}", 1)
    :rivals => ("{whole}{declare(out.symbol(word))}", word.size + suffix_size(index))
    :aliases => (
      "{whole}{imported("m{number}", "get")}",
      "from m{number} import get as get\nget".size + 2 * suffix_size(index),
    )
    :nested_sections => {
      section = out.section("part")
      out.append(section, whole)
      ("{word}{section}", word.size)
    }
    :nested_fallbacks => (or_else(" ", "{word}{whole}"), word.size + 1)
  }
}

fn suffix_size(index: Int) -> Int {
  if index == 0 { 0 } else { "_{index + 1}".size }
}

test "a long file of any shape renders, by itself or in a list" {
  set_time_limit(30s)
  shape = each(Shape.all)
  var out = Emitter(), whole = Fragment(), size = 0
  for index in 0..count {
    (grown, added) = shape.grow(whole, edit out, index)
    whole = grown
    size += added
  }

  output = out.render(whole, python()).text
  expect output.size == size
  expect texts_of(out, [file("a", whole)]) == [output]
}
