// The messages that errors are shown with.

import emitter { Emitter, File, FileProblem, Problem, declare, imported, imports, or_else }
import ./helpers { file }
import ./languages { python }

const problems_about_x: List<Problem> = [
  :unfilled_section("x"),
  :already_filled("x"),
  :section_inside_itself("x"),
  :out_of_scope("x"),
  :declared_twice("x"),
  :no_outer_scope("x"),
  :clashing_names("x"),
  :captured("x"),
  :illegal_name("x"),
  :reserved_name("x"),
  :no_legal_name("x"),
  :declared_import("x"),
  :no_import_format("x"),
  :duplicate_module("x"),
  :ambiguous_import("x"),
]

const problems_with_no_subject: List<Problem> = [:imports_placed_twice, :circular_fallback]

test "each problem has a message of its own, with any subject in it" {
  problems = problems_about_x + problems_with_no_subject
  expect Set.of(problems.map(problem => "{problem}")).size == problems.size
  expect problems_about_x.all(problem => "{problem}".contains("`x`"))
}

test "a problem's message names what it's about, and a file's also tells the module" {
  problem = Problem.out_of_scope("x")
  expect "{problem}" == "`x` is used outside any scope that declares it"
  expect "{FileProblem { module: "users", problem }}"
    == "in module `users`: `x` is used outside any scope that declares it"
}

fn message_for(out: Emitter, files: [File]) -> Text? {
  _ = out.render_all(files, python()) catch error { return "{error}" }
  none
}

test "a circular fallback's message" {
  circular = or_else(imports(), "{imported("far", "get")}")
  expect message_for(Emitter(), [file("a", "x"), file("b", circular)])
    == "in module `b`: the imports get a fallback for being blank, and then aren't blank"
}

test "a duplicate module's message" {
  expect message_for(Emitter(), [file("a", ""), file("a", "")])
    == "in module `a`: two files both have the module name `a`"
}

test "an ambiguous import's message" {
  var out = Emitter()
  x = out.symbol("x")
  expect message_for(out, [file("a", declare(x)), file("b", declare(x)), file("c", "{x}")])
    == "in module `c`: `x` can't be imported, since more than one file exports it"
}

test "the message for a second place for imports" {
  _ = Emitter().render("{imports()}{imports()}", python()) catch problem {
    expect "{problem}" == "the file has more than one place for its imports"
    return
  }

  panic("the file rendered")
}
