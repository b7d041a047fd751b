import emitter { Emitter, FileProblem, declare, imported, member, mention, scope }
import ./helpers { file, texts_of }
import ./languages { python }

test "a member has the name that it's declared under, in any scope of any file" {
  var out = Emitter()
  (user, field) = (out.symbol("User"), out.symbol("class"))
  a = file("a", "{declare(user)} {scope(declare(field))}")
  b = file("b", "{declare(out.symbol("User"))} {user} {member(user)} {member(field)}")
  c = file("c", "{member(user)} {member(field)}")
  expect texts_of(out, [a, b, c])
    == ["User class_2", "from a import User as User_2\nUser User_2 User class_2", "User class_2"]

  outputs = out.render_all([a, b, c], python())
  expect outputs[1].name_of(user) == "User_2" and outputs[1].name_of(field) == "class_2"
  expect outputs[2].name_of(user) == "User"
}

test "a member straight after a mention isn't taken for a reference" {
  var out = Emitter()
  x = out.symbol("x")
  b = file("b", "{declare(out.symbol("x"))} {mention(x)}{member(x)}")
  expect texts_of(out, [b, file("a", declare(x))])[0] == "from a import x as x_2\nx x"
}

test "a member takes no name in the file that writes it" {
  var out = Emitter()
  x = out.symbol("x")
  b = file("b", "{member(x)} {declare(out.symbol("x"))}")
  expect texts_of(out, [file("a", declare(x)), b]) == ["x", "x x"]
}

test "a symbol that two files export can be a member" {
  var out = Emitter()
  x = out.symbol("x")
  a = file("a", "{declare(out.symbol("x"))} {declare(x)}")
  expect texts_of(out, [a, file("b", declare(x)), file("c", member(x))]) == ["x x_2", "x_2", "x_2"]
}

test "a member that no file declares is out of scope" {
  var out = Emitter()
  x = out.symbol("x")
  expect texts_of(out, [file("a", ""), file("b", member(x))]) fails FileProblem {
    module: "b",
    problem: :out_of_scope("x"),
  }
}

test "a member that's a spelled-out import has this file's alias" {
  var out = Emitter()
  x = imported("m", "x")
  files = [file("a", "{x}"), file("b", "{declare(out.symbol("x"))} {member(x)}")]
  expect texts_of(out, files) == ["from m import x as x\nx", "from m import x as x_2\nx x_2"]
}
