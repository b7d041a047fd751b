fn name(text: Str) -> Name { Name { text, key: text } }

fn span(first: Int, last: Int) -> Span { Span { first, last } }

test "a name is refused around and inside its holder's scope, and granted beside it" {
  var register = Register(Set(), [Holder { name: name("x"), is_fixed: true, spans: [span(2, 3)] }])
  expect not register.grant(name("x"), [span(1, 4)])
  expect not register.grant(name("x"), [span(3, 3)])
  expect register.grant(name("x"), [span(4, 4)])
  expect not register.grant(name("x"), [span(4, 4)])
  expect register.grant(name("y"), [span(1, 4)])
}

test "a name that's refused in one of a symbol's scopes is taken in none" {
  var register = Register(Set(), [Holder { name: name("x"), is_fixed: true, spans: [span(2, 2)] }])
  expect not register.grant(name("x"), [span(1, 1), span(2, 2)])
  expect register.grant(name("x"), [span(1, 1)])
}

test "a reserved name is refused" {
  var register = Register(Set.of<Text>(["if"]), [])
  expect not register.grant(name("if"), [span(0, 0)])
}
