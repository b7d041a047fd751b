// Long, ordinary files. test/javascript.sh also runs these tests as JavaScript.

import emitter { Emitter, code, declare, declare_outside, indent, lines, scope }
import ./helpers { render, text_of }

const count = 40_000

test "forty thousand plain lines render" {
  set_time_limit(30s)
  file = lines(List.filled_by(count, n => code("const value{n} = compute({n}, options);")))
  text = render(file)
  expect text.size == 1_737_779
  expect text == List.filled_by(count, n => "const value{n} = compute({n}, options);").join("\n")
}

test "forty thousand functions render" {
  set_time_limit(30s)
  var out = Emitter()
  functions = List.filled_by(count, n => {
    (function, x) = (out.symbol("f{n}"), out.symbol("x"))
    scope("def {declare_outside(function)}({declare(x)}):\n{indent("print({x})\nreturn {x}")}")
  })

  expect text_of(out, lines(functions))
    == List.filled_by(count, n => "def f{n}(x):\n    print(x)\n    return x").join("\n")
}
