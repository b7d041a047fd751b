// Imports under a fixed name of the caller's choice, in the language of README.md's example.

import emitter {
  Emitter, Fragment, code, declare, declare_outside, imported, imported_fixed, imported_module,
  imported_module_fixed, mention, raw, scope,
}
import ./languages

fn python(out: Emitter, file: Fragment) -> Text { out.render(file, languages.python()).text }

test "raw text can use a whole module, and a parameter gives way to it" {
  var out = Emitter()
  (function, parameter) = (out.symbol("f"), out.symbol("re"))
  escape = code("{mention(imported_module_fixed("re", "re"))}{raw("re.escape(", uses: ["re"])}")
  file = scope("""
    def {declare_outside(function)}({declare(parameter)}):
        return {escape}{parameter})
    """)

  expect python(out, file) == "import re as re\ndef f(re_2):\n    return re.escape(re_2)"
}

test "raw text can use one name from a module by the alias that it expects" {
  dt = mention(imported_fixed("datetime", "datetime", alias: "dt"))
  expect python(Emitter(), "{dt}{raw("dt.now()", uses: ["dt"])}")
    == "from datetime import datetime as dt\ndt.now()"
}

test "an alias gives way to a fixed import, but only if that's used" {
  fixed = imported_fixed("datetime", "datetime", alias: "dt")
  again = imported_fixed("datetime", "datetime", alias: "dt")
  ordinary = imported("clock", "dt")
  expect python(Emitter(), "{fixed} {ordinary} {again}")
    == "from clock import dt as dt_2\nfrom datetime import datetime as dt\ndt dt_2 dt"
  expect python(Emitter(), "{ordinary}") == "from clock import dt as dt\ndt"
}

test "a fixed import that's asked for twice is imported once" {
  modules = code("{imported_module_fixed("numpy", "np")} {imported_module_fixed("numpy", "np")}")
  names = code("{imported_fixed("a", "x")} {imported_fixed("a", "x", alias: "x")}")
  expect python(Emitter(), modules) == "import numpy as np\nnp np"
  expect python(Emitter(), names) == "from a import x as x\nx x"
}

test "a fixed import is refused if it's clashing, reserved, illegal or hidden" {
  var out = Emitter()
  np = imported_module_fixed("numpy", "np")
  hider = declare(out.fixed_symbol("np"))
  expect python(out, "{np} {imported_module_fixed("cupy", "np")}") fails :clashing_names("np")
  expect python(out, "{imported_module_fixed("numpy", "class")}") fails :reserved_name("class")
  expect python(out, "{imported_module_fixed("numpy", "n-p")}") fails :illegal_name("n-p")
  expect python(out, scope("{hider} {np}")) fails :captured("np")
  expect python(out, scope("{hider} {mention(np)}")) fails :captured("np")
}

test "only the alias has to be legal and unreserved" {
  expect python(Emitter(), "{imported_fixed("a", "class", alias: "x")}")
    == "from a import class as x\nx"
  expect python(Emitter(), "{imported_fixed("a", "x", alias: "class")}") fails :reserved_name(
    "class"
  )
}

test "raw text never means an import that may be renamed" {
  expect python(Emitter(), "{raw("open(p)", uses: ["open"])} {imported("gzip", "open")}")
    == "from gzip import open as open_2\nopen(p) open_2"
  expect python(Emitter(), "{mention(imported_module("re", "re"))}{raw("re", uses: ["re"])}")
    == "import re as re_2\nre"
}
