// Imports under a fixed name of the caller's choice, in the language of README.md's example.

import emitter {
  Emitter, code, declare, declare_outside, imported, imported_fixed, imported_module,
  imported_module_fixed, mention, raw, scope,
}
import ./helpers { text_of }
import ./languages { python }

test "raw text can use a whole module, and a parameter gives way to it" {
  var out = Emitter()
  (function, parameter) = (out.symbol("f"), out.symbol("re"))
  escape = code("{mention(imported_module_fixed("re", "re"))}{raw("re.escape(", uses: ["re"])}")
  file = scope("""
    def {declare_outside(function)}({declare(parameter)}):
        return {escape}{parameter})
    """)

  expect text_of(out, file, python()) == "import re as re\ndef f(re_2):\n    return re.escape(re_2)"
}

test "raw text can use one name from a module by the alias that it expects" {
  dt = mention(imported_fixed("datetime", "datetime", alias: "dt"))
  expect text_of(Emitter(), "{dt}{raw("dt.now()", uses: ["dt"])}", python())
    == "from datetime import datetime as dt\ndt.now()"
}

test "an alias gives way to a fixed import, but only if that's used" {
  fixed = imported_fixed("datetime", "datetime", alias: "dt")
  again = imported_fixed("datetime", "datetime", alias: "dt")
  ordinary = imported("clock", "dt")
  expect text_of(Emitter(), "{fixed} {ordinary} {again}", python())
    == "from clock import dt as dt_2\nfrom datetime import datetime as dt\ndt dt_2 dt"
  expect text_of(Emitter(), "{ordinary}", python()) == "from clock import dt as dt\ndt"
}

test "a fixed import that's asked for twice is imported once" {
  modules = code("{imported_module_fixed("numpy", "np")} {imported_module_fixed("numpy", "np")}")
  names = code("{imported_fixed("a", "x")} {imported_fixed("a", "x", alias: "x")}")
  expect text_of(Emitter(), modules, python()) == "import numpy as np\nnp np"
  expect text_of(Emitter(), names, python()) == "from a import x as x\nx x"
}

test "a fixed import is refused if it's clashing, reserved, illegal or hidden" {
  var out = Emitter()
  np = imported_module_fixed("numpy", "np")
  hider = declare(out.fixed_symbol("np"))
  rival = imported_module_fixed("cupy", "np")
  reserved = imported_module_fixed("numpy", "class")
  illegal = imported_module_fixed("numpy", "n-p")
  expect text_of(out, "{np} {rival}", python()) fails :clashing_names("np")
  expect text_of(out, "{reserved}", python()) fails :reserved_name("class")
  expect text_of(out, "{illegal}", python()) fails :illegal_name("n-p")
  expect text_of(out, scope("{hider} {np}"), python()) fails :captured("np")
  expect text_of(out, scope("{hider} {mention(np)}"), python()) fails :captured("np")
}

test "only the alias has to be legal and unreserved" {
  reserved_name = imported_fixed("a", "class", alias: "x")
  reserved_alias = imported_fixed("a", "x", alias: "class")
  expect text_of(Emitter(), "{reserved_name}", python()) == "from a import class as x\nx"
  expect text_of(Emitter(), "{reserved_alias}", python()) fails :reserved_name("class")
}

test "raw text never means an import that may be renamed" {
  expect text_of(Emitter(), "{raw("open(p)", uses: ["open"])} {imported("gzip", "open")}", python())
    == "from gzip import open as open_2\nopen(p) open_2"

  re = mention(imported_module("re", "re"))
  expect text_of(Emitter(), "{re}{raw("re", uses: ["re"])}", python()) == "import re as re_2\nre"
}
