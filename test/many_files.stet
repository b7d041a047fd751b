// Renders long lists of files, in the shapes that could easily take quadratic time, and checks what
// each list costs and what every file says.

import emitter {
  Emitter, File, Fragment, Language, Symbol, code, declare, global, imported, imports, join, member,
  or_else, scope,
}
import tasks
import ../tests/languages { python }
import ./shapes { module_of, rival }

const count = 50_000

// These are several times what a list needs, and far too little for quadratic work.
const limits = tasks.Limits { cpu: :total(30s), memory: 2 << 30 }

data WrongText { shape: Text, file: Int }
data TooCostly { shape: Text }

fn item(index: Int) -> Text { rival("item", index) }

fn items(from: Int, size: Int) -> Text { List.filled_by(size, at => item(from + at)).join(" ") }

fn new_items(edit out: Emitter, size: Int) -> List<Symbol> {
  List.filled_by(size, _ => out.symbol("item"))
}

fn declare_all(symbols: [Symbol]) -> Fragment { join(symbols.map(each => declare(each)), " ") }

fn refer_to_all(symbols: [Symbol]) -> Fragment {
  join(symbols.map(each => each.to_fragment()), " ")
}

fn check(
  shape: Str,
  build: concurrent fn(edit Emitter) -> List<Fragment>,
  expected: fn(Int) -> Text,
) {
  // Each file would have to pay for these if it had a copy of its own.
  language = Language { ..python(), reserved: List.filled_by(10_000, at => "word{at}") }
  start = Clock.monotonic()
  texts = tasks.isolated(limits, () => {
    var out = Emitter()
    fragments = build(edit out)
    files =
      List.filled_by(fragments.size, at => File { module: module_of(at), fragment: fragments[at] })
    out.render_all(files, language).map(output => output.text)
  }) catch tasks.StopReport(_) {
    fail TooCostly { shape }
  }

  Console.print("{shape}: {texts.size} files in {Clock.monotonic() - start}")
  for file, text in texts {
    if text != expected(file) { fail WrongText { shape, file } }
  }
}

// Each file declares `size` symbols, and imports those of the next.
fn check_circle(files: Int, size: Int) {
  check(
    "a circle with {size} in each",
    (edit out) => {
      symbols = List.filled_by(files, _ => new_items(edit out, size))
      List.filled_by(files, at => {
        join([declare_all(symbols[at]), refer_to_all(symbols[(at + 1) % files])], " ")
      })
    },
    file => {
      next = module_of((file + 1) % files)
      in_order = List.filled_by(size, at => at).sorted_by(at => item(at))
      header = in_order.map(at => "from {next} import {item(at)} as {item(size + at)}\n").join("")
      header + items(0, 2 * size)
    },
  )
}

fn main() {
  check_circle(2000, 50)
  check_circle(count, 1)

  check(
    "one file imports from all",
    (edit out) => {
      symbols = new_items(edit out, count)
      symbols.map(each => declare(each)) + [refer_to_all(symbols)]
    },
    file => {
      if file < count { return "item" }
      header = List.filled_by(count, at => "from {module_of(at)} import item as {item(at)}\n")
      header.join("") + items(0, count)
    },
  )

  check(
    "all use one file",
    (edit out) => {
      symbols = new_items(edit out, count)
      uses: List<Fragment> = symbols.map(each => "{each} {member(each)} {imported("a", "b")}")
      uses + [declare_all(symbols)]
    },
    file => {
      if file == count { return items(0, count) }
      "from a import b as b\nfrom {module_of(count)} import {item(file)} as item\nitem {item(file)} b"
    },
  )

  check(
    "each takes one name from a symbol that all declare",
    (edit out) => {
      common = declare(out.symbol("item"))
      List.filled_by(count, at => join([scope(common), global(item(at))], " "))
    },
    file => "{item(count)} {item(file)}",
  )

  check(
    "two files declare the same crowd",
    (edit out) => List.filled(2, declare_all(new_items(edit out, count))),
    _ => items(0, count),
  )

  check(
    "each has a fallback for its imports",
    (edit out) => {
      symbols = new_items(edit out, count)
      header = or_else(imports(), "none\n")
      List.filled_by(count, at => code("{header}{declare(symbols[at])} {symbols[at - at % 2]}"))
    },
    file => {
      if file % 2 == 0 { return "none\nitem item" }
      "from {module_of(file - 1)} import item as item_2\nitem item_2"
    },
  )
}
