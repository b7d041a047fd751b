# emitter
A package for code generators. You assemble source code for any language from fragments of text, scopes, symbols and sections that are filled later. When you render, it gathers the imports that are used, and gives every symbol one legal name that shadows nothing.

Add it with `stet add DIR local/emitter`, where DIR is this folder.

```stet
import local/emitter { Emitter, Fragment, Import, Language, declare, declare_outside, imported, scope }

fn python_imports(list: [Import]) -> Text {
  list.map(each => match each.name {
    some(name) => "from {each.module} import {name} as {each.alias}\n"
    none => "import {each.module} as {each.alias}\n"
  }).join("")
}

fn main() {
  var out = Emitter("rows")
  function = out.symbol("parse-row")
  parameter = out.symbol("class")
  row = out.symbol("loads")
  body = out.section("body")

  file: Fragment = scope("""
    def {declare_outside(function)}({declare(parameter)}):
        {body}
    """)

  out.fill(body, """
    {declare(row)} = {imported("json", "loads")}({parameter})
    return {row}
    """)

  python = Language { reserved: ["class", "def", "return"], format_imports: python_imports }
  Console.print(out.render(file, python).text)
}
```
```python
from json import loads as loads
def parse_row(class_2):
    loads_2 = loads(class_2)
    return loads_2
```
demo/ has two longer programs, a JavaScript client generator and a GLSL shader generator, with their output in demo/expected/.

## Fragments
Where a `Fragment` is expected, a string literal is one, and `code("…")` makes it one anywhere else. It can interpolate fragments, symbols, sections, text, integers and your own `ToFragment` types. Every line of an interpolation gets the leading spaces of the line that it's on. Write `\{` for a brace.

| Call | What it gives |
|-|-|
| `indent(body)`, `join(parts, separator)`, `lines(parts)`, `fragment.add(more)` | Layout |
| `text(s)`, `verbatim(s)` | Text. The later lines of verbatim text aren't indented, as a multi-line string needs |
| `out.section(label)` | A place to fill later, once by `out.fill` or piece by piece by `out.append` |
| `out.symbol(preferred)`, `out.fixed_symbol(name)` | A symbol that may be renamed, or one that may not. Interpolate it to refer to it |
| `scope(body)` | A scope. It writes no braces |
| `declare(symbol)`, `declare_outside(symbol)` | The name, declared in the nearest scope or in the one around that |
| `member(symbol)` | The name, for a field after a dot, where scope doesn't matter |
| `imported(module, name)`, `imported_module(module, preferred)` | A symbol that's imported if it's used, under an alias if need be |
| `imported_fixed(module, name)`, `imported_fixed(module, name, alias)`, `imported_module_fixed(module, alias)` | The same under a fixed name, which is `alias` or else `name`. It's for raw text, or for C or Java |
| `mention(symbol)` | A use of a symbol that writes nothing |
| `imports()` | Where the imports go, if not at the top |
| `global(name)`, `raw(s, declares: […], uses: […])` | Names in your own text, which generated names then avoid |

**Text is never parsed.** A name that you write as plain text, such as `print`, is safe from capture only if you reserve it or write it with `global` or `raw`.

**To give a snippet its module, import that under a fixed name,** and `mention` it beside the snippet:
```stet
snippet = raw("re.fullmatch('a+', s)", uses: ["re"])
call = code("{mention(imported_module_fixed("re", "re"))}{snippet}")
```
The file gets `import re as re`, and generated names give way to it. If it's illegal, reserved, clashing or hidden where it's mentioned, `render` fails. For one name from a module, write `imported_fixed("datetime", "datetime", alias: "dt")`. Don't use `imported` or `imported_module` here. `uses` never means a symbol that may be renamed, since the snippet may mean a built-in of that spelling, so that import would become `re_2`.

**A line that begins at a line break in verbatim text is never indented,** even if that break is the text's last character. So `"return '''{verbatim(description)}'''"` keeps the string's value, however the description ends. Spaces that you write on that line stay, and the next line break outside verbatim text brings indentation back. If you want an indented statement next, write the line break outside the verbatim text, as in `"{verbatim(comment)}\nreturn"`.

`out.render(file, language)` returns an `Output`, which has the `text`, and `name_of(symbol)` for when the caller needs a name, as for a shader's uniform. Or it fails with a `Problem` (problems.stet), and returns no text. A `Language` (language.stet) has the reserved words, and your functions for making a legal identifier and formatting imports. It can also ignore the case of ASCII letters, and spell numbered names its own way.

Use a symbol or a section only with the emitter that made it. **If a program has several emitters, give each its own name,** as in `Emitter("client")`. Then a stray symbol is out of scope, and a stray section is unfilled. Emitters with the same name or with none, and copies of one emitter, can take each other's symbols and sections for their own.

## How names are chosen
Two symbols compete for a name if one's scope is the other's or is inside it.
1. Fixed names and globals are never changed.
2. Each other symbol gets its preferred spelling if that's legal, unreserved and free. Outer scopes go first, then earlier declarations, and a scope's imports go last, sorted by module. A symbol that's declared in several scopes takes its turn in the first of them, so it may beat an outer rival in another.
3. Those whose spelling was illegal get its legal form, if that's free, in the same order.
4. The rest are numbered: `x_2`, `x_3` and so on, though a crowded file may skip some numbers. A numbered name is never one that any symbol in the file asked for. If `legalize` limits the length, the name is shortened to make room.

No other names are invented. Once the numbered ones run out, `render` fails with `no_legal_name`, even if legal names remain. With a limit of two characters, that happens to the twelfth symbol in a scope that wants `ab`.

## What's proved and what's tested
**Proved** of `render`, for any fragment, which is a list of pieces such as text, declarations and references. The claims are at the top of `render`, and their terms are in rules.stet, mistakes.stet and meaning.stet.
- Each declared symbol has one name. A fixed name, including an import's, is as you spelled it. Every name is legal and unreserved, apart from those in raw text.
- Two symbols with one name are never in scope together, unless both names are fixed.
- Looking a name up from where it's referred to finds the symbol that you meant. A `member` isn't looked up. No generated name captures a name that raw text uses, and nothing captures a global.
- A symbol is renamed only if its spelling is illegal, reserved, a global of the file, or the name of another symbol that's in scope along with it.
- A section gives the same pieces as its contents would in its place, and the rules here are about those pieces. `fill` and `append` change only their own section, and `fill` fails, changing nothing, exactly when that's already filled.
- If `indentation` is spaces or tabs, then apart from those that lines start with, the output is your text, each symbol's name and the imports' text, in order. The imports' text is what `format_imports` makes of exactly the imported symbols that are used, each once and with its name as the alias.
- If `indentation` is spaces or tabs, then from the first character of verbatim text up to the next line break outside verbatim text, the output is exactly your text, names and imports, with no indentation added.
- Each of these is refused: an unfilled section or one inside itself, a reference that's out of scope or hidden by a fixed name, fixed names that clash, an illegal or reserved fixed name, a symbol that's declared where it's already in scope, a declared import, an undeclared `member`, `declare_outside` in no scope, and a second `imports()`. Any other refusal is `no_legal_name`, or `no_import_format` in a language with no `format_imports`.

**Where the proofs stop.** They start from a fragment's pieces, and cover the calls that return, so they don't show that `render` ends or never panics. That each scope's two ends match is checked at run time. Your `Language` is trusted: whatever `legalize` returns counts as legal, unless it's empty, and `name_key` says which names are the same. As with any Stet library, the proofs are checked with the package's own uses, and `stet doc PROVE-MORE.library` says how to rely on them in yours.

**Only tested:**
- That literals, `scope`, `declare` and the other calls make the right pieces, and that each new symbol and section is distinct. Only three have claims: `raw` keeps each of its names, and `imported_fixed` and `imported_module_fixed` make a fixed symbol with the module, name and alias that you gave.
- How far each line is indented, and so that indentation comes back after verbatim text.
- That `no_legal_name` is reported only when the numbered names have run out, and `no_import_format` only when an import is used.
- Which of two rivals is renamed, and how it's numbered. So it's also only tested that a file with sections comes out byte for byte as it would without them.
- The order of the imports, which `Problem` is reported, and `name_of`.

Thousands of random programs, in four languages, are checked against a brute-force model (tests/rules.tests). It looks each name up, writes the whole expected file, and says which errors would be true. The programs use every kind of declaration, reference, import and section. Thousands of random layouts are checked against a model of each line's indentation (tests/layout.tests). Layout and each error also have example tests. test/large.stet builds and renders 100,000 functions, nested scopes, aliases and more, and test/crowds.stet renders 150 kinds of file in which thousands of symbols compete for names. Each takes about a second or less when optimized, and fails if it goes over a limit on time or memory.
