# emitter
A package for code generators. You assemble source code for any language from fragments of text, scopes, symbols and sections that are filled later. When you render, it gathers the imports that are used, and gives every symbol one legal name that shadows nothing.

Add it with `stet add DIR local/emitter`, where DIR is this folder.

```stet
import local/emitter { Emitter, Fragment, Import, Language, declare, declare_outside, imported, scope }

fn python_imports(list: [Import]) -> Text {
  list.map(each => match each.name {
    some(name) => "from {each.module} import {name} as {each.alias}\n"
    none => "import {each.module} as {each.alias}\n"
  }).join("")
}

fn main() {
  var out = Emitter("rows")
  function = out.symbol("parse-row")
  parameter = out.symbol("class")
  row = out.symbol("loads")
  body = out.section("body")

  file: Fragment = scope("""
    def {declare_outside(function)}({declare(parameter)}):
        {body}
    """)

  out.fill(body, """
    {declare(row)} = {imported("json", "loads")}({parameter})
    return {row}
    """)

  python = Language { reserved: ["class", "def", "return"], format_imports: python_imports }
  Console.print(out.render(file, python).text)
}
```
```python
from json import loads as loads
def parse_row(class_2):
    loads_2 = loads(class_2)
    return loads_2
```
demo/ has two longer programs, a JavaScript client generator and a GLSL shader generator, with their output in demo/expected/.

## Fragments
Where a `Fragment` is expected, a string literal is one, and `code("…")` makes it one anywhere else. It can interpolate fragments, symbols, sections, text, integers and your own `ToFragment` types. Every line of an interpolation gets the *margin* of the literal's line that it's on, which is the spaces and tabs that the line starts with. Write `\{` for a brace.

| Call | What it gives |
|-|-|
| `indent(body)`, `join(parts, separator)`, `lines(parts)`, `fragment.add(more)` | Layout |
| `text(s)`, `verbatim(s)` | Text. The later lines of verbatim text aren't indented, as a multi-line string needs |
| `or_else(body, fallback)` | The body, with the fallback before it if the body is blank |
| `out.section(label)` | A place to fill later, once by `out.fill` or piece by piece by `out.append` |
| `out.symbol(preferred)`, `out.fixed_symbol(name)` | A symbol that may be renamed, or one that may not. Interpolate it to refer to it |
| `scope(body)` | A scope. It writes no braces |
| `declare(symbol)`, `declare_outside(symbol)` | The name, declared in the nearest scope or in the one around that |
| `member(symbol)` | The name, for a field after a dot, where scope doesn't matter |
| `imported(module, name)`, `imported_module(module, preferred)` | A symbol that's imported if it's used, under an alias if need be |
| `imported_fixed(module, name)`, `imported_fixed(module, name, alias)`, `imported_module_fixed(module, alias)` | The same under a fixed name, which is `alias` or else `name`. It's for raw text, or for C or Java |
| `mention(symbol)` | A use of a symbol that writes nothing |
| `imports()` | Where the imports go, if not at the top |
| `global(name)`, `raw(s, declares: […], uses: […])` | Names in your own text, which generated names then avoid |

**Spaces or tabs between two interpolations are a margin for the second, if they start a line of the output,** as if they and it were a literal of their own. So `"if x:\n{comment}    {body}"` indents all of the body, if the comment is empty or ends in a line break. They stay plain text in the middle of a line, as after the comment `y;`, or if any other text is with them, as in `"{comment}    return {value}"`. Then the interpolation's later lines don't get them. A line's margins and indents come out in the order that they began, even if a margin holds nothing.

**Text is never parsed.** A name that you write as plain text, such as `print`, is safe from capture only if you reserve it or write it with `global` or `raw`.

**To give a snippet its module, import that under a fixed name,** and `mention` it beside the snippet:
```stet
snippet = raw("re.fullmatch('a+', s)", uses: ["re"])
call = code("{mention(imported_module_fixed("re", "re"))}{snippet}")
```
The file gets `import re as re`, and generated names give way to it. If it's illegal, reserved, clashing or hidden where it's mentioned, `render` fails. For one name from a module, write `imported_fixed("datetime", "datetime", alias: "dt")`. Don't use `imported` or `imported_module` here. `uses` never means a symbol that may be renamed, since the snippet may mean a built-in of that spelling, so that import would become `re_2`.

**A line that begins at a line break in verbatim text is never indented,** even if that break is the text's last character. So `"return '''{verbatim(description)}'''"` keeps the string's value, however the description ends. Spaces that you write on that line stay, and the next line break outside verbatim text brings indentation back. If you want an indented statement next, write the line break outside the verbatim text, as in `"{verbatim(comment)}\nreturn"`.

`out.render(file, language)` returns an `Output`, which has the `text`, and `name_of(symbol)` for when the caller needs a name, as for a shader's uniform. Or it fails with a `Problem` (problems.stet), and returns no text. A `Language` (language.stet) has the reserved words, and your functions for making a legal identifier and formatting imports. It can also ignore the case of ASCII letters, and spell numbered names its own way.

Use a symbol or a section only with the emitter that made it. **If a program has several emitters, give each its own name,** as in `Emitter("client")`. Then a stray symbol is out of scope, and a stray section is unfilled. Emitters with the same name or with none, and copies of one emitter, can take each other's symbols and sections for their own.

## A fallback for a blank body
`or_else(body, fallback)` saves you from tracking whether a body wrote anything. This uses the `python` language from above:
```stet
fields = List<Fragment>()
file = code("class Empty:\n{indent(or_else(lines(fields), "pass"))}")
Console.print(Emitter().render(file, python).text)
```
```python
class Empty:
    pass
```
- **A body is blank** if it writes nothing but spaces, tabs, carriage returns and line breaks. A comment or a symbol's name isn't blank. It's judged when you render, so it may hold sections that you fill later.
- **A blank body is still written,** after its fallback, so its blanks and its `mention`s stay. The call makes no scope and adds no line break. It may be nested, and what an inner one writes counts toward the body around it.
- **A fallback that isn't written** declares nothing, imports nothing and takes no name, and its references aren't checked. Its sections still have to be filled.
- **`imports()` is blank** if the file has none, or your format makes only blanks of them. That's first judged without the fallbacks that depend on it. If your format leaves imports blank there, the files are rendered again, and once more each time that the new fallbacks make another file's imports blank.
- **It's an error, `circular_fallback`, if the imports get a fallback for being blank and then aren't blank.** That happens if the fallback has the file's only import, or if a fallback, even another file's, renames something so that your format has an import to write. A fallback is never taken back, so you may get this error where some other choice of fallbacks would have worked. `render_all` names the module that has those imports.

## Several files
`out.render_all(files, language)` renders a list of files that use each other's symbols, and returns an `Output` for each, in your order. This uses the `python` language from above:
```stet
var out = Emitter("schemas")
user = out.symbol("User")
team = out.symbol("Team")
users = File { module: "users", fragment: "class {declare(user)}: team: '{team}'" }
teams = File { module: "teams", fragment: "class {declare(team)}: owner: '{user}'" }

for output in out.render_all([users, teams], python) { Console.print(output.text) }
```
```python
from teams import Team as Team
class User: team: 'Team'
```
```python
from users import User as User
class Team: owner: 'User'
```
- **A file exports** the symbols that it declares in its outermost scope, but not its imports or the names in its raw text. So don't wrap a whole file in `scope`.
- **A file imports** another's export if it refers to it or mentions it, and doesn't declare it anywhere itself. Your format gets the exporter's module, the name there and the alias here, sorted with the other imports by module and then by name. The alias comes from the symbol's preferred spelling, and a fixed symbol keeps its name. Files may import in a circle, and whether the target can load that is up to you. An import that you spell out with `imported` is never linked, even if it names one of your modules.
- **For a relative path,** give the `Language` a `format_imports_for(module, list)` in place of `format_imports`. It's also told the module that it's writing for.
- **A `member`** may be declared in any scope of any file. It has the name that it's declared under, even where this file has an alias for it, and it imports nothing.
- **A symbol that several files declare has one name,** as a variable of two shaders needs. Otherwise files don't compete for names. Each has its own globals, place for imports and numbering, and a section may be placed in several.
- **If any file has a mistake,** the call fails with a `FileProblem`, which has the `module` and the `problem`, and returns no text. If several files have mistakes, the error may be about any of them. A reference to what no file exports is `out_of_scope`. Two files with one module name are `duplicate_module`, and needing to import what several files export is `ambiguous_import`.

## How names are chosen
Two symbols compete for a name if one's scope is the other's or is inside it.
1. Fixed names and globals are never changed.
2. Each other symbol gets its preferred spelling if that's legal, unreserved and free. Outer scopes go first, then earlier declarations, and a scope's imports go last, sorted by module. A symbol that's declared in several scopes takes its turn in the first of them, so it may beat an outer rival in another.
3. Those whose spelling was illegal get its legal form, if that's free, in the same order.
4. The rest are numbered: `x_2`, `x_3` and so on, though a crowded file may skip some numbers. A numbered name is never one that any symbol in the file asked for. If `legalize` limits the length, the name is shortened to make room.

With several files, each step goes through them in your order. A symbol that several declare takes its turn in the first, and needs a name that's free in each. If it's numbered, it avoids what was asked for in any of them. Rival imports from one of your modules go in the order that it declares them.

No other names are invented. **A symbol is refused with `no_legal_name` only if no number from 2 to 1,000 gives it a free numbered name,** however far the name is shortened. Larger numbers are used too, but not all of them are tried, and other legal names may remain. With a limit of two characters, the twelfth symbol in a scope that wants `ab` is refused.

## What's proved and what's tested
**Proved** of `render`, for any fragment, which is a list of pieces such as text, declarations and references. The claims are at the top of `render`, and their terms are in rules.stet, mistakes.stet, meaning.stet and fallback_rules.stet.
- A blank body gets its fallback, and no other body does, however they're nested. That includes `imports()`, which counts as blank exactly when the imports' text in the output is. The rules below don't apply to a fallback that isn't written, except that its sections are still checked.
- Each declared symbol has one name. A fixed name, including an import's, is as you spelled it. Every name is legal and unreserved, apart from those in raw text.
- Two symbols with one name are never in scope together, unless both names are fixed.
- Looking a name up from where it's referred to finds the symbol that you meant. A `member` isn't looked up. No generated name captures a name that you list in `raw`'s `uses`, and nothing captures a `global`.
- A symbol is renamed only if its spelling is illegal, reserved, a global of the file, or the name of another symbol that's in scope along with it.
- A section gives the same pieces as its contents would in its place, and the rules here are about those pieces. `fill` and `append` change only their own section, and `fill` fails, changing nothing, exactly when that's already filled.
- The output is your text, each symbol's name and the imports' text, in order. This leaves out the spaces and tabs that a line starts with, even those that you wrote.
- The imports' text is what your format makes of exactly the imported symbols that are used, each once and with its name as the alias.
- From the first character of verbatim text up to the next line break outside verbatim text, the output is exactly your text, names and imports, with no indentation added.
- Each of these is refused: an unfilled section or one inside itself, a reference that's out of scope or hidden by a fixed name, fixed names that clash, an illegal or reserved fixed name, a symbol that's declared where it's already in scope, a declared import, an undeclared `member`, `declare_outside` in no scope, and a second `imports()`.
- A file with none of those mistakes can be refused only with `circular_fallback`, with `no_legal_name`, or with `no_import_format` in a language with no format for imports. The first needs a fallback for blank imports, and imports that aren't blank once it's written. It isn't proved that the other two are reported only when they should be, so a correct file isn't proved to render.

**Proved** of `render_all`, for any list of files. The claims are at the top of it, and their terms are in file_rules.stet too.
- The rules above hold in each file, counting what it imports from the others as its imports, with two differences. A symbol may be renamed for a reason in another file that declares it too, and a `member` may be another file's symbol.
- A symbol has one name in all the files that declare it.
- A file imports from the others exactly the exports that it refers to or mentions and doesn't declare. Each such import has the exporter's module and the name that the symbol has there, and `format_imports_for` is told the file's own module. A `member` from another file is written with the name that it's declared under.
- Two files with one module name are refused, and so is needing to import what several files export. An error names a module that has a mistake or a circular fallback, unless it's `no_legal_name`, or `no_import_format` in a language with no format for imports.

**Proved** of the search for one symbol's numbered name, in the terms of numbering_rules.stet: it gives up only if no number from 2 to 1,000 gives a free name, however far the name is shortened. That it's given the right list of names that other symbols asked for, and that nothing else reports `no_legal_name`, is only tested.

**Where the proofs stop.** They start from a fragment's pieces, and cover the calls that return, so they don't show that rendering ends or never panics. What they say of the output's text, including its imports and whether they're blank, is proved only if `indentation` is spaces or tabs. That each scope's two ends match is checked at run time, and so is that another file's symbol has been given a name. Your `Language` is trusted: whatever `legalize` returns counts as legal, unless it's empty, and `name_key` says which names are the same. As with any Stet library, the proofs are checked with the package's own uses, and `stet doc PROVE-MORE.library` says how to rely on them in yours.

**Only tested:**
- That literals, `scope`, `declare`, `or_else` and the other calls make the right pieces, and that each new symbol and section is distinct. Only three have claims: `raw` keeps each of its names, and `imported_fixed` and `imported_module_fixed` make a fixed symbol with the module, name and alias that you gave.
- The spaces and tabs that each line starts with and their order, and that indentation comes back after verbatim text.
- That `no_import_format` is reported only when an import is used, and that `circular_fallback` isn't reported where the imports aren't blank to begin with.
- Which of two rivals is renamed, and how it's numbered. So it's also only tested that a file with sections or fallbacks comes out byte for byte as it would with their pieces written in place.
- The order of the imports, which `Problem` is reported, and `name_of`.
- That adding a file changes no other's text unless they declare a symbol in common, and that a list of one file gives the same text as `render`.
- Which module `no_legal_name` and `no_import_format` are reported for.

Thousands of random programs, in four languages, are checked against a brute-force model (tests/rules.tests). It looks each name up, writes the whole expected file, and says which errors would be true. The programs use every kind of declaration, reference, import and section, and fallbacks that are written and that aren't. Thousands of random lists of files are checked against a model that links them, and takes the turns for names by brute force (tests/projects.tests). Thousands of random layouts are checked against a model of each line's indentation and of which bodies are blank (tests/layout.tests). Hundreds of random crowds are rendered until a symbol is refused, and then every numbered name is tried for it (tests/crowding.tests). Layout and each error also have example tests. test/large.stet builds and renders 100,000 functions, nested scopes, nested fallbacks, aliases and more, test/crowds.stet renders 150 kinds of file in which thousands of symbols compete for names, and test/many_files.stet renders lists of up to 50,000 files. Each takes about a second or less when optimized, and fails if it goes over a limit on time or memory. test/javascript.sh renders files of 40,000 parts as JavaScript, in fourteen shapes, each within a time limit.
