# emitter
This is a package for programs that generate source code, such as a schema compiler or a shader editor. You put a file together from fragments of text, in any target language. The package indents it, gathers the imports that it uses, and gives every symbol one legal name that shadows nothing.

## Generating a file
Add the package to your project with `stet add DIR local/emitter`, where DIR is this folder. Then save this as src/main.stet, and start it with `stet run`:
```stet
import local/emitter { Emitter, Fragment, Import, Language, declare, declare_outside, imported, scope }

fn python_imports(list: [Import]) -> Text {
  list.map(each => match each.name {
    some(name) => "from {each.module} import {name} as {each.alias}\n"
    none => "import {each.module} as {each.alias}\n"
  }).join("")
}

fn main() {
  var out = Emitter("rows")
  function = out.symbol("parse-row")
  parameter = out.symbol("class")
  row = out.symbol("loads")
  body = out.section("body")

  file: Fragment = scope("""
    def {declare_outside(function)}({declare(parameter)}):
        {body}
    """)

  out.fill(body, """
    {declare(row)} = {imported("json", "loads")}({parameter})
    return {row}
    """)

  python = Language { reserved: ["class", "def", "return"], format_imports: python_imports }
  Console.print(out.render(file, python).text)
}
```
It prints:
```python
from json import loads as loads
def parse_row(class_2):
    loads_2 = loads(class_2)
    return loads_2
```
The program takes four steps:
1. It makes a *symbol* for each thing that needs a name, and says which spelling it prefers.
2. It writes the file as a *fragment*. `scope` marks where the function's own symbols can be seen, `declare` introduces a symbol, and interpolating a symbol refers to it.
3. It leaves a *section* for the function's body, and fills that later.
4. It renders the file for a *language*. Only then are the names chosen. Here `parse-row` was illegal, `class` was reserved, and `loads` would have hidden the import.

`render` returns an `Output`. That has the `text`, and `name_of(symbol)` for when you need to know a name, such as that of a shader's uniform. If the file has a mistake, such as an unfilled section or a reference that's out of scope, `render` fails with a `Problem` and returns no text. problems.stet lists them all.

demo/ has two longer programs, a JavaScript client generator and a GLSL shader generator. Their output is in demo/expected/.

## Writing fragments
A string literal is a fragment wherever a `Fragment` is expected, and `code("…")` makes it one anywhere else. It can interpolate fragments, symbols, sections, text, an `Int` and your own `ToFragment` types. Write `\{` for a brace.

The spaces and tabs that start a line of a literal are its *margin*. Every line of what you interpolate there gets that margin, which is how both lines of the body above were indented.

| Call | What it gives |
|-|-|
| `indent(body)` | The body, indented by one level |
| `join(parts, separator)`, `lines(parts)`, `fragment.add(more)` | Several fragments in a row |
| `text(s)`, `verbatim(s)` | Text. The later lines of verbatim text aren't indented, as a multi-line string needs |
| `or_else(body, fallback)` | The body, with the fallback before it if the body is blank |
| `out.section(label)` | A place to fill later, once by `out.fill` or piece by piece by `out.append` |
| `out.symbol(preferred)`, `out.fixed_symbol(name)` | A symbol that may be renamed, or one that may not |
| `scope(body)` | A scope. It writes no braces |
| `declare(symbol)`, `declare_outside(symbol)` | The name, declared in the nearest scope or in the one around that |
| `member(symbol)` | The name, for a field after a dot, where scope doesn't matter |
| `imported(module, name)`, `imported_module(module, preferred)` | A symbol that's imported if it's used, under an alias if need be |
| `imported_fixed(module, name)`, `imported_fixed(module, name, alias)`, `imported_module_fixed(module, alias)` | The same under a fixed name, which is `alias` or else `name`. It's for raw text, or for C or Java |
| `mention(symbol)` | A use of a symbol that writes nothing |
| `imports()` | Where the imports go, if not at the top |
| `global(name)`, `raw(s, declares: […], uses: […])` | Names in your own text, which generated names then avoid |

Use a symbol or a section only with the emitter that made it. If a program has several emitters, give each its own name, as in `Emitter("client")`. Then a stray symbol is out of scope, and a stray section is unfilled. Emitters with the same name or with none, and copies of one emitter, can take each other's symbols and sections for their own.

### Describing the language
A `Language` has the target's reserved words and its `indentation`. It also has your functions for making a legal identifier (`legalize`) and for writing the imports (`format_imports`). It can ignore the case of ASCII letters, and spell numbered names its own way. Every field has a default, and language.stet describes them. The examples below use the `python` language from above.

### Names in your own text
The package never parses your text. A name that you write as plain text, such as `print`, is safe from capture only if you reserve it, or write it with `global` or `raw`.

If a snippet needs a module, import that under a fixed name, and `mention` it beside the snippet:
```stet
snippet = raw("re.fullmatch('a+', s)", uses: ["re"])
call = code("{mention(imported_module_fixed("re", "re"))}{snippet}")
```
The file gets `import re as re`, and generated names give way to it. If that name is illegal, reserved, clashing or hidden where it's mentioned, `render` fails. For one name from a module, write `imported_fixed("datetime", "datetime", alias: "dt")`.

Don't use `imported` or `imported_module` for this. `uses` never means a symbol that may be renamed, since the snippet may mean a built-in of that spelling, so that import would become `re_2`.

### A fallback for a blank body
`or_else(body, fallback)` saves you from tracking whether a body wrote anything:
```stet
fields = List<Fragment>()
file = code("class Empty:\n{indent(or_else(lines(fields), "pass"))}")
Console.print(Emitter().render(file, python).text)
```
```python
class Empty:
    pass
```
A body is *blank* if it writes nothing but spaces, tabs, carriage returns and line breaks. A comment or a symbol's name isn't blank. That's judged when you render, so the body may hold sections that you fill later.

## Generating several files
`out.render_all(files, language)` renders a list of files that use each other's symbols. It returns an `Output` for each, in your order.
```stet
var out = Emitter("schemas")
user = out.symbol("User")
team = out.symbol("Team")
users = File { module: "users", fragment: "class {declare(user)}: team: '{team}'" }
teams = File { module: "teams", fragment: "class {declare(team)}: owner: '{user}'" }

for output in out.render_all([users, teams], python) { Console.print(output.text) }
```
```python
from teams import Team as Team
class User: team: 'Team'
from users import User as User
class Team: owner: 'User'
```
- **A file exports** the symbols that it declares in its outermost scope, so don't wrap a whole file in `scope`. It doesn't export its imports, or the names in its raw text.
- **A file imports** another's export if it refers to it or mentions it, and doesn't declare it anywhere itself. The alias comes from the symbol's preferred spelling, and a fixed symbol keeps its name. Files may import in a circle, and whether the target can load that is up to you.
- **Your format gets** the exporter's module, the name there and the alias here. All the imports are listed by module and then by name. An import that you spell out with `imported` is never linked, even if it names one of your modules.
- **For a relative path,** give the `Language` a `format_imports_for(module, list)` in place of `format_imports`. It's also told the module that it's writing for.
- **A `member`** may be declared in any scope of any file. It has the name that it's declared under, even where this file has an alias for it, and it imports nothing.
- **A symbol that several files declare has one name,** as a variable of two shaders needs. Otherwise files don't compete for names. Each has its own globals, place for imports and numbering, and a section may be placed in several.
- **If any file has a mistake,** the call fails with a `FileProblem`, which has the `module` and the `problem`, and returns no text. If several files have mistakes, the error may be about any of them. A reference to what no file exports is `out_of_scope`. Two files with one module name are `duplicate_module`, and needing to import what several files export is `ambiguous_import`.

## How names are chosen
Two symbols are *rivals* for a name if one's scope is the other's or is inside it. Names are given in four steps:
1. Fixed names and globals are never changed. A global keeps every generated name in its file from having its spelling.
2. Each other symbol gets its preferred spelling if that's legal, unreserved and free. Outer scopes go first, then earlier declarations, and a scope's imports go last, sorted by module. A symbol that's declared in several scopes has one name, and takes its turn in the first of them, so it may beat an outer rival in another.
3. Those whose spelling was illegal get its legal form, if that's free, in the same order.
4. The rest are numbered, as `x_2`, `x_3` and so on, though a crowded file may skip some numbers. A numbered name is never one that any symbol in the file asked for. If `legalize` limits the length, the name is shortened to make room.

With several files, each step goes through them in your order. A symbol that several declare takes its turn in the first, and needs a name that's free in each. If it's numbered, it avoids what was asked for in any of them. Rival imports from one of your modules go in the order that it declares them.

No other names are invented. A symbol is refused with `no_legal_name` only if no number from 2 to 1,000 gives it a free numbered name, however far the name is shortened. Larger numbers are used too, but not all of them are tried, and other legal names may remain. With a limit of two characters, the twelfth symbol in a scope that wants `ab` is refused.

## Finer points
### Margins
Spaces or tabs between two interpolations are a margin for the second, if they start a line of the output. They act as if they and it were a literal of their own. So `"if x:\n{comment}    {body}"` indents all of the body, if the comment is empty or ends in a line break.

They stay plain text in the middle of a line, as after the comment `y;`, or if any other text is with them, as in `"{comment}    return {value}"`. Then the interpolation's later lines don't get them.

A line's margins and indents come out in the order that they began, even if a margin holds nothing.

### Verbatim text
A line that begins at a line break in verbatim text is never indented, even if that break is the text's last character. So `"return '''{verbatim(description)}'''"` keeps the string's value, however the description ends. Spaces that you write on that line stay.

The next line break outside verbatim text brings indentation back. So if you want an indented statement next, write the line break outside it, as in `"{verbatim(comment)}\nreturn"`.

### Fallbacks
- **A blank body is still written,** after its fallback, so its spaces, line breaks and `mention`s stay. The call makes no scope and adds no line break. It may be nested, and what an inner one writes counts toward the body around it.
- **A fallback that isn't written** declares nothing, imports nothing and takes no name, and its references aren't checked. Its sections still have to be filled, and can't contain themselves.
- **`imports()` is blank** if the file has no imports, or if your format makes only blank text of them. That's first judged without the fallbacks that depend on it. If your format leaves the imports blank there, the files are rendered again, and once more each time that the new fallbacks make another file's imports blank.
- **It's an error if the imports get a fallback for being blank, and then aren't blank.** That's `circular_fallback`. It happens if the fallback has the file's only import, or if a fallback, even another file's, renames something so that your format has an import to write. A fallback is never taken back, so you may get this error where some other choice of fallbacks would have worked. `render_all` names the module that has those imports.

## Limits
- **Of the integer types, only `Int` and its ranges can be interpolated.** For a `u8` or a `u64`, write `{text("{n}")}`.
- **A blank body's margin is still written after its fallback.** With no fields, `or_else("    {fields}", "    pass\n")` leaves four spaces before whatever comes next. Write `indent(or_else(fields, "pass\n"))` instead.
- **The first line of verbatim text is indented.** So `indent("s = '''\n{verbatim("a\nb")}'''")` puts spaces before `a`, which changes the string. Move that line break into the verbatim text, as in `verbatim("\na\nb")`.
- **A section that's never appended to is unfilled, and not blank.** So `or_else("{fields}", "pass")` is refused with `unfilled_section`. Call `out.append(fields, Fragment())` when you make the section.
- **The default `legalize` makes underscores of names that aren't ASCII.** `名前` and `住所` become `__` and `___2`, and Python rewrites `___2` inside a class. Give the language a `legalize` that keeps those letters, or that starts such a name with an ASCII letter.
- **The fields of a class and of its subclass don't compete for names, if their scopes are side by side.** So `user-id` in one and `user_id` in the other both become `user_id`. Declare the fields with `declare_outside`, so that they share the scope around both classes.
- **`member` of an import that you spelled out writes its alias.** So `"re.{member(imported("re", "sub"))}"` gives `re.sub_2` if `sub` is taken. Write the name after the dot as plain text.
- **A long chain of files whose fallbacks make each other's imports blank takes quadratic time,** since all the files are rendered again for each link. A fallback that's only plain text renames nothing, so it starts no such chain.

## What's proved and what's tested
A fragment is a list of *pieces*, such as text, declarations and references. The proofs start from those pieces, and hold for any of them. The claims are at the top of `render` and `render_all`.

### Proved of one file
Names:
- Each declared symbol has one name. A fixed name, including an import's, is as you spelled it. Every name is legal and unreserved, apart from those in raw text.
- Two symbols with one name are never in scope together, unless both names are fixed.
- Looking a name up from where it's referred to finds the symbol that you meant. A `member` isn't looked up.
- No generated name captures a name that you list in `raw`'s `uses`, and nothing captures a `global`.
- A symbol is renamed only if its spelling is illegal, reserved, a global of the file, or the name of another symbol that's in scope along with it.
- The search for a numbered name gives up only if no number from 2 to 1,000 gives a free name, however far the name is shortened.

Text:
- The output is your text, each symbol's name and the imports' text, in order. This leaves out the spaces and tabs that a line starts with, even those that you wrote.
- The imports' text is what your format makes of exactly the imported symbols that are used, each once and with its name as the alias.
- From the first character of verbatim text up to the next line break outside verbatim text, no indentation is added.

Sections and fallbacks:
- A section gives the same pieces as its contents would in its place. `fill` and `append` change only their own section. `fill` fails, changing nothing, exactly when the section is already filled.
- A blank body gets its fallback, and no other body does, however they're nested. `imports()` counts as blank exactly when the imports' text in the output is.
- The other rules don't apply to a fallback that isn't written, except that its sections are still checked.

Mistakes:
- A section that's unfilled or inside itself is refused.
- A reference that's out of scope or hidden by a fixed name is refused, and so is a `member` that isn't declared.
- Fixed names that clash, or that are illegal or reserved, are refused.
- Declaring an import, or a symbol that's already in scope, is refused. So are `declare_outside` in no scope, and a second `imports()`.
- A file with none of those mistakes can be refused only with `circular_fallback`, with `no_legal_name`, or with `no_import_format` in a language that has no format for imports. The first needs a fallback for blank imports, and imports that aren't blank once it's written.

### Proved of several files
- The rules above hold in each file, counting what it imports from the others as its imports. There are two differences. A symbol may be renamed for a reason in another file that declares it too, and a `member` may be another file's symbol.
- A symbol has one name in all the files that declare it.
- A file imports from the others exactly the exports that it refers to or mentions and doesn't declare. Each such import has the exporter's module and the name that the symbol has there.
- `format_imports_for` is told the file's own module.
- A `member` from another file is written with the name that it's declared under.
- Two files with one module name are refused, and so is needing to import what several files export.
- An error names a module that has a mistake or a circular fallback. The exceptions are `no_legal_name`, and `no_import_format` in a language that has no format for imports.

### Where the proofs stop
- They cover the calls that return, so they don't show that rendering ends or never panics.
- They don't show that a correct file renders, since it's only tested that `no_legal_name` and `no_import_format` are reported just when they should be.
- What they say of the output's text, including its imports and whether they're blank, is proved only if `indentation` is spaces or tabs.
- That each scope's two ends match is checked at run time. So is that another file's symbol has been given a name.
- Your `Language` is trusted. Whatever `legalize` returns counts as legal, unless it's empty, and `name_key` says which names are the same.
- As with any Stet library, the proofs are checked with the package's own uses. `stet doc PROVE-MORE.library` says how to rely on them in yours.

### Only tested
- Literals, `scope`, `declare`, `or_else` and the other calls make the right pieces, and each new symbol and section is distinct. Only `raw`, `imported_fixed` and `imported_module_fixed` are proved to keep the names that you give them.
- Each line starts with the right spaces and tabs, in the right order, and indentation comes back after verbatim text.
- The right one of two rivals is renamed, and gets the right number. So it's also only tested that a file with sections or fallbacks comes out byte for byte as it would with their pieces written in place.
- The search for a numbered name is given the right list of names that other symbols asked for, and nothing else reports `no_legal_name`.
- The imports are in the right order, and `name_of` gives the right name.
- An error is the right `Problem`, and `no_legal_name` and `no_import_format` name the right module. `no_import_format` needs an import that's used, and `circular_fallback` needs imports that were blank to begin with.
- Adding a file changes no other's text unless they declare a symbol in common, and a list of one file gives the same text as `render`.
- Large inputs of many shapes render within limits on time and memory that are far too small for quadratic work. The tests go up to 100,000 parts in a file, or 40,000 in a JavaScript build, and up to 50,000 files.

Besides examples, the tests check thousands of random programs, lists of files and layouts against slow models that share no code with the package. They also fill hundreds of random scopes until a symbol is refused, and then try every numbered name for it.

## Where things are
| What | Where |
|-|-|
| The calls that you use | emitter.stet, files.stet, fragments.stet, literals.stet, symbols.stet, sections.stet, imports.stet, raw_text.stet, fallbacks.stet, language.stet and problems.stet |
| The code that checks and links files | settling.stet, drafts.stet, scopes.stet, references.stet, linking.stet and import_order.stet |
| The code that chooses names | naming.stet, joint_naming.stet, numbering.stet, register.stet and scope_set.stet |
| The code that writes the text | writer.stet and indentation.stet |
| The rules, in words | SPEC.md, this file and NOTES.md |
| The rules, as the claims state them | meaning.stet, mistakes.stet, rules.stet and the three files that end in _rules.stet |
| The proofs | proofs/ |
| The tests | tests/ has the examples and the models, and test/ has the checks of size. register.tests, scope_set.tests and the demos' tests are beside their code |

To check a change, run `stet prove --thorough` and then `stet test --thorough --scripts`.
