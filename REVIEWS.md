# Reviews

The bugs in both reviews of 2027-01-06 have since been fixed. So have three of the gaps: spaces after an interpolation, a fallback with the only import, and the time for many empty margins.

## 2027-01-06, of f255587
Tried, through a separate project that adds the package:
- README.md's examples, which print what it shows.
- 6,000 random Python projects of up to four files, built from known answers and then run. They had nested functions, clashing, reserved, empty and non-ASCII names, imports, raw and verbatim text, sections and fallbacks, with and without a length limit or `ignoring_case`. Every reference had the right value. Writing the sections in place, adding a file and rendering the first file alone changed no text.
- Fifteen large shapes at two sizes, up to 400,000 symbols or 4 million `add`s, and deep fragments passed between tasks. Nothing panicked. The slow ones are under "For the owner".
- Running out of names at limits of one to four characters, margins side by side, and the gaps that README.md and NOTES.md name.

### Bugs, worst first
All three need unusual input.

**1. A tab and a space that I wrote change places, if the interpolation between them is empty.**
```stet
prefix = ""
var rule = code("all:\n\t{prefix}")
rule.add(" {"echo hi"}\n")
```
- Right: `all:\n\t echo hi\n`. That's the order I wrote, nothing here calls `indent`, and one literal with the same text gives it. With the prefix `@`, the tab stays first too.
- Got: `all:\n \techo hi\n`, with no error. `make` refuses that with "missing separator".

**2. A body that isn't blank gets its fallback, if another file's fallback gives it an import to write.** The format is README.md's, but leaves out an import from a module that starts with `near` unless it needs an alias, as in tests/fallback_imports.tests.
```stet
x = out.symbol("x")
files = [
  File { module: "near", fragment: "[{or_else(imports(), global("x"))}]{declare(x)} {imported("near_too", "get")}" },
  File { module: "a", fragment: "[{or_else(imports(), "none")}]{x}" },
]
```
- Right, for `a`: `[from near import x_2 as x\n]x`, by rule 15 of NOTES.md. Writing `near`'s fallback in place gives that. Open question 2 doesn't cover it, since `near`'s fallback doesn't depend on `a`'s imports, and all the rules can hold.
- Got: `[nonefrom near import x_2 as x\n]x`, with no error.

**3. `no_legal_name` is reported while numbered names are free.** `legalize` is `ascii_identifier(spelling).first_bytes(2)`, and every symbol prefers `ab`. There are three scopes side by side. The first declares ten symbols, the second declares `p`, `s`, `q` and `r`, and the third declares the first ten again and then `s`.
- Right: it renders, with `ab _1 a_ _2` or the like in the second scope. README.md says that this error comes only once the numbered names have run out, and `_2` to `_9` are all free there. With `s` moved to the end of the second scope, it does render.
- Got: `no_legal_name("ab")`.

### For the owner
These aren't counted as bugs, and all but the last are documented. Each was seen, and could hurt a user.
- **Two unnamed emitters take each other's sections and symbols.** With `a` and `b` both made by `Emitter()`, and each with its own section `body`, rendering `b`'s section with `a` gives `a`'s text and no error. Likewise `b`'s undeclared `x` passes for `a`'s. SPEC.md promises errors for both. Should a name be required?
- **A chain of files whose fallbacks each make the next one's imports blank takes quadratic time:** 3 s for 1,000 tiny files, and 69 s for 4,000.
- **`member` of an import writes its alias.** `re.{member(imported("re", "sub"))}` becomes `re.sub_2` once `sub` is taken, though a `member` from one of my files keeps its declared name.
- **Raw text's `uses` pushes an ordinary import away.** Beside `raw("sub", uses: ["sub"])`, `imported("re", "sub")` becomes `sub_2`, so a snippet that meant it is left without it, and there's no error.
- **The first line of verbatim text is indented.** `indent("s = '''\n{verbatim("a\nb")}'''")` puts four spaces before `a`, which changes the string's value.
- **A fallback that has the file's only import comes before that import** (open question 2). `or_else(imports(), "{imported("far", "get")}()\n")` gives `get()\nfrom far import get as get\n`.
- **Many empty interpolations with a margin, all on one line, take quadratic time.** Joining copies of `code("    {Fragment()}")` with no separator takes 0.6 s for 100,000, and 8.6 s for 400,000. Nesting them costs the same.

## 2027-01-06, a second review, of 849f560
The code hasn't changed since the review above, so its bugs still stand. Tried, through a separate project, what that one didn't:
- Callers that are released as a native program, as Wasm and as JavaScript, and a render at build time. Wasm took under 2 s for each of five shapes with 400,000 parts, including nested scopes and fallbacks.
- 2,000 random JavaScript projects of up to four modules, built from known answers and run in node. They had circular imports, whole-module imports, `member`s of other files' classes and modules, symbols that several files declare, sections and fallbacks, in nine ways of naming. All 35,000 checks of a reference's value or of `name_of` passed.
- 6,000 crowded scopes in languages that cut names short, or in which only the first few characters count, with four ways of numbering. The names were always legal and distinct. By hand, I also tried quoted names, GLSL's rules and numbering by underscores.
- Each kind of value in a literal, CR LF line ends, and margins around fallbacks.

### Bugs, worst first
**1. In a JavaScript build, an ordinary file takes quadratic time, which is two minutes for 40,000 lines.** Put this in an `export fn`, build it with `stet release FILE --lib js`, and call it from node 22.
```stet
file = lines(List.filled_by(n, i => code("const value{i} = compute({i}, options);")))
size = Emitter().render(file, Language {}).text.size
```
- Right: a second or so. The file has no symbols, sections or fallbacks. README.md says that 100,000 functions take about a second, and doesn't limit that to native builds. A graphics editor or a schema compiler may well run as JavaScript.
- Got: an output of the right size, in the times below. For 40,000 lines, the native and Wasm builds take under 0.1 s. So does the JavaScript build if it's given as many lines in one `verbatim`, or adds them to a `Text` without the package.

| Lines | Output | JavaScript |
|-|-|-|
| 5,000 | 0.2 MB | 1.6 s |
| 10,000 | 0.4 MB | 7.7 s |
| 20,000 | 0.9 MB | 31 s |
| 40,000 | 1.7 MB | 123 s |

**2. `no_legal_name` also comes too soon in a single scope.** This is bug 3 above without the several scopes that it uses, so check a fix against these too. Both need unusual input. `legalize` is `ascii_identifier(spelling).first_bytes(3)`, and each symbol is declared once, in the outermost scope.
- Thirteen symbols prefer `_2` to `_9`, `_11`, `_15`, `_23`, `_39` and `_71`, and then 41 prefer `abc`. With 40 it renders, and leaves 56 numbered names free, from `_12` to `_70`.
- `numbered` is `"{name}_{number.zero_pad(3)}"`, and five symbols prefer `abc`. Four give `abc ab_ a_0 _00`, which leaves `_01` to `_99`, the names for the numbers from 10 up.
- Right: both render. README.md lets a crowded file skip numbers, but says that this error comes only when the numbered names have run out.
- Got: `no_legal_name("abc")` for both.

### For the owner
These aren't counted as bugs. Each was seen, and could hurt a user.
- **Spaces after an interpolation aren't a margin, even if they start a line of the output.** With `body = lines(["a()", "b()"])`, and a `comment` that's empty or ends in a line break, `"if x:\n{comment}    {body}"` indents `a()` but not `b()`, which silently leaves the `if`. README.md's "the line that it's on" means the literal's line, and doesn't say so.
- **A blank body's margin indents what comes after its fallback's line break.** With no fields, `"class A:\n{or_else("    {lines(fields)}", "    pass\n")}class B: pass"` gives `class A:\n    pass\n    class B: pass`, which puts `B` inside `A`. The ticket does ask for the body's blanks to stay.
- **The fields of a class and of its subclass don't compete for names,** since their scopes are side by side. `user-id` in `A` and `user_id` in `B(A)` both become `user_id`, so a `member` that means the first reads the second on a `B`, with no error.
- **README.md's Python language makes names that Python rewrites inside a class.** Globals that prefer `名前` and `住所` become `__` and `___2`, and using the second in `class User` stops with a NameError for `_User___2`. Legal names are the caller's job, but callers will copy that example.
- **Of the integer types, only `Int` and its ranges can be interpolated,** though README.md says "integers". A `u8`, `u32`, `i32` or `u64` doesn't compile.
