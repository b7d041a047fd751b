# Reviews

## 2027-01-06, of f255587
Tried, through a separate project that adds the package:
- README.md's examples, which print what it shows.
- 6,000 random Python projects of up to four files, built from known answers and then run. They had nested functions, clashing, reserved, empty and non-ASCII names, imports, raw and verbatim text, sections and fallbacks, with and without a length limit or `ignoring_case`. Every reference had the right value. Writing the sections in place, adding a file and rendering the first file alone changed no text.
- Fifteen large shapes at two sizes, up to 400,000 symbols or 4 million `add`s, and deep fragments passed between tasks. Nothing panicked. The slow ones are under "For the owner".
- Running out of names at limits of one to four characters, margins side by side, and the gaps that README.md and NOTES.md name.

### Bugs, worst first
All three need unusual input.

**1. A tab and a space that I wrote change places, if the interpolation between them is empty.**
```stet
prefix = ""
var rule = code("all:\n\t{prefix}")
rule.add(" {"echo hi"}\n")
```
- Right: `all:\n\t echo hi\n`. That's the order I wrote, nothing here calls `indent`, and one literal with the same text gives it. With the prefix `@`, the tab stays first too.
- Got: `all:\n \techo hi\n`, with no error. `make` refuses that with "missing separator".

**2. A body that isn't blank gets its fallback, if another file's fallback gives it an import to write.** The format is README.md's, but leaves out an import from a module that starts with `near` unless it needs an alias, as in tests/fallback_imports.tests.
```stet
x = out.symbol("x")
files = [
  File { module: "near", fragment: "[{or_else(imports(), global("x"))}]{declare(x)} {imported("near_too", "get")}" },
  File { module: "a", fragment: "[{or_else(imports(), "none")}]{x}" },
]
```
- Right, for `a`: `[from near import x_2 as x\n]x`, by rule 15 of NOTES.md. Writing `near`'s fallback in place gives that. Open question 2 doesn't cover it, since `near`'s fallback doesn't depend on `a`'s imports, and all the rules can hold.
- Got: `[nonefrom near import x_2 as x\n]x`, with no error.

**3. `no_legal_name` is reported while numbered names are free.** `legalize` is `ascii_identifier(spelling).first_bytes(2)`, and every symbol prefers `ab`. There are three scopes side by side. The first declares ten symbols, the second declares `p`, `s`, `q` and `r`, and the third declares the first ten again and then `s`.
- Right: it renders, with `ab _1 a_ _2` or the like in the second scope. README.md says that this error comes only once the numbered names have run out, and `_2` to `_9` are all free there. With `s` moved to the end of the second scope, it does render.
- Got: `no_legal_name("ab")`.

### For the owner
These aren't counted as bugs, and all but the last are documented. Each was seen, and could hurt a user.
- **Two unnamed emitters take each other's sections and symbols.** With `a` and `b` both made by `Emitter()`, and each with its own section `body`, rendering `b`'s section with `a` gives `a`'s text and no error. Likewise `b`'s undeclared `x` passes for `a`'s. SPEC.md promises errors for both. Should a name be required?
- **A chain of files whose fallbacks each make the next one's imports blank takes quadratic time:** 3 s for 1,000 tiny files, and 69 s for 4,000.
- **`member` of an import writes its alias.** `re.{member(imported("re", "sub"))}` becomes `re.sub_2` once `sub` is taken, though a `member` from one of my files keeps its declared name.
- **Raw text's `uses` pushes an ordinary import away.** Beside `raw("sub", uses: ["sub"])`, `imported("re", "sub")` becomes `sub_2`, so a snippet that meant it is left without it, and there's no error.
- **The first line of verbatim text is indented.** `indent("s = '''\n{verbatim("a\nb")}'''")` puts four spaces before `a`, which changes the string's value.
- **A fallback that has the file's only import comes before that import** (open question 2). `or_else(imports(), "{imported("far", "get")}()\n")` gives `get()\nfrom far import get as get\n`.
- **Many empty interpolations with a margin, all on one line, take quadratic time.** Joining copies of `code("    {Fragment()}")` with no separator takes 0.6 s for 100,000, and 8.6 s for 400,000. Nesting them costs the same.
