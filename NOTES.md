# Notes

## Open questions about the spec
None.

## Rules that must always hold
1. Each symbol has one name everywhere it appears in a file, and in all the files that declare it. That name is legal and not reserved. The exception is a `member` that another file declares, which has the name that it's declared under.
2. No generated name shadows another name, is shadowed by one, or captures a reference. That includes the names that raw text declares or uses.
3. A symbol keeps its preferred spelling whenever that's available.
4. I'm told that no name is left only when none is free within README.md's limit.
5. Filling a section later gives the same output as writing it in place.
6. The imports are exactly those that the output uses, each once.
7. An import under a fixed name has exactly that name, or I get an error and no text.
8. Every import between my files asks for exactly the name that its module declares the symbol under, so each reference reaches the symbol that I meant.
9. Adding a file changes no other file's text, unless it declares a symbol that another file declares too.
10. A mistake, such as clashing fixed names, a reference out of scope or an unfilled section, gives an error and no text. With several files, the error tells me its module, and I get no text for any file. The exception is a symbol or a section from a copy of my emitter, or from one with the same name, which may pass for one of its own.
11. My text comes out as I wrote it, apart from indentation, and the spaces and tabs that I write at the start of a line come out in my order.
12. Once verbatim text has written a character, no indentation is added until after a line break that's outside verbatim text.
13. A blank body gets its fallback. Any other body comes out just as it would by itself, with no fallback beside it, even if it's a body of imports.

## Other rules
### Names and scopes
- Globals and the names in raw text aren't symbols, so they may be illegal or reserved.
- Two fixed names don't clash if one is in a scope inside the other's. It's an error only if the inner one would capture a reference to the outer one.
- A symbol is in scope throughout its scope, even before its declaration. Putting declarations in the order that the target needs is the caller's job.
- A symbol from an emitter with another name may be declared and used like any other.
- A numbered name is what `legalize` makes of `numbered`, even if that cuts the number off, unless it's empty or the same as the name that was being numbered.
- A name is free or not at its symbol's turn. Names that were given earlier aren't changed to make room.

### Imports
- Imports are declared in the scope that holds `imports()`.
- Asking for one import with two aliases, whether preferred or fixed, or as both fixed and not, makes two symbols, and each is imported.
- An import that I spell out, and an import between my files, are two imports even if they ask for the same name. Mine is listed first. If they're rivals and name the same module, mine chooses its alias first.

### Several files
- Each render chooses its names afresh, so a symbol may have different names in two files that aren't rendered together.
- A file may import a symbol that one file exports and others declare only in inner scopes.
- An illegal or reserved fixed name is the mistake of the first file that declares it, and not of one that imports it from there. So is a symbol that no legal name is left for, unless it's the alias that has none.
- A number that a symbol of several files passes over for another file's sake stays free for this file's other symbols.
- A language that has both `format_imports_for` and `format_imports` uses the first. For a file that's rendered by itself, the module that it's writing for is empty.
- For another file's symbol, `name_of` gives its alias if this file imports it, or its declared name if this file only writes it as a member.
- A module name may be any text, even an empty one, and two are the same only if they're spelled exactly alike.

### Layout
- An empty line is never indented, and no line break is added at the end of the output.
- A margin that holds nothing is still written before what follows it on its line. An indent that holds nothing adds nothing.
- A literal's margin that starts the line after verbatim text's line break counts as spaces that I wrote. It stays even if the rest of that line is empty, and the later lines of its interpolation still get it.

### Sections and fallbacks
- A section may be placed more than once.
- An unfilled section that's outside the rendered fragment is no error.
- The language's `indentation` never keeps a body from being blank, whatever it's made of. A symbol's name always does, even if it's all spaces.
- If a file has imports, a fallback that depends on them is written only after a render without it shows that the format makes them blank. A mistake in that render is an error, so nothing else may need that fallback's declarations.
- A reference to a symbol that such a fallback declares doesn't count as having an import, even if another file exports that symbol too.
